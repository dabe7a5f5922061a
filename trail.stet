// How a relayed broadcast finds its machine, and what a host keeps so that it can.
//
// A broadcast goes to the hosts that had its tenant's machines as of its audience's version. By the
// time it gets there, a machine may have left, come back, or given its address to another. So an
// address isn't enough to follow a machine by. A version is, since none is about more than one of
// its tenant's machines. A Guest has three:
//
//   added    started the machine. It never changes, so it ties together the machine's stays on a
//            host, its last departure from there, and its Guest if it comes back.
//   version  brought it to its host. A copy that's sent there after it carries this one.
//   named    gave it its address. Before that, the address may have been a neighbor's.
//
// A host takes these steps, by the methods of Host that are named:
//
// 1. A host that gets a broadcast looks in its Trail for each Stay that was going on as of the
//    audience's version. The Stay's `added` leads to the machine's last Departure, and the host
//    relays a copy there, with the Departure's address and version (`relay_and_correct`).
// 2. The host that gets the copy looks for the Stay that began with that version. If its machine
//    has a Departure, it has left again, and the copy is relayed on (`departure`).
// 3. Otherwise the machine should be attached, though perhaps by another address. NewMacs has that,
//    under the Stay's `added` if the machine left and came back, and under the copy's version if
//    it never left. With no entry there, the copy's own address is used (`hearer`).
// 4. If it isn't attached, the copy follows a Location, as a unicast frame does (`forward`). It may
//    then have the version of a change of address, which no Stay began with. So in step 2, a Stay
//    also matches by its address, from its `named` on.
//
// For example, version 2 adds B on host 1, 5 moves it to host 3, and 7 changes its address from 2
// to 9. A broadcast by the audience of version 4 reaches host 1, which has B's Stay from 2 to 5. It
// relays a copy to host 3, for address 2 and version 5. There, NewMacs leads from 5 to address 9.

import ./address { Generation, HostAddress, Mac, Machine, Tenant, Version }
import ./failures { Failures }
import ./guest { Guest }

// One time that a machine was on this host, until the move with the version `left`. The other
// fields are its Guest's, as they were just before that move.
pub data Stay { mac: Mac, named: Version, added: Version, version: Version, left: Version }

// The other host that a machine last left for, the version that took it there, and its address.
pub data Departure { to: HostAddress, generation: Generation, version: Version, mac: Mac }

// One host's record of one tenant's machines that have left.
pub type Trail {
  // The stays that ended with a move, in order of the versions that ended them.
  pub readonly stays: List<Stay>,
  // The machines that have left for another host and not come back, by the version that added each.
  pub readonly departures: Map<Version, Departure>,
}
  claim every i in 0..@stays.size {
    every j in 0..i { @stays[j].left <= @stays[i].left }
  }

pub fn Trail.new() -> Trail { Trail { stays: [], departures: Map() } }

// Records the stay of a guest that's being detached for the move with this version.
pub fn Trail.end_stay(edit self, guest: Guest, left: Version) {
  stay = Stay {
    mac: guest.machine.mac,
    named: guest.named,
    added: guest.added,
    version: guest.version,
    left,
  }

  @stays.insert(@ended_by(left), stay)
}

// Undoes `end_stay`, and returns the stay that was at this position.
pub fn Trail.resume_stay(edit self, at: Int) -> Stay {
  require 0 <= at < @stays.size

  @stays.remove(at)
}

// Records that a guest is on its way to the other host that it now names.
pub fn Trail.add_departure(edit self, guest: Guest) {
  @departures[guest.added] = Departure {
    to: guest.host,
    generation: guest.generation,
    version: guest.version,
    mac: guest.machine.mac,
  }
}

// Records that a guest is here, whether or not it had left.
pub fn Trail.remove_departure(edit self, guest: Guest) { @departures.swap_remove(guest.added) }

// Where a packet with this version follows a stay's machine. If the stay began later, the host that
// had the machine before is the one to send a copy after it. The machine's last departure skips any
// trips that brought it back here. Nothing follows it to a failed host, and a sender that has been
// told doesn't need that, since its audience is newer than the move.
pub fn Trail.departure_after(self, stay: Stay, as_of: Version, failed: Failures) -> Departure? {
  departure = try @departures.get(stay.added)
  if failed.has(departure.to, departure.generation) { return none }
  if stay.version <= as_of < departure.version { departure } else { none }
}

// The position of the stay that the move with this version ended, if that was on this host.
pub fn Trail.find_ended_at(self, version: Version) -> Int? {
  claim match result {
    some(found) => @stays.get(found)?.left == version
    none => every stay in @stays { stay.left != version }
  }

  at = @ended_by(version) - 1
  if @stays.get(at)?.left == version { at } else { none }
}

pub fn Trail.ended_since(self, version: Version) -> [Stay] {
  claim every stay in result { stay.left > version and @stays.has(stay) }
  claim every stay in @stays { stay.left <= version or result.has(stay) }

  @stays[@ended_by(version)..]
}

// How many of the stays had ended by this version.
fn Trail.ended_by(self, version: Version) -> Int {
  @stays.partition_point(stay => stay.left <= version)
}

// Whether a relayed copy from before this stay ended is for its machine. A copy has the version
// that brought its machine, whatever address that has taken since, unless it followed a location
// here.
pub fn Stay.is_meant_by(self, mac: Mac, as_of: Version) -> Bool {
  as_of == @version or (mac == @mac and as_of >= max(@version, @named))
}

// The addresses of a host's guests that have had another, by the versions that step 3 asks for: a
// guest's `added` and its `version`. There's one for the whole host, and not one in each Trail,
// since few machines change their addresses.
pub type NewMacs { pub readonly macs: Map<(Tenant, Version), Mac> }

pub fn NewMacs.new() -> NewMacs { NewMacs { macs: Map() } }

pub fn NewMacs.is_empty(self) -> Bool { @macs.is_empty() }

pub fn NewMacs.get(self, tenant: Tenant, version: Version) -> Mac? { @macs.get((tenant, version)) }

// Adds a guest that's being attached or taken back, by each version that's older than its address.
pub fn NewMacs.add(edit self, guest: Guest) {
  Machine { tenant, mac } = guest.machine
  if guest.added < guest.named { @macs[(tenant, guest.added)] = mac }
  if guest.version < guest.named { @macs[(tenant, guest.version)] = mac }
}

// Has both of a guest's versions lead to the address that it has just taken. `add` won't do, since
// a change that's carried out late may be older than the move that brought the guest here.
pub fn NewMacs.update(edit self, guest: Guest) {
  Machine { tenant, mac } = guest.machine
  @macs[(tenant, guest.added)] = mac
  @macs[(tenant, guest.version)] = mac
}

// Removes a guest that's being detached.
pub fn NewMacs.remove(edit self, guest: Guest) {
  @macs.swap_remove((guest.machine.tenant, guest.added))
  @macs.swap_remove((guest.machine.tenant, guest.version))
}
