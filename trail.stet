// A host's record of the machines that have left it, which a relayed broadcast follows.

import ./address { Generation, HostAddress, Mac, Version }
import ./failures { Failures }
import ./guest { Guest }

// One time that a machine was on this host, until the move with the version `left`. The other
// fields are its Guest's, as they were just before that move.
pub data Stay { mac: Mac, named: Version, added: Version, version: Version, left: Version }

// The other host that a machine last left for, the version that took it there, and its address.
pub data Departure { to: HostAddress, generation: Generation, version: Version, mac: Mac }

// One host's record of one tenant's machines that have left.
pub type Trail {
  // The stays that ended with a move, in order of the versions that ended them.
  pub readonly stays: List<Stay>,
  // The machines that have left for another host and not come back, by the version that added each.
  pub readonly departures: Map<Version, Departure>,
}
  claim every i in 0..@stays.size {
    every j in 0..i { @stays[j].left <= @stays[i].left }
  }

pub fn Trail.new() -> Trail { Trail { stays: [], departures: Map() } }

// Records the stay of a guest that's being detached for the move with this version.
pub fn Trail.end_stay(edit self, guest: Guest, left: Version) {
  stay = Stay {
    mac: guest.machine.mac,
    named: guest.named,
    added: guest.added,
    version: guest.version,
    left,
  }

  @stays.insert(@ended_by(left), stay)
}

// Undoes `end_stay`, and returns the stay that was at this position.
pub fn Trail.resume_stay(edit self, at: Int) -> Stay {
  require 0 <= at < @stays.size

  @stays.remove(at)
}

// Records that a guest is on its way to the other host that it now names.
pub fn Trail.add_departure(edit self, guest: Guest) {
  @departures[guest.added] = Departure {
    to: guest.host,
    generation: guest.generation,
    version: guest.version,
    mac: guest.machine.mac,
  }
}

// Records that a guest is here, whether or not it had left.
pub fn Trail.remove_departure(edit self, guest: Guest) { @departures.swap_remove(guest.added) }

// Where a packet with this version follows a stay's machine. If the stay began later, the host that
// had the machine before is the one to send a copy after it. The machine's last departure skips any
// trips that brought it back here. Nothing follows it to a failed host, and a sender that has been
// told doesn't need that, since its audience is newer than the move.
pub fn Trail.departure_after(self, stay: Stay, as_of: Version, failed: Failures) -> Departure? {
  departure = try @departures.get(stay.added)
  if failed.has(departure.to, departure.generation) { return none }
  if stay.version <= as_of < departure.version { departure } else { none }
}

// The position of the stay that the move with this version ended, if that was on this host.
pub fn Trail.find_ended_at(self, version: Version) -> Int? {
  claim match result {
    some(found) => @stays.get(found)?.left == version
    none => every stay in @stays { stay.left != version }
  }

  at = @ended_by(version) - 1
  if @stays.get(at)?.left == version { at } else { none }
}

pub fn Trail.ended_since(self, version: Version) -> [Stay] {
  claim every stay in result { stay.left > version and @stays.has(stay) }
  claim every stay in @stays { stay.left <= version or result.has(stay) }

  @stays[@ended_by(version)..]
}

// How many of the stays had ended by this version.
fn Trail.ended_by(self, version: Version) -> Int {
  @stays.partition_point(stay => stay.left <= version)
}

// Whether a relayed copy from before this stay ended is for its machine. A copy has the version
// that brought its machine, whatever address that has taken since, unless it followed a location
// here.
pub fn Stay.is_meant_by(self, mac: Mac, as_of: Version) -> Bool {
  as_of == @version or (mac == @mac and as_of >= max(@version, @named))
}
