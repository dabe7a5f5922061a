// A machine's connection to the network, which is handed from host to host as the machine moves.

import ./address { Generation, HostAddress, Mac, Machine, Version }
import ./heard { Heard }

// Only the directory makes a Guest, and it can't be copied. So a machine is never attached to two
// hosts at once, whatever they believe about its location. trail.stet says why it has three
// versions.
pub unique type Guest {
  pub readonly machine: Machine,
  // The version that added it. A machine that's still running after its removal is recorded may
  // share its address with a new one, and this tells them apart.
  pub readonly added: Version,
  // The version that gave it the address that it has now.
  pub readonly named: Version,
  // The host that it's on, or on its way to, and the version of the directory that put it there.
  pub readonly host: HostAddress,
  pub readonly generation: Generation,
  pub readonly version: Version,
  // This moves with the machine. If the hosts kept it, a machine could hear one copy of a broadcast
  // on its old host and another on its new one.
  heard_from: Map<HostAddress, Heard>,
}
  // A broadcast that has been heard is never awaited again.
  claim every method { @remembers(old self) }

internal fn Guest.new(
  machine: Machine,
  host: HostAddress,
  generation: Generation,
  version: Version,
) -> Guest {
  claim result.awaits_all()

  Guest { machine, added: version, named: version, host, generation, version, heard_from: Map() }
}

// Sets the host that it's on, or on its way to.
internal fn Guest.place_on(edit self, host: HostAddress, generation: Generation, version: Version) {
  claim (@host, @generation, @version) == (host, generation, version) and @awaits_same(old self)

  @host = host
  @generation = generation
  @version = version
}

internal fn Guest.change_mac(edit self, mac: Mac, version: Version) {
  claim identical(self, Guest {
    ..old self,
    machine: Machine { ..old @machine, mac },
    named: version,
  })

  @machine.mac = mac
  @named = version
}

// Marks a broadcast as heard, and returns whether it's new to this machine.
internal fn Guest.admit(edit self, origin: HostAddress, serial: u64, max_gaps: Size) -> Bool {
  claim result == (old self).awaits(origin, serial)
  claim not @awaits(origin, serial)
  claim @keeps_waiting(old self, origin, serial, max_gaps)
  claim result or (old self).remembers(self)

  @heard_from.get_or_insert(origin, Heard()).admit(serial, max_gaps)
}

pub spec fn Guest.awaits(self, origin: HostAddress, serial: u64) -> Bool {
  if @heard_from.get(origin) is some(from_origin) { from_origin.awaits(serial) } else { serial > 0 }
}

pub spec fn Guest.remembers(self, earlier: Guest) -> Bool {
  every origin: HostAddress {
    every serial: u64 {
      if @awaits(origin, serial) { earlier.awaits(origin, serial) }
    }
  }
}

// Serial numbers start at 1.
pub spec fn Guest.awaits_all(self) -> Bool {
  every origin: HostAddress {
    every serial: u64 { @awaits(origin, serial) == (serial > 0) }
  }
}

pub spec fn Guest.awaits_same(self, earlier: Guest) -> Bool {
  identical(@heard_from, earlier.heard_from)
}

// Whether hearing one broadcast has cost it no other, unless that host's gaps were at their limit.
pub spec fn Guest.keeps_waiting(
  self,
  earlier: Guest,
  origin: HostAddress,
  serial: u64,
  max_gaps: Size,
) -> Bool {
  has_room = (earlier.heard_from.get(origin)?.gap_count() else 0) < max_gaps
  every host: HostAddress {
    every other: u64 {
      if earlier.awaits(host, other) and (host != origin or (has_room and other != serial)) {
        @awaits(host, other)
      }
    }
  }
}
