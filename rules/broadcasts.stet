// A broadcast goes only to its audience, and reaches each machine that awaits it, once. A machine
// awaits a broadcast until it has heard it, or given it up at `max_gaps`.

part of overlay

spec fn Host.has_fresh_audience(self, tenant: Tenant) -> Bool {
  @audience(tenant) is some(known)
    and known.version >= @newest_version(tenant)
    and known.failures >= @failures.newest
}

// The number of this host's last broadcast for a tenant. Each generation has its own 2^48 numbers.
spec fn Host.last_serial(self, tenant: Tenant) -> u64 {
  @segments.get(tenant)?.last_serial else (u64(@generation) << 48)
}

// The origin and serial number that all copies of a broadcast share, or none for any other packet.
spec fn broadcast_id(packet: [u8]) -> (HostAddress, u64)? {
  header = try headers.parse(packet)
  match header.kind {
    :broadcast(serial) | :relayed(serial) => (header.origin, serial)
    :unicast(_) | :moved(_, _) | :removed | :outdated => none
  }
}

spec fn Host.awaits(self, machine: Machine, origin: HostAddress, serial: u64) -> Bool {
  @guest(machine) is some(guest) and guest.awaits(origin, serial)
}

spec fn Host.remembers(self, before: Host) -> Bool {
  every machine: Machine {
    if before.guest(machine) is some(was) and @guest(machine) is some(now) { now.remembers(was) }
  }
}

// Whether each machine still awaits all that it did, apart from what one broadcast has cost it.
spec fn Host.keeps_waiting(
  self,
  before: Host,
  tenant: Tenant,
  origin: HostAddress,
  serial: u64,
) -> Bool {
  every machine: Machine {
    if before.guest(machine) is some(was) {
      @guest(machine) is some(now)
        and if machine.tenant == tenant {
          now.keeps_waiting(was, origin, serial, @options.max_gaps)
        } else {
          now.awaits_same(was)
        }
    }
  }
}

spec fn Host.loses_nothing(self, before: Host, machine: Machine) -> Bool {
  if before.guest(machine) is some(was) { @guest(machine) is some(now) and was.remembers(now) }
}

// Whether every machine but this one is attached as it was, and awaits what it did.
spec fn Host.leaves_others(self, before: Host, machine: Machine) -> Bool {
  every other: Machine {
    other == machine or identical(@guest(other), before.guest(other))
  }
}
