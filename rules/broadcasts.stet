// A broadcast goes only to its audience, and reaches each machine that awaits it, once. A machine
// awaits a broadcast until it has heard it, or given it up at `max_gaps`.
//
// Its claims are under this file's name in Host, `send` and `receive`, and on Guest, Heard and the
// calls in host/machines.stet. The directory's are on `audience` and `finish`.

part of overlay

spec fn Host.has_fresh_audience(self, tenant: Tenant) -> Bool {
  @audience(tenant) is some(known)
    and known.version >= @newest_version(tenant)
    and known.failures >= @failures.newest
}

// The number of this host's last broadcast for a tenant. Each generation has its own 2^48 numbers.
spec fn Host.last_serial(self, tenant: Tenant) -> u64 {
  @segments.get(tenant)?.last_serial else (u64(@generation) << 48)
}

// The origin and serial number that all copies of a broadcast share, or none for any other packet.
spec fn broadcast_id(packet: [u8]) -> (HostAddress, u64)? {
  header = try headers.parse(packet)
  match header.kind {
    :broadcast(serial) | :relayed(serial) => (header.origin, serial)
    :unicast(_) | :moved(_, _) | :removed | :outdated => none
  }
}

spec fn Host.awaits(self, machine: Machine, origin: HostAddress, serial: u64) -> Bool {
  @guest(machine) is some(guest) and guest.awaits(origin, serial)
}

spec fn Host.remembers(self, before: Host) -> Bool {
  every machine: Machine {
    if before.guest(machine) is some(was) and @guest(machine) is some(now) { now.remembers(was) }
  }
}

// Whether each machine still awaits all that it did, apart from what one broadcast has cost it.
spec fn Host.keeps_waiting(
  self,
  before: Host,
  tenant: Tenant,
  origin: HostAddress,
  serial: u64,
) -> Bool {
  every machine: Machine {
    if before.guest(machine) is some(was) {
      @guest(machine) is some(now)
        and if machine.tenant == tenant {
          now.keeps_waiting(was, origin, serial, @options.max_gaps)
        } else {
          now.awaits_same(was)
        }
    }
  }
}

spec fn Host.loses_nothing(self, before: Host, machine: Machine) -> Bool {
  if before.guest(machine) is some(was) { @guest(machine) is some(now) and was.remembers(now) }
}

// Whether every machine but this one is attached as it was, and awaits what it did.
spec fn Host.leaves_others(self, before: Host, machine: Machine) -> Bool {
  every other: Machine {
    other == machine or identical(@guest(other), before.guest(other))
  }
}

// Whether a packet is a copy of this host's next broadcast, by the audience that it has.
spec fn Host.is_own_broadcast(self, sent: [u8], tenant: Tenant, to: HostAddress) -> Bool {
  headers.parse(sent) is some(went)
    and went.kind is :broadcast(serial)
    and serial == @last_serial(tenant) + 1
    and (went.to, went.origin) == (to, @address)
    and went.origin_generation() == @generation
    and went.version == @audience(tenant)?.version
}

// Whether this host's last broadcast reached each of the sender's neighbors that awaited it, and
// neither they nor the sender still do.
spec fn Host.reached_neighbors(self, before: Host, sender: Machine) -> Bool {
  serial = @last_serial(sender.tenant)
  every mac: Mac {
    machine = Machine { tenant: sender.tenant, mac }
    is_owed = machine != sender and before.awaits(machine, @address, serial)
    not @awaits(machine, @address, serial) and if is_owed { Links.deliver(to: machine) called }
  }
}

// Whether each of a tenant's machines that awaits a broadcast has been given a frame.
spec fn Host.reached_all(self, tenant: Tenant, origin: HostAddress, serial: u64) -> Bool {
  every machine: Machine {
    is_owed = machine.tenant == tenant and @awaits(machine, origin, serial)
    if is_owed { Links.deliver(to: machine) called }
  }
}

// Whether a packet has cost no machine another broadcast, nor this one if it's meant for another
// machine.
spec fn Host.costs_no_other_broadcast(self, before: Host, packet: [u8]) -> Bool {
  match @arrival(packet) {
    some(Header { kind: :broadcast(serial), machine, origin, .. }) =>
      @keeps_waiting(before, machine.tenant, origin, serial)
    some(Header { kind: :relayed(serial), machine, origin, version, .. }) => {
      hearer = before.hearer(machine, version) else machine
      @keeps_waiting(before, machine.tenant, origin, serial) and @leaves_others(before, hearer)
    }
    else => every machine: Machine { identical(@guest(machine), before.guest(machine)) }
  }
}
