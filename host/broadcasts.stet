// Sending a broadcast to its audience, and handing one to a host's machines.

part of overlay

// Copies a frame to each other host in its tenant's audience, and to the sender's neighbors.
fn Host.broadcast(edit self, sender: Machine, edit packet: [u8]) fails Undelivered {
  require packet.size >= headroom

  claim before Links.deliver(to, frame) {
    to.tenant == sender.tenant and frame == (old packet)[headroom..]
  }

  claim before Links.transmit(_, sent) {
    tenant_of(sent) == sender.tenant and sent[headroom..] == (old packet)[headroom..]
  }

  claim before Links.transmit(to, sent) { (old self).is_own_broadcast(sent, sender.tenant, to) }

  spec number = (old self).last_serial(sender.tenant) + 1
  claim before Links.deliver(to, _) {
    to != sender and number <= u64.max_value() and (old self).awaits(to, old @address, u64(number))
  }

  claim packet[headroom..] == (old packet)[headroom..]
  claim @remembers(old self) and @routes_same(old self)
  claim if succeeds {
    @keeps_waiting(old self, sender.tenant, @address, @last_serial(sender.tenant))
  }

  tenant = sender.tenant
  edit segment = @segments.get(tenant) else panic("an attached machine is in a segment")
  version = segment.audience.version
  if version < segment.newest_version or segment.audience.failures < @failures.newest {
    fail :needs_audience(tenant)
  }

  if headers.is_final_serial(segment.last_serial) { panic("2^48 broadcasts take years") }
  serial = segment.last_serial + 1
  segment.last_serial = serial

  machine = Machine { tenant, mac: everyone }
  for at, to in segment.audience.hosts {
    invariant Links.transmit.calls.map(call => call.args.to)
      == segment.audience.hosts[..at].filter(host => host != @address)

    if to == @address { continue }
    transmit(
      Header { kind: :broadcast(serial), machine, to, origin: @address, version },
      edit packet,
    )
  }

  // The sender counts as having heard it, so it gets no echo, even if it moves to meet a copy.
  _ = @admit(sender, @address, serial)
  spec middle = self
  prove serial == number and not @awaits(sender, @address, serial)
  prove every other: Machine {
    other == sender or identical(@guest(other), (old self).guest(other))
  }

  @deliver_to_all(tenant, @address, serial, packet[headroom..])
  prove @loses_nothing(middle, sender)
  prove @guest(sender) is some(now)
    and (old self).guest(sender) is some(was)
    and now.keeps_waiting(was, @address, serial, @options.max_gaps)
}

fn Host.deliver_to_all(edit self, tenant: Tenant, origin: HostAddress, serial: u64, frame: [u8]) {
  claim before Links.deliver(machine, _) { Links.deliver(to: machine) never called }
  claim before Links.deliver(to, _) {
    to.tenant == tenant and (old self).awaits(to, origin, serial)
  }

  claim every Links.deliver(to, _) returned _ { to.tenant == tenant }
  claim every machine: Machine {
    if machine.tenant == tenant {
      not @awaits(machine, origin, serial)
        and if (old self).awaits(machine, origin, serial) { Links.deliver(to: machine) called }
    }
  }

  claim @remembers(old self) and @routes_same(old self)
  claim every other: Tenant { @last_serial(other) == (old self).last_serial(other) }
  claim @keeps_waiting(old self, tenant, origin, serial)
  claim every machine: Machine {
    (old self).awaits(machine, origin, serial) or @loses_nothing(old self, machine)
  }

  edit segment = @segments.get(tenant) else return
  spec start = segment.guests
  for _, edit guest in segment.guests {
    invariant every mac: Mac { segment.guests.has(mac) == start.has(mac) }
    invariant every mac, now in segment.guests {
      if _rest.has(mac) { identical(now, start[mac]) } else { not now.awaits(origin, serial) }
    }

    invariant every mac, now in segment.guests {
      now.keeps_waiting(start[mac], origin, serial, @options.max_gaps)
        and (start[mac].awaits(origin, serial) or start[mac].remembers(now))
    }

    invariant every Links.deliver(to, _) returned _ { not _rest.has(to.mac) }
    invariant every mac, was in start {
      if not _rest.has(mac) and was.awaits(origin, serial) {
        Links.deliver(to: Machine { tenant, mac }) called
      }
    }

    if guest.admit(origin, serial, @options.max_gaps) { Links.deliver(guest.machine, frame) }
  }
}

// Marks a broadcast as heard by an attached machine, and returns whether it's new to it.
fn Host.admit(edit self, machine: Machine, origin: HostAddress, serial: u64) -> Bool {
  claim @remembers(old self) and @routes_same(old self)
  claim every other: Tenant { @last_serial(other) == (old self).last_serial(other) }
  claim @keeps_waiting(old self, machine.tenant, origin, serial)
    and @leaves_others(old self, machine)

  max_gaps = @options.max_gaps
  edit guest = @guest(machine) else panic("an attached machine is in a segment")
  guest.admit(origin, serial, max_gaps)
}
