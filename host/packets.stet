// The two ways that a packet enters a host: from one of its machines, and from the wire.

part of overlay

// Sends a frame that a machine on this host wrote, after `headroom` bytes that are overwritten.
pub fn Host.send(edit self, sender: Machine, edit packet: [u8]) fails Undelivered uses Links {
  // The tenant is the sender's, whatever the packet holds.
  claim before Links.deliver(to, frame) {
    to.tenant == sender.tenant and frame == (old packet)[headroom..]
  }

  claim before Links.transmit(_, sent) {
    tenant_of(sent) == sender.tenant and sent[headroom..] == (old packet)[headroom..]
  }

  claim if fails { packet == old packet } else { packet[headroom..] == (old packet)[headroom..] }
  claim if fails { Links.deliver never called and Links.transmit never called }

  spec is_valid = (old packet).size >= headroom + frame_header_size
    and (old self).has(sender)
    and not (old @failures).has(old @address, old @generation)
  spec addressee = Machine { tenant: sender.tenant, mac: destination_of(old packet) }
  claim is_valid or fails

  // A unicast frame goes to its machine if that's here, or else to the last host that's known.
  claim if is_valid and not addressee.mac.is_group() {
    if (old self).has(addressee) {
      succeeds
        and Links.deliver(to: addressee) called
        and Links.deliver.calls.size == 1
        and Links.transmit never called
    } else if (old self).onward(addressee, 0) is some(next) {
      succeeds
        and Links.transmit(to: next) called
        and Links.transmit.calls.size == 1
        and Links.deliver never called
    } else {
      fails :needs_location(addressee)
    }
  }

  claim before Links.transmit(to, sent) {
    addressee.mac.is_group()
      or ((old self).locate(addressee) is some(known)
        and headers.parse(sent) == Header {
          kind: :unicast(old @generation),
          machine: addressee,
          to,
          origin: old @address,
          version: known.version,
        })
  }

  // A broadcast needs an audience that's as new as anything that this host has heard.
  spec is_broadcast = is_valid and addressee.mac.is_group()
  claim if is_broadcast {
    if (old self).has_fresh_audience(sender.tenant) {
      succeeds
    } else {
      fails :needs_audience(sender.tenant)
    }
  }

  // It's copied once to each other host in that audience, and nowhere else.
  claim if is_broadcast and succeeds {
    (old self).audience(sender.tenant) is some(wanted)
      and Links.transmit.calls.map(call => call.args.to)
        == wanted.hosts.filter(host => host != @address)
  }

  // All its copies have one number, which is this host's next for the tenant.
  spec number = (old self).last_serial(sender.tenant) + 1
  claim if is_broadcast and succeeds { @last_serial(sender.tenant) == number }
  claim before Links.transmit(to, sent) {
    if is_broadcast {
      headers.parse(sent) is some(went)
        and went.kind is :broadcast(serial)
        and serial == number
        and (went.to, went.origin) == (to, old @address)
        and went.origin_generation() == old @generation
        and went.version == (old self).audience(sender.tenant)?.version
    }
  }

  // Here, it reaches just those of the sender's neighbors that await it, once. After that, neither
  // they nor the sender await it.
  claim before Links.deliver(machine, _) { Links.deliver(to: machine) never called }
  claim before Links.deliver(to, _) {
    if is_broadcast {
      to != sender
        and number <= u64.max_value()
        and (old self).awaits(to, old @address, u64(number))
    }
  }

  claim if is_broadcast and succeeds {
    serial = @last_serial(sender.tenant)
    every mac: Mac {
      machine = Machine { tenant: sender.tenant, mac }
      is_owed = machine != sender and (old self).awaits(machine, @address, serial)
      not @awaits(machine, @address, serial) and if is_owed { Links.deliver(to: machine) called }
    }
  }

  // It costs no machine any other broadcast.
  claim if is_broadcast and succeeds {
    @keeps_waiting(old self, sender.tenant, @address, @last_serial(sender.tenant))
  } else {
    identical(self, old self)
  }

  if not has_frame(packet) { fail :malformed }
  if not @has(sender) { fail :not_attached }
  if @failures.has(@address, @generation) { fail :from_failed_host }
  target = Machine { tenant: sender.tenant, mac: Mac(packet.load_be64(headroom) >> 16) }
  if target.mac.is_group() { return @broadcast(sender, edit packet) }
  if @has(target) { return Links.deliver(target, packet[headroom..]) }

  (to, version) = @next_hop(target, newer_than: 0) else fail :needs_location(target)
  transmit(
    Header { kind: :unicast(@generation), machine: target, to, origin: @address, version },
    edit packet,
  )
}

// Handles a packet from the wire. If it has to be forwarded, its header is rewritten in place.
pub fn Host.receive(edit self, edit packet: [u8]) fails Undelivered uses Links {
  claim before Links.deliver(to, frame) {
    tenant_of(old packet) == to.tenant and frame == (old packet)[headroom..]
  }

  // A machine only gets a broadcast that it awaits, and then no longer awaits it.
  claim before Links.deliver(machine, _) { Links.deliver(to: machine) never called }
  claim before Links.deliver(to, _) {
    if broadcast_id(old packet) is some((origin, serial)) { (old self).awaits(to, origin, serial) }
  }

  claim if broadcast_id(old packet) is some((origin, serial)) {
    every Links.deliver(to, _) returned _ { not @awaits(to, origin, serial) }
  }

  // Each hop takes a newer version than the last, so a packet can't loop.
  claim before Links.transmit(_, sent) {
    headers.parse(old packet) is some(came)
      and headers.parse(sent) is some(went)
      and went.machine.tenant == came.machine.tenant
      and went.version > came.version
  }

  // What's forwarded is the same frame, and a broadcast can still be recognized as the same one.
  claim before Links.transmit(_, sent) {
    is_correction(sent)
      or (sent[headroom..] == (old packet)[headroom..]
        and broadcast_id(sent) == broadcast_id(old packet))
  }

  // A frame from a host that's known to have failed is refused, and does nothing.
  claim if source_of(old packet) is some((origin, generation))
      and @failures.has(origin, generation) {
    Links.deliver never called
      and Links.transmit never called
      and identical(self, old self)
      and if headers.parse(old packet)?.to == @address { fails :from_failed_host }
  }

  // A host that has its own notice refuses every other frame too.
  claim if source_of(old packet) is some((origin, generation))
      and not @failures.has(origin, generation)
      and @failures.has(@address, @generation) {
    identical(self, old self)
      and if headers.parse(old packet)?.to == @address { fails :to_failed_host }
  }

  // Forwarding doesn't hide where a frame started.
  claim before Links.transmit(_, sent) {
    is_correction(sent) or source_of(sent) == source_of(old packet)
  }

  // A frame for one machine only follows a location, or a departure, whose host hasn't failed.
  claim before Links.transmit(to, sent) {
    if headers.parse(old packet) is some(came)
        and came.kind is not :broadcast(_)
        and not is_correction(sent) {
      (old self).relays(came) or (old self).onward(came.machine, came.version) == to
    }
  }

  // A unicast frame is delivered if its machine is here, and otherwise follows any newer location.
  claim if headers.parse(old packet) is some(came)
      and came.kind is :unicast(_)
      and came.to == @address
      and has_frame(old packet)
      and not @is_shut_out(came) {
    if @has(came.machine) {
      succeeds
        and Links.deliver(to: came.machine) called
        and Links.deliver.calls.size == 1
        and Links.transmit never called
    } else if @locate(came.machine) is some(known)
        and known.version > came.version
        and known.host is some(next)
        and next != @address
        and not @names_failed(known) {
      succeeds
        and Links.transmit(to: next) called
        and (came.origin == @address or Links.transmit(to: came.origin) called)
        and Links.deliver never called
    } else {
      fails and Links.deliver never called
    }
  }

  // A frame that's refused has gone nowhere, so trying it again can't repeat it. The failure names
  // the machine to look up.
  claim if fails {
    Links.deliver never called and every Links.transmit(_, sent) returned _ { is_correction(sent) }
  }

  claim if fails and @arrival(old packet) is some(came) { fails :needs_location(came.machine) }

  // A straggler keeps its machine, its origin and its kind, and takes the version that it follows.
  claim if @arrival(old packet) is some(came)
      and came.kind is :unicast(_) | :relayed(_)
      and @receiver(came) is none
      and not @relays(came)
      and @onward(came.machine, came.version) is some(to)
      and @locate(came.machine) is some(known) {
    was_sent(Header { ..came, to, version: known.version })
  }

  // A packet does nothing if its header is damaged, or it's too short or for another host, or its
  // frame is shut out.
  claim if @arrival(old packet) is none {
    fails and Links.deliver never called and Links.transmit never called
  }

  // Only a correction changes where this host sends packets.
  claim (succeeds and is_correction(old packet)) or @routes_same(old self)

  // A broadcast reaches each of its tenant's machines here that awaits it.
  claim if @arrival(old packet) is some(came) and came.kind is :broadcast(serial) {
    succeeds and every machine: Machine {
      is_owed =
        machine.tenant == came.machine.tenant and (old self).awaits(machine, came.origin, serial)
      if is_owed { Links.deliver(to: machine) called }
    }
  }

  // It follows each machine that was here when its audience was drawn up, and has since left. It
  // goes nowhere else, so it doesn't follow one that only passed through.
  claim if @arrival(old packet) is some(came) and came.kind is :broadcast(_) {
    every stay in (old self).stays(came.machine.tenant) {
      if (old self).relayed_copy(came, stay) is some(went) { was_sent(went) }
    }
  }

  claim before Links.transmit(_, sent) {
    if headers.parse(old packet) is some(came)
        and came.kind is :broadcast(_)
        and not is_correction(sent) {
      any stay in (old self).stays(came.machine.tenant) {
        (old self).relayed_copy(came, stay) is some(went) and headers.parse(sent) == went
      }
    }
  }

  // A relayed copy follows its machine if that has left, and otherwise reaches it or chases it.
  claim if @arrival(old packet) is some(came) and came.kind is :relayed(serial) {
    if (old self).relays(came) {
      succeeds
        and Links.deliver never called
        and any stay in (old self).stays(came.machine.tenant) {
          (old self).relayed_copy(came, stay) is some(went) and was_sent(went)
        }
    } else if (old self).receiver(came) is some(receiver) {
      succeeds
        and Links.transmit never called
        and if (old self).awaits(receiver, came.origin, serial) {
          Links.deliver(to: receiver) called
        }
    } else {
      succeeds == ((old self).onward(came.machine, came.version) is not none)
    }
  }

  // A packet for one machine reaches no other, and never fans out.
  claim before Links.deliver(to, _) {
    headers.parse(old packet) is some(came)
      and (came.kind is :broadcast(_) or (old self).receiver(came) == to)
  }

  claim before Links.transmit(_, _) {
    headers.parse(old packet) is some(came)
      and (came.kind is :broadcast(_)
        or every Links.transmit(_, earlier) returned _ { is_correction(earlier) })
  }

  // A packet costs no machine another broadcast, nor this one if it's meant for another machine.
  claim match @arrival(old packet) {
    some(Header { kind: :broadcast(serial), machine, origin, .. }) =>
      @keeps_waiting(old self, machine.tenant, origin, serial)
    some(Header { kind: :relayed(serial), machine, origin, version, .. }) => {
      hearer = (old self).hearer(machine, version) else machine
      @keeps_waiting(old self, machine.tenant, origin, serial) and @leaves_others(old self, hearer)
    }
    else => every machine: Machine { identical(@guest(machine), (old self).guest(machine)) }
  }

  // A correction goes to the packet's origin, and says what this host knows.
  claim before Links.transmit(to, sent) {
    headers.parse(old packet) is some(came)
      and headers.parse(sent) is some(went)
      and went.to == to
      and if is_correction(sent) { (old self).may_correct(came, went) }
  }

  // A sender is corrected if its frame's machine has moved or been removed, or if its broadcast had
  // to be relayed, or came by an old audience to a host with none of its tenant's machines.
  claim if @arrival(old packet) is some(came) and (old self).owes_correction(came) {
    was_corrected(came.origin)
  }

  // A correction is taken, unless this host knows better, and is never answered.
  claim if @arrival(old packet) is some(came) and is_correction(old packet) {
    succeeds
      and Links.transmit never called
      and Links.deliver never called
      and @has_noted(old self, came.machine.tenant, came.version)
      and if news_in(came) is some(location) { @has_learned(old self, location) }
  }

  claim if fails { packet == old packet } else { packet[headroom..] == (old packet)[headroom..] }

  header = headers.parse(packet) else fail :malformed
  if header.to != @address { fail :wrong_host }
  Header { machine, origin, version, .. } = header
  if header.origin_generation() is some(generation) {
    if @failures.has(origin, generation) { fail :from_failed_host }
    if @failures.has(@address, @generation) { fail :to_failed_host }
  }

  match header.kind {
    :moved(host, generation) => @learn(Location { machine, host, generation, version })
    :removed => @learn(Location { machine, host: none, version })
    :outdated => @learn_version(machine.tenant, version)
    _ if not has_frame(packet) => fail :malformed
    :unicast(_) if @has(machine) => Links.deliver(machine, packet[headroom..])
    :relayed(_) if @departure(machine, version) is some(departure) =>
      @relay(header, departure, edit packet)
    :relayed(serial) if @hearer(machine, version) is some(hearer) => {
      is_new = @admit(hearer, origin, serial)
      if is_new { Links.deliver(hearer, packet[headroom..]) }
    }
    :unicast(_) | :relayed(_) => if not @forward(header, edit packet) {
      fail :needs_location(machine)
    }
    :broadcast(serial) => {
      @deliver_to_all(machine.tenant, origin, serial, packet[headroom..])
      prove every Links.deliver(to, _) returned _ { not @awaits(to, origin, serial) }
      @relay_and_correct(header, serial, edit packet)
    }
  }
}

fn transmit(header: Header, edit packet: [u8]) {
  require packet.size >= headroom

  headers.write(header, edit packet)
  Links.transmit(header.to, packet)
}

fn has_frame(packet: [u8]) -> Bool { packet.size >= headroom + frame_header_size }
