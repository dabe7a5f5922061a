// The two ways that a packet enters a host: from one of its machines, and from the wire.
//
// Each one's claims are grouped by rule, under the name of the file that has that rule's terms.

part of overlay

// Sends a frame that a machine on this host wrote, after `headroom` bytes that are overwritten.
pub fn Host.send(edit self, sender: Machine, edit packet: [u8]) fails Undelivered uses Links {
  spec is_valid = (old packet).size >= headroom + frame_header_size
    and (old self).has(sender)
    and not (old self).knows_it_failed()
  spec addressee = Machine { tenant: sender.tenant, mac: destination_of(old packet) }
  spec is_broadcast = is_valid and addressee.mac.is_group()

  // A frame that's refused has gone nowhere, and only a broadcast changes the host.
  claim is_valid or fails
  claim if fails { was_silent() }
  claim (is_broadcast and succeeds) or identical(self, old self)

  // -- rules/tenants.stet

  // The tenant is the sender's, whatever the packet holds, and the frame is untouched.
  claim before Links.deliver(to, frame) {
    to.tenant == sender.tenant and frame == (old packet)[headroom..]
  }

  claim before Links.transmit(_, sent) {
    tenant_of(sent) == sender.tenant and sent[headroom..] == (old packet)[headroom..]
  }

  claim if fails { packet == old packet } else { packet[headroom..] == (old packet)[headroom..] }

  // -- rules/forwarding.stet

  // A unicast frame goes to its machine if that's here, or else to the last host that's known.
  claim if is_valid and not addressee.mac.is_group() {
    if (old self).has(addressee) {
      succeeds and was_only_delivered(addressee)
    } else if (old self).onward(addressee, 0) is some(next) {
      succeeds and was_only_transmitted(next)
    } else {
      fails :needs_location(addressee)
    }
  }

  claim before Links.transmit(to, sent) {
    addressee.mac.is_group() or (old self).is_own_unicast(sent, addressee, to)
  }

  // -- rules/broadcasts.stet

  // A broadcast needs an audience that's as new as anything that this host has heard.
  claim if is_broadcast {
    if (old self).has_fresh_audience(sender.tenant) {
      succeeds
    } else {
      fails :needs_audience(sender.tenant)
    }
  }

  // It's copied once to each other host in that audience, and nowhere else.
  claim if is_broadcast and succeeds {
    (old self).audience(sender.tenant) is some(wanted)
      and Links.transmit.calls.map(call => call.args.to)
        == wanted.hosts.filter(host => host != @address)
  }

  // All its copies have one number, which is this host's next for the tenant.
  spec number = (old self).last_serial(sender.tenant) + 1
  claim if is_broadcast and succeeds { @last_serial(sender.tenant) == number }
  claim before Links.transmit(to, sent) {
    if is_broadcast { (old self).is_own_broadcast(sent, sender.tenant, to) }
  }

  // Here, it reaches just those of the sender's neighbors that await it, once. After that, neither
  // they nor the sender await it.
  claim before Links.deliver(machine, _) { Links.deliver(to: machine) never called }
  claim before Links.deliver(to, _) {
    if is_broadcast {
      to != sender
        and number <= u64.max_value()
        and (old self).awaits(to, old @address, u64(number))
    }
  }

  claim if is_broadcast and succeeds { @reached_neighbors(old self, sender) }

  // It costs no machine any other broadcast.
  claim if is_broadcast and succeeds {
    @keeps_waiting(old self, sender.tenant, @address, @last_serial(sender.tenant))
  }

  if not has_frame(packet) { fail :malformed }
  if not @has(sender) { fail :not_attached }
  if @has_own_notice() { fail :from_failed_host }
  target = Machine { tenant: sender.tenant, mac: Mac(packet.load_be64(headroom) >> 16) }
  if target.mac.is_group() { return @broadcast(sender, edit packet) }
  if @has(target) { return Links.deliver(target, packet[headroom..]) }

  (to, version) = @next_hop(target, newer_than: 0) else fail :needs_location(target)
  transmit(
    Header { kind: :unicast(@generation), machine: target, to, origin: @address, version },
    edit packet,
  )
}

// Handles a packet from the wire. If it has to be forwarded, its header is rewritten in place.
pub fn Host.receive(edit self, edit packet: [u8]) fails Undelivered uses Links {
  // -- rules/tenants.stet

  // A frame stays in its header's tenant, and is untouched.
  claim before Links.deliver(to, frame) {
    tenant_of(old packet) == to.tenant and frame == (old packet)[headroom..]
  }

  claim before Links.transmit(_, sent) { keeps_tenant_and_frame(old packet, sent) }
  claim if fails { packet == old packet } else { packet[headroom..] == (old packet)[headroom..] }

  // A packet does nothing if its header is damaged, or it's too short or for another host, or its
  // frame is shut out.
  claim if @arrival(old packet) is none { fails and was_silent() }

  // -- rules/failures.stet

  // A frame from a host that's known to have failed is refused, and does nothing. A host that has
  // its own notice refuses every other frame too.
  spec is_for_here = headers.parse(old packet)?.to == old @address
  claim if source_of(old packet) is some((origin, generation)) {
    if @failures.has(origin, generation) {
      was_silent() and identical(self, old self) and if is_for_here { fails :from_failed_host }
    } else if @knows_it_failed() {
      identical(self, old self) and if is_for_here { fails :to_failed_host }
    }
  }

  // Forwarding doesn't hide where a frame started.
  claim before Links.transmit(_, sent) {
    is_correction(sent) or source_of(sent) == source_of(old packet)
  }

  // -- rules/forwarding.stet

  // Each hop takes a newer version than the last, so a packet can't loop.
  claim before Links.transmit(_, sent) { has_newer_version(sent, than: old packet) }

  // A unicast frame is delivered if its machine is here, and otherwise follows any newer location.
  claim if @arrival(old packet) is some(came) and came.kind is :unicast(_) {
    if @has(came.machine) {
      succeeds and was_only_delivered(came.machine)
    } else if @onward(came.machine, came.version) is some(next) {
      succeeds and @was_passed_on(came, next)
    } else {
      fails and Links.deliver never called
    }
  }

  claim if @arrival(old packet) is some(came) and @forwarded_copy(came) is some(went) {
    was_sent(went)
  }

  // A packet for one machine reaches no other, goes nowhere else, and never fans out.
  claim before Links.deliver(to, _) { (old self).may_deliver(old packet, to) }
  claim before Links.transmit(to, sent) {
    is_correction(sent) or (old self).may_pass_on(old packet, to)
  }

  claim before Links.transmit(_, _) { may_send_more(old packet) }

  // A frame that's refused has gone nowhere, so trying it again can't repeat it. The failure names
  // the machine to look up.
  claim if fails { Links.deliver never called and sent_only_corrections() }
  claim if fails and @arrival(old packet) is some(came) { fails :needs_location(came.machine) }

  // -- rules/broadcasts.stet

  // A machine only gets a broadcast that it awaits, and then no longer awaits it.
  claim before Links.deliver(machine, _) { Links.deliver(to: machine) never called }
  claim before Links.deliver(to, _) {
    if broadcast_id(old packet) is some((origin, serial)) { (old self).awaits(to, origin, serial) }
  }

  claim if broadcast_id(old packet) is some((origin, serial)) {
    every Links.deliver(to, _) returned _ { not @awaits(to, origin, serial) }
  }

  // One that's passed on can still be recognized as the same one.
  claim before Links.transmit(_, sent) {
    is_correction(sent) or broadcast_id(sent) == broadcast_id(old packet)
  }

  // It reaches each of its tenant's machines here that awaits it, and costs none of them another.
  claim if @arrival(old packet) is some(came) and came.kind is :broadcast(serial) {
    succeeds and (old self).reached_all(came.machine.tenant, came.origin, serial)
  }

  claim @costs_no_other_broadcast(old self, old packet)

  // -- rules/relays.stet

  // A broadcast follows each machine that was here when its audience was drawn up, and has since
  // left. It goes nowhere else, so it doesn't follow one that only passed through.
  claim if @arrival(old packet) is some(came) and came.kind is :broadcast(_) {
    (old self).sent_every_copy(came)
  }

  claim before Links.transmit(_, sent) {
    if headers.parse(old packet) is some(came) and came.kind is :broadcast(_) {
      is_correction(sent) or (old self).is_relayed_copy(sent, came)
    }
  }

  // A relayed copy follows its machine if that has left, and otherwise reaches it or chases it.
  claim if @arrival(old packet) is some(came) and came.kind is :relayed(serial) {
    if (old self).relays(came) {
      succeeds and Links.deliver never called and (old self).sent_a_copy(came)
    } else if (old self).receiver(came) is some(receiver) {
      is_owed = (old self).awaits(receiver, came.origin, serial)
      succeeds and Links.transmit never called and if is_owed { Links.deliver(to: receiver) called }
    } else {
      succeeds == ((old self).onward(came.machine, came.version) is not none)
    }
  }

  // -- rules/corrections.stet

  // A sender that's owed a correction gets one, and each correction says what this host knows.
  claim if @arrival(old packet) is some(came) and (old self).owes_correction(came) {
    was_corrected(came.origin)
  }

  claim before Links.transmit(to, sent) { (old self).is_true_answer(old packet, sent, to) }

  // -- rules/news.stet

  // A correction is taken, unless this host knows better, and is never answered.
  claim if @arrival(old packet) is some(came) and is_correction(old packet) {
    succeeds and was_silent() and @has_taken(old self, came)
  }

  // Nothing else changes where this host sends packets.
  claim (succeeds and is_correction(old packet)) or @routes_same(old self)

  header = headers.parse(packet) else fail :malformed
  if header.to != @address { fail :wrong_host }
  Header { machine, origin, version, .. } = header
  if header.origin_generation() is some(generation) {
    if @failures.has(origin, generation) { fail :from_failed_host }
    if @has_own_notice() { fail :to_failed_host }
  }

  match header.kind {
    :moved(host, generation) => @learn(Location { machine, host, generation, version })
    :removed => @learn(Location { machine, host: none, version })
    :outdated => @learn_version(machine.tenant, version)
    _ if not has_frame(packet) => fail :malformed
    :unicast(_) if @has(machine) => Links.deliver(machine, packet[headroom..])
    :relayed(_) if @departure(machine, version) is some(departure) =>
      @relay(header, departure, edit packet)
    :relayed(serial) if @hearer(machine, version) is some(hearer) => {
      is_new = @admit(hearer, origin, serial)
      if is_new { Links.deliver(hearer, packet[headroom..]) }
    }
    :unicast(_) | :relayed(_) => if not @forward(header, edit packet) {
      fail :needs_location(machine)
    }
    :broadcast(serial) => {
      @deliver_to_all(machine.tenant, origin, serial, packet[headroom..])
      prove every Links.deliver(to, _) returned _ { not @awaits(to, origin, serial) }
      @relay_and_correct(header, serial, edit packet)
    }
  }
}

fn transmit(header: Header, edit packet: [u8]) {
  require packet.size >= headroom

  headers.write(header, edit packet)
  Links.transmit(header.to, packet)
}

fn has_frame(packet: [u8]) -> Bool { packet.size >= headroom + frame_header_size }
