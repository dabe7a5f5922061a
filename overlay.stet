// Private Ethernet networks for many tenants, tunneled over one provider's wires.
//
// A Directory says where each machine is. Each Host wraps its machines' frames in packets, and
// unwraps those from other hosts. It does no input or output of its own, and hands both to Links.

pub module

must only panic explicitly

import ./address
import ./cache { LocationCache, only_advanced }
import ./directory
import ./failures { Failures }
import ./guest as guests
import ./header as headers { Header }

part host/state, host/machines

// Each of these has the spec functions for one rule.
part rules/tenants, rules/failures, rules/forwarding, rules/broadcasts, rules/relays
part rules/corrections, rules/news

pub type Tenant = address.Tenant
pub type HostAddress = address.HostAddress
pub type Generation = address.Generation
pub type Mac = address.Mac
pub type Machine = address.Machine
pub type Version = address.Version
pub type Directory = directory.Directory
pub type DirectoryError = directory.DirectoryError
pub type Location = directory.Location
pub type Change = directory.Change
pub type MacChange = directory.MacChange
pub type Audience = directory.Audience
pub type Permit = directory.Permit
pub type StartError = directory.StartError
pub type Declaration = directory.Declaration
pub type DeclareError = directory.DeclareError
pub type Notice = failures.Notice
pub type Guest = guests.Guest

// Ethernet's broadcast address.
pub const everyone: Mac = address.everyone

// A packet is this many bytes that are reserved for the overlay, and then a frame.
pub const headroom = headers.header_size

// A frame starts with its destination, its source and its EtherType.
pub const frame_header_size = 14

// Where a host's output goes. The bytes are only lent, since they're still in the caller's buffer.
pub port Links {
  // Puts a packet on the wire. Give it to `receive` at the other end.
  transmit(to: HostAddress, packet: [u8])

  // Hands a frame to a machine on this host.
  deliver(to: Machine, frame: [u8])
}

// Why a packet went no further. The packet is left as it was, so the call can be made again.
pub type Undelivered =
  // Give `learn` the directory's answer, and try once more, even if that wasn't news. If it's
  // refused again, the machine is on its way to this host or to one that has failed, so hold the
  // packet until a machine is attached by that address, and then start over. If the directory has
  // no such machine, drop the packet, since a tenant can send to any address.
  | needs_location(Machine)
  // Give `learn_audience` the directory's answer, and try again.
  | needs_audience(Tenant)
  | not_attached
  | malformed
  | wrong_host
  // Drop the packet, since it will never be accepted.
  | from_failed_host
  // Drop this one too, since the host that it reached knows that it has failed.
  | to_failed_host

pub Undelivered is Shown {
  fn text(self) -> Text {
    match self {
      :needs_location(_) => "this host doesn't know where the machine is"
      :needs_audience(_) => "this host doesn't know which hosts want the tenant's broadcasts"
      :not_attached => "the sender isn't attached to this host"
      :malformed => "the packet is too short, or its header is damaged"
      :wrong_host => "the packet is addressed to another host"
      :from_failed_host => "the frame started on a host that has been declared failed"
      :to_failed_host => "the frame reached a host that has been declared failed"
    }
  }
}

// A host didn't take a Guest, and nothing has changed. Keep the Guest, since no other is made.
pub data Refusal { guest: Guest, reason: RefusalReason }

// `attach` gives just the first two, and `take_back` all but the first.
pub type RefusalReason = wrong_host | address_attached | not_from_here | no_notice | own_notice

pub Refusal is Shown {
  fn text(self) -> Text {
    match @reason {
      :wrong_host => "the machine was sent to another host, or another generation at this address"
      :address_attached => "another machine is still attached to this host by the same address"
      :not_from_here => "this isn't the host that the machine last left"
      :no_notice => "this host hasn't been told that the machine's destination has failed"
      :own_notice => "this host has been declared failed"
    }
  }
}

pub type DetachError = not_attached | stale | host_failed

pub DetachError is Shown {
  fn text(self) -> Text {
    match self {
      :not_attached => "the machine isn't attached to this host"
      :stale => "the change is no newer than the one that brought the machine here"
      :host_failed => "the move is to a host that has failed since it was recorded"
    }
  }
}

pub type MacChangeError = not_attached | stale | address_attached

pub MacChangeError is Shown {
  fn text(self) -> Text {
    match self {
      :not_attached => "the machine isn't attached to this host by its old address"
      :stale => "the change is no newer than the one that gave the machine its address"
      :address_attached => "another machine is still attached to this host by the new address"
    }
  }
}

pub data HostOptions {
  // How many runs of missing broadcasts a machine still waits for, from each host. Each takes 16
  // bytes.
  max_gaps: Size = 1024,
}

// One time that a machine was on a host. It came by the version `arrived`, and went by `left`. It
// had the address `mac` from the version `named` on.
type Stay { mac: Mac, named: Version, added: Version, arrived: Version, left: Version }

// The other host that a machine last left for, the version that took it there, and its address.
type Departure { to: HostAddress, generation: Generation, version: Version, mac: Mac }

// Builds a packet around a new frame. Any buffer with a frame after `headroom` bytes does as well.
pub fn new_packet(to: Mac, from: Mac, ether_type: u16, payload: [u8]) -> List<u8> {
  var packet = List<u8>()
  packet.reserve(headroom + frame_header_size + payload.size)
  packet.grow_to(headroom, 0)
  packet.extend(u64(to).be_bytes()[2..])
  packet.extend(u64(from).be_bytes()[2..])
  packet.put_be16(ether_type)
  packet.extend(payload)
  packet
}

// Sends a frame that a machine on this host wrote, after `headroom` bytes that are overwritten.
pub fn Host.send(edit self, sender: Machine, edit packet: [u8]) fails Undelivered uses Links {
  // The tenant is the sender's, whatever the packet holds.
  claim before Links.deliver(to, frame) {
    to.tenant == sender.tenant and frame == (old packet)[headroom..]
  }

  claim before Links.transmit(_, sent) {
    tenant_of(sent) == sender.tenant and sent[headroom..] == (old packet)[headroom..]
  }

  claim if fails { packet == old packet } else { packet[headroom..] == (old packet)[headroom..] }
  claim if fails { Links.deliver never called and Links.transmit never called }

  spec is_valid = (old packet).size >= headroom + frame_header_size
    and (old self).has(sender)
    and not (old @failures).has(old @address, old @generation)
  spec addressee = Machine { tenant: sender.tenant, mac: destination_of(old packet) }
  claim is_valid or fails

  // A unicast frame goes to its machine if that's here, or else to the last host that's known.
  claim if is_valid and not addressee.mac.is_group() {
    if (old self).has(addressee) {
      succeeds
        and Links.deliver(to: addressee) called
        and Links.deliver.calls.size == 1
        and Links.transmit never called
    } else if (old self).onward(addressee, 0) is some(next) {
      succeeds
        and Links.transmit(to: next) called
        and Links.transmit.calls.size == 1
        and Links.deliver never called
    } else {
      fails :needs_location(addressee)
    }
  }

  claim before Links.transmit(to, sent) {
    addressee.mac.is_group()
      or ((old self).locate(addressee) is some(known)
        and headers.parse(sent) == Header {
          kind: :unicast(old @generation),
          machine: addressee,
          to,
          origin: old @address,
          version: known.version,
        })
  }

  // A broadcast needs an audience that's as new as anything that this host has heard.
  spec is_broadcast = is_valid and addressee.mac.is_group()
  claim if is_broadcast {
    if (old self).has_fresh_audience(sender.tenant) {
      succeeds
    } else {
      fails :needs_audience(sender.tenant)
    }
  }

  // It's copied once to each other host in that audience, and nowhere else.
  claim if is_broadcast and succeeds {
    (old self).audience(sender.tenant) is some(wanted)
      and Links.transmit.calls.map(call => call.args.to)
        == wanted.hosts.filter(host => host != @address)
  }

  // All its copies have one number, which is this host's next for the tenant.
  spec number = (old self).last_serial(sender.tenant) + 1
  claim if is_broadcast and succeeds { @last_serial(sender.tenant) == number }
  claim before Links.transmit(to, sent) {
    if is_broadcast {
      headers.parse(sent) is some(went)
        and went.kind is :broadcast(serial)
        and serial == number
        and (went.to, went.origin) == (to, old @address)
        and went.origin_generation() == old @generation
        and went.version == (old self).audience(sender.tenant)?.version
    }
  }

  // Here, it reaches just those of the sender's neighbors that await it, once. After that, neither
  // they nor the sender await it.
  claim before Links.deliver(machine, _) { Links.deliver(to: machine) never called }
  claim before Links.deliver(to, _) {
    if is_broadcast {
      to != sender
        and number <= u64.max_value()
        and (old self).awaits(to, old @address, u64(number))
    }
  }

  claim if is_broadcast and succeeds {
    serial = @last_serial(sender.tenant)
    every mac: Mac {
      machine = Machine { tenant: sender.tenant, mac }
      is_owed = machine != sender and (old self).awaits(machine, @address, serial)
      not @awaits(machine, @address, serial) and if is_owed { Links.deliver(to: machine) called }
    }
  }

  // It costs no machine any other broadcast.
  claim if is_broadcast and succeeds {
    @keeps_waiting(old self, sender.tenant, @address, @last_serial(sender.tenant))
  } else {
    identical(self, old self)
  }

  if not has_frame(packet) { fail :malformed }
  if not @has(sender) { fail :not_attached }
  if @failures.has(@address, @generation) { fail :from_failed_host }
  target = Machine { tenant: sender.tenant, mac: Mac(packet.load_be64(headroom) >> 16) }
  if target.mac.is_group() { return @broadcast(sender, edit packet) }
  if @has(target) { return Links.deliver(target, packet[headroom..]) }

  (to, version) = @next_hop(target, newer_than: 0) else fail :needs_location(target)
  transmit(
    Header { kind: :unicast(@generation), machine: target, to, origin: @address, version },
    edit packet,
  )
}

// Handles a packet from the wire. If it has to be forwarded, its header is rewritten in place.
pub fn Host.receive(edit self, edit packet: [u8]) fails Undelivered uses Links {
  claim before Links.deliver(to, frame) {
    tenant_of(old packet) == to.tenant and frame == (old packet)[headroom..]
  }

  // A machine only gets a broadcast that it awaits, and then no longer awaits it.
  claim before Links.deliver(machine, _) { Links.deliver(to: machine) never called }
  claim before Links.deliver(to, _) {
    if broadcast_id(old packet) is some((origin, serial)) { (old self).awaits(to, origin, serial) }
  }

  claim if broadcast_id(old packet) is some((origin, serial)) {
    every Links.deliver(to, _) returned _ { not @awaits(to, origin, serial) }
  }

  // Each hop takes a newer version than the last, so a packet can't loop.
  claim before Links.transmit(_, sent) {
    headers.parse(old packet) is some(came)
      and headers.parse(sent) is some(went)
      and went.machine.tenant == came.machine.tenant
      and went.version > came.version
  }

  // What's forwarded is the same frame, and a broadcast can still be recognized as the same one.
  claim before Links.transmit(_, sent) {
    is_correction(sent)
      or (sent[headroom..] == (old packet)[headroom..]
        and broadcast_id(sent) == broadcast_id(old packet))
  }

  // A frame from a host that's known to have failed is refused, and does nothing.
  claim if source_of(old packet) is some((origin, generation))
      and @failures.has(origin, generation) {
    Links.deliver never called
      and Links.transmit never called
      and identical(self, old self)
      and if headers.parse(old packet)?.to == @address { fails :from_failed_host }
  }

  // A host that has its own notice refuses every other frame too.
  claim if source_of(old packet) is some((origin, generation))
      and not @failures.has(origin, generation)
      and @failures.has(@address, @generation) {
    identical(self, old self)
      and if headers.parse(old packet)?.to == @address { fails :to_failed_host }
  }

  // Forwarding doesn't hide where a frame started.
  claim before Links.transmit(_, sent) {
    is_correction(sent) or source_of(sent) == source_of(old packet)
  }

  // A frame for one machine only follows a location, or a departure, whose host hasn't failed.
  claim before Links.transmit(to, sent) {
    if headers.parse(old packet) is some(came)
        and came.kind is not :broadcast(_)
        and not is_correction(sent) {
      (old self).relays(came) or (old self).onward(came.machine, came.version) == to
    }
  }

  // A unicast frame is delivered if its machine is here, and otherwise follows any newer location.
  claim if headers.parse(old packet) is some(came)
      and came.kind is :unicast(_)
      and came.to == @address
      and has_frame(old packet)
      and not @is_shut_out(came) {
    if @has(came.machine) {
      succeeds
        and Links.deliver(to: came.machine) called
        and Links.deliver.calls.size == 1
        and Links.transmit never called
    } else if @locate(came.machine) is some(known)
        and known.version > came.version
        and known.host is some(next)
        and next != @address
        and not @names_failed(known) {
      succeeds
        and Links.transmit(to: next) called
        and (came.origin == @address or Links.transmit(to: came.origin) called)
        and Links.deliver never called
    } else {
      fails and Links.deliver never called
    }
  }

  // A frame that's refused has gone nowhere, so trying it again can't repeat it. The failure names
  // the machine to look up.
  claim if fails {
    Links.deliver never called and every Links.transmit(_, sent) returned _ { is_correction(sent) }
  }

  claim if fails and @arrival(old packet) is some(came) { fails :needs_location(came.machine) }

  // A straggler keeps its machine, its origin and its kind, and takes the version that it follows.
  claim if @arrival(old packet) is some(came)
      and came.kind is :unicast(_) | :relayed(_)
      and @receiver(came) is none
      and not @relays(came)
      and @onward(came.machine, came.version) is some(to)
      and @locate(came.machine) is some(known) {
    was_sent(Header { ..came, to, version: known.version })
  }

  // A packet does nothing if its header is damaged, or it's too short or for another host, or its
  // frame is shut out.
  claim if @arrival(old packet) is none {
    fails and Links.deliver never called and Links.transmit never called
  }

  // Only a correction changes where this host sends packets.
  claim (succeeds and is_correction(old packet)) or @routes_same(old self)

  // A broadcast reaches each of its tenant's machines here that awaits it.
  claim if @arrival(old packet) is some(came) and came.kind is :broadcast(serial) {
    succeeds and every machine: Machine {
      is_owed =
        machine.tenant == came.machine.tenant and (old self).awaits(machine, came.origin, serial)
      if is_owed { Links.deliver(to: machine) called }
    }
  }

  // It follows each machine that was here when its audience was drawn up, and has since left. It
  // goes nowhere else, so it doesn't follow one that only passed through.
  claim if @arrival(old packet) is some(came) and came.kind is :broadcast(_) {
    every stay in (old self).stays(came.machine.tenant) {
      if (old self).relayed_copy(came, stay) is some(went) { was_sent(went) }
    }
  }

  claim before Links.transmit(_, sent) {
    if headers.parse(old packet) is some(came)
        and came.kind is :broadcast(_)
        and not is_correction(sent) {
      any stay in (old self).stays(came.machine.tenant) {
        (old self).relayed_copy(came, stay) is some(went) and headers.parse(sent) == went
      }
    }
  }

  // A relayed copy follows its machine if that has left, and otherwise reaches it or chases it.
  claim if @arrival(old packet) is some(came) and came.kind is :relayed(serial) {
    if (old self).relays(came) {
      succeeds
        and Links.deliver never called
        and any stay in (old self).stays(came.machine.tenant) {
          (old self).relayed_copy(came, stay) is some(went) and was_sent(went)
        }
    } else if (old self).receiver(came) is some(receiver) {
      succeeds
        and Links.transmit never called
        and if (old self).awaits(receiver, came.origin, serial) {
          Links.deliver(to: receiver) called
        }
    } else {
      succeeds == ((old self).onward(came.machine, came.version) is not none)
    }
  }

  // A packet for one machine reaches no other, and never fans out.
  claim before Links.deliver(to, _) {
    headers.parse(old packet) is some(came)
      and (came.kind is :broadcast(_) or (old self).receiver(came) == to)
  }

  claim before Links.transmit(_, _) {
    headers.parse(old packet) is some(came)
      and (came.kind is :broadcast(_)
        or every Links.transmit(_, earlier) returned _ { is_correction(earlier) })
  }

  // A packet costs no machine another broadcast, nor this one if it's meant for another machine.
  claim match @arrival(old packet) {
    some(Header { kind: :broadcast(serial), machine, origin, .. }) =>
      @keeps_waiting(old self, machine.tenant, origin, serial)
    some(Header { kind: :relayed(serial), machine, origin, version, .. }) => {
      hearer = (old self).hearer(machine, version) else machine
      @keeps_waiting(old self, machine.tenant, origin, serial) and @leaves_others(old self, hearer)
    }
    else => every machine: Machine { identical(@guest(machine), (old self).guest(machine)) }
  }

  // A correction goes to the packet's origin, and says what this host knows.
  claim before Links.transmit(to, sent) {
    headers.parse(old packet) is some(came)
      and headers.parse(sent) is some(went)
      and went.to == to
      and if is_correction(sent) { (old self).may_correct(came, went) }
  }

  // A sender is corrected if its frame's machine has moved or been removed, or if its broadcast had
  // to be relayed, or came by an old audience to a host with none of its tenant's machines.
  claim if @arrival(old packet) is some(came) and (old self).owes_correction(came) {
    was_corrected(came.origin)
  }

  // A correction is taken, unless this host knows better, and is never answered.
  claim if @arrival(old packet) is some(came) and is_correction(old packet) {
    succeeds
      and Links.transmit never called
      and Links.deliver never called
      and @has_noted(old self, came.machine.tenant, came.version)
      and if news_in(came) is some(location) { @has_learned(old self, location) }
  }

  claim if fails { packet == old packet } else { packet[headroom..] == (old packet)[headroom..] }

  header = headers.parse(packet) else fail :malformed
  if header.to != @address { fail :wrong_host }
  Header { machine, origin, version, .. } = header
  if header.origin_generation() is some(generation) {
    if @failures.has(origin, generation) { fail :from_failed_host }
    if @failures.has(@address, @generation) { fail :to_failed_host }
  }

  match header.kind {
    :moved(host, generation) => @learn(Location { machine, host, generation, version })
    :removed => @learn(Location { machine, host: none, version })
    :outdated => @learn_version(machine.tenant, version)
    _ if not has_frame(packet) => fail :malformed
    :unicast(_) if @has(machine) => Links.deliver(machine, packet[headroom..])
    :relayed(_) if @departure(machine, version) is some(departure) =>
      @relay(header, departure, edit packet)
    :relayed(serial) if @hearer(machine, version) is some(hearer) => {
      is_new = @admit(hearer, origin, serial)
      if is_new { Links.deliver(hearer, packet[headroom..]) }
    }
    :unicast(_) | :relayed(_) => if not @forward(header, edit packet) {
      fail :needs_location(machine)
    }
    :broadcast(serial) => {
      @deliver_to_all(machine.tenant, origin, serial, packet[headroom..])
      prove every Links.deliver(to, _) returned _ { not @awaits(to, origin, serial) }
      @relay_and_correct(header, serial, edit packet)
    }
  }
}

// Copies a frame to each other host in its tenant's audience, and to the sender's neighbors.
fn Host.broadcast(edit self, sender: Machine, edit packet: [u8]) fails Undelivered {
  require packet.size >= headroom

  claim before Links.deliver(to, frame) {
    to.tenant == sender.tenant and frame == (old packet)[headroom..]
  }

  claim before Links.transmit(_, sent) {
    tenant_of(sent) == sender.tenant and sent[headroom..] == (old packet)[headroom..]
  }

  spec number = (old self).last_serial(sender.tenant) + 1
  claim before Links.transmit(to, sent) {
    headers.parse(sent) is some(went)
      and went.kind is :broadcast(serial)
      and serial == number
      and (went.to, went.origin) == (to, old @address)
      and went.origin_generation() == old @generation
      and went.version == (old self).audience(sender.tenant)?.version
  }

  claim before Links.deliver(to, _) {
    to != sender and number <= u64.max_value() and (old self).awaits(to, old @address, u64(number))
  }

  claim packet[headroom..] == (old packet)[headroom..]
  claim @remembers(old self) and @routes_same(old self)
  claim if succeeds {
    @keeps_waiting(old self, sender.tenant, @address, @last_serial(sender.tenant))
  }

  tenant = sender.tenant
  edit segment = @segments.get(tenant) else panic("an attached machine is in a segment")
  version = segment.audience.version
  if version < segment.newest_version or segment.audience.failures < @failures.newest {
    fail :needs_audience(tenant)
  }

  // One more would be the number of a replacement's broadcast.
  if segment.last_serial % (1 << 48) == (1 << 48) - 1 { panic("2^48 broadcasts take years") }
  serial = segment.last_serial + 1
  segment.last_serial = serial

  machine = Machine { tenant, mac: everyone }
  for at, to in segment.audience.hosts {
    invariant Links.transmit.calls.map(call => call.args.to)
      == segment.audience.hosts[..at].filter(host => host != @address)

    if to == @address { continue }
    transmit(
      Header { kind: :broadcast(serial), machine, to, origin: @address, version },
      edit packet,
    )
  }

  // The sender counts as having heard it, so it gets no echo, even if it moves to meet a copy.
  _ = @admit(sender, @address, serial)
  spec middle = self
  prove serial == number and not @awaits(sender, @address, serial)
  prove every other: Machine {
    other == sender or identical(@guest(other), (old self).guest(other))
  }

  @deliver_to_all(tenant, @address, serial, packet[headroom..])
  prove @loses_nothing(middle, sender)
  prove @guest(sender) is some(now)
    and (old self).guest(sender) is some(was)
    and now.keeps_waiting(was, @address, serial, @options.max_gaps)
}

fn Host.deliver_to_all(edit self, tenant: Tenant, origin: HostAddress, serial: u64, frame: [u8]) {
  claim before Links.deliver(machine, _) { Links.deliver(to: machine) never called }
  claim before Links.deliver(to, _) {
    to.tenant == tenant and (old self).awaits(to, origin, serial)
  }

  claim every Links.deliver(to, _) returned _ { to.tenant == tenant }
  claim every machine: Machine {
    if machine.tenant == tenant {
      not @awaits(machine, origin, serial)
        and if (old self).awaits(machine, origin, serial) { Links.deliver(to: machine) called }
    }
  }

  claim @remembers(old self) and @routes_same(old self)
  claim every other: Tenant { @last_serial(other) == (old self).last_serial(other) }
  claim @keeps_waiting(old self, tenant, origin, serial)
  claim every machine: Machine {
    (old self).awaits(machine, origin, serial) or @loses_nothing(old self, machine)
  }

  edit segment = @segments.get(tenant) else return
  spec start = segment.guests
  for _, edit guest in segment.guests {
    invariant every mac: Mac { segment.guests.has(mac) == start.has(mac) }
    invariant every mac, now in segment.guests {
      if _rest.has(mac) { identical(now, start[mac]) } else { not now.awaits(origin, serial) }
    }

    invariant every mac, now in segment.guests {
      now.keeps_waiting(start[mac], origin, serial, @options.max_gaps)
        and (start[mac].awaits(origin, serial) or start[mac].remembers(now))
    }

    invariant every Links.deliver(to, _) returned _ { not _rest.has(to.mac) }
    invariant every mac, was in start {
      if not _rest.has(mac) and was.awaits(origin, serial) {
        Links.deliver(to: Machine { tenant, mac }) called
      }
    }

    if guest.admit(origin, serial, @options.max_gaps) { Links.deliver(guest.machine, frame) }
  }
}

// Marks a broadcast as heard by an attached machine, and returns whether it's new to it.
fn Host.admit(edit self, machine: Machine, origin: HostAddress, serial: u64) -> Bool {
  claim @remembers(old self) and @routes_same(old self)
  claim every other: Tenant { @last_serial(other) == (old self).last_serial(other) }
  claim @keeps_waiting(old self, machine.tenant, origin, serial)
    and @leaves_others(old self, machine)

  max_gaps = @options.max_gaps
  edit guest = @guest(machine) else panic("an attached machine is in a segment")
  guest.admit(origin, serial, max_gaps)
}

// Sends a broadcast on to each machine that was here when its audience was drawn up, and has since
// left. Each copy names its machine and follows only that one, so it never fans out again. The
// sender is corrected if there are any, or if this host may have left the audience.
fn Host.relay_and_correct(self, header: Header, serial: u64, edit packet: [u8]) {
  require packet.size >= headroom
  proved require header.kind == :broadcast(serial)

  claim every stay in @stays(header.machine.tenant) {
    if @relayed_copy(header, stay) is some(went) { was_sent(went) }
  }

  claim if @owes_correction(header) { was_corrected(header.origin) }
  claim Links.deliver never called

  tenant = header.machine.tenant
  segment = @segments.get(tenant) else return
  ended = segment.ended_since(header.version)
  var has_relayed = false
  for at, stay in ended {
    invariant not has_relayed or header.origin == @address or was_corrected(header.origin)
    invariant every done in ended[..at] {
      if @relayed_copy(header, done) is some(went) { has_relayed and was_sent(went) }
    }

    departure = segment.departure_after(stay, header.version, @failures) else continue
    @relay(Header { ..header, kind: :relayed(serial) }, departure, edit packet)
    has_relayed = true
  }

  // An audience may include a host whose machines were removed, or were already moving when it was
  // drawn up, and then no relay corrects the sender.
  version = segment.newest_version
  if not has_relayed and segment.guests.is_empty() and version > header.version {
    @correct(header, :outdated, version)
  }
}

// Corrects the host that sent a broadcast, and passes it to where a machine went from here. The
// newest location won't do, since the machine may not have made that move yet, and may never.
fn Host.relay(self, header: Header, departure: Departure, edit packet: [u8]) {
  require packet.size >= headroom

  machine = Machine { ..header.machine, mac: departure.mac }
  @correct_origin(Header { ..header, machine })
  transmit(Header { ..header, machine, to: departure.to, version: departure.version }, edit packet)
}

// Finds how the machine that a version placed here has since left for another host.
fn Host.departure(self, machine: Machine, version: Version) -> Departure? {
  claim match result {
    some(_) => any stay in @stays(machine.tenant) { @follows(machine, version, stay) == result }
    none => every stay in @stays(machine.tenant) { @follows(machine, version, stay) is none }
  }

  segment = try @segments.get(machine.tenant)
  for stay in segment.ended_since(version) {
    if not stay.is_meant_by(machine.mac, version) { continue }
    if segment.departure_after(stay, version, @failures) is some(departure) { return departure }
  }

  none
}

// The attached machine that a relayed copy is for, by the address that it has now.
fn Host.hearer(self, machine: Machine, version: Version) -> Machine? {
  claim if result is some(found) { found.tenant == machine.tenant and @has(found) }
  claim if any stay in @stays(machine.tenant) { stay.covers(machine.mac, version) } {
    any stay in @stays(machine.tenant) {
      stay.covers(machine.mac, version) and result == @attached_as(machine, stay.added)
    }
  } else {
    result == @attached_as(machine, version)
  }

  var hearer = machine
  if not @new_macs.is_empty() and @segments.get(machine.tenant) is some(segment) {
    // If the stay that the copy was sent to has ended, the machine may have come back.
    ended = segment.ended_since(version).first_where(stay => stay.is_meant_by(machine.mac, version))
    hearer.mac = @new_macs.get((machine.tenant, ended?.added else version)) else machine.mac
  }

  if @has(hearer) { hearer } else { none }
}

// Whether a relayed copy from before this stay ended is for its machine. A copy has the version
// that brought its machine, whatever address that has taken since, unless it followed a location
// here.
fn Stay.is_meant_by(self, mac: Mac, version: Version) -> Bool {
  version == @arrived or (mac == @mac and version >= max(@arrived, @named))
}

// Where a packet with this version follows a stay's machine. If the stay began later, the host that
// had the machine before is the one to send a copy after it. The machine's last departure skips any
// trips that brought it back here. Nothing follows it to a failed host, and a sender that has been
// told doesn't need that, since its audience is newer than the move.
fn Segment.departure_after(self, stay: Stay, version: Version, failed: Failures) -> Departure? {
  departure = try @departures.get(stay.added)
  if failed.has(departure.to, departure.generation) { return none }
  if stay.arrived <= version < departure.version { departure } else { none }
}

// How many of the stays had ended by this version.
fn Segment.ended_by(self, version: Version) -> Int {
  @stays.partition_point(stay => stay.left <= version)
}

// The position of the stay that the move with this version ended, if that was on this host.
fn Segment.find_ended_at(self, version: Version) -> Int? {
  claim match result {
    some(found) => @stays.get(found)?.left == version
    none => every stay in @stays { stay.left != version }
  }

  at = @ended_by(version) - 1
  if @stays.get(at)?.left == version { at } else { none }
}

fn Segment.ended_since(self, version: Version) -> [Stay] {
  claim every stay in result { stay.left > version and @stays.has(stay) }
  claim every stay in @stays { stay.left <= version or result.has(stay) }

  @stays[@ended_by(version)..]
}

// Corrects the host that sent a straggler, and passes the packet on. Returns false if this host
// knows of nowhere newer to send it.
fn Host.forward(self, header: Header, edit packet: [u8]) -> Bool {
  require packet.size >= headroom

  @correct_origin(header)
  (to, version) = @next_hop(header.machine, newer_than: header.version) else return false
  transmit(Header { ..header, to, version }, edit packet)
  true
}

// Each straggler gets its own correction, so one that's lost needs no timer to send it again.
fn Host.correct_origin(self, straggler: Header) {
  Location { host, generation, version, .. } = @locate(straggler.machine) else return
  if version <= straggler.version or straggler.origin == @address { return }

  @correct(straggler, if host is some(to) { :moved(to, generation) } else { :removed }, version)
}

fn Host.correct(self, straggler: Header, kind: headers.Kind, version: Version) {
  var packet = [u8(0); headroom]
  transmit(
    Header { ..straggler, kind, to: straggler.origin, origin: @address, version },
    edit packet,
  )
}

// The other host that has a machine, and the version that says so, if that's new enough and the
// host hasn't failed.
fn Host.next_hop(self, machine: Machine, newer_than: Version) -> (HostAddress, Version)? {
  location = try @locate(machine)
  host = try location.host
  if @failures.has(host, location.generation) { return none }
  if location.version > newer_than and host != @address { (host, location.version) } else { none }
}

fn transmit(header: Header, edit packet: [u8]) {
  require packet.size >= headroom

  headers.write(header, edit packet)
  Links.transmit(header.to, packet)
}

fn has_frame(packet: [u8]) -> Bool { packet.size >= headroom + frame_header_size }
