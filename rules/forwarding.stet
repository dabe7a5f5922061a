// Frames follow their machines, and never loop. A frame for one machine is delivered if that's
// here, and otherwise goes to where it was last known to be, by a newer version at each hop.
//
// Its claims are under this file's name in `send` and `receive`.

part of overlay

// The Ethernet address that a packet's frame is for, or 0 if it's too short to have one.
spec fn destination_of(packet: [u8]) -> Mac { Mac((packet.be64(headroom) else 0) >> 16) }

// The attached machine that a unicast frame or a relayed copy is for.
spec fn Host.receiver(self, came: Header) -> Machine? {
  if came.kind is :relayed(_) { return @hearer(came.machine, came.version) }
  if @has(came.machine) { came.machine } else { none }
}

// The other host that has a machine, if that's known by a newer version than this, and isn't known
// to have failed.
spec fn Host.onward(self, machine: Machine, version: Version) -> HostAddress? {
  known = try @locate(machine)
  if @names_failed(known) { return none }
  if known.version > version and known.host != @address { known.host } else { none }
}

// Whether a packet with this header has been put on the wire to its host.
spec fn was_sent(header: Header) -> Bool {
  any Links.transmit(to, sent) returned _ { headers.parse(sent) == header and header.to == to }
}

spec fn was_only_delivered(machine: Machine) -> Bool {
  Links.deliver(to: machine) called
    and Links.deliver.calls.size == 1
    and Links.transmit never called
}

spec fn was_only_transmitted(next: HostAddress) -> Bool {
  Links.transmit(to: next) called and Links.transmit.calls.size == 1 and Links.deliver never called
}

// Whether a straggler went to the next host and to no machine, and its origin got an answer.
spec fn Host.was_passed_on(self, came: Header, next: HostAddress) -> Bool {
  Links.transmit(to: next) called
    and (came.origin == @address or Links.transmit(to: came.origin) called)
    and Links.deliver never called
}

// Whether a packet is a unicast frame that starts here, by the location that this host knows.
spec fn Host.is_own_unicast(self, sent: [u8], machine: Machine, to: HostAddress) -> Bool {
  @locate(machine) is some(Location { version, .. })
    and headers.parse(sent)
      == Header { kind: :unicast(@generation), machine, to, origin: @address, version }
}

// The header that a straggler goes on with, if it has a location to follow. It keeps its machine,
// its origin and its kind, and takes that location's version.
spec fn Host.forwarded_copy(self, came: Header) -> Header? {
  if came.kind is not :unicast(_) | :relayed(_) { return none }
  if @receiver(came) is not none or @relays(came) { return none }
  to = try @onward(came.machine, came.version)
  known = try @locate(came.machine)
  Header { ..came, to, version: known.version }
}

spec fn has_newer_version(sent: [u8], than: [u8]) -> Bool {
  headers.parse(than) is some(came)
    and headers.parse(sent) is some(went)
    and went.version > came.version
}

// Only a broadcast may reach a machine other than the packet's own.
spec fn Host.may_deliver(self, packet: [u8], to: Machine) -> Bool {
  headers.parse(packet) is some(came) and (came.kind is :broadcast(_) or @receiver(came) == to)
}

// A frame for one machine only follows a location, or a departure, whose host hasn't failed.
spec fn Host.may_pass_on(self, packet: [u8], to: HostAddress) -> Bool {
  if headers.parse(packet) is some(came) and came.kind is not :broadcast(_) {
    @relays(came) or @onward(came.machine, came.version) == to
  }
}

// Once a packet for one machine has been passed on, nothing more is sent.
spec fn may_send_more(packet: [u8]) -> Bool {
  headers.parse(packet) is some(came) and (came.kind is :broadcast(_) or sent_only_corrections())
}
