// Frames follow their machines, and never loop. A frame for one machine is delivered if that's
// here, and otherwise goes to where it was last known to be, by a newer version at each hop.

part of overlay

// The Ethernet address that a packet's frame is for, or 0 if it's too short to have one.
spec fn destination_of(packet: [u8]) -> Mac { Mac((packet.be64(headroom) else 0) >> 16) }

// The attached machine that a unicast frame or a relayed copy is for.
spec fn Host.receiver(self, came: Header) -> Machine? {
  if came.kind is :relayed(_) { return @hearer(came.machine, came.version) }
  if @has(came.machine) { came.machine } else { none }
}

// The other host that has a machine, if that's known by a newer version than this, and isn't known
// to have failed.
spec fn Host.onward(self, machine: Machine, version: Version) -> HostAddress? {
  known = try @locate(machine)
  if @names_failed(known) { return none }
  if known.version > version and known.host != @address { known.host } else { none }
}

// Whether a packet with this header has been put on the wire to its host.
spec fn was_sent(header: Header) -> Bool {
  any Links.transmit(to, sent) returned _ { headers.parse(sent) == header and header.to == to }
}
