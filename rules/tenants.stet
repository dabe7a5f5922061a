// Tenants stay apart. A frame only reaches its own tenant, just as it was written, and a packet
// whose header can't be trusted reaches nobody.
//
// Its claims are under this file's name in `send` and `receive`. header.stet's `write` claims that
// a header reads back.

part of overlay

spec fn tenant_of(packet: [u8]) -> Tenant? { headers.parse(packet)?.machine.tenant }

// A packet's header, if that's intact and addressed to this host, and the packet is long enough and
// has no frame that's shut out.
spec fn Host.arrival(self, packet: [u8]) -> Header? {
  header = try headers.parse(packet)
  is_whole = is_correction(packet) or packet.size >= headroom + frame_header_size
  if is_whole and header.to == @address and not @is_shut_out(header) { header } else { none }
}

// Whether a host's answer to a packet is in the same tenant, and has the same frame if it has any.
spec fn keeps_tenant_and_frame(packet: [u8], sent: [u8]) -> Bool {
  tenant_of(packet) is some(tenant)
    and tenant_of(sent) == tenant
    and (is_correction(sent) or sent[headroom..] == packet[headroom..])
}

spec fn was_silent() -> Bool { Links.deliver never called and Links.transmit never called }
