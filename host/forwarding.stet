// Passing on a straggler, which is a packet whose machine has left, and correcting its sender.

part of overlay

// Corrects the host that sent a straggler, and passes the packet on. Returns false if this host
// knows of nowhere newer to send it.
fn Host.forward(self, header: Header, edit packet: [u8]) -> Bool {
  require packet.size >= headroom

  @correct_origin(header)
  (to, version) = @next_hop(header.machine, newer_than: header.version) else return false
  transmit(Header { ..header, to, version }, edit packet)
  true
}

// The other host that has a machine, and the version that says so, if that's new enough and the
// host hasn't failed.
fn Host.next_hop(self, machine: Machine, newer_than: Version) -> (HostAddress, Version)? {
  location = try @locate(machine)
  host = try location.host
  if @failures.has(host, location.generation) { return none }
  if location.version > newer_than and host != @address { (host, location.version) } else { none }
}

// Each straggler gets its own correction, so one that's lost needs no timer to send it again.
fn Host.correct_origin(self, straggler: Header) {
  Location { host, generation, version, .. } = @locate(straggler.machine) else return
  if version <= straggler.version or straggler.origin == @address { return }

  @correct(straggler, if host is some(to) { :moved(to, generation) } else { :removed }, version)
}

fn Host.correct(self, straggler: Header, kind: headers.Kind, version: Version) {
  var packet = [u8(0); headroom]
  transmit(
    Header { ..straggler, kind, to: straggler.origin, origin: @address, version },
    edit packet,
  )
}
