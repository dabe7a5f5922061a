// Failed hosts are shut out. A host that's told of a failure takes no frame that started on the
// failed host, and sends it none. One that's told of its own failure is silent.
//
// Its claims are under this file's name in Host and `receive`, and on `Host.new`, `learn_failure`
// and Failures. `send`'s `is_valid`, and the other rules' `onward`, `relayed_copy` and
// `has_fresh_audience`, each leave out failed hosts. The directory's are on `declare_failed`,
// `start_host` and `audience`.

part of overlay

// The host that a packet's frame started on, or none if it has no frame.
spec fn source_of(packet: [u8]) -> (HostAddress, Generation)? {
  header = try headers.parse(packet)
  match header.kind {
    :unicast(generation) => (header.origin, generation)
    :broadcast(serial) | :relayed(serial) => (header.origin, Generation(serial >> 48))
    :moved(_, _) | :removed | :outdated => none
  }
}

// Whether a packet has a frame, and either its first host or this one is known to have failed.
spec fn Host.is_shut_out(self, header: Header) -> Bool {
  header.origin_generation() is some(generation)
    and (@failures.has(header.origin, generation) or @knows_it_failed())
}

spec fn Host.names_failed(self, location: Location) -> Bool {
  location.host is some(host) and @failures.has(host, location.generation)
}

spec fn Host.knows_it_failed(self) -> Bool { @failures.has(@address, @generation) }
