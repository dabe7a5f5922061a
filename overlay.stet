// Private Ethernet networks for many tenants, tunneled over one provider's wires.
//
// A Directory says where each machine is. Each Host wraps its machines' frames in packets, and
// unwraps those from other hosts. It does no input or output of its own, and hands both to Links.

pub module

must only panic explicitly

import ./address
import ./cache { LocationCache, only_advanced }
import ./directory
import ./guest as guests
import ./header as headers { Header }

pub type Tenant = address.Tenant
pub type HostAddress = address.HostAddress
pub type Mac = address.Mac
pub type Machine = address.Machine
pub type Version = address.Version
pub type Directory = directory.Directory
pub type DirectoryError = directory.DirectoryError
pub type Location = directory.Location
pub type Audience = directory.Audience
pub type Guest = guests.Guest

// Ethernet's broadcast address.
pub const everyone: Mac = address.everyone

// A packet is this many bytes that are reserved for the overlay, and then a frame.
pub const headroom = headers.header_size

// A frame starts with its destination, its source and its EtherType.
pub const frame_header_size = 14

// Where a host's output goes. The bytes are only lent, since they're still in the caller's buffer.
pub port Links {
  // Puts a packet on the wire. Give it to `receive` at the other end.
  transmit(to: HostAddress, packet: [u8])

  // Hands a frame to a machine on this host.
  deliver(to: Machine, frame: [u8])
}

// Why a packet went no further. The packet is left as it was, so the call can be made again.
pub type Undelivered =
  // Give `learn` the directory's answer, and try again if that's news. If it isn't, the machine is
  // on its way to this host, and the packet can be tried again once it's attached.
  | needs_location(Machine)
  | not_attached
  | malformed
  | wrong_host

pub Undelivered is Shown {
  fn text(self) -> Text {
    match self {
      :needs_location(_) => "this host doesn't know where the machine is"
      :not_attached => "the sender isn't attached to this host"
      :malformed => "the packet is too short, or its header is damaged"
      :wrong_host => "the packet is addressed to another host"
    }
  }
}

pub type DetachError = not_attached | stale

pub DetachError is Shown {
  fn text(self) -> Text {
    match self {
      :not_attached => "the machine isn't attached to this host"
      :stale => "the location is no newer than the one that brought the machine here"
    }
  }
}

// The part of one tenant's network that's on one host.
type Segment { guests: Map<Mac, Guest> = Map() }

// One host's end of all the tunnels.
pub type Host {
  pub readonly address: HostAddress,
  segments: Map<Tenant, Segment>,
  // The guests of all the segments, so that a unicast frame finds its machine with one lookup.
  attached: Set<Machine>,
  cache: LocationCache,
}
  // An older location never overwrites a newer one.
  claim every pub method { only_advanced(old @cache, @cache) }

// Builds a packet around a new frame. Any buffer with a frame after `headroom` bytes does as well.
pub fn new_packet(to: Mac, from: Mac, ether_type: u16, payload: [u8]) -> List<u8> {
  var packet = List<u8>()
  packet.reserve(headroom + frame_header_size + payload.size)
  packet.grow_to(headroom, 0)
  packet.extend(u64(to).be_bytes()[2..])
  packet.extend(u64(from).be_bytes()[2..])
  packet.put_be16(ether_type)
  packet.extend(payload)
  packet
}

pub fn Host.new(at: HostAddress) -> Host {
  Host { address: at, segments: Map(), attached: Set(), cache: LocationCache() }
}

// Connects a machine that the directory has placed on this host.
pub fn Host.attach(edit self, take guest: Guest) {
  require guest.host == @address, not @has(guest.machine)

  machine = guest.machine
  @learn(Location { machine, host: guest.host, version: guest.version })
  @attached.add(machine)
  @segments.get_or_insert(machine.tenant, Segment {}).guests[machine.mac] = guest
}

// Disconnects a machine that the directory has moved or removed, and remembers where it went.
// Returns the Guest to attach to its next host, or none if it was removed.
pub fn Host.detach(edit self, next: Location) -> Guest? fails DetachError {
  claim if fails { identical(@attached, old @attached) } else { not @has(next.machine) }

  mac = next.machine.mac
  edit segment = @segments.get(next.machine.tenant) else fail :not_attached
  if segment.guests.get(mac) is some(here) and next.version <= here.version { fail :stale }
  var guest = segment.guests.swap_remove(mac) else fail :not_attached
  @attached.swap_remove(next.machine)
  @learn(next)

  guest.readdress(try next.host, next.version)
  guest
}

pub fn Host.has(self, machine: Machine) -> Bool { @attached.has(machine) }

// The newest location that this host has heard of, which may be out of date.
pub fn Host.locate(self, machine: Machine) -> Location? { @cache.get(machine) }

// Keeps a location if it's newer than the one that's known, and returns whether it was.
pub fn Host.learn(edit self, location: Location) -> ignorable Bool { @cache.learn(location) }

// Sends a frame that a machine on this host wrote, after `headroom` bytes that are overwritten.
pub fn Host.send(edit self, sender: Machine, edit packet: [u8]) fails Undelivered uses Links {
  // The tenant is the sender's, whatever the packet holds.
  claim before Links.deliver(to, frame) {
    to.tenant == sender.tenant and frame == (old packet)[headroom..]
  }

  claim before Links.transmit(_, sent) {
    tenant_of(sent) == sender.tenant and sent[headroom..] == (old packet)[headroom..]
  }

  claim if fails { packet == old packet } else { packet[headroom..] == (old packet)[headroom..] }

  if not has_frame(packet) { fail :malformed }
  if not @has(sender) { fail :not_attached }
  target = Machine { tenant: sender.tenant, mac: Mac(packet.load_be64(headroom) >> 16) }
  if @has(target) { return Links.deliver(target, packet[headroom..]) }

  (to, version) = @next_hop(target, newer_than: 0) else fail :needs_location(target)
  transmit(Header { kind: :unicast, machine: target, to, origin: @address, version }, edit packet)
}

// Handles a packet from the wire. If it has to be forwarded, its header is rewritten in place.
pub fn Host.receive(edit self, edit packet: [u8]) fails Undelivered uses Links {
  claim before Links.deliver(to, frame) {
    tenant_of(old packet) == to.tenant and frame == (old packet)[headroom..]
  }

  // Each hop takes a newer version than the last, so a packet can't loop.
  claim before Links.transmit(_, sent) {
    headers.parse(old packet) is some(came)
      and headers.parse(sent) is some(went)
      and went.machine.tenant == came.machine.tenant
      and went.version > came.version
  }

  claim if fails { packet == old packet } else { packet[headroom..] == (old packet)[headroom..] }

  header = headers.parse(packet) else fail :malformed
  if header.to != @address { fail :wrong_host }
  Header { machine, version, .. } = header
  match header.kind {
    :moved(host) => @learn(Location { machine, host, version })
    :removed => @learn(Location { machine, host: none, version })
    _ if not has_frame(packet) => fail :malformed
    :unicast if @has(machine) => Links.deliver(machine, packet[headroom..])
    :unicast => if not @forward(header, edit packet) { fail :needs_location(machine) }
    :broadcast(_) | :relayed(_) => fail :malformed
  }
}

// Corrects the host that sent a straggler, and passes the packet on. Returns false if this host
// knows of nowhere newer to send it.
fn Host.forward(self, header: Header, edit packet: [u8]) -> Bool {
  require packet.size >= headroom

  @correct_origin(header)
  (to, version) = @next_hop(header.machine, newer_than: header.version) else return false
  transmit(Header { ..header, to, version }, edit packet)
  true
}

// Each straggler gets its own correction, so one that's lost needs no timer to send it again.
fn Host.correct_origin(self, straggler: Header) {
  Location { machine, host, version } = @locate(straggler.machine) else return
  if version <= straggler.version or straggler.origin == @address { return }

  kind: headers.Kind = if host is some(moved_to) { :moved(moved_to) } else { :removed }
  var packet = [u8(0); headroom]
  transmit(Header { kind, machine, to: straggler.origin, origin: @address, version }, edit packet)
}

// The other host that has a machine, and the version that says so, if that's new enough.
fn Host.next_hop(self, machine: Machine, newer_than: Version) -> (HostAddress, Version)? {
  location = try @locate(machine)
  host = try location.host
  if location.version > newer_than and host != @address { (host, location.version) } else { none }
}

fn transmit(header: Header, edit packet: [u8]) {
  require packet.size >= headroom

  headers.write(header, edit packet)
  Links.transmit(header.to, packet)
}

fn has_frame(packet: [u8]) -> Bool { packet.size >= headroom + frame_header_size }

spec fn tenant_of(packet: [u8]) -> Tenant? { headers.parse(packet)?.machine.tenant }
