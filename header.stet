// The format of a packet: a header of 40 bytes, and then an Ethernet frame. The header goes in
// space that the caller reserved, so the frame is never moved. Numbers are big-endian.
//
//   at  size
//    0     1  the format, which is 1
//    1     1  the kind: 0 unicast, 1 broadcast, 2 relayed, 3 moved, 4 removed, 5 outdated
//    2     6  the Ethernet address of the machine that the packet is for, or about
//    8     4  the tenant
//   12     4  the host that the packet is going to
//   16     4  the host that it started from
//   20     8  the version of the directory that it was addressed by
//   28     8  a broadcast's serial number, or the host that a machine moved to, or else 0
//   36     4  the CRC-32C of the bytes above
//
// If there's a frame, the two bytes at 28 are the generation of the host that it started from. So
// each generation has its own serial numbers. For a machine that moved, they're its new host's.

must not panic

import crc
import ./address { Generation, HostAddress, Mac, Machine, Tenant, Version }

pub const header_size = 40
const checksum_at = 36

pub type Kind =
  // A frame for one machine, with its origin's generation.
  | unicast(Generation)
  // A frame for all of a tenant's machines on a host, with the serial number that its origin gave
  // it.
  | broadcast(u64)
  // A broadcast that's following one machine which moved.
  | relayed(u64)
  // These three are corrections, and have no frame.
  | moved(HostAddress, Generation)
  | removed
  // A broadcast came to a host with none of its tenant's machines, by an older audience than this.
  | outdated

pub data Header {
  kind: Kind,
  machine: Machine,
  to: HostAddress,
  origin: HostAddress,
  version: Version,
}

// The generation of the host that a packet's frame started from. A correction has none.
pub fn Header.origin_generation(self) -> Generation? {
  match @kind {
    :unicast(generation) => generation
    :broadcast(serial) | :relayed(serial) => generation_in(serial)
    :moved(_, _) | :removed | :outdated => none
  }
}

// A header's detail is the 8 bytes at 28. Any generation is in the first two.
pub fn generation_in(detail: u64) -> Generation { Generation(detail >> 48) }
fn detail_with(generation: Generation) -> u64 { u64(generation) << 48 }

// A generation's broadcasts have the serial numbers after this one.
pub fn serial_before_first(generation: Generation) -> u64 { detail_with(generation) }

// Whether the next serial number would be another generation's.
pub fn is_final_serial(serial: u64) -> Bool { serial % (1 << 48) == (1 << 48) - 1 }

// Writes the header over the start of a packet.
pub fn write(header: Header, edit packet: [u8]) {
  require packet.size >= header_size

  claim packet[header_size..] == (old packet)[header_size..]
  claim parse(packet) == header

  (code, detail): (u64, u64) = match header.kind {
    :unicast(generation) => (0x0100, detail_with(generation))
    :broadcast(serial) => (0x0101, serial)
    :relayed(serial) => (0x0102, serial)
    :moved(host, generation) => (0x0103, detail_with(generation) | u64(host))
    :removed => (0x0104, 0)
    :outdated => (0x0105, 0)
  }

  packet.store_be64(0, (code << 48) | u64(header.machine.mac))
  packet.store_be32(8, u32(header.machine.tenant))
  packet.store_be32(12, u32(header.to))
  packet.store_be32(16, u32(header.origin))
  packet.store_be64(20, u64(header.version))
  packet.store_be64(28, detail)
  packet.store_be32(checksum_at, checksum(packet))
}

// Returns none if the packet is too short, its header is damaged, or it's in another format.
pub fn parse(packet: [u8]) -> Header? {
  // Without the checksum, one flipped bit could hand a frame to another tenant.
  if packet.size < header_size or packet.load_be32(checksum_at) != checksum(packet) { return none }

  first = packet.load_be64(0)
  detail = packet.load_be64(28)
  kind: Kind = match first >> 48 {
    0x0100 => :unicast(generation_in(detail))
    0x0101 => :broadcast(detail)
    0x0102 => :relayed(detail)
    0x0103 => :moved(try HostAddress.of(detail & 0xffff_ffff_ffff), generation_in(detail))
    0x0104 => :removed
    0x0105 => :outdated
    else => return none
  }

  Header {
    kind,
    machine: Machine { tenant: Tenant(packet.load_be32(8)), mac: Mac(first & 0xffff_ffff_ffff) },
    to: HostAddress(packet.load_be32(12)),
    origin: HostAddress(packet.load_be32(16)),
    version: Version(packet.load_be64(20)),
  }
}

fn checksum(packet: [u8]) -> u32 {
  require packet.size >= header_size

  crc.crc32c(0, packet[..checksum_at])
}
