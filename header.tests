import codec

const sample = Header {
  kind: :broadcast(9),
  machine: Machine { tenant: 7, mac: 0x0200_0000_000a },
  to: 0x0a00_0002,
  origin: 0x0a00_0001,
  version: 3,
}

fn written(header: Header) -> List<u8> {
  var packet = List.filled(header_size, u8(0xee))
  write(header, edit packet)
  packet
}

test "the format, worked by hand" {
  expect codec.hex(written(sample))
    == "01 01 02000000000a 00000007 0a000002 0a000001 0000000000000003 0000000000000009 d68209d3".replace(
      " ",
      "",
    )
}

test "every frame has its origin's generation in the same two bytes" {
  serial: u64 = 0x0102_0000_0000_0009
  header = Header {
    ..sample,
    kind: each(Kind.unicast(0x0102), :broadcast(serial), :relayed(serial)),
  }

  expect written(header)[28..30] == [1, 2] and header.origin_generation() == 0x0102
}

test "a generation's serial numbers end where the next one's begin" {
  start = serial_before_first(0x0102)
  expect start == 0x0102_0000_0000_0000
  expect is_final_serial(start - 1) and is_final_serial(u64.max_value())
  expect not is_final_serial(start - 2) and not is_final_serial(start)
}

test "a header reads back, and the frame is left alone" (header: Header, frame: List<u8>) {
  var packet = List.filled(header_size, u8(0)) + frame
  write(header, edit packet)
  expect parse(packet) == header
  expect packet[header_size..] == frame
}

test "a header that's cut short is refused" {
  expect parse(written(sample)[..each(0..header_size)]) is none
}

test "a header with any bit flipped is refused" {
  var packet = written(sample)
  packet[each(0..header_size)] ^= u8(1) << each(0..8)
  expect parse(packet) is none
}

test "another format, an unknown kind or an oversized host is refused, despite a good checksum" {
  var packet = written(Header { ..sample, kind: :moved(5, 0) })
  (at, byte) = each((0, 2), (1, 6), (31, 1))
  packet[at] = u8(byte)
  packet.store_be32(checksum_at, checksum(packet))
  expect parse(packet) is none
}
