type Serial = u64 where 1 <= it <= 30

fn admitted(serials: [u64], max_gaps: Size) -> List<u64> {
  var heard = Heard(), passed = List<u64>()
  for serial in serials {
    if heard.admit(serial, max_gaps) { passed.push(serial) }
    expect heard.gaps.size <= max_gaps
  }

  passed
}

test "with room for its gaps, it agrees with a plain Set" (serials: List<Serial>) {
  numbers = serials.map(serial => u64(serial))
  expect admitted(numbers, 15) == Set.of(numbers).keys()
}

test "with little room, nothing is admitted twice" (serials: List<Serial>) {
  for max_gaps in 0..3 {
    passed = admitted(serials.map(serial => u64(serial)), max_gaps)
    expect Set.of(passed).size == passed.size
  }
}

test "only the oldest gap is given up" {
  expect admitted([2, 4, 6, 1, 3, 5], max_gaps: 2) == [2, 4, 6, 3, 5]
}

test "a broadcast can be late by any amount" {
  top = u64.max_value()
  expect admitted([top, 1, top, top - 1, 1, 0], max_gaps: 1) == [top, 1, top - 1]
}
