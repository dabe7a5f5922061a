const machine = Machine { tenant: 1, mac: 10 }

test "the newest location wins, in any order and with any repeats" {
  history = [
    Location { machine, host: 5, version: 1 },
    Location { machine, host: 6, version: 2 },
    Location { machine, host: none, version: 3 },
    Location { machine, host: 5, version: 0xffff_ffff_ffff_ffff },
  ]

  heard = [each(0..4), each(0..4), each(0..4)]
  var cache = LocationCache()
  for at in heard { cache.learn(history[at]) }
  expect cache.get(machine) == history[max(heard[0], max(heard[1], heard[2]))]
  expect cache.get(Machine { ..machine, tenant: 2 }) is none
}

test "in a tie, the location that was known stays" {
  var cache = LocationCache()
  expect cache.learn(Location { machine, host: 5, version: 1 })
  expect not cache.learn(Location { machine, host: 6, version: 1 })
  expect cache.get(machine)?.host == 5
}
