test "notices shut out the same hosts in any order and with any repeats, and no later host" {
  notices = [
    Notice { host: 5, generation: 0, number: 1 },
    Notice { host: 6, generation: 0, number: 2 },
    Notice { host: 5, generation: 1, number: 3 },
  ]

  heard = [each(0..3), each(0..3), each(0..3)]
  var failures = Failures()
  for at in heard { failures.learn(notices[at]) }
  expect failures.newest - 1 == heard.max()
  expect failures.has(5, 0) == (heard.has(0) or heard.has(2))
  expect failures.has(5, 1) == heard.has(2) and failures.has(6, 0) == heard.has(1)
  expect not failures.has(5, 2) and not failures.has(6, 1) and not failures.has(7, 0)
}
