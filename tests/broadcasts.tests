import overlay { Mac, everyone }
import ../helpers { Output, Rack, blue, frame_from, red }

// Red is on hosts 0, 1 and 2, and blue is on hosts 0, 1 and 3.
fn spread() -> Rack {
  var rack = Rack()
  for machine in [red(1), red(2), blue(2)] { rack.add(machine, host: 0) }
  for machine in [red(3), red(4), blue(3)] { rack.add(machine, host: 1) }
  rack.add(red(5), host: 2)
  rack.add(blue(5), host: 3)
  rack.hosts[0].learn_audience(rack.directory.audience(1))
  rack
}

test "a broadcast or multicast is copied once to each of its tenant's hosts, for its other machines" {
  var rack = spread()
  group = each(everyone, Mac(0x0100_5e00_0001))
  rack.send(0, red(1), to: group)
  expect rack.waiting() == [1, 2]
  for host in [1, 2] { rack.carry(host) }
  frames = [red(2), red(3), red(4), red(5)].map(machine => (machine, frame_from(red(1), group)))
  expect rack.output == Output { frames }
}

test "a copy that the wire repeats is heard once, but a frame that's sent twice is heard twice" {
  var rack = spread()
  for _ in 0..2 { rack.broadcast(0, red(1)) }
  rack.output.packets = rack.output.packets.reversed() + rack.output.packets
  for _ in 0..4 { rack.carry(2) }
  expect rack.reached() == [red(2), red(2), red(5), red(5)]
}

test "a machine that hears a broadcast, and moves to meet another copy, doesn't hear it again" {
  var rack = spread()
  rack.broadcast(0, red(1))
  rack.carry(1)
  rack.move(red(3), from: 1, to: 2)
  for machine in [red(1), red(2)] { rack.move(machine, from: 0, to: 2) }
  rack.carry(2)
  expect rack.reached() == [red(2), red(3), red(4), red(5)]
}

test "a host that hears of a newer version asks for the audience, and won't take an older one" {
  var rack = spread()
  older = rack.directory.audience(1)
  rack.add(red(6), host: 4)
  rack.hosts[0].learn_version(1, rack.directory.version(1))
  rack.hosts[0].learn_version(1, older.version)
  expect rack.send(0, red(1), to: everyone) fails :needs_audience(1)
  expect rack.output == Output {}

  rack.hosts[0].learn_audience(rack.directory.audience(1))
  rack.hosts[0].learn_audience(older)
  rack.send(0, red(1), to: everyone)
  expect rack.waiting() == [1, 2, 4]
}

test "a host's first broadcast needs the audience" {
  var rack = spread()
  expect rack.send(1, red(3), to: everyone) fails :needs_audience(1)
}

test "a restarted host's broadcasts aren't taken for its earlier ones" {
  var rack = spread()
  rack.broadcast(3, blue(5))
  rack.restart(3)
  rack.add(blue(5), host: 3)
  rack.broadcast(3, blue(5))
  for _ in 0..2 { rack.carry(0) }
  expect rack.reached() == [blue(2), blue(2)]
}

test "a broadcast follows a machine to hosts outside its audience, and the sender is corrected" {
  var rack = spread()
  rack.move(red(5), from: 2, to: 3)
  rack.move(red(5), from: 3, to: 4)
  rack.send(0, red(1), to: everyone)
  for host in [1, 2, 3, 4, 0, 0] { rack.carry(host) }
  expect rack.reached() == [red(2), red(3), red(4), red(5)]

  expect rack.send(0, red(1), to: everyone) fails :needs_audience(1)
  rack.broadcast(0, red(1))
  expect rack.waiting().sorted() == [1, 4]
}

test "a machine hears only one of a relayed copy and a direct one, whichever is first" {
  var rack = spread()
  rack.broadcast(0, red(1))
  rack.move(red(5), from: 2, to: 1)
  rack.carry(2)
  if each(false, true) { rack.output.packets.reverse() }
  for _ in 0..2 { rack.carry(1) }
  expect rack.reached().sorted_by(machine => machine.mac) == [red(2), red(3), red(4), red(5)]
}

test "only machines that left after the audience was drawn up get a relayed copy" {
  var rack = spread()
  earlier = rack.directory.move(red(3), 2)
  rack.broadcast(0, red(1))
  rack.move(red(4), from: 1, to: 4)
  _ = rack.hosts[1].detach(earlier)
  rack.carry(1)
  expect rack.waiting() == [2, 0, 4]
}

test "a host whose last machine was removed stops getting the tenant's broadcasts" {
  var rack = spread()
  rack.remove(red(5), host: 2)
  rack.send(0, red(1), to: everyone)
  for host in [1, 2, 0] { rack.carry(host) }
  expect rack.send(0, red(1), to: everyone) fails :needs_audience(1)
  rack.broadcast(0, red(1))
  expect rack.waiting() == [1]
}

test "a host that has never had the tenant ignores its broadcasts" {
  var rack = spread()
  rack.broadcast(3, blue(5))
  rack.restart(1)
  rack.add(red(9), host: 1)
  rack.hosts[1].learn_audience(rack.directory.audience(2))
  rack.carry(1)
  expect rack.reached() == [] and rack.waiting() == [0]
}

test "a machine that passed through each host of an audience is followed by one copy" {
  var rack = Rack(21)
  for host in 0..=20 { rack.add(red(Mac(host)), host) }
  rack.hosts[0].learn_audience(rack.directory.audience(1))
  for host in 1..20 { rack.move(red(1), from: host, to: host + 1) }

  rack.send(0, red(0), to: everyone)
  var carried = 0
  while not rack.waiting().is_empty() {
    rack.carry_with_lookups(0)
    carried += 1
  }

  // Each host gets a copy, and each move costs a relayed copy and a correction.
  expect rack.reached().size == 20
  expect carried == 20 + 2 * 19
}
