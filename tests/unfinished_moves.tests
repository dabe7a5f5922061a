// Broadcasts while the directory is ahead of the hosts.

import overlay { Change, Machine }
import ../helpers { Rack }
import ./scenes { a, b, c, d }

// Starts A on host 0 and B on host 1, and records B's move to host 2 without carrying it out.
fn Rack.plan_move(edit self) -> ignorable Change {
  @start(a, host: 0)
  @start(b, host: 1)
  @directory.move(b, 2)
}

test "a machine that's about to move hears a broadcast on its old host, and not again" {
  var rack = Rack()
  next = rack.plan_move()
  expect rack.hearers(0, a) == [(b, 1)] and rack.hosts[1].has(b)
  rack.hand_over(1, next)
  expect rack.arrivals() == []
}

test "it hears each broadcast once on wires that repeat, and another tenant hears none" {
  var rack = Rack()
  rack.plan_move()
  rack.start(c, host: 2)
  rack.start(Machine { ..b, tenant: 8 }, host: 1)
  rack.start(Machine { ..c, tenant: 8 }, host: 2)
  for (host, sender, others) in [(0, a, [b, c]), (2, c, [a, b])] {
    rack.output.frames.clear()
    rack.broadcast_lazily(host, sender)
    while not rack.output.packets.is_empty() {
      rack.output.packets.insert(0, rack.output.packets[0])
      for _ in 0..2 { rack.carry_with_lookups(0) }
    }

    expect rack.reached().sorted_by(machine => machine.mac) == others
  }
}

test "a machine that's about to move reaches a new machine, and hears it" {
  var rack = Rack()
  rack.plan_move()
  expect rack.hearers(1, b) == [(a, 0)]
  rack.start(d, host: 3)
  expect rack.hearers(1, b) == [(a, 0), (d, 3)]
  expect rack.hearers(3, d) == [(a, 0), (b, 1)]
}

test "a machine whose removal is recorded hears broadcasts until it's detached" {
  var rack = Rack()
  rack.plan_move()
  removal = rack.directory.remove(b)
  expect rack.hearers(0, a) == [(b, 1)]
  rack.hand_over(1, removal)
  expect rack.hearers(0, a) == []
}

test "a broadcast is relayed to where a machine went, and not to where it's about to go" {
  var rack = Rack()
  next = rack.plan_move()
  rack.hand_over(1, next)
  expect rack.hearers(0, a) == [(b, 2)]
  rack.move(b, from: 2, to: 3)
  rack.move(b, from: 3, to: 4)
  rack.hosts[each(2, 3)].learn(rack.directory.move(b, 1).location())
  expect rack.hearers(0, a) == [(b, 4)]
}

test "a broadcast is relayed past a new machine that has taken a running one's address" {
  var rack = Rack()
  next = rack.plan_move()
  rack.hand_over(1, next)
  expect rack.hearers(0, a) == [(b, 2)]
  rack.move(b, from: 2, to: 3)
  rack.move(b, from: 3, to: 4)
  rack.broadcast_lazily(0, a)
  _ = rack.directory.remove(b)
  rack.start(b, host: each(2, 3))
  rack.carry(2)
  expect rack.waiting().has(3)
  rack.carry(3)
  expect rack.waiting().has(4)

  rack.output.frames.clear()
  rack.carry(4)
  expect rack.reached() == [b]
}

test "after a move is called off, finished or sent elsewhere, only its last host gets broadcasts" {
  var rack = Rack()
  next = rack.plan_move()
  expect rack.hearers(0, a) == [(b, 1)]
  host = each(1, 2, 3)
  if host == 2 { rack.hand_over(1, next) } else { rack.move(b, from: 1, to: host) }
  for _ in 0..99 { expect rack.hearers(0, a) == [(b, host)] }

  rack.broadcast_lazily(0, a)
  expect rack.waiting() == [host]
  rack.carry(host)
  expect rack.waiting() == [] and rack.reached() == [b]
}

test "after a moving machine is removed, neither of its hosts goes on getting broadcasts" {
  var rack = Rack()
  rack.plan_move()
  removal = rack.directory.remove(b)
  expect rack.hearers(0, a) == [(b, 1)]
  rack.hand_over(1, removal)
  expect rack.hearers(0, a) == []
  rack.broadcast_lazily(0, a)
  expect rack.waiting() == []
}
