import overlay { Location }
import ../helpers { Output, Rack, blue, frame_from, red }
import ./scenes { pair }

// Machine 1 is on host 0, which knows that machine 2 is on host 1.
fn known_pair() -> Rack {
  var rack = pair()
  rack.look_up(red(2), host: 0)
  rack
}

test "the old host forwards a straggler, and the corrected sender goes direct" {
  var rack = known_pair()
  rack.add(blue(2), host: 1)
  rack.send(0, red(1), to: 2)
  rack.move(red(2), from: 1, to: 2)
  for host in [1, 2, 0] { rack.carry(host) }
  expect rack.output == Output { frames: [(red(2), frame_from(red(1), 2))] }

  rack.send(0, red(1), to: 2)
  expect rack.waiting() == [2]
}

test "a straggler follows a chain of moves, and a late correction doesn't undo a newer one" {
  var rack = known_pair()
  for host in 1..4 { rack.move(red(2), from: host, to: host + 1) }
  rack.send(0, red(1), to: 2)
  for host in 1..=4 { rack.carry(host) }
  expect rack.reached() == [red(2)] and rack.waiting() == [0, 0, 0]

  rack.output.packets.reverse()
  for _ in 0..3 { rack.carry(0) }
  expect rack.hosts[0].locate(red(2))?.host == 4
}

test "a straggler follows a machine back to where it was" {
  var rack = known_pair()
  rack.send(0, red(1), to: 2)
  rack.move(red(2), from: 1, to: 2)
  rack.carry(1)
  rack.move(red(2), from: 2, to: 1)
  for host in [2, 1, 0, 0] { rack.carry(host) }
  expect rack.reached() == [red(2)] and rack.waiting() == []
}

test "a host doesn't correct itself" {
  var rack = known_pair()
  rack.send(0, red(1), to: 2)
  rack.move(red(2), from: 1, to: 0)
  rack.move(red(2), from: 0, to: 3)
  for host in [1, 0, 0] { rack.carry(host) }
  expect rack.waiting() == [3]
}

test "two hosts that point at each other don't bounce a packet, and it can wait for its machine" {
  var rack = known_pair()
  rack.move(red(2), from: 1, to: 2)
  guest = rack.hosts[2].detach(rack.directory.move(red(2), 1)) else panic("it was moved")
  rack.send(0, red(1), to: 2)
  for host in [1, 2, 0, 0] { rack.carry(host) }
  held = rack.output.packets[0]
  expect rack.carry(1) fails :needs_location(_)
  expect rack.output == Output {}

  rack.hosts[1].attach(guest)
  rack.output.packets.push(held)
  rack.carry(1)
  expect rack.reached() == [red(2)]
}

test "a host that restarted, and then heard old news, doesn't send a packet back" {
  var rack = known_pair()
  rack.move(red(2), from: 1, to: 2)
  rack.move(red(2), from: 2, to: 3)
  rack.restart(2)
  rack.hosts[2].learn(Location { machine: red(2), host: 1, version: 2 })
  rack.send(0, red(1), to: 2)
  rack.carry(1)
  expect rack.carry(2) fails :needs_location(_)
  expect rack.waiting() == [0]
}

test "a sender is told that a machine was removed, and stops sending to it" {
  var rack = known_pair()
  rack.remove(red(2), host: 1)
  rack.send(0, red(1), to: 2)
  expect rack.carry(1) fails :needs_location(_)
  rack.carry(0)
  expect rack.send(0, red(1), to: 2) fails :needs_location(_)
  expect rack.output == Output {}
}

test "a machine gets its frames until it's detached, even if its host has heard of the move" {
  var rack = known_pair()
  rack.hosts[1].learn(rack.directory.move(red(2), 2).location())
  rack.send(0, red(1), to: 2)
  rack.carry(1)
  expect rack.reached() == [red(2)] and rack.waiting() == []
}

test "an order to leave that's repeated doesn't detach a machine, even one that has come back" {
  var rack = known_pair()
  order = rack.directory.move(red(2), 2)
  rack.hand_over(1, order)
  expect rack.hosts[1].detach(order) fails :not_attached
  expect rack.hosts[4].detach(order) fails :not_attached
  expect rack.hosts[2].detach(order) fails :stale
  rack.move(red(2), from: 2, to: 1)
  expect rack.hosts[1].detach(order) fails :stale
  expect rack.hosts[1].has(red(2))
}

test "a frame that's held for a machine goes back to it if its move is called off" {
  var rack = known_pair()
  rack.hosts[0].learn(rack.directory.move(red(2), 2).location())
  rack.send(0, red(1), to: 2)
  held = rack.output.packets[0]
  rack.settle()
  expect rack.reached() == []

  rack.move(red(2), from: 1, to: 1)
  rack.output.packets.push(held)
  rack.settle()
  expect rack.reached() == [red(2)] and rack.hosts[0].locate(red(2))?.host == 1
}

test "a repeated order doesn't detach an earlier machine with the same address" {
  var rack = known_pair()
  slow = rack.directory.move(red(2), 2)
  _ = rack.directory.remove(red(2))

  // The new machine comes and goes before the old one gets to host 2.
  rack.add(red(2), host: 2)
  order = if each(false, true) {
    rack.directory.move(red(2), 3)
  } else {
    rack.directory.remove(red(2))
  }

  rack.hand_over(2, order)
  rack.hand_over(1, slow)
  expect rack.hosts[2].detach(order) fails :not_attached
  expect rack.hosts[2].has(red(2))
}

test "moving a machine that's waiting for its address doesn't move the one that has it" {
  var rack = known_pair()
  removal = rack.directory.remove(red(2))
  waiting = rack.directory.add(red(2), 1)
  order = rack.directory.move(red(2), 2)
  expect rack.hosts[1].detach(order) fails :not_attached

  rack.hand_over(1, removal)
  rack.attach(waiting)
  rack.hand_over(1, order)
  rack.broadcast(0, red(1))
  rack.settle()
  expect rack.reached() == [red(2)] and rack.hosts[2].has(red(2))
}
