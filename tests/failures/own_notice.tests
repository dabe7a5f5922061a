// What a failed host that's still running does once it's told of its own failure.

import overlay { Links }
import ../../helpers { Output }
import ../scenes { a, b, c, running_tenants, running_trio }

test "a failed host that's given its own notice sends nothing, even to its own machines" {
  var rack = running_tenants()
  rack.move(c, from: 2, to: 1)
  notice = rack.fail_host(1).notice
  rack.hosts[1].learn_failure(notice)
  expect rack.send(1, b, each(a.mac, c.mac)) fails :from_failed_host
  expect rack.output == Output {}
}

test "a host that has its own notice refuses an untold host's frame and broadcast" {
  var rack = running_trio()
  notice = rack.declare(1).notice
  rack.hosts[1].learn_failure(notice)
  rack.send(0, a, to: 2)
  rack.broadcast_lazily(0, a)
  for _ in 0..2 { expect rack.carry(1) fails :to_failed_host }
  expect rack.output == Output {}

  rack.fail_host(1)
  rack.start(b, host: 2)
  expect rack.receivers(0, a, to: 2) == [(b, 2)]
}

test "nor does it forward, relay or correct, even if it was given its replacement's notice" {
  var rack = running_trio()
  rack.send(0, a, to: 2)
  rack.broadcast_lazily(0, a)
  for machine in [b, c] { rack.move(machine, from: 1, to: 2) }
  rack.move(b, from: 2, to: 3)
  for _ in 0..2 { rack.carry(1) }
  rack.output.packets.retain(((to, _)) => to == 2)

  var notice = rack.declare(2).notice
  if each(false, true) {
    notice = rack.directory.declare_failed(2, rack.directory.start_host(2).generation).notice
  }

  rack.hosts[2].learn_failure(notice)
  for _ in 0..3 { expect rack.carry(2) fails :to_failed_host }
  expect rack.output == Output {}
}

test "a host that has its own notice still takes a correction" {
  var rack = running_trio()
  rack.move(b, from: 1, to: 2)
  rack.send(0, a, b.mac)
  rack.carry(1)
  expect rack.waiting() == [0, 2]
  notice = rack.declare(0).notice
  rack.hosts[0].learn_failure(notice)

  rack.carry(0)
  expect rack.waiting() == [2] and rack.reached() == []
  expect rack.hosts[0].locate(b)?.host == 2
  expect rack.send(0, a, b.mac) fails :from_failed_host
}

test "a frame from one failed host to another is refused for its origin, once that's known" {
  var rack = running_trio()
  rack.send(0, a, b.mac)
  var packet = rack.output.packets.remove(0).1
  (senders, own) = (rack.declare(0).notice, rack.declare(1).notice)
  with Links = edit rack.output {
    rack.hosts[1].learn_failure(own)
    expect rack.hosts[1].receive(edit packet) fails :to_failed_host
    rack.hosts[1].learn_failure(senders)
    expect rack.hosts[1].receive(edit packet) fails :from_failed_host
  }

  expect rack.output == Output {}
}
