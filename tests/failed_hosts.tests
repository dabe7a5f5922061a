// Declaring a host failed, telling the others, and replacing it.

import overlay { Declaration, Host, Machine, Tenant, Version }
import ../helpers { Output, Rack, red }
import ./scenes { a, b, c, x, y }

fn before_failure() -> Rack {
  var rack = Rack(4)
  rack.start_tenant([(a, 0), (b, 1), (c, 2)])
  rack.start_tenant([(x, 1), (y, 2)])
  rack
}

fn Rack.audience(self, tenant: Tenant) -> List<Int> {
  @directory.audience(tenant).hosts.map(host => Int(host)).sorted()
}

fn Rack.versions(self) -> (Version, Version) { (@directory.version(7), @directory.version(8)) }

test "a failed host's machines are lost, nothing goes there, and they can start elsewhere" {
  var rack = before_failure()
  Declaration { lost, in_doubt, .. } = rack.fail_host(1)
  expect lost == [b, x] and in_doubt == []
  expect rack.audience(7) == [0, 2] and rack.audience(8) == [2]
  versions = rack.versions()
  rack.fail_host(1)
  expect rack.versions() == versions

  expect not rack.send_with_lookups(0, a, b.mac)
  expect rack.waiting() == [] and rack.directory.locate(b) is none
  rack.broadcast_lazily(0, a)
  expect rack.waiting() == [2] and rack.arrivals() == [(c, 2)]

  rack.start(b, host: 3)
  for _ in 0..5 { expect rack.send_with_lookups(0, a, b.mac) }
  expect rack.waiting() == List.filled(5, 3)
  for _ in 0..5 { rack.carry(3) }
  expect rack.waiting() == [] and rack.reached() == List.filled(5, b)
}

test "a machine that had passed through the failed host is still reached" {
  var rack = before_failure()
  (sender, mover) = (red(1), red(2))
  rack.start_tenant([(sender, 0), (mover, 2)])
  rack.move(mover, from: 2, to: 1)
  rack.move(mover, from: 1, to: 3)
  Declaration { lost, in_doubt, .. } = rack.fail_host(1)
  expect lost == [b, x] and in_doubt == []

  for is_broadcast in each([true, false], [false, true]) {
    if is_broadcast {
      rack.broadcast_lazily(0, sender)
    } else {
      expect rack.send_with_lookups(0, sender, mover.mac)
    }

    expect rack.arrivals(avoided: 1) == [(mover, 3)]
  }
}

test "a late correction and old answers send nothing to the failed host" {
  var rack = before_failure()
  rack.move(c, from: 2, to: 1)
  rack.send(0, a, c.mac)
  for host in [2, 1] { rack.carry(host) }
  location = rack.directory.locate(b) else panic("it was added")
  audience = rack.directory.audience(7)
  expect rack.fail_host(1).lost == [b, c, x]

  expect rack.waiting() == [0] and rack.arrivals(from: 1) == [(c, 1)]
  rack.hosts[0].learn(location)
  rack.hosts[0].learn_audience(audience)
  for target in [b, c] { expect not rack.send_with_lookups(0, a, target.mac) }
  rack.broadcast_lazily(0, a)
  expect rack.arrivals(avoided: 1) == []

  rack.start(c, host: 3)
  expect rack.receivers(0, a, c.mac) == [(c, 3)]
}

test "a failed host's frames are refused, whenever they were sent and even once it's replaced" {
  var rack = before_failure()
  is_sent_first = each(false, true)
  if not is_sent_first { rack.fail_host(1) }
  rack.send(1, b, a.mac)
  rack.broadcast_lazily(1, b)
  if is_sent_first { rack.fail_host(1) }
  rack.start(b, host: 3)
  if each(false, true) { rack.replace_host(1) }

  expect rack.waiting() == [0, 0, 2]
  for host in [0, 0, 2] { expect rack.carry(host) fails :from_failed_host }
  expect rack.output == Output {}
}

test "they're refused when an untold host forwards them, even by a host that started later" {
  var rack = before_failure()
  last = each(3, 4)
  if last == 3 { rack.move(c, from: 2, to: 3) }
  rack.fail_host(1, untold: 2)
  if last == 4 {
    rack.hosts.push(Host(rack.directory.start_host(4)))
    rack.move(c, from: 2, to: 4)
  }

  if each(false, true) { rack.send(1, b, c.mac) } else { rack.broadcast_lazily(1, b) }
  rack.carry(2)
  others = rack.waiting().filter(host => host != last)
  expect rack.carry(last) fails :from_failed_host
  expect rack.waiting() == others and rack.reached() == []
}

test "they're refused even if the failed host still gets the directory's answers" {
  var rack = before_failure()
  rack.fail_host(1)
  _ = rack.directory.start_host(1)
  late = Machine { ..a, mac: 0xf }
  rack.start(late, host: 3)
  expect rack.send_with_lookups(1, b, late.mac)
  rack.broadcast_lazily(1, b)
  for host in [3, 0, 2, 3] { expect rack.carry(host) fails :from_failed_host }
  expect rack.output == Output {}
}

test "a failed host that's given its own notice sends nothing, even to its own machines" {
  var rack = before_failure()
  rack.move(c, from: 2, to: 1)
  notice = rack.fail_host(1).notice
  rack.hosts[1].learn_failure(notice)
  expect rack.send(1, b, each(a.mac, c.mac)) fails :from_failed_host
  expect rack.output == Output {}
}

test "a replacement is heard from its first frame, and no earlier notice shuts it out" {
  var rack = before_failure()
  for _ in 0..100 { expect rack.hearers(1, b) == [(a, 0), (c, 2)] }
  first = rack.fail_host(1).notice
  versions = rack.versions()
  expect rack.directory.add(b, 1) fails :host_failed
  expect rack.directory.move(c, 1) fails :host_failed
  expect rack.versions() == versions

  rack.replace_host(1)
  rack.start(b, host: 1)
  for _ in 0..3 { expect rack.hearers(1, b) == [(a, 0), (c, 2)] }

  second = rack.fail_host(1).notice
  rack.replace_host(1)
  rack.start(b, host: 1)
  for edit host in rack.hosts {
    for notice in [second, first] { host.learn_failure(notice) }
  }

  expect rack.receivers(0, a, b.mac) == [(b, 1)] and rack.receivers(1, b, a.mac) == [(a, 0)]
  expect rack.hearers(0, a) == [(b, 1), (c, 2)] and rack.hearers(1, b) == [(a, 0), (c, 2)]
}

test "machines that were moving from or to the failed host are in doubt, and can be settled" {
  var rack = before_failure()
  _ = rack.directory.move(b, 3)
  doomed = rack.directory.move(c, 1)
  Declaration { lost, in_doubt, .. } = rack.fail_host(1)
  expect lost == [x] and in_doubt == [b, c] and rack.audience(7) == [0, 2, 3]
  expect rack.hearers(0, a) == [(c, 2)] and rack.hosts[2].has(c)

  expect rack.hosts[2].detach(doomed) fails :host_failed
  rack.replace_host(1)
  expect rack.hosts[2].detach(doomed) fails :host_failed
  rack.move(c, from: 2, to: 2)
  rack.finish(rack.directory.remove(b))
  rack.start(b, host: 3)

  for (target, host) in [(b, 3), (c, 2)] {
    expect rack.receivers(0, a, target.mac) == [(target, host)]
  }

  rack.broadcast_lazily(0, a)
  expect rack.waiting().sorted() == [2, 3] and rack.arrivals() == [(b, 3), (c, 2)]
}

test "a machine whose removal was recorded isn't lost, and nor is a new one with its address" {
  var rack = before_failure()
  removal = rack.directory.remove(b)
  rack.start(b, host: 3)
  Declaration { lost, in_doubt, .. } = rack.fail_host(1)
  expect lost == [x] and in_doubt == []
  expect rack.receivers(0, a, b.mac) == [(b, 3)] and rack.hearers(0, a) == [(b, 3), (c, 2)]

  answers = (rack.directory.locate(b), rack.directory.audience(7))
  expect rack.directory.finish(removal) == []
  expect (rack.directory.locate(b), rack.directory.audience(7)) == answers
}
