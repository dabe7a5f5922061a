// What a host does once it's told of another's failure, and what it loses until then.

import overlay { Declaration, Host, Mac, Machine }
import ../../helpers { Output, Rack, blue, red }
import ../scenes { a, b, before_crash, c, crashed, recover, running_tenants, running_trio, x }

test "after the steps, frames and broadcasts arrive without the crashed host" {
  var rack = before_crash()
  recover(edit rack, host: 4)
  (sender, other, host) = each((red(1), red(2), 4), (blue(1), blue(2), 3))
  if each(false, true) {
    expect rack.send_with_lookups(0, sender, to: 2)
  } else {
    rack.broadcast_lazily(0, sender)
  }

  expect not rack.waiting().has(crashed)
  expect rack.arrivals(avoided: crashed) == [(other, host)]
}

test "a machine that had passed through the failed host is still reached" {
  var rack = running_tenants()
  (sender, mover) = (red(1), red(2))
  rack.start_tenant([(sender, 0), (mover, 2)])
  rack.move(mover, from: 2, to: 1)
  rack.move(mover, from: 1, to: 3)
  Declaration { lost, in_doubt, .. } = rack.fail_host(1)
  expect lost == [b, x] and in_doubt == []

  for is_broadcast in each([true, false], [false, true]) {
    if is_broadcast {
      rack.broadcast_lazily(0, sender)
    } else {
      expect rack.send_with_lookups(0, sender, mover.mac)
    }

    expect rack.arrivals(avoided: 1) == [(mover, 3)]
  }
}

test "a late correction can name the crashed host, but sends no frame there" {
  var rack = before_crash()
  rack.add(red(3), host: 1)
  rack.look_up(red(3), host: 0)
  rack.move(red(3), from: 1, to: crashed)
  rack.send(0, red(1), to: 3)
  for host in [1, crashed] { rack.carry(host) }
  rack.move(red(3), from: crashed, to: 3)
  expect rack.waiting() == [0]

  recover(edit rack, host: 4)
  expect rack.arrivals(from: crashed, avoided: crashed) == [(red(3), crashed)]
  expect rack.hosts[0].locate(red(3))?.host == crashed
  expect rack.send_with_lookups(0, red(1), to: 3)
  expect rack.waiting() == [3] and rack.arrivals() == [(red(3), 3)]
}

test "a late correction and old answers send nothing to the failed host" {
  var rack = running_tenants()
  rack.move(c, from: 2, to: 1)
  rack.send(0, a, c.mac)
  for host in [2, 1] { rack.carry(host) }
  location = rack.directory.locate(b) else panic("it was added")
  audience = rack.directory.audience(7)
  expect rack.fail_host(1).lost == [b, c, x]

  expect rack.waiting() == [0] and rack.arrivals(from: 1) == [(c, 1)]
  rack.hosts[0].learn(location)
  rack.hosts[0].learn_audience(audience)
  for target in [b, c] { expect not rack.send_with_lookups(0, a, target.mac) }
  rack.broadcast_lazily(0, a)
  expect rack.arrivals(avoided: 1) == []

  rack.start(c, host: 3)
  expect rack.receivers(0, a, c.mac) == [(c, 3)]
}

test "a broadcast from before the crash isn't relayed to the crashed host" {
  var rack = Rack()
  for host in 0..2 { rack.add(red(Mac(host)), host) }
  rack.add(red(9), host: 1)
  rack.broadcast(0, red(0))
  trail: List<Int> = if each(false, true) { [1, crashed, 3] } else { [1, 4, crashed, 3] }
  for at in 1..trail.size { rack.move(red(1), from: trail[at - 1], to: trail[at]) }
  rack.fail_host(crashed)
  while rack.waiting().first() is some(host) {
    expect host != crashed
    rack.carry_with_lookups(0)
  }

  // A copy that's already following just one machine can wait for a lookup.
  expect rack.reached() == [red(9)] + List.filled(Int(trail.has(4)), red(1))
}

test "a told host doesn't detach a machine for the failed host, but does for its replacement" {
  var rack = running_trio()
  doomed = rack.directory.move(a, 2)
  rack.fail_host(2)
  rack.replace_host(2)
  expect rack.hosts[0].detach(doomed) fails :host_failed
  rack.move(a, from: 0, to: 2)
  expect rack.hosts[2].has(a)
}

test "a failed host's frames are refused, whenever they were sent and even once it's replaced" {
  var rack = running_tenants()
  is_sent_first = each(false, true)
  if not is_sent_first { rack.fail_host(1) }
  rack.send(1, b, a.mac)
  rack.broadcast_lazily(1, b)
  if is_sent_first { rack.fail_host(1) }
  rack.start(b, host: 3)
  if each(false, true) { rack.replace_host(1) }

  expect rack.waiting() == [0, 0, 2]
  for host in [0, 0, 2] { expect rack.carry(host) fails :from_failed_host }
  expect rack.output == Output {}
}

test "they're refused when an untold host forwards them, even by a host that started later" {
  var rack = running_tenants()
  last = each(3, 4)
  if last == 3 { rack.move(c, from: 2, to: 3) }
  rack.fail_host(1, untold: 2)
  if last == 4 {
    rack.hosts.push(Host(rack.directory.start_host(4)))
    rack.move(c, from: 2, to: 4)
  }

  if each(false, true) { rack.send(1, b, c.mac) } else { rack.broadcast_lazily(1, b) }
  rack.carry(2)
  others = rack.waiting().filter(host => host != last)
  expect rack.carry(last) fails :from_failed_host
  expect rack.waiting() == others and rack.reached() == []
}

test "they're refused even if the failed host still gets the directory's answers" {
  var rack = running_tenants()
  rack.fail_host(1)
  _ = rack.directory.start_host(1)
  late = Machine { ..a, mac: 0xf }
  rack.start(late, host: 3)
  expect rack.send_with_lookups(1, b, late.mac)
  rack.broadcast_lazily(1, b)
  for host in [3, 0, 2, 3] { expect rack.carry(host) fails :from_failed_host }
  expect rack.output == Output {}
}

test "a host that isn't told loses frames until the replacement corrects it" {
  var rack = before_crash()
  rack.restart(crashed)
  rack.add(red(2), host: 4)
  (sender, other, host) = each((red(1), red(2), 4), (blue(1), blue(2), 3))
  rack.send(0, sender, to: 2)
  expect rack.waiting() == [crashed] and rack.reached() == []
  rack.output.packets.clear()  // The replacement isn't on the wires yet.

  for avoided in [none, some(crashed)] {
    rack.send(0, sender, to: 2)
    expect rack.arrivals(avoided: avoided) == [(other, host)]
  }
}

test "a machine that had left the crashed host misses broadcasts until their host is told" {
  var rack = before_crash()
  notice = rack.fail_host(crashed, untold: 0).notice
  rack.replace_host(crashed)
  rack.broadcast_lazily(0, blue(1))
  expect rack.arrivals() == []

  rack.hosts[0].learn_failure(notice)
  rack.broadcast_lazily(0, blue(1))
  expect rack.arrivals() == [(blue(2), 3)]
}

test "a replacement that a machine never reached gets its broadcasts until their host is told" {
  var rack = Rack()
  for host in 0..2 { rack.add(red(Mac(host)), host) }
  _ = rack.directory.move(red(1), crashed)
  rack.hosts[0].learn_audience(rack.directory.audience(1))
  rack.move(red(1), from: 1, to: 1)
  notice = rack.fail_host(crashed, untold: 0).notice
  rack.replace_host(crashed)
  for _ in 0..2 {
    rack.broadcast_lazily(0, red(0))
    expect rack.waiting() == [1, crashed] and rack.arrivals() == [(red(1), 1)]
  }

  rack.hosts[0].learn_failure(notice)
  rack.broadcast_lazily(0, red(0))
  expect rack.waiting() == [1]
}
