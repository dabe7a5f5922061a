// README.md's steps after a host crashes.

import overlay { Mac, Machine }
import ../helpers { Rack, blue, red }

const crashed = 2

// Red 2 is on the host that will crash, and blue 2 has left it for host 3. Each tenant's machine 1
// is on host 0, which still sends both their frames and their broadcasts there.
fn before_crash() -> Rack {
  var rack = Rack()
  for (sender, other) in [(red(1), red(2)), (blue(1), blue(2))] {
    rack.add(sender, host: 0)
    rack.add(other, host: crashed)
    rack.look_up(other, host: 0)
    rack.hosts[0].learn_audience(rack.directory.audience(sender.tenant))
  }

  rack.move(blue(2), from: crashed, to: 3)
  rack
}

// Starts red 2 again on this host.
fn Rack.recover(edit self, host: Int) {
  expect @fail_host(crashed).lost == [red(2)]
  if host == crashed or each(false, true) { @replace_host(crashed) }
  @add(red(2), host)
  @announce(1)
}

test "after the steps, frames and broadcasts arrive without the crashed host" {
  var rack = before_crash()
  rack.recover(host: 4)
  (sender, other, host) = each((red(1), red(2), 4), (blue(1), blue(2), 3))
  if each(false, true) {
    expect rack.send_with_lookups(0, sender, to: 2)
  } else {
    rack.broadcast_lazily(0, sender)
  }

  expect not rack.waiting().has(crashed)
  expect rack.arrivals(avoided: crashed) == [(other, host)]
}

test "a host that isn't told loses frames until the replacement corrects it" {
  var rack = before_crash()
  rack.restart(crashed)
  rack.add(red(2), host: 4)
  (sender, other, host) = each((red(1), red(2), 4), (blue(1), blue(2), 3))
  rack.send(0, sender, to: 2)
  expect rack.waiting() == [crashed] and rack.reached() == []
  rack.output.packets.clear()  // The replacement isn't on the wires yet.

  for avoided in [none, some(crashed)] {
    rack.send(0, sender, to: 2)
    expect rack.arrivals(avoided: avoided) == [(other, host)]
  }
}

test "a machine that had left the crashed host misses broadcasts until their host is told" {
  var rack = before_crash()
  notice = rack.fail_host(crashed, untold: 0).notice
  rack.replace_host(crashed)
  rack.broadcast_lazily(0, blue(1))
  expect rack.arrivals() == []

  rack.hosts[0].learn_failure(notice)
  rack.broadcast_lazily(0, blue(1))
  expect rack.arrivals() == [(blue(2), 3)]
}

test "the replacement's broadcasts are heard, but not a late one from before the crash" {
  var rack = before_crash()
  rack.broadcast(crashed, red(2))
  expect rack.arrivals() == [(red(1), 0)]
  rack.broadcast(crashed, red(2))
  late = rack.output.packets.remove(0)

  rack.recover(host: crashed)
  rack.broadcast_lazily(crashed, red(2))
  expect rack.arrivals() == [(red(1), 0)]
  rack.output.packets = [late]
  expect rack.carry(0) fails :from_failed_host
  expect rack.arrivals() == []
}

test "a late correction can name the crashed host, but sends no frame there" {
  var rack = before_crash()
  rack.add(red(3), host: 1)
  rack.look_up(red(3), host: 0)
  rack.move(red(3), from: 1, to: crashed)
  rack.send(0, red(1), to: 3)
  for host in [1, crashed] { rack.carry(host) }
  rack.move(red(3), from: crashed, to: 3)
  expect rack.waiting() == [0]

  rack.recover(host: 4)
  expect rack.arrivals(from: crashed, avoided: crashed) == [(red(3), crashed)]
  expect rack.hosts[0].locate(red(3))?.host == crashed
  expect rack.send_with_lookups(0, red(1), to: 3)
  expect rack.waiting() == [3] and rack.arrivals() == [(red(3), 3)]
}

test "finishing a removal that was already recorded spares a new machine with that address" {
  var rack = before_crash()
  removal = rack.directory.remove(red(2))
  rack.add(red(2), host: 4)
  rack.announce(1)

  rack.fail_host(crashed)
  rack.replace_host(crashed)
  rack.finish(removal)
  expect rack.send_with_lookups(0, red(1), to: 2)
  rack.broadcast_lazily(0, red(1))
  expect rack.waiting() == [4, 4] and rack.arrivals() == [(red(2), 4), (red(2), 4)]
}

test "a replacement that a machine never reached gets its broadcasts until their host is told" {
  var rack = Rack()
  for host in 0..2 { rack.add(red(Mac(host)), host) }
  _ = rack.directory.move(red(1), crashed)
  rack.hosts[0].learn_audience(rack.directory.audience(1))
  rack.move(red(1), from: 1, to: 1)
  notice = rack.fail_host(crashed, untold: 0).notice
  rack.replace_host(crashed)
  for _ in 0..2 {
    rack.broadcast_lazily(0, red(0))
    expect rack.waiting() == [1, crashed] and rack.arrivals() == [(red(1), 1)]
  }

  rack.hosts[0].learn_failure(notice)
  rack.broadcast_lazily(0, red(0))
  expect rack.waiting() == [1]
}

test "a broadcast from before the crash isn't relayed to the crashed host" {
  var rack = Rack()
  for host in 0..2 { rack.add(red(Mac(host)), host) }
  rack.add(red(9), host: 1)
  rack.broadcast(0, red(0))
  trail: List<Int> = if each(false, true) { [1, crashed, 3] } else { [1, 4, crashed, 3] }
  for at in 1..trail.size { rack.move(red(1), from: trail[at - 1], to: trail[at]) }
  rack.fail_host(crashed)
  while rack.waiting().first() is some(host) {
    expect host != crashed
    rack.carry_with_lookups(0)
  }

  // A copy that's already following just one machine can wait for a lookup.
  expect rack.reached() == [red(9)] + List.filled(Int(trail.has(4)), red(1))
}

test "stragglers and corrections lead to a replacement, with no lookup" {
  var rack = before_crash()
  rack.fail_host(crashed)
  rack.replace_host(crashed)
  rack.look_up(blue(2), host: 0)
  if each(false, true) { rack.send(0, blue(1), to: 2) } else { rack.broadcast(0, blue(1)) }
  rack.move(blue(2), from: 3, to: crashed)
  for host in [3, crashed, 0] { rack.carry(host) }
  rack.send(0, blue(1), to: 2)
  expect rack.waiting() == [crashed]
    and rack.arrivals(from: crashed) == [(blue(2), crashed), (blue(2), crashed)]
}
