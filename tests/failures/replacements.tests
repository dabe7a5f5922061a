// A new host at a failed one's address.

import ../../helpers { blue, red }
import ../scenes {
  a, b, before_crash, c, crashed, d, recover, running_tenants, running_trio, tenant_versions, x,
}

test "a replacement is heard from its first frame, and no earlier notice shuts it out" {
  var rack = running_tenants()
  for _ in 0..100 { expect rack.hearers(1, b) == [(a, 0), (c, 2)] }
  first = rack.fail_host(1).notice
  versions = tenant_versions(rack)
  expect rack.directory.add(b, 1) fails :host_failed
  expect rack.directory.move(c, 1) fails :host_failed
  expect tenant_versions(rack) == versions

  rack.replace_host(1)
  rack.start(b, host: 1)
  for _ in 0..3 { expect rack.hearers(1, b) == [(a, 0), (c, 2)] }

  second = rack.fail_host(1).notice
  rack.replace_host(1)
  rack.start(b, host: 1)
  for edit host in rack.hosts {
    for notice in [second, first] { host.learn_failure(notice) }
  }

  expect rack.receivers(0, a, b.mac) == [(b, 1)] and rack.receivers(1, b, a.mac) == [(a, 0)]
  expect rack.hearers(0, a) == [(b, 1), (c, 2)] and rack.hearers(1, b) == [(a, 0), (c, 2)]
}

test "the replacement's broadcasts are heard, but not a late one from before the crash" {
  var rack = before_crash()
  rack.broadcast(crashed, red(2))
  expect rack.arrivals() == [(red(1), 0)]
  rack.broadcast(crashed, red(2))
  late = rack.output.packets.remove(0)

  recover(edit rack, host: crashed)
  rack.broadcast_lazily(crashed, red(2))
  expect rack.arrivals() == [(red(1), 0)]
  rack.output.packets = [late]
  expect rack.carry(0) fails :from_failed_host
  expect rack.arrivals() == []
}

test "stragglers and corrections lead to a replacement, with no lookup" {
  var rack = before_crash()
  rack.fail_host(crashed)
  rack.replace_host(crashed)
  rack.look_up(blue(2), host: 0)
  if each(false, true) { rack.send(0, blue(1), to: 2) } else { rack.broadcast(0, blue(1)) }
  rack.move(blue(2), from: 3, to: crashed)
  for host in [3, crashed, 0] { rack.carry(host) }
  rack.send(0, blue(1), to: 2)
  expect rack.waiting() == [crashed]
    and rack.arrivals(from: crashed) == [(blue(2), crashed), (blue(2), crashed)]
}

test "a replacement isn't the host for a Guest that was sent to the failed one" {
  var rack = running_trio()
  rack.start(x, host: 0)
  added = rack.directory.add(d, 2)
  moved = rack.hosts[0].detach(rack.directory.move(a, 2)) else panic("it was moved")
  expect rack.hosts[2].is_host_for(added) and rack.hosts[2].is_host_for(moved)

  rack.restart(2)
  expect not rack.hosts[2].is_host_for(added) and not rack.hosts[2].is_host_for(moved)
  rack.add(d, host: 2)
  rack.move(x, from: 0, to: 2)
  expect rack.hosts[2].has(d) and rack.hosts[2].has(x)
}
