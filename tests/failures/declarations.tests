// Which host a declaration fails, and what becomes of that host's machines.

import overlay { Declaration, Generation, Tenant }
import ../../helpers { Rack, red }
import ../scenes {
  a, b, before_crash, c, crashed, running_tenants, running_trio, tenant_versions, x,
}

fn Rack.audience(self, tenant: Tenant) -> List<Int> {
  @directory.audience(tenant).hosts.map(host => Int(host)).sorted()
}

test "a failed host's machines are lost, nothing goes there, and they can start elsewhere" {
  var rack = running_tenants()
  Declaration { lost, in_doubt, .. } = rack.fail_host(1)
  expect lost == [b, x] and in_doubt == []
  expect rack.audience(7) == [0, 2] and rack.audience(8) == [2]
  versions = tenant_versions(rack)
  rack.fail_host(1)
  expect tenant_versions(rack) == versions

  expect not rack.send_with_lookups(0, a, b.mac)
  expect rack.waiting() == [] and rack.directory.locate(b) is none
  rack.broadcast_lazily(0, a)
  expect rack.waiting() == [2] and rack.arrivals() == [(c, 2)]

  rack.start(b, host: 3)
  for _ in 0..5 { expect rack.send_with_lookups(0, a, b.mac) }
  expect rack.waiting() == List.filled(5, 3)
  for _ in 0..5 { rack.carry(3) }
  expect rack.waiting() == [] and rack.reached() == List.filled(5, b)
}

test "machines that were moving from or to the failed host are in doubt, and can be settled" {
  var rack = running_tenants()
  _ = rack.directory.move(b, 3)
  doomed = rack.directory.move(c, 1)
  Declaration { lost, in_doubt, .. } = rack.fail_host(1)
  expect lost == [x] and in_doubt == [b, c] and rack.audience(7) == [0, 2, 3]
  expect rack.hearers(0, a) == [(c, 2)] and rack.hosts[2].has(c)

  expect rack.hosts[2].detach(doomed) fails :host_failed
  rack.replace_host(1)
  expect rack.hosts[2].detach(doomed) fails :host_failed
  rack.move(c, from: 2, to: 2)
  rack.finish(rack.directory.remove(b))
  rack.start(b, host: 3)

  for (target, host) in [(b, 3), (c, 2)] {
    expect rack.receivers(0, a, target.mac) == [(target, host)]
  }

  rack.broadcast_lazily(0, a)
  expect rack.waiting().sorted() == [2, 3] and rack.arrivals() == [(b, 3), (c, 2)]
}

test "a machine whose removal was recorded isn't lost, and nor is a new one with its address" {
  var rack = running_tenants()
  removal = rack.directory.remove(b)
  rack.start(b, host: 3)
  Declaration { lost, in_doubt, .. } = rack.fail_host(1)
  expect lost == [x] and in_doubt == []
  expect rack.receivers(0, a, b.mac) == [(b, 3)] and rack.hearers(0, a) == [(b, 3), (c, 2)]

  answers = (rack.directory.locate(b), rack.directory.audience(7))
  expect rack.directory.finish(removal) == []
  expect (rack.directory.locate(b), rack.directory.audience(7)) == answers
}

test "finishing a removal that was already recorded spares a new machine with that address" {
  var rack = before_crash()
  removal = rack.directory.remove(red(2))
  rack.add(red(2), host: 4)
  rack.announce(1)

  rack.fail_host(crashed)
  rack.replace_host(crashed)
  rack.finish(removal)
  expect rack.send_with_lookups(0, red(1), to: 2)
  rack.broadcast_lazily(0, red(1))
  expect rack.waiting() == [4, 4] and rack.arrivals() == [(red(2), 4), (red(2), 4)]
}

test "a late report of a crash spares the replacement" {
  var rack = running_trio()
  notice = rack.fail_host(1).notice
  rack.replace_host(1)
  rack.start(b, host: 1)

  version = rack.directory.version(7)
  expect rack.directory.declare_failed(1, 0) == Declaration { lost: [], in_doubt: [], notice }
  expect rack.directory.version(7) == version and rack.directory.locate(b)?.host == 1

  for edit host in rack.hosts { host.learn_failure(notice) }
  expect rack.receivers(0, a, to: 2) == [(b, 1)] and rack.hearers(0, a) == [(b, 1)]
  expect rack.receivers(1, b, to: 1) == [(a, 0)] and rack.hearers(1, b) == [(a, 0)]

  Declaration { lost, in_doubt, .. } = rack.fail_host(1)
  expect lost == [b] and in_doubt == []
}

test "a replacement can't be declared before it starts, and an earlier host's report spares it" {
  var rack = running_trio()
  version = rack.directory.version(7)
  expect rack.directory.declare_failed(1, 1) fails :not_started
  expect rack.directory.version(7) == version and rack.receivers(0, a, to: 2) == [(b, 1)]

  rack.fail_host(1)
  expect rack.directory.declare_failed(1, 1) fails :not_started
  rack.replace_host(1)
  notice = rack.fail_host(1).notice
  rack.replace_host(1)
  rack.start(b, host: 1)
  expect rack.directory.declare_failed(1, Generation(each(0, 1)))
    == Declaration { lost: [], in_doubt: [], notice }
  expect rack.receivers(0, a, to: 2) == [(b, 1)]
}
