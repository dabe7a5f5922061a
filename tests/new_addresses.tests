// Changing a running machine's Ethernet address.

import overlay { Declaration, Mac, Machine, everyone }
import ../helpers { Rack }
import ./scenes { a, b, c, nine, tenant_versions, two, y, z }

// Y has B's address, and Z has the one that B will take.
fn before_change() -> Rack {
  var rack = Rack(4)
  rack.start_tenant([(a, 0), (b, 1), (c, 2)], broadcasts: false)
  rack.start_tenant([(y, 1), (z, 2)], broadcasts: false)
  rack
}

test "a machine gets frames and sends by its new address, and no other tenant notices" {
  var rack = before_change()
  version = rack.directory.version(8)
  rack.change_mac(b, host: 1, to: 9)
  expect rack.directory.locate(nine)?.host == 1 and rack.directory.locate(two) is none
  expect rack.directory.audience(7).hosts.sorted() == [0, 1, 2]
  expect rack.receivers(0, a, to: 9) == [(nine, 1)]
  expect rack.receivers(1, nine, to: 1) == [(a, 0)]
  expect rack.send(1, two, to: 1) fails :not_attached
  expect rack.receivers(2, z, to: 2) == [(y, 1)] and rack.directory.version(8) == version
}

test "the old address is treated like a removed machine's, and is free" {
  var rack = before_change()
  rack.change_mac(b, host: 1, to: 9)
  rack.send(0, a, to: 2)
  expect rack.waiting() == [1]
  expect rack.carry(1) fails :needs_location(two)
  expect rack.waiting() == [0] and rack.arrivals() == []
  expect rack.send(0, a, to: 2) fails :needs_location(two)
  expect rack.waiting() == [] and rack.directory.locate(two) is none

  rack.start(two, host: 3)
  expect rack.receivers(0, a, to: 2) == [(two, 3)]
}

fn Rack.record_refused(edit self, machine: Machine, to: Mac) {
  versions = tenant_versions(self)
  _ = @directory.change_mac(machine, to) catch e {
    expect tenant_versions(self) == versions
    fail e
  }
}

test "a refused change leaves the versions alone, and one has to wait for a move's finish" {
  var rack = before_change()
  expect rack.record_refused(b, to: 3) fails :address_in_use
  expect rack.record_refused(b, to: 2) fails :address_in_use
  expect rack.record_refused(b, to: everyone) fails :group_address
  expect rack.record_refused(Machine { tenant: 7, mac: 5 }, to: 3) fails :no_such_machine

  next = rack.directory.move(b, 3)
  expect rack.record_refused(b, to: 9) fails :unfinished_move
  rack.attach(rack.hosts[1].detach(next) else panic("it was moved"))
  expect rack.record_refused(b, to: 9) fails :unfinished_move
  rack.finish(next)
  rack.change_mac(b, host: 3, to: 9)
  expect rack.receivers(0, a, to: 9) == [(nine, 3)]
}

test "until its host carries the change out, frames for the new address are held" {
  var rack = before_change()
  change = rack.directory.change_mac(b, 9)
  expect rack.receivers(0, a, to: 2) == [(b, 1)]
  expect rack.send_with_lookups(0, a, to: 9) and rack.waiting() == [1]
  held = rack.carry_with_lookups(0) else panic("host 1 should refuse it")
  expect rack.hosts[0].change_mac(change) fails :not_attached

  rack.hosts[1].change_mac(change)
  rack.output.packets.push((1, held))
  expect rack.arrivals() == [(nine, 1)]
  expect rack.hosts[1].change_mac(change) fails :not_attached
}

test "a change isn't carried out again after the machine takes its old address back" {
  var rack = before_change()
  first = rack.change_mac(b, host: 1, to: 9)
  has_heard = each(false, true)
  if has_heard { rack.look_up(nine, host: 0) }
  rack.change_mac(nine, host: 1, to: 2)
  expect rack.hosts[1].change_mac(first) fails :stale
  expect rack.receivers(0, a, to: 2) == [(b, 1)]
  expect rack.send_with_lookups(0, a, to: 9) == has_heard and rack.arrivals() == []
}

test "a change waits until a removed machine with the new address is detached" {
  var rack = before_change()
  rack.start(nine, host: 1)
  removal = rack.directory.remove(nine)
  change = rack.directory.change_mac(b, 9)
  expect rack.hosts[1].change_mac(change) fails :address_attached
  expect rack.receivers(0, a, to: 2) == [(b, 1)]

  rack.hand_over(1, removal)
  rack.hosts[1].change_mac(change)
  expect rack.hosts[1].detach(removal) fails :not_attached
  expect rack.receivers(0, a, to: 9) == [(nine, 1)]
}

test "a machine whose host fails first is lost under its new address" {
  var rack = before_change()
  _ = rack.directory.change_mac(b, 9)
  Declaration { lost, in_doubt, .. } = rack.fail_host(1)
  expect lost == [nine, y] and in_doubt == []
}

test "a change isn't carried out for another machine that has taken the old address" {
  var rack = before_change()
  change = rack.change_mac(b, host: 1, to: 9)
  rack.move(nine, from: 1, to: 3)
  rack.start(two, host: 1)
  expect rack.hosts[1].change_mac(change) fails :not_attached
}

test "only the host that the directory names carries a change out" {
  var rack = before_change()
  next = rack.directory.move(b, 3)
  rack.finish(next)  // This is too soon.
  change = rack.directory.change_mac(b, 9)
  for host in [1, 3] {
    expect rack.hosts[host].change_mac(change) fails :not_attached
  }

  rack.hand_over(1, next)
  rack.hosts[3].change_mac(change)
  expect rack.receivers(0, a, to: 9) == [(nine, 3)]
}

// A's broadcast is on its way to host 1, and B has left there for host 3.
fn behind_a_move() -> Rack {
  var rack = before_change()
  rack.broadcast(0, a)
  rack.carry(2)
  rack.output.frames.clear()
  rack.move(b, from: 1, to: 3)
  rack
}

test "a relayed broadcast reaches a machine that has changed its address, and not its successor" {
  var rack = behind_a_move()
  rack.change_mac(b, host: 3, to: 5)
  rack.change_mac(Machine { ..b, mac: 5 }, host: 3, to: 9)
  if each(none, some(2), some(3)) is some(host) { rack.start(two, host) }
  expect rack.arrivals() == [(nine, 3)]
}

test "it follows one that then moves on, or stays, or comes back" {
  var rack = behind_a_move(), host = 3
  rack.change_mac(b, host, to: 9)
  for to in [each(1..4), each(1..4)] {
    rack.move(nine, host, to)
    host = to
  }

  expect rack.arrivals() == [(nine, host)]
}

test "it reaches one that comes back with another address, or follows it by that address" {
  var rack = behind_a_move()
  rack.carry(1)
  rack.move(b, from: 3, to: 2)
  rack.change_mac(b, host: 2, to: 9)
  rack.move(nine, from: 2, to: 3)
  if each(false, true) {
    expect rack.arrivals() == [(nine, 3)]
  } else {
    _ = rack.hosts[3].detach(rack.directory.move(nine, 1))
    rack.carry(3)
    expect rack.carry(1) fails :needs_location(nine)
  }
}

test "it reaches one whose change is carried out late, after a newer move" {
  var rack = before_change()
  rack.broadcast(0, a)
  late = rack.directory.change_mac(b, 9)
  _ = rack.directory.change_mac(nine, 2)  // This is too soon.
  rack.move(b, from: 1, to: 3)
  rack.carry(1)
  rack.move(b, from: 3, to: 1)
  rack.hosts[1].change_mac(late)
  expect rack.arrivals() == [(c, 2), (nine, 1)]
}

test "it isn't led astray by a neighbor that takes the old address and leaves" {
  var rack = before_change()
  rack.broadcast(0, a)
  rack.move(b, from: 1, to: 2)
  rack.change_mac(b, host: 2, to: 9)
  rack.change_mac(c, host: 2, to: 2)
  rack.move(two, from: 2, to: 3)
  rack.output.packets.retain(((to, _)) => to == 1)  // The wires lose host 2's own copy.
  expect rack.arrivals() == [(nine, 2)]
}

test "a machine doesn't hear a broadcast again by its new address, nor its own" {
  var rack = before_change()
  rack.broadcast(0, a)
  late = copy rack.output.packets
  expect rack.arrivals() == [(b, 1), (c, 2)]
  rack.change_mac(b, host: 1, to: 9)
  rack.change_mac(a, host: 0, to: 2)
  rack.move(two, from: 0, to: 1)
  rack.output.packets = late
  expect rack.arrivals() == []
}
