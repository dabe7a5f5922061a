// What happens to a Guest that a host can't attach, or whose destination has failed.

import overlay { Guest, Refusal, RefusalReason }
import ../helpers { Rack }
import ./scenes { a, b, c, nine, running_trio, two }

// Expects a refusal for this reason, and returns its Guest.
fn refused(take answer: Refusal?, reason: RefusalReason) -> Guest {
  refusal = take answer else panic("the host should refuse it")
  expect refusal.reason == reason
  refusal.guest
}

test "a moving machine waits until its address's last owner has taken a new one" {
  var rack = running_trio()
  change = rack.directory.change_mac(b, 9)
  rack.change_mac(a, host: 0, to: 2)
  next = rack.directory.move(two, 1)
  var guest = rack.hosts[0].detach(next) else panic("it was moved")
  guest = refused(rack.offer(1, guest), :address_attached)
  guest = refused(rack.offer(3, guest), :wrong_host)
  expect rack.receivers(1, c, to: 2) == [(b, 1)]

  // This only succeeds if it's still B that has the address.
  rack.hosts[1].change_mac(change)
  rack.hosts[1].attach(guest)
  rack.finish(next)
  expect rack.receivers(1, c, to: 2) == [(two, 1)]
  expect rack.receivers(1, c, to: 9) == [(nine, 1)]
}

test "a new machine waits until a removed one with its address is detached" {
  var rack = running_trio()
  removal = rack.directory.remove(b)
  var guest = rack.directory.add(two, 1)
  guest = refused(rack.offer(1, guest), :address_attached)
  expect rack.receivers(0, a, to: 2) == [(b, 1)]

  // This only succeeds if it's still B that has the address.
  rack.hand_over(1, removal)
  rack.hosts[1].attach(guest)
  expect rack.receivers(0, a, to: 2) == [(two, 1)]
}

test "a Guest for another host or generation is refused for that, even if its address is attached" {
  var rack = running_trio()
  _ = rack.directory.remove(b)
  guest = refused(rack.offer(1, rack.directory.add(two, 2)), :wrong_host)

  rack.restart(2)
  if each(false, true) { rack.start(two, host: 2) }
  _ = refused(rack.offer(2, guest), :wrong_host)
}

// B was detached for host 2, which failed, and host 1 has taken it back.
fn taken_back() -> Rack {
  var rack = running_trio()
  rack.broadcast_lazily(0, a)
  kept = rack.output.packets[0]
  expect rack.arrivals(from: 0) == [(b, 1), (c, 1)]

  doomed = rack.directory.move(b, 2)
  if each(true, false) { rack.declare(2) }
  var guest = rack.hosts[1].detach(doomed) else panic("it was moved")
  rack.fail_host(2)
  if each(false, true) { rack.replace_host(2) }
  for host in [0, 2, 3] {
    guest = refused(rack.offer_back(host, guest), :not_from_here)
  }

  rack.hosts[1].take_back(guest)

  rack.output.packets.push(kept)
  expect rack.arrivals(from: 0, avoided: 2) == []
  expect rack.hearers(0, a) == [(b, 1), (c, 1)]
  rack
}

test "a machine whose destination failed is taken back, and then stays or is sent elsewhere" {
  var rack = taken_back()
  host = each(1, 3)
  rack.move(b, from: 1, to: host)
  for _ in 0..3 {
    rack.broadcast_lazily(0, a)
    expect rack.arrivals(from: 0, avoided: 2) == [(b, host), (c, 1)]
  }

  expect rack.send_with_lookups(0, a, to: 2)
  expect rack.arrivals(from: 0, avoided: 2) == [(b, host)]
}

test "a machine isn't taken back unless its host knows that the destination failed" {
  var rack = running_trio()

  // The notice of an earlier host at that address doesn't count.
  if each(false, true) {
    rack.fail_host(2)
    rack.replace_host(2)
  }

  next = rack.directory.move(b, 2)
  var guest = rack.hosts[1].detach(next) else panic("it was moved")
  guest = refused(rack.offer_back(1, guest), :no_notice)
  rack.hosts[2].attach(guest)
  rack.finish(next)
  expect rack.hearers(0, a) == [(b, 2), (c, 1)]
}

test "neither a failed host nor its replacement takes a machine back, and it can be removed" {
  var rack = running_trio()
  var guest = rack.hosts[1].detach(rack.directory.move(b, 2)) else panic("it was moved")
  rack.fail_host(2)
  notice = rack.fail_host(1).notice
  rack.hosts[1].learn_failure(notice)
  guest = refused(rack.offer_back(1, guest), :own_notice)
  rack.replace_host(1)
  _ = refused(rack.offer_back(1, guest), :not_from_here)

  rack.finish(rack.directory.remove(b))
  rack.start(b, host: 3)
  expect rack.hearers(0, a) == [(b, 3)]
}

test "no host takes back a new machine, or one that left it by an earlier move" {
  var rack = running_trio()
  rack.move(b, from: 1, to: 3)
  moved = rack.hosts[3].detach(rack.directory.move(b, 2)) else panic("it was moved")
  added = rack.directory.add(nine, 2)
  rack.fail_host(2)
  _ = refused(rack.offer_back(1, moved), :not_from_here)
  _ = refused(rack.offer_back(each(0..4), added), :not_from_here)
}

test "a machine isn't taken back while another has its address there" {
  var rack = running_trio()
  var guest = rack.hosts[1].detach(rack.directory.move(b, 2)) else panic("it was moved")
  _ = rack.directory.remove(b)
  rack.start(two, host: 1)
  rack.fail_host(2)
  guest = refused(rack.offer_back(1, guest), :address_attached)

  rack.move(two, from: 1, to: 3)
  rack.hosts[1].take_back(guest)
  expect rack.hearers(0, a) == [(b, 1), (two, 3), (c, 1)]
}

test "one that's taken back follows any move that was recorded meanwhile, but not the failed one" {
  var rack = running_trio()
  overtaken = rack.directory.move(b, 3)
  doomed = rack.directory.move(b, 2)
  guest = rack.hosts[1].detach(doomed) else panic("it was moved")
  rack.fail_host(2)
  called_off = rack.directory.move(b, 1)
  rack.hosts[1].take_back(guest)
  expect rack.hosts[1].detach(doomed) fails :host_failed

  rack.hand_over(1, overtaken)
  expect rack.hearers(0, a) == [(b, 3), (c, 1)]
  rack.hand_over(3, called_off)
  expect rack.receivers(0, a, to: 2) == [(b, 1)]
}

test "a broadcast that's relayed by its old address finds it, and follows it on" {
  var rack = running_trio()
  rack.broadcast_lazily(0, a)
  rack.move(b, from: 1, to: 3)
  rack.change_mac(b, host: 3, to: 9)
  if each(false, true) { rack.move(nine, from: 3, to: 3) }
  guest = rack.hosts[3].detach(rack.directory.move(nine, 2)) else panic("it was moved")
  rack.fail_host(2)
  rack.hosts[3].take_back(guest)

  host = each(3, 0)
  if host != 3 { rack.move(nine, from: 3, to: host) }
  expect rack.arrivals(from: 0, avoided: 2) == [(c, 1), (nine, host)]
}
