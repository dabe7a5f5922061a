// Declaring a host failed, telling the others, and replacing it.

import overlay { Host, Machine }
import ../helpers { Output, Rack }

const a = Machine { tenant: 7, mac: 0xa }
const b = Machine { tenant: 7, mac: 0xb }
const c = Machine { tenant: 7, mac: 0xc }
const x = Machine { tenant: 8, mac: 0xa }
const y = Machine { tenant: 8, mac: 0xb }

fn before_failure() -> Rack {
  var rack = Rack(4)
  rack.start_tenant([(a, 0), (b, 1), (c, 2)])
  rack.start_tenant([(x, 1), (y, 2)])
  rack
}

// Each machine sends the others a frame, and broadcasts once.
fn Rack.start_tenant(edit self, places: [(Machine, Int)]) {
  for (machine, host) in places { @start(machine, host) }
  for (sender, host) in places {
    for (other, _) in places {
      if other != sender { expect @receivers(host, sender, other) == [other] }
    }

    expect @hearers(host, sender).size == places.size - 1
  }
}

fn Rack.start(edit self, machine: Machine, host: Int) {
  @add(machine, host)
  @announce(machine.tenant)
}

// Carries every packet, and returns those who got a frame, in order of address.
fn Rack.arrivals(edit self, avoided: Int? = none) -> List<Machine> {
  while @waiting().first() is some(host) {
    expect host != avoided
    @carry_with_lookups(0)
  }

  reached = @reached().sorted_by(machine => machine.mac)
  @output.frames.clear()
  reached
}

fn Rack.receivers(edit self, host: Int, sender: Machine, target: Machine) -> List<Machine> {
  expect @send_with_lookups(host, sender, target.mac)
  @arrivals()
}

fn Rack.hearers(edit self, host: Int, sender: Machine) -> List<Machine> {
  @broadcast_lazily(host, sender)
  @arrivals()
}

test "a failed host's frames are refused, whenever they were sent and even once it's replaced" {
  var rack = before_failure()
  is_sent_first = each(false, true)
  if not is_sent_first { rack.fail_host(1) }
  rack.send(1, b, a.mac)
  rack.broadcast_lazily(1, b)
  if is_sent_first { rack.fail_host(1) }
  rack.start(b, host: 3)
  if each(false, true) { rack.replace_host(1) }

  expect rack.waiting() == [0, 0, 2]
  for host in [0, 0, 2] { expect rack.carry(host) fails :from_failed_host }
  expect rack.output == Output {}
}

test "they're refused when an untold host forwards them, even by a host that started later" {
  var rack = before_failure()
  last = each(3, 4)
  if last == 3 { rack.move(c, from: 2, to: 3) }
  rack.fail_host(1, untold: 2)
  if last == 4 {
    rack.hosts.push(Host(rack.directory.start_host(4)))
    rack.move(c, from: 2, to: 4)
  }

  if each(false, true) { rack.send(1, b, c.mac) } else { rack.broadcast_lazily(1, b) }
  rack.carry(2)
  others = rack.waiting().filter(host => host != last)
  expect rack.carry(last) fails :from_failed_host
  expect rack.waiting() == others and rack.reached() == []
}

test "a failed host that's given its own notice sends nothing, even to its own machines" {
  var rack = before_failure()
  rack.move(c, from: 2, to: 1)
  notice = rack.fail_host(1).notice
  rack.hosts[1].learn_failure(notice)
  expect rack.send(1, b, each(a.mac, c.mac)) fails :from_failed_host
  expect rack.output == Output {}
}
