import ./helpers { blue, red }
import ./overlay { Mac, everyone, headroom, new_packet }

fn pair(faults: Faults, options: HostOptions = HostOptions {}) -> Network {
  var network = Network(faults, options)
  network.add(red(1), host: 1)
  network.add(red(2), host: 2)
  network
}

fn Network.say(edit self, sender: Machine, to: Mac, number: u16) {
  var packet = new_packet(to, sender.mac, 0x0800, number.be_bytes())
  @send(sender, edit packet)
}

// Sends the numbers below count, and returns those that arrive.
fn burst(faults: Faults, to: Mac, count: Size, options: HostOptions = HostOptions {}) -> List<Int> {
  var network = pair(faults, options)
  for number in 0..count { network.say(red(1), to, u16(number)) }
  network.settle()
  network.take_deliveries().map(delivery => Int(delivery.frame.load_be16(14)))
}

test "wires lose, repeat and reorder packets only when they're asked to" {
  expect burst(Faults {}, 2, count: 3) == [0, 1, 2]
  expect burst(Faults { loss: 1.0 }, 2, count: 3) == []
  expect burst(Faults { duplication: 1.0 }, 2, count: 3) == [0, 0, 1, 1, 2, 2]

  shuffled = burst(Faults { reorders: true }, 2, count: 20)
  expect not shuffled.is_sorted() and shuffled.sorted() == List.filled_by(20, number => number)
  expect shuffled == burst(Faults { reorders: true }, 2, count: 20)
}

test "two thousand broadcasts, all repeated and shuffled, are each heard once" {
  heard = burst(Faults { duplication: 1.0, reorders: true }, everyone, count: 2000)
  expect heard.sorted() == List.filled_by(2000, number => number)
}

test "with no room for gaps, a broadcast that's overtaken is dropped" {
  heard =
    burst(Faults { duplication: 1.0, reorders: true }, everyone, 100, HostOptions { max_gaps: 0 })
  expect heard.is_sorted() and heard.last() == 99 and Set.of(heard).size == heard.size
}

test "a frame catches a machine that moved a thousand times, and the next one goes direct" {
  var network = pair(Faults {})
  network.say(red(1), 2, 0)
  for host in 3..1003 { network.move(red(2), HostAddress(host)) }
  network.settle()
  expect network.traffic() == Traffic { transmitted: 2001 }
  network.say(red(1), 2, 1)
  network.settle()
  expect network.traffic() == Traffic { transmitted: 2002 }
  expect network.take_deliveries().map(delivery => delivery.to) == [red(2), red(2)]
}

test "a frame that can't be sent or delivered is reported" {
  var network = pair(Faults {}), short = List.filled(headroom, u8(0))
  network.add(blue(1), host: 1)
  expect network.say(blue(2), 1, 0) fails :no_such_sender
  expect network.say(blue(1), 2, 0) fails :no_such_destination
  expect network.send(red(1), edit short) fails :too_short
  expect network.move(blue(2), 3) fails :no_such_machine
  expect network.remove(blue(2)) fails :no_such_machine

  network.say(red(1), 2, 0)
  network.remove(red(2))
  network.settle()
  expect network.traffic() == Traffic { transmitted: 2, dropped: 1 }
}

fn Network.arrivals(edit self) -> List<Machine> {
  @settle()
  @take_deliveries().map(delivery => delivery.to)
}

test "a host fails with packets on the wires, and is replaced" {
  (a, b, c, x, y) = (red(1), red(2), red(3), blue(1), blue(2))
  places = [(a, 0), (b, 1), (c, 2), (x, 1), (y, 2)]
  var network = Network()
  for (machine, host) in places { network.add(machine, HostAddress(host)) }
  for (sender, _) in places {
    for (other, _) in places {
      if other.tenant == sender.tenant and other != sender { network.say(sender, other.mac, 0) }
    }

    network.say(sender, everyone, 0)
  }

  expect network.arrivals().size == 16
  for (sender, other) in [(a, b), (b, a), (a, c)] { network.say(sender, other.mac, 1) }
  expect network.fail_host(1) == [b, x]
  expect network.arrivals() == [c] and network.traffic().dropped == 2
  expect network.say(b, a.mac, 2) fails :no_such_sender
  expect network.add(b, host: 1) fails :host_failed
  expect network.move(c, to: 1) fails :host_failed
  expect network.fail_host(1) == []

  network.replace_host(1)
  expect network.replace_host(1) fails :already_running
  network.add(b, host: 1)
  for (sender, other) in [(a, b), (b, a)] { network.say(sender, other.mac, 3) }
  expect network.arrivals() == [b, a]
}

test "a forwarded frame is dropped if any host on its way fails, as is that host's correction" {
  var network = pair(Faults {})
  network.say(red(1), 2, 0)
  network.move(red(2), to: 3)
  network.step()
  (host, dropped) = each((1, 2), (2, 2), (3, 1))
  _ = network.fail_host(HostAddress(host))
  expect network.arrivals() == [] and network.traffic() == Traffic { transmitted: 3, dropped }
}

test "a host that never joined can fail, and then doesn't join until it's replaced" {
  var network = pair(Faults {})
  expect network.fail_host(3) == []
  expect network.move(red(2), to: 3) fails :host_failed
  network.replace_host(3)
  network.move(red(2), to: 3)
  network.say(red(2), 1, 0)
  expect network.arrivals() == [red(1)]
}

test "a crash stops whichever host has the address, and does nothing if none is running" {
  var network = pair(Faults {})
  for _ in 0..3 {
    expect network.fail_host(2) == [red(2)]
    expect network.fail_host(2) == []
    network.replace_host(2)
    network.add(red(2), host: 2)
    network.say(red(1), 2, 0)
    expect network.arrivals() == [red(2)]
  }
}

test "one machine changes its address, and another takes its old one" {
  (a, b, c, x, y) = (red(1), red(2), red(3), blue(2), blue(9))
  places = [(a, 0), (b, 1), (c, 2), (x, 1), (y, 2)]
  var network = Network()
  for host in 0..4 { network.replace_host(HostAddress(host)) }
  for (machine, host) in places { network.add(machine, HostAddress(host)) }
  for (sender, _) in places {
    for (other, _) in places {
      if other.tenant == sender.tenant and other != sender { network.say(sender, other.mac, 0) }
    }
  }

  expect network.arrivals().size == 8
  expect network.change_mac(c, to: 2) fails :address_in_use
  network.change_mac(b, to: 9)
  network.change_mac(c, to: 2)
  network.say(a, 2, 1)
  expect network.arrivals() == [red(2)] and network.wires.user == 2
  network.say(a, 9, 2)
  expect network.arrivals() == [red(9)] and network.wires.user == 1
}
