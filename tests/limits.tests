// What README.md and NOTES.md say that the package doesn't promise. If one of these is mended,
// change those pages along with its test.

import overlay {
  Declaration, HostAddress, HostOptions, Links, Machine, everyone, frame_header_size, headroom,
  new_packet,
}
import overlay/network { Faults, Network }
import ../helpers { Output, Rack, frame_from, red }
import ./scenes { a, b, c, pair, running_trio }

fn heard_of_shuffled(count: Int, options: HostOptions) -> Int {
  var network = Network(Faults { reorders: true }, options)
  network.add(red(1), host: 0)
  network.add(red(2), host: 1)
  var packet = new_packet(everyone, 1, 0x0800, "hello")
  for _ in 0..count { network.send(red(1), edit packet) }
  network.settle()
  network.take_deliveries().size
}

test "wires that only shuffle a large burst lose broadcasts, unless max_gaps is raised" {
  expect heard_of_shuffled(10_000, HostOptions {}) == 5237
  expect heard_of_shuffled(10_000, HostOptions { max_gaps: 5000 }) == 10_000
}

test "a frame that's damaged or cut short behind its header is delivered as it came" {
  var rack = pair(), damaged = frame_from(red(1), everyone)
  rack.broadcast(0, red(1))
  edit packet = rack.output.packets[0].1
  _ = packet.pop()
  _ = damaged.pop()
  packet[packet.size - 1] = 0
  damaged[damaged.size - 1] = 0
  rack.settle()
  expect rack.output.frames == [(red(2), damaged)]
}

test "once a removal is recorded, only a host that already knows the machine can send it a frame" {
  var rack = pair()
  is_known = each(false, true)
  if is_known { rack.look_up(red(2), host: 0) }
  _ = rack.directory.remove(red(2))
  expect rack.send_with_lookups(0, red(1), to: 2) == is_known
}

test "a host that a removed machine never reached doesn't correct those who send its frames there" {
  var rack = pair()
  rack.hosts[0].learn(rack.directory.move(red(2), 2).location())
  rack.remove(red(2), host: 1)
  rack.send(0, red(1), to: 2)
  expect rack.carry_with_lookups(0) is not none and rack.waiting() == []
}

test "a machine that's handed over between two copies of a broadcast misses both" {
  var rack = pair()
  next = rack.directory.move(red(2), 2)
  rack.broadcast(0, red(1))
  rack.carry(2)
  rack.hand_over(1, next)
  rack.settle()
  expect rack.reached() == []
}

test "a move that's finished before its detach cuts the machine off from broadcasts" {
  var rack = pair()
  rack.finish(rack.directory.move(red(2), 2))
  rack.broadcast(0, red(1))
  rack.settle()
  expect rack.reached() == []
}

test "so does a failed move that's finished before the machine is taken back" {
  var rack = pair()
  next = rack.directory.move(red(2), 2)
  guest = rack.hosts[1].detach(next) else panic("it was moved")
  rack.fail_host(2)
  rack.finish(next)
  rack.hosts[1].take_back(guest)
  rack.broadcast(0, red(1))
  rack.settle()
  expect rack.reached() == []
}

test "an address's last owner gets the frames that reach its host, until it gives the address up" {
  var rack = pair()
  rack.add(red(3), host: 2)
  rack.look_up(red(3), host: 0)
  late = rack.directory.change_mac(red(3), 4)
  rack.change_mac(red(2), host: 1, to: 3)
  rack.send(0, red(1), to: 3)
  rack.carry(2)
  expect rack.reached() == [red(3)] and rack.waiting() == []

  rack.hosts[2].change_mac(late)
  rack.send(0, red(1), to: 3)
  rack.carry_with_lookups(0)
  rack.carry(1)
  expect rack.reached() == [red(3), red(3)]
}

test "stopping an emptied host loses the frames that are still sent through it" {
  var rack = running_trio()
  for machine in [b, c] { rack.move(machine, from: 1, to: 2) }
  expect rack.send_with_lookups(0, a, b.mac, "first") and rack.waiting() == [1]
  Declaration { lost, in_doubt, .. } = rack.fail_host(1)
  expect lost == [] and in_doubt == []
  rack.output.packets.clear()  // Host 1 has stopped.

  expect rack.send_with_lookups(0, a, b.mac) and rack.waiting() == [2]
  rack.settle()
  expect rack.output == Output { frames: [(b, frame_from(a, b.mac))] }
}

test "a move can reorder frames, even on wires that don't" {
  var network = Network()
  network.add(a, host: 0)
  network.add(b, host: 1)
  var first = new_packet(b.mac, a.mac, 0x0800, "first")
  var second = new_packet(b.mac, a.mac, 0x0800, "second")
  network.send(a, edit first)
  network.move(b, to: 0)
  network.send(a, edit second)
  network.settle()
  expect network.take_deliveries().map(got => (got.to, got.frame[frame_header_size..].utf8_lossy()))
    == [(b, "second"), (b, "first")]
}

test "a machine can pose as another, but only in its own tenant, and draws none of its frames" {
  var rack = running_trio()
  rack.start(Machine { tenant: 8, mac: 2 }, host: 1)
  rack.start(Machine { tenant: 8, mac: 3 }, host: 0)
  var posing = new_packet(b.mac, c.mac, 0x0800, "this is C")
  written = copy posing[headroom..]
  with Links = edit rack.output { rack.hosts[0].send(a, edit posing) }
  rack.settle()
  expect rack.output == Output { frames: [(b, written)] }

  rack.output.frames.clear()
  rack.send(1, b, c.mac)
  expect rack.output == Output { frames: [(c, frame_from(b, c.mac))] }
}

test "a broadcast's repeated packets multiply along a trail of moves, though it's heard once" {
  var network = Network(Faults { duplication: 1.0 })
  network.add(a, host: 0)
  network.add(b, host: 1)
  var packet = new_packet(everyone, a.mac, 0x0800, "hello")
  network.send(a, edit packet)
  for host in 2..=4 { network.move(b, HostAddress(host)) }
  network.settle()

  // Each copy that reaches one of B's three old hosts costs a relayed copy and a correction.
  expect network.traffic().transmitted == 1 + 2 * (2 + 4 + 8)
  expect network.take_deliveries().map(delivery => delivery.to) == [b]
}
