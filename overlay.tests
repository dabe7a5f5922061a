import ./helpers { Output, Rack, blue, frame_from, red }

// Each tenant has a machine 1 on host 0, which knows of its machine 2 on host 1.
fn two_tenants() -> Rack {
  var rack = Rack()
  for machine in [red(1), blue(1)] { rack.add(machine, host: 0) }
  for machine in [red(2), blue(2)] {
    rack.add(machine, host: 1)
    rack.look_up(machine, host: 0)
  }

  rack
}

test "a new packet is an Ethernet frame after the reserved space" {
  packet = new_packet(0x0102_0304_0506, 0x0708_090a_0b0c, 0x0d0e, [15])
  expect packet[headroom..] == [1, 2, 3, 4, 5, 6, 7, 8, 9, 10, 11, 12, 13, 14, 15]
}

test "a frame reaches its own tenant's machine, and not the other with that address" {
  var rack = two_tenants()
  sender = each(red(1), blue(1))
  rack.send(0, sender, to: 2)
  rack.carry(1)
  expect rack.output == Output { frames: [(Machine { ..sender, mac: 2 }, frame_from(sender, 2))] }
}

test "a frame for a neighbor stays off the wires, and within its tenant" {
  var rack = two_tenants()
  rack.add(red(3), host: 0)
  rack.send(0, red(1), to: 3)
  expect rack.send(0, blue(1), to: 3) fails :needs_location(Machine { tenant: 2, mac: 3 })
  expect rack.output == Output { frames: [(red(3), frame_from(red(1), 3))] }
}

test "a machine can only send from its own host" {
  var rack = two_tenants()
  expect rack.send(1, red(1), to: 2) fails :not_attached
}

test "a header that a tenant forges in the reserved space is ignored" {
  var rack = two_tenants()
  rack.send(0, blue(1), to: 2)
  var forged = rack.output.packets.remove(0).1
  with Links = edit rack.output { rack.hosts[0].send(red(1), edit forged) }
  rack.carry(1)
  expect rack.reached() == [red(2)]
}

test "a packet whose tenant was damaged on the wire is refused" {
  var rack = two_tenants()
  rack.send(0, red(1), to: 2)
  rack.output.packets[0].1[11] = 2
  expect rack.carry(1) fails :malformed
}

test "a packet that's handed to the wrong host is refused" {
  var rack = two_tenants()
  rack.send(0, red(1), to: 2)
  rack.output.packets[0].0 = 3
  expect rack.carry(3) fails :wrong_host
}

test "a packet needs a whole Ethernet header, and no more" with Links = Output {} {
  var rack = two_tenants()
  rack.send(0, red(1), to: 2)
  var packet = rack.output.packets.remove(0).1
  for size in 0..54 {
    expect rack.hosts[0].send(red(1), edit packet[..size]) fails :malformed
    expect rack.hosts[1].receive(edit packet[..size]) fails :malformed
  }

  rack.hosts[0].send(red(1), edit packet[..54])
  rack.hosts[1].receive(edit packet[..54])
  expect Links.frames == [(red(2), copy packet[40..54])]
}
