// README.md's steps after a host crashes.

import overlay { Mac, Machine }
import ../helpers { Rack, blue, red }

const crashed = 2

// Red 2 is on the host that will crash, and blue 2 has left it for host 3. Each tenant's machine 1
// is on host 0, which still sends both their frames and their broadcasts there.
fn before_crash() -> Rack {
  var rack = Rack()
  for (sender, other) in [(red(1), red(2)), (blue(1), blue(2))] {
    rack.add(sender, host: 0)
    rack.add(other, host: crashed)
    rack.look_up(other, host: 0)
    rack.hosts[0].learn_audience(rack.directory.audience(sender.tenant))
  }

  rack.move(blue(2), from: crashed, to: 3)
  rack
}

// Starts red 2 again on this host.
fn Rack.recover(edit self, host: Int, relocates: Bool = true) {
  @restart(crashed)
  @add(red(2), host)
  @announce(1)
  for machine in [red(2), blue(2)] {
    if relocates { @relocate(machine, crashed) }
    @tell_every_host(machine.tenant)
  }
}

// Carries every packet, and returns those who got a frame. A host that's down loses its packets.
fn Rack.arrivals(edit self, is_down: Bool = false) -> List<Machine> {
  loop {
    @output.packets.retain(((to, _)) => not is_down or to != crashed)
    if @output.packets.is_empty() { break }
    @carry_with_lookups(0)
  }

  reached = @reached()
  @output.frames.clear()
  reached
}

test "after the steps, frames and broadcasts arrive without the crashed host" {
  var rack = before_crash()
  rack.recover(host: 4)
  (sender, other) = each((red(1), red(2)), (blue(1), blue(2)))
  if each(false, true) { rack.send(0, sender, to: 2) } else { rack.broadcast_lazily(0, sender) }
  expect not rack.waiting().has(crashed)
  expect rack.arrivals(is_down: true) == [other]
}

test "a host that isn't given a location loses frames until the replacement corrects it" {
  var rack = before_crash()
  rack.recover(host: 4, relocates: false)
  (sender, other) = each((red(1), red(2)), (blue(1), blue(2)))
  for (is_down, reached) in [(true, 0), (false, 1), (true, 1)] {
    rack.send(0, sender, to: 2)
    expect rack.arrivals(is_down) == List.filled(reached, other)
  }
}

test "a machine that had left the crashed host misses broadcasts until their host is told" {
  var rack = before_crash()
  rack.restart(crashed)
  rack.broadcast_lazily(0, blue(1))
  expect rack.arrivals() == []

  rack.tell_every_host(2)
  rack.broadcast_lazily(0, blue(1))
  expect rack.arrivals() == [blue(2)]
}

test "the replacement's broadcasts are heard, and so is a late one from before the crash, once" {
  var rack = before_crash()
  rack.broadcast(crashed, red(2))
  expect rack.arrivals() == [red(1)]
  rack.broadcast(crashed, red(2))
  late = rack.output.packets.remove(0)

  rack.recover(host: crashed)
  rack.broadcast_lazily(crashed, red(2))
  expect rack.arrivals() == [red(1)]
  rack.output.packets = [late, late]
  expect rack.arrivals() == [red(1)]
}

test "a late correction can name the crashed host, and then only a replacement mends it" {
  var rack = before_crash()
  rack.add(red(3), host: 1)
  rack.look_up(red(3), host: 0)
  rack.move(red(3), from: 1, to: crashed)
  rack.send(0, red(1), to: 3)
  for host in [1, crashed] { rack.carry(host) }
  rack.move(red(3), from: crashed, to: 3)
  expect rack.waiting() == [0]

  rack.recover(host: 4)
  rack.relocate(red(3), crashed)
  expect rack.arrivals(is_down: true) == [red(3)]
  for (is_down, reached) in [(true, 0), (false, 1), (true, 1)] {
    rack.send(0, red(1), to: 3)
    expect rack.arrivals(is_down) == List.filled(reached, red(3))
  }
}

test "finishing a removal that was already recorded spares a new machine with that address" {
  var rack = before_crash()
  removal = rack.directory.remove(red(2))
  rack.add(red(2), host: 4)
  rack.announce(1)

  rack.restart(crashed)
  rack.finish(removal)
  rack.relocate(red(2), crashed)
  rack.tell_every_host(1)
  rack.send(0, red(1), to: 2)
  rack.broadcast_lazily(0, red(1))
  expect rack.waiting() == [4, 4] and rack.arrivals() == [red(2), red(2)]
}

test "a replacement that a machine never reached gets its broadcasts until it's given the version" {
  var rack = Rack()
  for host in 0..2 { rack.add(red(Mac(host)), host) }
  _ = rack.directory.move(red(1), crashed)
  rack.hosts[0].learn_audience(rack.directory.audience(1))
  rack.move(red(1), from: 1, to: 1)
  rack.restart(crashed)
  for _ in 0..2 {
    rack.broadcast_lazily(0, red(0))
    expect rack.waiting() == [1, crashed] and rack.arrivals() == [red(1)]
  }

  rack.tell_every_host(1)
  rack.broadcast_lazily(0, red(0))
  expect rack.waiting() == [1]
}
