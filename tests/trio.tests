// A small running network that several files' tests start from.

import overlay { Mac, Machine }
import ../helpers { Rack }

pub const a = Machine { tenant: 7, mac: 1 }
pub const b = Machine { tenant: 7, mac: 2 }
pub const c = Machine { tenant: 7, mac: 3 }

// Hosts 0 to 3 are running, with A on host 0, and B and C on host 1. Each machine has sent the
// others a frame, and has broadcast once.
pub fn running_trio() -> Rack {
  var rack = Rack(4)
  places = [(a, 0), (b, 1), (c, 1)]
  for (machine, host) in places { rack.start(machine, host) }
  for (sender, from) in places {
    others = places.filter(((other, _)) => other != sender)
    for place in others {
      expect receivers(edit rack, from, sender, place.0.mac) == [place]
    }

    expect hearers(edit rack, from, sender) == others
  }

  rack
}

// Sends a frame from a host, and returns its arrivals.
pub fn receivers(edit rack: Rack, host: Int, sender: Machine, to: Mac) -> List<(Machine, Int)> {
  expect rack.send_with_lookups(host, sender, to)
  arrivals(edit rack, host)
}

// Broadcasts from a host, and returns the arrivals.
pub fn hearers(edit rack: Rack, host: Int, sender: Machine) -> List<(Machine, Int)> {
  rack.broadcast_lazily(host, sender)
  arrivals(edit rack, host)
}

// Carries every packet, and returns those who got a frame with their hosts, in order of address.
// Any frames that have already been delivered were on the host `from`.
pub fn arrivals(edit rack: Rack, from: Int, avoided: Int? = none) -> List<(Machine, Int)> {
  var reached = List<(Machine, Int)>(), host = from
  loop {
    for (machine, _) in replace(edit rack.output.frames, []) { reached.push((machine, host)) }
    host = rack.waiting().first() else break
    expect host != avoided
    rack.carry_with_lookups(0)
  }

  reached.sorted_by(((machine, _)) => machine.mac)
}
