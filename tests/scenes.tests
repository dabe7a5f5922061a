// The machines, and the small running networks, that several files' tests start from.

import overlay { Machine }
import ../helpers { Rack, red }

pub const a = Machine { tenant: 7, mac: 1 }
pub const b = Machine { tenant: 7, mac: 2 }
pub const c = Machine { tenant: 7, mac: 3 }
pub const d = Machine { tenant: 7, mac: 4 }

// Whichever of their tenant's machines has the address.
pub const two = Machine { tenant: 7, mac: 2 }
pub const nine = Machine { tenant: 7, mac: 9 }

// Another tenant's machines, with some of the same addresses.
pub const x = Machine { tenant: 8, mac: 1 }
pub const y = Machine { tenant: 8, mac: 2 }
pub const z = Machine { tenant: 8, mac: 9 }

// Red 1 is on host 0, and red 2 is on host 1. Neither host has heard of the other's machine.
pub fn pair() -> Rack {
  var rack = Rack()
  rack.add(red(1), host: 0)
  rack.add(red(2), host: 1)
  rack
}

// Hosts 0 to 3 are running, with A on host 0, and B and C on host 1.
pub fn running_trio() -> Rack {
  var rack = Rack(4)
  rack.start_tenant([(a, 0), (b, 1), (c, 1)])
  rack
}
