// The machines, and the small running networks, that several files' tests start from.

import overlay { Machine, Version }
import ../helpers { Rack, blue, red }

pub const a = Machine { tenant: 7, mac: 1 }
pub const b = Machine { tenant: 7, mac: 2 }
pub const c = Machine { tenant: 7, mac: 3 }
pub const d = Machine { tenant: 7, mac: 4 }

// Whichever of their tenant's machines has the address.
pub const two = Machine { tenant: 7, mac: 2 }
pub const nine = Machine { tenant: 7, mac: 9 }

// Another tenant's machines, with some of the same addresses.
pub const x = Machine { tenant: 8, mac: 1 }
pub const y = Machine { tenant: 8, mac: 2 }
pub const z = Machine { tenant: 8, mac: 9 }

// Red 1 is on host 0, and red 2 is on host 1. Neither host has heard of the other's machine.
pub fn pair() -> Rack {
  var rack = Rack()
  rack.add(red(1), host: 0)
  rack.add(red(2), host: 1)
  rack
}

// Hosts 0 to 3 are running, with A on host 0, and B and C on host 1.
pub fn running_trio() -> Rack {
  var rack = Rack(4)
  rack.start_tenant([(a, 0), (b, 1), (c, 1)])
  rack
}

// Hosts 0 to 3 are running. Both tenants use hosts 1 and 2, and host 3 is empty.
pub fn running_tenants() -> Rack {
  var rack = Rack(4)
  rack.start_tenant([(a, 0), (b, 1), (c, 2)])
  rack.start_tenant([(x, 1), (y, 2)])
  rack
}

// The versions of A's tenant and of X's.
pub fn tenant_versions(rack: Rack) -> (Version, Version) {
  (rack.directory.version(a.tenant), rack.directory.version(x.tenant))
}

pub const crashed = 2

// Red 2 is on the host that will crash, and blue 2 has left it for host 3. Each tenant's machine 1
// is on host 0, which still sends both their frames and their broadcasts there.
pub fn before_crash() -> Rack {
  var rack = Rack()
  for (sender, other) in [(red(1), red(2)), (blue(1), blue(2))] {
    rack.add(sender, host: 0)
    rack.add(other, host: crashed)
    rack.look_up(other, host: 0)
    rack.hosts[0].learn_audience(rack.directory.audience(sender.tenant))
  }

  rack.move(blue(2), from: crashed, to: 3)
  rack
}

// Takes the steps after that crash, and starts red 2 again on this host.
pub fn recover(edit rack: Rack, host: Int) {
  expect rack.fail_host(crashed).lost == [red(2)]
  if host == crashed or each(false, true) { rack.replace_host(crashed) }
  rack.add(red(2), host)
  rack.announce(1)
}
