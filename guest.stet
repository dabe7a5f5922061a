// A machine's connection to the network, which is handed from host to host as the machine moves.

import ./address { HostAddress, Machine, Version }

// Only the directory makes a Guest, and it can't be copied. So a machine is never attached to two
// hosts at once, whatever they believe about its location.
pub unique type Guest {
  pub readonly machine: Machine,
  // The host that it's on, or on its way to, and the version of the directory that put it there.
  pub readonly host: HostAddress,
  pub readonly version: Version,
}

internal fn Guest.new(machine: Machine, host: HostAddress, version: Version) -> Guest {
  Guest { machine, host, version }
}

internal fn Guest.readdress(edit self, host: HostAddress, version: Version) {
  @host = host
  @version = version
}
