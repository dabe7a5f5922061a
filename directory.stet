// The authority on where each machine is. Every answer carries a version, so a host can tell which
// of two answers is newer, in whatever order they reach it.

import ./address { HostAddress, Machine, Tenant, Version }
import ./guest { Guest }

// Where a machine is, as of a version. The host is none if the machine was removed.
pub data Location { machine: Machine, host: HostAddress?, version: Version }

// The hosts that want a tenant's broadcasts, as of a version: those that have one of its machines,
// or may have until a move or a removal is finished.
pub data Audience { tenant: Tenant, hosts: List<HostAddress>, version: Version }

pub type DirectoryError = group_address | address_in_use | no_such_machine

pub DirectoryError is Shown {
  fn text(self) -> Text {
    match self {
      :group_address => "a machine can't have a broadcast or multicast address"
      :address_in_use => "the tenant already has a machine with that address"
      :no_such_machine => "the tenant has no machine with that address"
    }
  }
}

// This outlives the tenant's last machine, since a version that started again would look old.
type TenantEntry {
  version: Version = 0,
  // The location that each unfinished change replaced, by the change's version. The machine may
  // still be attached there.
  replaced: Map<Version, Location> = Map(),
  // How many locations name each host, whether they're current or replaced.
  location_counts: Map<HostAddress, Int> = Map(),
}

pub type Directory { locations: Map<Machine, Location>, tenants: Map<Tenant, TenantEntry> }
  claim every pub method {
    every tenant: Tenant { @version(tenant) >= (old self).version(tenant) }
  }

pub fn Directory.new() -> Directory { Directory { locations: Map(), tenants: Map() } }

// Records a new machine, and returns the Guest to attach to its host.
pub fn Directory.add(edit self, machine: Machine, host: HostAddress) -> Guest fails DirectoryError {
  claim fails == (machine.mac.is_group() or (old self).locate(machine) is not none)
  claim if fails { identical(self, old self) }
  claim if succeeds {
    result.machine == machine
      and result.host == host
      and is_change(old self, self, Location { machine, host, version: result.version })
  }

  if machine.mac.is_group() { fail :group_address }
  if @locations.has(machine) { fail :address_in_use }
  Guest(machine, host, @record(machine, host).version)
}

// Records that a machine is moving. Pass the result to `detach` on the host that it's leaving.
pub fn Directory.move(edit self, machine: Machine, to: HostAddress) -> Location
    fails DirectoryError {
  claim fails == ((old self).locate(machine) is none)
  claim if fails { identical(self, old self) }
  claim if succeeds {
    result.machine == machine and result.host == to and is_change(old self, self, result)
  }

  if not @locations.has(machine) { fail :no_such_machine }
  @record(machine, to)
}

// Records that a machine is gone. Pass the result to `detach` on the host that had it.
pub fn Directory.remove(edit self, machine: Machine) -> Location fails DirectoryError {
  claim fails == ((old self).locate(machine) is none)
  claim if fails { identical(self, old self) }
  claim if succeeds {
    result.machine == machine and result.host is none and is_change(old self, self, result)
  }

  if not @locations.has(machine) { fail :no_such_machine }
  @record(machine, none)
}

// Records that a machine has been detached by this move or removal, and so will never follow an
// earlier one. Until then, each host that it may be on stays in its tenant's audience. A call
// that's repeated, or overtaken by one for a later change, does nothing.
//
// Returns the hosts that have left the audience. Give each one's `learn_version` the tenant's new
// version, so that it corrects those who still send it broadcasts.
pub fn Directory.finish(edit self, change: Location) -> List<HostAddress> {
  claim every machine: Machine { @locate(machine) == (old self).locate(machine) }

  // No host leaves the audience without being returned, or without a new version.
  spec tenant = change.machine.tenant
  claim every host: HostAddress {
    @reaches(tenant, host) == ((old self).reaches(tenant, host) and not result.has(host))
  }

  claim result.is_empty() or @version(tenant) > (old self).version(tenant)

  edit entry = @tenants.get(change.machine.tenant) else return []
  var released = List<HostAddress>(), version = change.version
  while entry.replaced.swap_remove(version) is some(earlier) {
    decreases entry.replaced.size

    host = earlier.host else panic("nothing replaces a removal")
    count = entry.location_counts.get(host) else panic("each location's host is counted")
    if count > 1 {
      entry.location_counts[host] = count - 1
    } else {
      entry.location_counts.swap_remove(host)
      entry.advance()
      released.push(host)
    }

    version = earlier.version
  }

  released
}

// Returns none for a machine that was removed, or never added.
pub fn Directory.locate(self, machine: Machine) -> Location? { @locations.get(machine) }

pub fn Directory.audience(self, tenant: Tenant) -> Audience {
  claim every host: HostAddress { result.hosts.has(host) == @reaches(tenant, host) }

  entry = @tenants.get(tenant) else return Audience { tenant, hosts: [], version: 0 }
  Audience { tenant, hosts: entry.location_counts.keys(), version: entry.version }
}

// The version of the tenant's latest change, or 0 if it has had none.
pub fn Directory.version(self, tenant: Tenant) -> Version { @tenants.get(tenant)?.version else 0 }

fn Directory.record(edit self, machine: Machine, host: HostAddress?) -> Location {
  edit entry = @tenants.get_or_insert(machine.tenant, TenantEntry {})
  entry.advance()
  location = Location { machine, host, version: entry.version }

  if @locations.swap_remove(machine) is some(earlier) { entry.replaced[location.version] = earlier }
  if host is some(joined) {
    entry.location_counts.increment(joined)
    @locations[machine] = location
  }

  location
}

fn TenantEntry.advance(edit self) {
  @version = Version(u64(@version).checked_add(1) else panic("2^64 changes take centuries"))
}

// Whether a change recorded this location under a new version, and left other machines alone.
// Recording it detaches nothing, so it mustn't cost any host its broadcasts.
spec fn is_change(before: Directory, after: Directory, location: Location) -> Bool {
  machine = location.machine
  before.version(machine.tenant) < location.version
    and after.version(machine.tenant) == location.version
    and after.locate(machine) == (if location.host is none { none } else { some(location) })
    and every other: Machine {
      other == machine or after.locate(other) == before.locate(other)
    }
    and every host: HostAddress {
      after.reaches(machine.tenant, host)
        == (before.reaches(machine.tenant, host) or location.host == host)
    }
}

// Whether a host is in a tenant's audience.
spec fn Directory.reaches(self, tenant: Tenant, host: HostAddress) -> Bool {
  @tenants.get(tenant) is some(entry) and entry.location_counts.has(host)
}
