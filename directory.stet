// The authority on where each machine is. Every answer carries a version, so a host can tell which
// of two answers is newer, in whatever order they reach it.

import ./address { Generation, HostAddress, Mac, Machine, Tenant, Version }
import ./failures { Failures, Notice }
import ./guest { Guest }

// Where a machine is, as of a version. The host is none if the machine was removed.
pub data Location {
  machine: Machine,
  host: HostAddress?,
  generation: Generation = 0,
  version: Version,
}

// A change that the directory has recorded. A Location is about whichever machine has an address,
// but this is for the one that `added` names. Only the directory makes one.
pub type Change {
  pub readonly machine: Machine,
  pub readonly added: Version,
  // This is none for a removal.
  pub readonly host: HostAddress?,
  pub readonly generation: Generation,
  pub readonly version: Version,
}

pub Change is Equal

pub fn Change.location(self) -> Location {
  Location { machine: @machine, host: @host, generation: @generation, version: @version }
}

// A change of address that the directory has recorded, for the machine that `added` names. Only the
// directory makes one.
pub type MacChange {
  // The machine by its old address, and its new one.
  pub readonly machine: Machine,
  pub readonly mac: Mac,
  pub readonly added: Version,
  pub readonly host: HostAddress,
  pub readonly generation: Generation,
  pub readonly version: Version,
}

pub MacChange is Equal

// The machine by its new address.
pub fn MacChange.renamed(self) -> Machine { Machine { tenant: @machine.tenant, mac: @mac } }

// The hosts that want a tenant's broadcasts, as of a version: those that have one of its machines,
// or may have until a move or a removal is finished.
pub data Audience {
  tenant: Tenant,
  hosts: List<HostAddress>,
  version: Version,
  // How many failures had been declared. One may cut the trail of moves that an earlier audience
  // relies on, even if it doesn't change the tenant's version.
  failures: Size = 0,
}

// What a host's failure did. Both lists are in order of tenant, and then address.
pub data Declaration {
  // These were placed on the host with no unfinished move, and have been removed.
  lost: List<Machine>,
  // These have an unfinished move from or to the host. Only the caller knows if they still run.
  in_doubt: List<Machine>,
  notice: Notice,
}

// What one Host starts with. It can't be copied, so no two hosts share a generation.
pub unique type Permit {
  pub readonly host: HostAddress,
  pub readonly generation: Generation,
  internal failures: Failures,
}

pub type StartError = already_running | too_many_replacements

pub StartError is Shown {
  fn text(self) -> Text {
    match self {
      :already_running => "the address has a host that hasn't been declared failed"
      :too_many_replacements => "the address has already had 65,535 replacements"
    }
  }
}

pub type DeclareError = | not_started

pub DeclareError is Shown {
  fn text(self) -> Text { "the address has no replacement with that generation yet" }
}

pub type DirectoryError =
  | group_address
  | address_in_use
  | no_such_machine
  | host_failed
  | unfinished_move

pub DirectoryError is Shown {
  fn text(self) -> Text {
    match self {
      :group_address => "a machine can't have a broadcast or multicast address"
      :address_in_use => "the tenant already has a machine with that address"
      :no_such_machine => "the tenant has no machine with that address"
      :host_failed => "the host has failed, and hasn't been replaced"
      :unfinished_move => "the machine has a move that isn't finished"
    }
  }
}

// This outlives the tenant's last machine, since a version that started again would look old.
type TenantEntry {
  version: Version = 0,
  // The location that each unfinished change replaced, by the change's version. The machine may
  // still be attached there.
  replaced: Map<Version, Location> = Map(),
  // How many locations name each host, whether they're current or replaced. Those of a failed
  // host aren't counted, even after it's replaced.
  location_counts: Map<HostAddress, Int> = Map(),
}
  claim every _, count in @location_counts { count > 0 }
  claim every version, earlier in @replaced {
    earlier.host is not none and earlier.version < version <= @version
  }
  // Following the replaced locations back never leads to another machine.
  claim every _, earlier in @replaced { leads_back(@replaced, earlier) }

pub type Directory {
  // The change that gave each machine its current location.
  locations: Map<Machine, Change>,
  tenants: Map<Tenant, TenantEntry>,
  // The last host to start at each address.
  started: Map<HostAddress, Generation>,
  failures: Failures,
}
  claim every machine, latest in @locations {
    latest.machine == machine and latest.host is not none
  }
  claim every machine, latest in @locations { 0 < latest.version <= @version(machine.tenant) }
  claim every machine, latest in @locations {
    if @tenants.get(machine.tenant) is some(entry) { leads_back(entry.replaced, latest.location()) }
  }
  // An address has one host at a time: those before it have failed, and none after it has.
  claim every host: HostAddress {
    failed = Int(@failures.last_notice(host)?.generation else 0)
    failed <= Int(@occupant(host)) <= failed + Int(@failures.last_notice(host) is not none)
  }
  // Nothing names a replacement before it starts.
  claim every _, latest in @locations {
    if latest.host is some(host) { latest.generation <= @occupant(host) }
  }
  claim every _, entry in @tenants {
    every _, earlier in entry.replaced {
      if earlier.host is some(host) { earlier.generation <= @occupant(host) }
    }
  }
  // The counts, and so the audiences, match the current and the unfinished locations.
  claim every tenant: Tenant {
    every host: HostAddress {
      (@tenants.get(tenant)?.location_counts.get(host) else 0) == @count_naming(tenant, host)
    }
  }
  claim every pub method {
    every tenant: Tenant { @version(tenant) >= (old self).version(tenant) }
  }
  claim every pub method except [declare_failed] { identical(@failures, old @failures) }
  claim every pub method except [start_host] { identical(@started, old @started) }
  // One version never stands for two audiences.
  claim every pub method {
    every tenant: Tenant {
      every host: HostAddress {
        @reaches(tenant, host) == (old self).reaches(tenant, host)
          or @version(tenant) > (old self).version(tenant)
      }
    }
  }

pub fn Directory.new() -> Directory {
  Directory { locations: Map(), tenants: Map(), started: Map(), failures: Failures() }
}

// Records an address's first host, or a failed one's replacement. Pass the result to `Host`, which
// then knows of every failure up to this call.
pub fn Directory.start_host(edit self, host: HostAddress) -> Permit fails StartError {
  spec replaces = (old self).is_down(host)
  spec earlier = Int((old self).occupant(host))
  claim fails == if replaces { earlier == 65_535 } else { (old @started).has(host) }
  claim if fails { identical(self, old self) }
  claim identical(self, Directory { ..old self, started: @started })

  // It has a generation of its own, and counts as told of every failure.
  claim if succeeds {
    result.host == host
      and Int(result.generation) == earlier + Int(replaces)
      and @started.get(host) == result.generation
      and not @is_down(host)
      and identical(result.failures, @failures)
  }

  claim every other: HostAddress {
    other == host or @started.get(other) == (old @started).get(other)
  }

  if @started.has(host) and @generation(host) is not none { fail :already_running }
  generation = match @failures.last_notice(host) {
    some(last) => Generation.of(Int(last.generation) + 1) else fail :too_many_replacements
    none => Generation(0)
  }

  @started[host] = generation
  Permit { host, generation, failures: @failures }
}

// Records that the host with this address and generation has failed, and takes it out of every
// audience. If it had already failed, this changes nothing, and returns empty lists and the
// address's latest notice.
pub fn Directory.declare_failed(edit self, host: HostAddress, generation: Generation) -> Declaration
    fails DeclareError {
  // Declaring one host failed never fails another, even at the same address.
  claim every address: HostAddress {
    every other: Generation {
      (address, other) == (host, generation)
        or @failures.has(address, other) == (old @failures).has(address, other)
    }
  }

  claim fails == (generation > @occupant(host))
  claim if succeeds {
    @failures.has(host, generation) and @failures.last_notice(host) == result.notice
  }

  spec is_new = generation == (old self).occupant(host) and not (old self).is_down(host)
  claim if is_new {
    succeeds
      and (result.notice.host, result.notice.generation) == (host, generation)
      and result.notice.number > old @failures.newest
  } else {
    identical(self, old self)
      and if succeeds { result.lost.is_empty() and result.in_doubt.is_empty() }
  }

  // The host leaves every audience, and no other does.
  claim if is_new {
    every tenant: Tenant {
      every other: HostAddress {
        @reaches(tenant, other) == (other != host and (old self).reaches(tenant, other))
      }
    }
  }

  // It lists just the machines that are lost or in doubt, and removes just those that are lost.
  claim if succeeds and is_new {
    every machine: Machine {
      is_lost = (old self).would_lose(machine, host)
      result.lost.has(machine) == is_lost
        and result.in_doubt.has(machine) == (old self).would_doubt(machine, host)
        and @locate(machine) == if is_lost { none } else { (old self).locate(machine) }
    }
  }

  claim every tenant: Tenant {
    every version: Version {
      @replaced_by(tenant, version) == (old self).replaced_by(tenant, version)
    }
  }

  if @failures.has(host, generation) {
    latest = @failures.last_notice(host) else panic("a failed host has a notice")
    return Declaration { lost: [], in_doubt: [], notice: latest }
  }

  if @generation(host) != generation { fail :not_started }
  (lost, in_doubt) = @casualties(host, generation)
  number = Size.of(@failures.newest + 1) else panic("there are only 2^48 hosts to fail")
  notice = Notice { host, generation, number }
  @record_failure(notice, lost)
  Declaration { lost: in_order(lost), in_doubt: in_order(in_doubt), notice }
}

// Records a new machine, and returns the Guest to attach to its host.
pub fn Directory.add(edit self, machine: Machine, host: HostAddress) -> Guest fails DirectoryError {
  claim fails
    == (machine.mac.is_group() or (old self).locate(machine) is not none or @is_down(host))
  claim if fails { identical(self, old self) }
  claim if succeeds {
    result.machine == machine and result.host == host and is_change(old self, self, Change {
      machine,
      added: result.added,
      host,
      generation: result.generation,
      version: result.version,
    })
  }

  claim if succeeds { result.added == result.version and result.awaits_all() }

  if machine.mac.is_group() { fail :group_address }
  if @locations.has(machine) { fail :address_in_use }
  generation = @generation(host) else fail :host_failed
  Guest(machine, host, generation, @record(machine, host, generation).version)
}

// Records that a machine is moving. Pass the result to `detach` on the host that it's leaving.
pub fn Directory.move(edit self, machine: Machine, to: HostAddress) -> Change fails DirectoryError {
  claim fails == ((old self).locate(machine) is none or @is_down(to))
  claim if fails { identical(self, old self) }
  claim if succeeds {
    result.machine == machine and result.host == to and is_change(old self, self, result)
  }

  if not @locations.has(machine) { fail :no_such_machine }
  generation = @generation(to) else fail :host_failed
  @record(machine, to, generation)
}

// Records that a machine is gone. Pass the result to `detach` on the host that had it.
pub fn Directory.remove(edit self, machine: Machine) -> Change fails DirectoryError {
  claim fails == ((old self).locate(machine) is none)
  claim if fails { identical(self, old self) }
  claim if succeeds {
    result.machine == machine and result.host is none and is_change(old self, self, result)
  }

  if not @locations.has(machine) { fail :no_such_machine }
  @record(machine, none, generation: 0)
}

// Records that a machine has a new address, and frees its old one. Pass the result to `change_mac`
// on its host, before you record anything more for the machine. There's nothing to finish.
pub fn Directory.change_mac(edit self, machine: Machine, to: Mac) -> MacChange
    fails DirectoryError {
  spec wanted = Machine { tenant: machine.tenant, mac: to }
  claim match (old self).locate(machine) {
    none => fails :no_such_machine
    _ if to.is_group() => fails :group_address
    _ if (old self).locate(wanted) is not none => fails :address_in_use
    some(was) if (old self).replaced_by(machine.tenant, was.version) is not none =>
      fails :unfinished_move
    some(_) => succeeds
  }

  claim if fails { identical(self, old self) }

  // It's the same machine in the same place, under a newer version.
  claim if succeeds and (old @locations).get(machine) is some(was) {
    (result.machine, result.mac, result.added) == (machine, to, was.added)
      and was.host == result.host
      and was.generation == result.generation
      and (old self).version(machine.tenant) < result.version
      and @version(machine.tenant) == result.version
      and @locations.get(wanted) == Change { ..was, machine: wanted, version: result.version }
      and @locate(machine) is none
  }

  // It changes no other machine's location, no audience's hosts and no unfinished change.
  claim every other: Machine {
    other == machine or other == wanted or @locate(other) == (old self).locate(other)
  }

  claim every host: HostAddress {
    @reaches(machine.tenant, host) == (old self).reaches(machine.tenant, host)
  }

  claim every other: Version {
    @replaced_by(machine.tenant, other) == (old self).replaced_by(machine.tenant, other)
  }

  claim other_tenants_stay(old self, self, machine.tenant)

  // If its host fails now, it's lost under its new address.
  claim if succeeds and not @failures.has(result.host, result.generation) {
    @would_lose(wanted, result.host)
  }

  renamed = Machine { ..machine, mac: to }
  latest = @locations.get(machine) else fail :no_such_machine
  if to.is_group() { fail :group_address }
  if @locations.has(renamed) { fail :address_in_use }
  edit entry = @tenants.get(machine.tenant) else panic("a machine's tenant has an entry")
  if entry.replaced.has(latest.version) { fail :unfinished_move }

  Change { added, generation, .. } = latest
  host = latest.host else panic("a removed machine has no location")
  entry.advance()
  version = entry.version
  @locations.swap_remove(machine)
  @locations[renamed] = Change { machine: renamed, added, host, generation, version }
  MacChange { machine, mac: to, added, host, generation, version }
}

// Records that a machine has been detached by this move or removal, and so will never follow an
// earlier one. Until then, each host that it may be on stays in its tenant's audience. A call
// that's repeated, or overtaken by one for a later change, does nothing.
//
// Returns the hosts that have left the audience. Give each one's `learn_version` the tenant's new
// version, so that it corrects those who still send it broadcasts.
pub fn Directory.finish(edit self, change: Change) -> List<HostAddress> {
  claim every machine: Machine { @locate(machine) == (old self).locate(machine) }

  // No host leaves the audience without being returned, or without a new version.
  spec tenant = change.machine.tenant
  claim every host: HostAddress {
    @reaches(tenant, host) == ((old self).reaches(tenant, host) and not result.has(host))
  }

  claim result.is_empty() or @version(tenant) > (old self).version(tenant)

  // It finishes this change and those that it overtook, and no others.
  claim every version: Version {
    kept = (old self).replaced_by(tenant, version)
    @replaced_by(tenant, version) == if (old self).finishes(change, version) { none } else { kept }
  }

  // So a machine never loses its host to another machine's change, or to an earlier one of its own.
  claim every version: Version {
    if (old self).replaced_by(tenant, version) is some(lost)
        and @replaced_by(tenant, version) is none {
      version <= change.version
        and (old self).replaced_by(tenant, change.version)?.machine == lost.machine
    }
  }

  claim other_tenants_stay(old self, self, tenant)

  edit entry = @tenants.get(change.machine.tenant) else return []
  spec start = entry
  var released = List<HostAddress>(), version = change.version
  while entry.replaced.swap_remove(version) is some(earlier) {
    decreases entry.replaced.size
    invariant every host: HostAddress {
      (entry.location_counts.get(host) else 0)
          - entry.replaced.values().count(at => is_on(at, host, @failures))
        == (start.location_counts.get(host) else 0)
          - start.replaced.values().count(at => is_on(at, host, @failures))
    }

    invariant entry.version >= start.version
    invariant released.is_empty() or entry.version > start.version
    invariant version <= change.version
    invariant every host: HostAddress {
      entry.location_counts.has(host)
        == (start.location_counts.has(host) and not released.has(host))
    }

    invariant every other: Version {
      is_due = is_in_chain(start.replaced, change.version, other)
      is_done = is_due and other > version
      entry.replaced.get(other) == (if is_done { none } else { start.replaced.get(other) })
        and (other > version or is_due == is_in_chain(start.replaced, version, other))
    }

    version = earlier.version
    host = earlier.host else panic("nothing replaces a removal")
    if @failures.has(host, earlier.generation) { continue }
    count = entry.location_counts.get(host) else panic("each location's host is counted")
    if count > 1 {
      entry.location_counts[host] = count - 1
    } else {
      entry.location_counts.swap_remove(host)
      entry.advance()
      released.push(host)
    }
  }

  released
}

// Returns none for a machine that was removed, or never added.
pub fn Directory.locate(self, machine: Machine) -> Location? { @locations.get(machine)?.location() }

pub fn Directory.audience(self, tenant: Tenant) -> Audience {
  claim result.tenant == tenant and result.version == @version(tenant)
  claim every host in result.hosts { result.hosts.count_of(host) == 1 }
  claim every host: HostAddress { result.hosts.has(host) == @reaches(tenant, host) }
  claim every host: HostAddress { result.hosts.has(host) == @may_be_on(tenant, host) }
  claim result.failures == @failures.newest and every host in result.hosts { not @is_down(host) }

  failures = @failures.newest
  entry = @tenants.get(tenant) else return Audience { tenant, hosts: [], version: 0, failures }
  Audience { tenant, hosts: entry.location_counts.keys(), version: entry.version, failures }
}

// The version of the tenant's latest change, or 0 if it has had none.
pub fn Directory.version(self, tenant: Tenant) -> Version { @tenants.get(tenant)?.version else 0 }

// The generation of the host that takes an address's machines, or none if it has failed.
fn Directory.generation(self, host: HostAddress) -> Generation? {
  generation = @started.get(host) else 0  // Machines may be placed before the first host starts.
  if @failures.has(host, generation) { none } else { generation }
}

// The machines that a host's failure would lose, and those that it would leave in doubt. Failures
// are rare, so this reads every machine, and moves needn't keep an index by host.
fn Directory.casualties(
  self,
  host: HostAddress,
  generation: Generation,
) -> (List<Machine>, List<Machine>) {
  proved require @generation(host) == generation

  claim every machine: Machine { result.0.has(machine) == @would_lose(machine, host) }
  claim every machine: Machine { result.1.has(machine) == @would_doubt(machine, host) }

  var lost = List<Machine>(), in_doubt = List<Machine>()
  for machine, latest in @locations {
    invariant every other: Machine {
      lost.has(other) == (not _rest.has(other) and @would_lose(other, host))
    }

    invariant every other: Machine {
      in_doubt.has(other) == (not _rest.has(other) and @would_doubt(other, host))
    }

    entry = @tenants.get(machine.tenant) else panic("a machine's tenant has an entry")
    if not entry.leads_to(latest.location(), host, generation) { continue }
    if entry.replaced.has(latest.version) { in_doubt.push(machine) } else { lost.push(machine) }
  }

  (lost, in_doubt)
}

fn Directory.record_failure(edit self, notice: Notice, lost: [Machine]) {
  proved require @generation(notice.host) == notice.generation
  proved require every machine in lost { @locations.get(machine)?.host == notice.host }

  claim @failures.adds_only(old @failures, notice) and @failures.last_notice(notice.host) == notice
  claim has_left(old @tenants, @tenants, notice.host)
  claim every machine: Machine {
    @locations.get(machine) == if lost.has(machine) { none } else { (old @locations).get(machine) }
  }

  for at, machine in lost {
    invariant every other: Machine {
      @locations.get(other)
        == if lost[..at].has(other) { none } else { (old @locations).get(other) }
    }

    invariant every tenant: Tenant {
      every host: HostAddress {
        host == notice.host
          or count_placed(@locations, tenant, host, @failures)
            == count_placed(old @locations, tenant, host, @failures)
      }
    }

    @locations.swap_remove(machine)
  }

  leave_audiences(edit @tenants, notice.host)
  @failures.learn(notice)
  prove every tenant: Tenant {
    every host: HostAddress {
      count_placed(@locations, tenant, host, @failures)
        == if host == notice.host {
          0
        } else {
          count_placed(@locations, tenant, host, old @failures)
        }
    }
  } by {
    placed_after_failure(@locations, tenant, host, old @failures, @failures, notice)
  }

  prove every _, entry in old @tenants {
    every host: HostAddress {
      count_replaced(entry.replaced, host, @failures)
        == if host == notice.host { 0 } else { count_replaced(entry.replaced, host, old @failures) }
    }
  } by {
    replaced_after_failure(entry.replaced, host, old @failures, @failures, notice)
  }
}

fn leave_audiences(edit tenants: Map<Tenant, TenantEntry>, host: HostAddress) {
  claim has_left(old tenants, tenants, host)

  spec start = tenants
  for _, edit entry in tenants {
    invariant every tenant: Tenant { tenants.has(tenant) == start.has(tenant) }
    invariant every tenant, now in tenants {
      if _rest.has(tenant) {
        identical(now, start[tenant])
      } else {
        now.is_without(start[tenant], host)
      }
    }

    if entry.location_counts.swap_remove(host) is not none { entry.advance() }
  }
}

fn Directory.record(
  edit self,
  machine: Machine,
  host: HostAddress?,
  generation: Generation,
) -> Change {
  proved require if host is some(joined) { @generation(joined) == generation }

  edit entry = @tenants.get_or_insert(machine.tenant, TenantEntry {})
  spec start = entry.replaced
  entry.advance()
  version = entry.version
  latest = @locations.swap_remove(machine)
  change = Change { machine, added: latest?.added else version, host, generation, version }

  if latest is some(earlier) { entry.replaced[version] = earlier.location() }
  if host is some(joined) {
    entry.location_counts.increment(joined)
    @locations[machine] = change
  }

  // The earlier location goes from one count to the other, and the new one is added.
  prove every tenant: Tenant {
    every other: HostAddress {
      gained = Int(tenant == machine.tenant and host == other)
      moved = Int(
        tenant == machine.tenant and latest is some(was) and is_on(was.location(), other, @failures)
      )
      count_placed(@locations, tenant, other, @failures)
        == count_placed(old @locations, tenant, other, @failures) + gained - moved
    }
  }

  prove every other: HostAddress {
    moved = Int(latest is some(was) and is_on(was.location(), other, @failures))
    count_replaced(entry.replaced, other, @failures)
      == count_replaced(start, other, @failures) + moved
  }

  change
}

fn TenantEntry.advance(edit self) {
  @version = Version(u64(@version).checked_add(1) else panic("2^64 changes take centuries"))
}

// Whether a host is named by this location, or by one that its unfinished moves replaced.
fn TenantEntry.leads_to(self, latest: Location, host: HostAddress, generation: Generation) -> Bool {
  claim result == passes(@replaced, latest, host, generation)

  var location = latest
  while location.host != host or location.generation != generation {
    decreases u64(location.version)

    location = @replaced.get(location.version) else return false
  }

  true
}

fn in_order(machines: [Machine]) -> List<Machine> {
  claim every machine: Machine { result.has(machine) == machines.has(machine) }

  machines.sorted_by(machine => (machine.tenant, machine.mac))
}

// Whether this change was recorded under a new version, and left other machines alone.
// Recording it detaches nothing, so it keeps what it replaced, and costs no host its broadcasts.
spec fn is_change(before: Directory, after: Directory, change: Change) -> Bool {
  location = change.location()
  machine = change.machine
  before.version(machine.tenant) < location.version
    and change.added == (before.locations.get(machine)?.added else change.version)
    and (if change.host is some(host) { change.generation == before.occupant(host) })
    and (change.host is none or after.locations.get(machine) == change)
    and after.version(machine.tenant) == location.version
    and after.locate(machine) == (if location.host is none { none } else { some(location) })
    and every other: Machine {
      other == machine or after.locate(other) == before.locate(other)
    }
    and every host: HostAddress {
      after.reaches(machine.tenant, host)
        == (before.reaches(machine.tenant, host) or location.host == host)
    }
    and after.replaced_by(machine.tenant, location.version) == before.locate(machine)
    and every version: Version {
      version == location.version
        or after.replaced_by(machine.tenant, version) == before.replaced_by(machine.tenant, version)
    }
    and other_tenants_stay(before, after, machine.tenant)
}

spec fn other_tenants_stay(before: Directory, after: Directory, tenant: Tenant) -> Bool {
  every other: Tenant {
    other == tenant or identical(after.tenants.get(other), before.tenants.get(other))
  }
}

// The generation of the last host to start at an address, or of the first if none has.
spec fn Directory.occupant(self, host: HostAddress) -> Generation { @started.get(host) else 0 }

// Whether an address's host has failed, and hasn't been replaced.
spec fn Directory.is_down(self, host: HostAddress) -> Bool { @failures.has(host, @occupant(host)) }

// Whether a location names a host at this address that hasn't failed.
spec fn is_on(location: Location, host: HostAddress, failures: Failures) -> Bool {
  location.host == host and not failures.has(host, location.generation)
}

// Whether a machine is placed on a host with no unfinished move.
spec fn Directory.would_lose(self, machine: Machine, host: HostAddress) -> Bool {
  @locate(machine) is some(latest)
    and @replaced_by(machine.tenant, latest.version) is none
    and is_on(latest, host, @failures)
}

// Whether a machine has an unfinished move from or to a host.
spec fn Directory.would_doubt(self, machine: Machine, host: HostAddress) -> Bool {
  not @is_down(host)
    and @locate(machine) is some(latest)
    and @tenants.get(machine.tenant) is some(entry)
    and entry.replaced.has(latest.version)
    and passes(entry.replaced, latest, host, @occupant(host))
}

spec fn passes(
  replaced: Map<Version, Location>,
  from: Location,
  host: HostAddress,
  generation: Generation,
) -> Bool {
  decreases u64(from.version)

  if from.host == host and from.generation == generation { return true }
  earlier = replaced.get(from.version) else return false
  earlier.version < from.version and passes(replaced, earlier, host, generation)
}

spec fn has_left(
  before: Map<Tenant, TenantEntry>,
  after: Map<Tenant, TenantEntry>,
  host: HostAddress,
) -> Bool {
  every tenant: Tenant {
    match before.get(tenant) {
      some(was) => after.get(tenant) is some(now) and now.is_without(was, host)
      none => not after.has(tenant)
    }
  }
}

// Whether just this host has left the audience, under a new version if it was there.
spec fn TenantEntry.is_without(self, before: TenantEntry, host: HostAddress) -> Bool {
  identical(@replaced, before.replaced)
    and (if before.location_counts.has(host) {
      @version > before.version
    } else {
      @version == before.version
    })
    and every other: HostAddress {
      @location_counts.get(other)
        == if other == host { none } else { before.location_counts.get(other) }
    }
}

// Whether a host is in a tenant's audience.
spec fn Directory.reaches(self, tenant: Tenant, host: HostAddress) -> Bool {
  @tenants.get(tenant) is some(entry) and entry.location_counts.has(host)
}

// How many of a tenant's locations name a host, whether they're current or not yet finished with.
spec fn Directory.count_naming(self, tenant: Tenant, host: HostAddress) -> Int {
  current = count_placed(@locations, tenant, host, @failures)
  entry = @tenants.get(tenant) else return current
  current + count_replaced(entry.replaced, host, @failures)
}

spec fn count_placed(
  locations: Map<Machine, Change>,
  tenant: Tenant,
  host: HostAddress,
  failures: Failures,
) -> Int {
  locations.values()
    .count(at => at.machine.tenant == tenant and is_on(at.location(), host, failures))
}

spec fn count_replaced(
  replaced: Map<Version, Location>,
  host: HostAddress,
  failures: Failures,
) -> Int {
  replaced.values().count(at => is_on(at, host, failures))
}

// A failure takes away all of its host's count, and none of another's.
proof fn placed_after_failure(
  locations: Map<Machine, Change>,
  tenant: Tenant,
  host: HostAddress,
  before: Failures,
  after: Failures,
  notice: Notice,
) {
  require after.adds_only(before, notice)
  require every _, at in locations { at.host != notice.host or at.generation <= notice.generation }

  claim count_placed(locations, tenant, host, after)
    == if host == notice.host { 0 } else { count_placed(locations, tenant, host, before) }
}

proof fn replaced_after_failure(
  replaced: Map<Version, Location>,
  host: HostAddress,
  before: Failures,
  after: Failures,
  notice: Notice,
) {
  require after.adds_only(before, notice)
  require every _, at in replaced { at.host != notice.host or at.generation <= notice.generation }

  claim count_replaced(replaced, host, after)
    == if host == notice.host { 0 } else { count_replaced(replaced, host, before) }
}

// Whether one of a tenant's machines is placed on a host, or was before a change that's unfinished.
spec fn Directory.may_be_on(self, tenant: Tenant, host: HostAddress) -> Bool {
  (any machine, latest in @locations {
    machine.tenant == tenant and is_on(latest.location(), host, @failures)
  })
    or (@tenants.get(tenant) is some(entry)
      and any _, earlier in entry.replaced { is_on(earlier, host, @failures) })
}

// The location that the change with this version replaced, until that change is finished.
spec fn Directory.replaced_by(self, tenant: Tenant, version: Version) -> Location? {
  (try @tenants.get(tenant)).replaced.get(version)
}

// Whether a version is this change's, or that of an unfinished one that it overtook.
spec fn Directory.finishes(self, change: Change, version: Version) -> Bool {
  @tenants.get(change.machine.tenant) is some(entry)
    and is_in_chain(entry.replaced, change.version, version)
}

spec fn is_in_chain(replaced: Map<Version, Location>, from: Version, version: Version) -> Bool {
  decreases u64(from)

  claim if result {
    version <= from and replaced.has(version) and replaced.has(from)
  }

  claim if result and every _, earlier in replaced { leads_back(replaced, earlier) } {
    replaced[version].machine == replaced[from].machine
  }

  earlier = replaced.get(from) else return false
  version == from or (earlier.version < from and is_in_chain(replaced, earlier.version, version))
}

// Whether what a location replaced, if that's still kept, is the same machine's.
spec fn leads_back(replaced: Map<Version, Location>, location: Location) -> Bool {
  if replaced.get(location.version) is some(earlier) { earlier.machine == location.machine }
}
