import random
import ./address { Mac, everyone }

const red = Machine { tenant: 1, mac: 10 }
const blue = Machine { tenant: 2, mac: 10 }

test "two tenants can use one address, but one tenant can't use it twice" {
  var directory = Directory()
  _ = directory.add(red, 5)
  _ = directory.add(blue, 6)
  expect directory.add(red, 7) fails :address_in_use
  expect directory.locate(red)?.host == 5 and directory.locate(blue)?.host == 6
}

test "no machine can have a group address" {
  var directory = Directory()
  mac = each(everyone, Mac(0x0100_5e00_0001))
  expect directory.add(Machine { tenant: 1, mac }, 5) fails :group_address
}

test "versions keep rising after a tenant's last machine is removed" {
  var directory = Directory()
  expect directory.add(red, 5).version == 1
  expect directory.remove(red).location() == Location { machine: red, host: none, version: 2 }
  expect directory.add(red, 5).version == 3
}

test "a host stays in the audience until a later change to its machine is finished" {
  var directory = Directory()
  _ = directory.add(red, 5)
  overtaken = directory.move(red, 6)
  followed = directory.move(red, 7)
  removal = directory.remove(red)
  expect directory.audience(1).hosts.sorted() == [5, 6, 7]
  expect directory.finish(followed).sorted() == [5, 6]
  for change in [overtaken, followed] { expect directory.finish(change) == [] }
  expect directory.audience(1) == Audience { tenant: 1, hosts: [7], version: 6 }

  // This is a new machine, so its move says nothing of the old one.
  _ = directory.add(red, 8)
  expect directory.finish(directory.move(red, 9)) == [8]
  expect directory.audience(1).hosts.sorted() == [7, 9]
  expect directory.finish(removal) == [7]
  expect directory.audience(1).hosts == [9]
}

test "a failed host's machines are lost in order, and it takes no others" {
  var directory = Directory()
  low = Machine { ..blue, mac: 2 }
  for machine in [blue, red, low] { _ = directory.add(machine, 5) }
  expect directory.declare_failed(5, 0).lost == [red, low, blue]
  expect directory.locate(red) is none and directory.audience(1).hosts == []

  expect directory.add(red, 5) fails :host_failed
  expect directory.add(red, 6).version == 3
  expect directory.move(red, 5) fails :host_failed
  expect directory.version(1) == 3
}

test "any host can be declared, and declaring it again changes nothing" {
  var directory = Directory()
  _ = directory.add(red, 5)
  host = each(HostAddress(5), 6)
  notice = directory.declare_failed(host, 0).notice
  _ = directory.declare_failed(7, 0)
  expect directory.declare_failed(host, 0) == Declaration { lost: [], in_doubt: [], notice }
  expect directory.version(1) == if host == 5 { 2 } else { 1 }
}

test "a machine is in doubt if any of its unfinished moves names the failed host" {
  var directory = Directory()
  _ = directory.add(red, 4)
  _ = directory.finish(directory.move(red, 5))
  _ = directory.move(red, 6)
  last = directory.move(red, 7)
  failed = HostAddress(each(4..8))
  Declaration { lost, in_doubt, .. } = directory.declare_failed(failed, 0)
  expect lost == [] and in_doubt == List.filled(Int(failed != 4), red)
  expect directory.locate(red) == last.location()

  hosts = [HostAddress(5), 6, 7].filter(host => host != failed)
  expect directory.audience(1).hosts.sorted() == hosts
  expect directory.finish(last).sorted() == hosts.filter(host => host != 7)
}

test "an address has one host at a time, and 65,535 replacements" {
  var directory = Directory()
  for generation in 0..=65_535 {
    expect Int(directory.start_host(5).generation) == generation
    expect directory.start_host(5) fails :already_running
    _ = directory.declare_failed(5, Generation(generation))
  }

  expect directory.start_host(5) fails :too_many_replacements
  expect directory.add(red, 5) fails :host_failed
}

test "a failed host's unfinished changes have nothing to do with its replacement" {
  var directory = Directory()
  other = Machine { ..red, mac: 11 }
  (from, to) = each((5, 6), (6, 5))
  _ = directory.add(red, HostAddress(from))
  _ = directory.move(red, HostAddress(to))
  _ = directory.declare_failed(5, 0)
  _ = directory.start_host(5)
  expect directory.audience(1).hosts == [6]
  expect directory.declare_failed(5, 1).in_doubt == []

  _ = directory.start_host(5)
  _ = directory.add(other, 5)
  expect directory.finish(directory.remove(red)) == [6]
  expect directory.audience(1).hosts == [5]
}

test "a change of address is refused with the first error that fits" {
  var directory = Directory()
  group = each(everyone, Mac(0x0100_5e00_0001))
  for machine in [red, Machine { ..red, mac: 11 }] { _ = directory.add(machine, 5) }
  overtaken = directory.move(red, 6)
  last = directory.move(red, 5)
  _ = directory.finish(overtaken)
  expect directory.change_mac(blue, group) fails :no_such_machine
  expect directory.change_mac(red, group) fails :group_address
  expect directory.change_mac(red, each(Mac(10), 11)) fails :address_in_use
  expect directory.change_mac(red, 12) fails :unfinished_move
  expect directory.locate(red) == last.location() and directory.version(1) == last.version
}

test "a change of address doesn't take a machine from a failed host to its replacement" {
  var directory = Directory()
  _ = directory.add(red, 5)
  next = directory.move(red, 6)
  _ = directory.declare_failed(6, 0)
  _ = directory.start_host(6)
  _ = directory.finish(next)
  renamed = directory.change_mac(red, 11).renamed()
  expect directory.locate(renamed)?.generation == 0 and directory.audience(1).hosts == []
}

// -- A plain model of the directory, which never calls the real one

// The model is the history of changes, searched from its end.
data History {
  locations: List<Location> = [],
  // Positions in that list.
  added: Set<Int> = Set(),
  finished: Set<Int> = Set(),
  on_failed_host: Set<Int> = Set(),
  lost: Set<Int> = Set(),
  // A tenant's version counts its changes, and the hosts that have left its audience.
  versions: [Int; 3] = [0; 3],
  // The addresses whose hosts have failed and not been replaced, and each one's replacements.
  down: Set<HostAddress> = Set(),
  replacements: [Int; 3] = [0; 3],
}

fn History.version(self, tenant: Tenant) -> Version { Version(@versions[Int(tenant)]) }

fn History.generation(self, host: HostAddress) -> Generation {
  Generation(@replacements[Int(host)])
}

fn History.latest(self, machine: Machine) -> Location? {
  at = try @locations.find_last_where(change => change.machine == machine)
  if @locations[at].host is none or @lost.has(at) { none } else { @locations[at] }
}

// A machine may be at each of its locations, until it finishes a later change in the same life.
fn History.possible_hosts(self, tenant: Tenant) -> Set<HostAddress> {
  var hosts = Set<HostAddress>(), moved_on = Set<Machine>()
  for at, change in reverse @locations {
    if change.machine.tenant != tenant { continue }
    match change.host {
      some(host) => if not moved_on.has(change.machine) and not @on_failed_host.has(at) {
        hosts.add(host)
      }
      none => moved_on.swap_remove(change.machine)
    }

    if @finished.has(at) { moved_on.add(change.machine) }
  }

  hosts
}

// The positions of a machine's current location, and of those that its unfinished moves replaced.
fn History.places(self, machine: Machine) -> List<Int> {
  var places = List<Int>()
  if @latest(machine) is none { return places }
  for at, change in reverse @locations {
    if change.machine != machine { continue }
    places.push(at)
    if @added.has(at) or @finished.has(at) { break }
  }

  places
}

// Records a move, or a removal if there's no host.
fn History.record(edit self, machine: Machine, host: HostAddress?) -> Location {
  @versions[Int(machine.tenant)] += 1
  generation = host.map(to => @generation(to)) else 0
  location = Location { machine, host, generation, version: @version(machine.tenant) }
  @locations.push(location)
  location
}

fn History.add(edit self, machine: Machine, host: HostAddress) -> Location {
  @added.add(@locations.size)
  @record(machine, host)
}

// Returns the hosts that leave the audience.
fn History.finish(edit self, change: Location) -> Set<HostAddress> {
  tenant = change.machine.tenant
  before = @possible_hosts(tenant)
  @finished.add(@locations.find(change) else panic("each change is in the history"))
  released = before.difference(@possible_hosts(tenant))
  @versions[Int(tenant)] += released.size
  released
}

// A new address is a removal that's finished at once, and a machine that's added in the same place.
fn History.change_mac(edit self, machine: Machine, renamed: Machine) {
  @versions[Int(machine.tenant)] += 1
  version = @version(machine.tenant)
  at = @places(machine)[0]
  @finished.add(@locations.size)
  @locations.push(Location { machine, host: none, version })
  @added.add(@locations.size)
  if @on_failed_host.has(at) { @on_failed_host.add(@locations.size) }
  @locations.push(Location { ..@locations[at], machine: renamed, version })
}

// Returns the machines that are lost, and those in doubt.
fn History.fail_host(edit self, host: HostAddress) -> (List<Machine>, List<Machine>) {
  for tenant in 0..3 {
    @versions[tenant] += Int(@possible_hosts(Tenant(tenant)).has(host))
  }

  @down.add(host)

  var lost = List<Machine>(), in_doubt = List<Machine>()
  for number in 0..9 {
    machine = Machine { tenant: Tenant(number / 3), mac: Mac(number % 3) }
    places = @places(machine)
    if not places.any(at => @locations[at].host == host and not @on_failed_host.has(at)) {
      continue
    }

    if places is [only] {
      @lost.add(only)
      lost.push(machine)
    } else {
      in_doubt.push(machine)
    }
  }

  for at, change in @locations {
    if change.host == host { @on_failed_host.add(at) }
  }

  (lost, in_doubt)
}

fn History.replace_host(edit self, host: HostAddress) {
  @down.swap_remove(host)
  @replacements[Int(host)] += 1
}

// -- Taking each step in both, and comparing their answers

type Few = u8 where it < 3
type Action = add | move | remove | change_mac(Few) | fail_host | report_late(Few) | replace_host

// After its action, a step may finish any change so far, by its position in the history.
data Step { action: Action, tenant: Few, mac: Few, host: Few, finishes: u8? }

type Trial {
  directory: Directory = Directory(),
  history: History = History {},
  // What the directory has returned, for later steps to give back or expect again.
  changes: List<Change> = [],
  notices: Map<HostAddress, Notice> = Map(),
}

fn compare(steps: [Step]) {
  var trial = Trial {}
  for step in steps {
    trial.apply(step)
    if step.finishes is some(pick) { trial.finish(pick) }
    trial.check_lookups()
  }
}

fn Trial.apply(edit self, step: Step) {
  machine = Machine { tenant: Tenant(step.tenant), mac: Mac(step.mac) }
  host = HostAddress(step.host)
  match step.action {
    :add => @add(machine, host)
    :move => @move(machine, host)
    :remove => @remove(machine)
    :change_mac(mac) => @change_mac(machine, Mac(mac))
    :fail_host => @fail_host(host)
    :report_late(pick) => @report_late(host, pick)
    :replace_host => @replace_host(host)
  }
}

fn Trial.add(edit self, machine: Machine, host: HostAddress) {
  if @history.latest(machine) is not none {
    expect @directory.add(machine, host) fails :address_in_use
  } else if @history.down.has(host) {
    expect @directory.add(machine, host) fails :host_failed
  } else {
    location = @history.add(machine, host)
    expect @directory.add(machine, host).version == location.version
    @check_and_keep(@directory.locations.get(machine) else panic("it was just added"), location)
  }
}

fn Trial.move(edit self, machine: Machine, host: HostAddress) {
  if @history.latest(machine) is none {
    expect @directory.move(machine, host) fails :no_such_machine
  } else if @history.down.has(host) {
    expect @directory.move(machine, host) fails :host_failed
  } else {
    @check_and_keep(@directory.move(machine, host), @history.record(machine, host))
  }
}

fn Trial.remove(edit self, machine: Machine) {
  if @history.latest(machine) is none {
    expect @directory.remove(machine) fails :no_such_machine
  } else {
    @check_and_keep(@directory.remove(machine), @history.record(machine, none))
  }
}

fn Trial.check_and_keep(edit self, change: Change, expected: Location) {
  expect change.location() == expected
  @changes.push(change)
}

fn Trial.change_mac(edit self, machine: Machine, mac: Mac) {
  renamed = Machine { ..machine, mac }
  if @history.latest(machine) is none {
    expect @directory.change_mac(machine, mac) fails :no_such_machine
  } else if @history.latest(renamed) is not none {
    expect @directory.change_mac(machine, mac) fails :address_in_use
  } else if @history.places(machine).size > 1 {
    expect @directory.change_mac(machine, mac) fails :unfinished_move
  } else {
    expect @directory.change_mac(machine, mac).renamed() == renamed
    @history.change_mac(machine, renamed)
  }
}

fn Trial.fail_host(edit self, host: HostAddress) {
  generation = @history.generation(host)
  expect @directory.declare_failed(host, generation + 1) fails :not_started
  Declaration { lost, in_doubt, notice } = @directory.declare_failed(host, generation)
  expect (lost, in_doubt) == @history.fail_host(host)
  @notices[host] = notice
}

// Any of the hosts that have failed at an address may be declared again.
fn Trial.report_late(edit self, host: HostAddress, pick: Int) {
  notice = @notices.get(host) else return
  earlier = Generation(pick % (Int(notice.generation) + 1))
  expect @directory.declare_failed(host, earlier) == Declaration { lost: [], in_doubt: [], notice }
}

fn Trial.replace_host(edit self, host: HostAddress) {
  if not @history.down.has(host) { return }
  _ = @directory.start_host(host)
  @history.replace_host(host)
}

fn Trial.finish(edit self, pick: Int) {
  if @changes.is_empty() { return }
  change = @changes[pick % @changes.size]
  expect @directory.finish(change).sorted() == @history.finish(change.location()).keys().sorted()
}

fn Trial.check_lookups(self) {
  for change in @history.locations {
    expect @directory.locate(change.machine) == @history.latest(change.machine)
  }

  for tenant in [Tenant(0), 1, 2] {
    audience = @directory.audience(tenant)
    expect audience.hosts.sorted() == @history.possible_hosts(tenant).keys().sorted()
    expect audience.version == @history.version(tenant)
  }
}

test "the directory agrees with a plain history" (steps: List<Step>) { compare(steps) }

// In a generated list, hosts fail too often for many moves to be unfinished.
test "it also agrees over a long run with few failures" (seed: u64) {
  var rng = random.new(seed)
  mix = List.filled(6, Action.move)
    + [:add, :add, :add, :remove, :fail_host, :replace_host, :replace_host]
    + [:change_mac(0), :change_mac(1), :change_mac(2), :report_late(Few(rng.below(3)))]
  compare(List.filled_by(200, _ => Step {
    action: mix[rng.below(mix.size)],
    tenant: Few(rng.below(2)),
    mac: Few(rng.below(3)),
    host: Few(rng.below(3)),
    finishes: u8(rng.below(256)),
  }))
}
