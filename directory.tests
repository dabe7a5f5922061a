import random
import ./address { Mac, everyone }

const red = Machine { tenant: 1, mac: 10 }
const blue = Machine { tenant: 2, mac: 10 }

test "two tenants can use one address, but one tenant can't use it twice" {
  var directory = Directory()
  _ = directory.add(red, 5)
  _ = directory.add(blue, 6)
  expect directory.add(red, 7) fails :address_in_use
  expect directory.locate(red)?.host == 5 and directory.locate(blue)?.host == 6
}

test "no machine can have a group address" {
  var directory = Directory()
  mac = each(everyone, Mac(0x0100_5e00_0001))
  expect directory.add(Machine { tenant: 1, mac }, 5) fails :group_address
}

test "versions keep rising after a tenant's last machine is removed" {
  var directory = Directory()
  expect directory.add(red, 5).version == 1
  expect directory.remove(red).location() == Location { machine: red, host: none, version: 2 }
  expect directory.add(red, 5).version == 3
}

test "a host stays in the audience until a later change to its machine is finished" {
  var directory = Directory()
  _ = directory.add(red, 5)
  overtaken = directory.move(red, 6)
  followed = directory.move(red, 7)
  removal = directory.remove(red)
  expect directory.audience(1).hosts.sorted() == [5, 6, 7]
  expect directory.finish(followed).sorted() == [5, 6]
  for change in [overtaken, followed] { expect directory.finish(change) == [] }
  expect directory.audience(1) == Audience { tenant: 1, hosts: [7], version: 6 }

  // This is a new machine, so its move says nothing of the old one.
  _ = directory.add(red, 8)
  expect directory.finish(directory.move(red, 9)) == [8]
  expect directory.audience(1).hosts.sorted() == [7, 9]
  expect directory.finish(removal) == [7]
  expect directory.audience(1).hosts == [9]
}

test "a failed host's machines are lost in order, and it takes no others" {
  var directory = Directory()
  low = Machine { ..blue, mac: 2 }
  for machine in [blue, red, low] { _ = directory.add(machine, 5) }
  expect directory.declare_failed(5, 0).lost == [red, low, blue]
  expect directory.locate(red) is none and directory.audience(1).hosts == []

  expect directory.add(red, 5) fails :host_failed
  expect directory.add(red, 6).version == 3
  expect directory.move(red, 5) fails :host_failed
  expect directory.version(1) == 3
}

test "any host can be declared, and declaring it again changes nothing" {
  var directory = Directory()
  _ = directory.add(red, 5)
  host = each(HostAddress(5), 6)
  notice = directory.declare_failed(host, 0).notice
  _ = directory.declare_failed(7, 0)
  expect directory.declare_failed(host, 0) == Declaration { lost: [], in_doubt: [], notice }
  expect directory.version(1) == if host == 5 { 2 } else { 1 }
}

test "a machine is in doubt if any of its unfinished moves names the failed host" {
  var directory = Directory()
  _ = directory.add(red, 4)
  _ = directory.finish(directory.move(red, 5))
  _ = directory.move(red, 6)
  last = directory.move(red, 7)
  failed = HostAddress(each(4..8))
  Declaration { lost, in_doubt, .. } = directory.declare_failed(failed, 0)
  expect lost == [] and in_doubt == List.filled(Int(failed != 4), red)
  expect directory.locate(red) == last.location()

  hosts = [HostAddress(5), 6, 7].filter(host => host != failed)
  expect directory.audience(1).hosts.sorted() == hosts
  expect directory.finish(last).sorted() == hosts.filter(host => host != 7)
}

test "an address has one host at a time, and 65,535 replacements" {
  var directory = Directory()
  for generation in 0..=65_535 {
    expect Int(directory.start_host(5).generation) == generation
    expect directory.start_host(5) fails :already_running
    _ = directory.declare_failed(5, Generation(generation))
  }

  expect directory.start_host(5) fails :too_many_replacements
  expect directory.add(red, 5) fails :host_failed
}

test "a failed host's unfinished changes have nothing to do with its replacement" {
  var directory = Directory()
  other = Machine { ..red, mac: 11 }
  (from, to) = each((5, 6), (6, 5))
  _ = directory.add(red, HostAddress(from))
  _ = directory.move(red, HostAddress(to))
  _ = directory.declare_failed(5, 0)
  _ = directory.start_host(5)
  expect directory.audience(1).hosts == [6]
  expect directory.declare_failed(5, 1).in_doubt == []

  _ = directory.start_host(5)
  _ = directory.add(other, 5)
  expect directory.finish(directory.remove(red)) == [6]
  expect directory.audience(1).hosts == [5]
}

test "a change of address is refused with the first error that fits" {
  var directory = Directory()
  group = each(everyone, Mac(0x0100_5e00_0001))
  for machine in [red, Machine { ..red, mac: 11 }] { _ = directory.add(machine, 5) }
  overtaken = directory.move(red, 6)
  last = directory.move(red, 5)
  _ = directory.finish(overtaken)
  expect directory.change_mac(blue, group) fails :no_such_machine
  expect directory.change_mac(red, group) fails :group_address
  expect directory.change_mac(red, each(Mac(10), 11)) fails :address_in_use
  expect directory.change_mac(red, 12) fails :unfinished_move
  expect directory.locate(red) == last.location() and directory.version(1) == last.version
}

test "a change of address doesn't take a machine from a failed host to its replacement" {
  var directory = Directory()
  _ = directory.add(red, 5)
  next = directory.move(red, 6)
  _ = directory.declare_failed(6, 0)
  _ = directory.start_host(6)
  _ = directory.finish(next)
  renamed = directory.change_mac(red, 11).renamed()
  expect directory.locate(renamed)?.generation == 0 and directory.audience(1).hosts == []
}

type Few = u8 where it < 3
type Action = add | move | remove | change_mac(Few) | fail_host | report_late(Few) | replace_host

// After its action, a step may finish any change so far, by its position in the history.
data Step { action: Action, tenant: Few, mac: Few, host: Few, finishes: u8? }

// The model is the history of changes, searched from its end.
data History {
  locations: List<Location> = [],
  // Positions in that list.
  added: Set<Int> = Set(),
  finished: Set<Int> = Set(),
  on_failed_host: Set<Int> = Set(),
  lost: Set<Int> = Set(),
}

fn History.latest(self, machine: Machine) -> Location? {
  at = try @locations.find_last_where(change => change.machine == machine)
  if @locations[at].host is none or @lost.has(at) { none } else { @locations[at] }
}

// A machine may be at each of its locations, until it finishes a later change in the same life.
fn History.possible_hosts(self, tenant: Tenant) -> Set<HostAddress> {
  var hosts = Set<HostAddress>(), moved_on = Set<Machine>()
  for at, change in reverse @locations {
    if change.machine.tenant != tenant { continue }
    match change.host {
      some(host) => if not moved_on.has(change.machine) and not @on_failed_host.has(at) {
        hosts.add(host)
      }
      none => moved_on.swap_remove(change.machine)
    }

    if @finished.has(at) { moved_on.add(change.machine) }
  }

  hosts
}

// The positions of a machine's current location, and of those that its unfinished moves replaced.
fn History.places(self, machine: Machine) -> List<Int> {
  var places = List<Int>()
  if @latest(machine) is none { return places }
  for at, change in reverse @locations {
    if change.machine != machine { continue }
    places.push(at)
    if @added.has(at) or @finished.has(at) { break }
  }

  places
}

// Returns the machines that are lost, and those in doubt.
fn History.fail_host(edit self, host: HostAddress) -> (List<Machine>, List<Machine>) {
  var lost = List<Machine>(), in_doubt = List<Machine>()
  for number in 0..9 {
    machine = Machine { tenant: Tenant(number / 3), mac: Mac(number % 3) }
    places = @places(machine)
    if not places.any(at => @locations[at].host == host and not @on_failed_host.has(at)) {
      continue
    }

    if places is [only] {
      @lost.add(only)
      lost.push(machine)
    } else {
      in_doubt.push(machine)
    }
  }

  for at, change in @locations {
    if change.host == host { @on_failed_host.add(at) }
  }

  (lost, in_doubt)
}

// A new address is a removal that's finished at once, and a machine that's added in the same place.
fn History.change_mac(edit self, machine: Machine, renamed: Machine, version: Version) {
  at = @places(machine)[0]
  @finished.add(@locations.size)
  @locations.push(Location { machine, host: none, version })
  @added.add(@locations.size)
  if @on_failed_host.has(at) { @on_failed_host.add(@locations.size) }
  @locations.push(Location { ..@locations[at], machine: renamed, version })
}

fn compare(steps: [Step]) {
  var directory = Directory(), history = History {}, changes = List<Change>()
  var is_down = [false; 3], replacements = [0; 3], notices = Map<HostAddress, Notice>()

  // A tenant's version counts its changes, and the hosts that have left its audience.
  var versions = [0; 3]
  for step in steps {
    tenant = Tenant(step.tenant)
    machine = Machine { tenant, mac: Mac(step.mac) }
    host = HostAddress(step.host)
    version = Version(versions[Int(tenant)] + 1)
    generation = Generation(replacements[step.host])
    location = if step.action is :remove {
      Location { machine, host: none, version }
    } else {
      Location { machine, host, generation, version }
    }

    recorded = changes.size
    match (step.action, history.latest(machine) is not none) {
      (:add, false) if is_down[step.host] => expect directory.add(machine, host) fails :host_failed
      (:move, true) if is_down[step.host] => expect directory.move(machine, host) fails :host_failed
      (:add, false) => {
        expect directory.add(machine, host).version == version
        history.added.add(history.locations.size)
        changes.push(directory.locations.get(machine) else panic("it was just added"))
      }
      (:move, true) => changes.push(directory.move(machine, host))
      (:remove, true) => changes.push(directory.remove(machine))
      (:add, true) => expect directory.add(machine, host) fails :address_in_use
      (:move, false) => expect directory.move(machine, host) fails :no_such_machine
      (:remove, false) => expect directory.remove(machine) fails :no_such_machine
      (:change_mac(mac), false) =>
        expect directory.change_mac(machine, Mac(mac)) fails :no_such_machine
      (:change_mac(mac), true) => {
        renamed = Machine { tenant, mac: Mac(mac) }
        if history.latest(renamed) is not none {
          expect directory.change_mac(machine, renamed.mac) fails :address_in_use
        } else if history.places(machine).size > 1 {
          expect directory.change_mac(machine, renamed.mac) fails :unfinished_move
        } else {
          expect directory.change_mac(machine, renamed.mac).renamed() == renamed
          history.change_mac(machine, renamed, version)
          versions[Int(tenant)] += 1
        }
      }
      (:fail_host, _) => {
        for number in 0..3 {
          versions[number] += Int(history.possible_hosts(Tenant(number)).has(host))
        }

        expect directory.declare_failed(host, generation + 1) fails :not_started
        Declaration { lost, in_doubt, notice } = directory.declare_failed(host, generation)
        expect (lost, in_doubt) == history.fail_host(host)
        is_down[step.host] = true
        notices[host] = notice
      }
      // Any of the hosts that have failed at an address may be declared again.
      (:report_late(pick), _) => if notices.get(host) is some(notice) {
        earlier = Generation(Int(pick) % (Int(notice.generation) + 1))
        expect directory.declare_failed(host, earlier)
          == Declaration { lost: [], in_doubt: [], notice }
      }
      (:replace_host, _) => if is_down[step.host] {
        _ = directory.start_host(host)
        is_down[step.host] = false
        replacements[step.host] += 1
      }
    }

    if changes.size > recorded {
      expect changes.last()?.location() == location
      history.locations.push(location)
      versions[Int(tenant)] += 1
    }

    if step.finishes is some(pick) and not changes.is_empty() {
      change = changes[Int(pick) % changes.size]
      at = history.locations.find(change.location()) else panic("each change is in the history")
      owner = history.locations[at].machine.tenant
      before = history.possible_hosts(owner)
      history.finished.add(at)
      released = before.difference(history.possible_hosts(owner))
      expect directory.finish(change).sorted() == released.keys().sorted()
      versions[Int(owner)] += released.size
    }

    expect history.locations.all(
      change => directory.locate(change.machine) == history.latest(change.machine)
    )

    for number, count in versions {
      audience = directory.audience(Tenant(number))
      hosts = history.possible_hosts(Tenant(number))
      expect audience.hosts.sorted() == hosts.keys().sorted()
      expect audience.version == Version(count)
    }
  }
}

test "the directory agrees with a plain history" (steps: List<Step>) { compare(steps) }

// In a generated list, hosts fail too often for many moves to be unfinished.
test "it also agrees over a long run with few failures" (seed: u64) {
  var rng = random.new(seed)
  mix = List.filled(6, Action.move)
    + [:add, :add, :add, :remove, :fail_host, :replace_host, :replace_host]
    + [:change_mac(0), :change_mac(1), :change_mac(2), :report_late(Few(rng.below(3)))]
  compare(List.filled_by(200, _ => Step {
    action: mix[rng.below(mix.size)],
    tenant: Few(rng.below(2)),
    mac: Few(rng.below(3)),
    host: Few(rng.below(3)),
    finishes: u8(rng.below(256)),
  }))
}
