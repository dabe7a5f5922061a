import ./address { Mac, everyone }

const red = Machine { tenant: 1, mac: 10 }
const blue = Machine { tenant: 2, mac: 10 }

test "two tenants can use one address, but one tenant can't use it twice" {
  var directory = Directory()
  _ = directory.add(red, 5)
  _ = directory.add(blue, 6)
  expect directory.add(red, 7) fails :address_in_use
  expect directory.locate(red)?.host == 5 and directory.locate(blue)?.host == 6
}

test "no machine can have a group address" {
  var directory = Directory()
  mac = each(everyone, Mac(0x0100_5e00_0001))
  expect directory.add(Machine { tenant: 1, mac }, 5) fails :group_address
}

test "versions keep rising after a tenant's last machine is removed" {
  var directory = Directory()
  expect directory.add(red, 5).version == 1
  expect directory.remove(red) == Location { machine: red, host: none, version: 2 }
  expect directory.add(red, 5).version == 3
}

type Few = u8 where it < 3
type Action = add | move | remove
data Step { action: Action, tenant: Few, mac: Few, host: Few }

// The model is the history of changes, searched from its end.
fn latest(history: [Location], machine: Machine) -> Location? {
  location = try history.last_where(change => change.machine == machine)
  if location.host is none { none } else { location }
}

test "the directory agrees with a plain history" (steps: List<Step>) {
  var directory = Directory(), history = List<Location>()
  for step in steps {
    tenant = Tenant(step.tenant)
    machine = Machine { tenant, mac: Mac(step.mac) }
    host = HostAddress(step.host)
    version = Version(history.count(change => change.machine.tenant == tenant) + 1)
    location = Location { machine, host: if step.action is :remove { none } else { host }, version }
    exists = latest(history, machine) is not none
    match (step.action, exists) {
      (:add, false) => expect directory.add(machine, host).version == version
      (:move, true) => expect directory.move(machine, host) == location
      (:remove, true) => expect directory.remove(machine) == location
      (:add, true) => expect directory.add(machine, host) fails :address_in_use
      (:move, false) => expect directory.move(machine, host) fails :no_such_machine
      (:remove, false) => expect directory.remove(machine) fails :no_such_machine
    }

    if exists != (step.action is :add) { history.push(location) }
    expect history.all(
      change => directory.locate(change.machine) == latest(history, change.machine)
    )

    changes = history.filter(change => change.machine.tenant == tenant)
    hosts = Set.of(changes.filter_map(change => latest(history, change.machine)?.host))
    audience = directory.audience(tenant)
    expect audience.hosts.sorted() == hosts.keys().sorted()
    expect audience.version == Version(changes.size)
  }
}
