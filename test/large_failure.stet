// Checks that among 1,000 hosts with a million machines, declaring one failed and telling the rest
// takes under a second.

import overlay { Directory, Host, HostAddress, Mac, Machine, Tenant }

const host_count = 1000
const machines = 1_000_000
const tenant_size = 100
const trials = 5

fn main() {
  var directory = Directory(), hosts = List<Host>(), times = List<Duration>()
  for at in 0..host_count { hosts.push(Host(directory.start_host(HostAddress(at)))) }
  for number in 0..machines {
    at = number % host_count
    hosts[at].attach(directory.add(machine(number), HostAddress(at)))
  }

  for failed in 0..trials {
    start = Clock.monotonic()
    declaration = directory.declare_failed(HostAddress(failed), generation: 0)
    for edit host in hosts[failed + 1..] { host.learn_failure(declaration.notice) }
    times.push(Clock.monotonic() - start)

    placed = List.filled_by(machines / host_count, at => machine(at * host_count + failed))
    if declaration.lost != placed { panic("just the host's own machines should be lost") }
  }

  // Noise only adds time, so the trials are judged by their best.
  best = times.min() else panic("there are trials")
  Console.print("a failure took {best}")
  if best >= 1s { panic("a failure should take under a second") }
}

fn machine(number: Int) -> Machine {
  Machine { tenant: Tenant(number / tenant_size), mac: Mac(number % tenant_size) }
}
