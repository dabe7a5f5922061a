// Times hosts on a provider of 1,000 hosts, with one packet buffer that goes from host to host. The
// arguments are the number of tenants, and the machines that each has. It panics if a frame is
// lost.

import overlay {
  Directory, Host, HostAddress, Links, Mac, Machine, Tenant, everyone, headroom, new_packet,
}
import random

const host_count = 1000
const frames_per_case = 2_000_000

// Only headers are kept, as if a network card were reading the frames.
type Counter { headers: List<(HostAddress, [u8; headroom])> = [], delivered: Size = 0 }

Counter is Links {
  fn transmit(edit self, to: HostAddress, packet: [u8]) {
    var header = [u8(0); headroom]
    header.copy_from(packet[..headroom])
    @headers.push((to, header))
  }

  fn deliver(edit self, _to: Machine, _frame: [u8]) { @delivered += 1 }
}

// A machine, its host, and the machine that it sends to.
type Flow { machine: Machine, host: Int, peer: Mac }

type Provider {
  directory: Directory,
  hosts: List<Host>,
  flows: List<Flow> = [],
  links: Counter = Counter {},
}

fn Provider.add_tenant(edit self, tenant: Tenant, size: Int, edit rng: random.Rng) {
  for number in 0..size {
    flow = Flow {
      machine: Machine { tenant, mac: Mac(number) },
      host: rng.below(host_count),
      peer: Mac((number + 1) % size),
    }

    @hosts[flow.host].attach(@directory.add(flow.machine, HostAddress(flow.host)))
    @flows.push(flow)
  }

  for flow in @flows.last_items(size) {
    peer = @directory.locate(Machine { tenant, mac: flow.peer }) else panic("it was just added")
    @hosts[flow.host].learn(peer)
    @hosts[flow.host].learn_audience(@directory.audience(tenant))
  }
}

// Moves every second machine, and keeps the flows of the others, which send to them.
fn Provider.move_half(edit self, edit rng: random.Rng) {
  for flow in @flows {
    if flow.stays() { continue }
    to = rng.below(host_count)
    next = @directory.move(flow.machine, HostAddress(to))
    guest = @hosts[flow.host].detach(next)
    @hosts[to].attach(guest else panic("a move has a next host"))

    tenant = flow.machine.tenant
    for host in @directory.finish(next) {
      @hosts[Int(host)].learn_version(tenant, @directory.version(tenant))
    }
  }

  @flows.retain(flow => flow.stays())
}

// Gives each flow's sender a new address.
fn Provider.change_macs(edit self) {
  for edit flow in @flows {
    change = @directory.change_mac(flow.machine, flow.machine.mac + (1 << 32))
    @hosts[flow.host].change_mac(change)
    flow.machine = change.renamed()
  }
}

// These have no machines, but each frame has to be checked against them.
fn Provider.fail_spare_hosts(edit self, count: Int) {
  for at in host_count..host_count + count {
    notice = @directory.declare_failed(HostAddress(at), generation: 0).notice
    for edit host in @hosts { host.learn_failure(notice) }
  }
}

fn Flow.stays(self) -> Bool { @machine.mac % 2 == 0 }

// Sends a frame, and carries every packet that results.
fn Provider.exchange(edit self, flow: Flow, to: Mac, edit packet: [u8]) {
  packet[headroom..headroom + 6].copy_from(u64(to).be_bytes()[2..])
  with Links = edit @links { @hosts[flow.host].send(flow.machine, edit packet) }
  while @links.headers.pop() is some((host, header)) {
    packet[..headroom].copy_from(header)
    with Links = edit @links { @hosts[Int(host)].receive(edit packet) }
  }
}

fn Provider.time_unicast(edit self, title: Str, flow_count: Int, count: Int, payload_size: Size) {
  var packet = new_packet(0, 0, 0x0800, List.filled(payload_size, u8(0)))
  @links.delivered = 0
  time(title, count, () => {
    for number in 0..count {
      flow = @flows[number % flow_count]
      @exchange(flow, flow.peer, edit packet)
    }
  })

  if @links.delivered != count { panic("each frame should arrive once") }
}

fn Provider.time_broadcast(edit self, title: Str, tenant_size: Int) {
  var packet = new_packet(0, 0, 0x0800, [])
  count = frames_per_case.ceil_div(tenant_size)
  deliveries = count * (tenant_size - 1)
  @links.delivered = 0
  time(title, deliveries, () => {
    for number in 0..count {
      @exchange(@flows[number % @flows.size], everyone, edit packet)
    }
  })

  if @links.delivered != deliveries { panic("each broadcast should reach each other machine once") }
}

fn time<E>(title: Str, count: Int, work: fn() fails E) fails E {
  start = Clock.monotonic()
  work()
  nanoseconds = (Clock.monotonic() - start).micros() * 1000 / count
  Console.print("{title}: {count.with_commas()} at {nanoseconds} ns each")
}

fn main() -> u8 {
  numbers = Env.args().map(arg => arg.to_int())
  if numbers is [some(tenants), some(size)] and tenants >= 1 and size >= 2 {
    run(tenants, size)
    return 0
  }

  Log.line("usage: bench TENANTS MACHINES, with at least 1 tenant and 2 machines in each")
  2
}

fn run(tenants: Int, size: Int) {
  var directory = Directory(), hosts = List<Host>()
  for at in 0..host_count { hosts.push(Host(directory.start_host(HostAddress(at)))) }
  var provider = Provider { directory, hosts }, rng = random.new(1)
  machines = tenants * size
  time("machines added", machines, () => {
    for tenant in 0..tenants { provider.add_tenant(Tenant(tenant), size, edit rng) }
  })

  provider.time_unicast("frames of one flow, 50 bytes", 1, frames_per_case, payload_size: 50)
  provider.time_unicast("frames of one flow, 9,000 bytes", 1, frames_per_case, payload_size: 9000)
  provider.time_unicast("frames of every flow", machines, frames_per_case, payload_size: 1500)
  provider.time_broadcast("first broadcast deliveries", size)
  provider.time_broadcast("later broadcast deliveries", size)
  time("machines moved", tenants * (size / 2), () => provider.move_half(edit rng))
  senders = provider.flows.size
  provider.time_unicast("stragglers forwarded and corrected", senders, senders, payload_size: 1500)

  time("addresses changed", senders, () => provider.change_macs())
  provider.time_unicast("frames of one flow, after those", 1, frames_per_case, payload_size: 50)

  provider.fail_spare_hosts(100)
  provider.time_unicast("frames of one flow, after failures", 1, frames_per_case, payload_size: 50)
}
