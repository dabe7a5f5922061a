// Runs a large provider on wires that reorder packets, while its machines keep moving, and checks
// that each frame reaches exactly the machines that it should.

import overlay { HostAddress, Mac, Machine, Tenant, everyone, frame_header_size, new_packet }
import random
import overlay/network { Faults, Network }

const hosts = 1000
const tenants = 2000
const tenant_size = 50
const rounds = 20
const frames_per_round = 50_000

fn main() {
  var network = Network(Faults { reorders: true }), rng = random.new(1)
  for tenant in 0..tenants {
    for mac in 0..tenant_size {
      network.add(machine(tenant, mac), HostAddress(rng.below(hosts)))
    }
  }

  for _ in 0..rounds { run_round(edit network, edit rng) }
  Console.print("{network.traffic().transmitted.with_commas()} packets were carried")
}

fn run_round(edit network: Network, edit rng: random.Rng) {
  var owed = Set<(Machine, u32)>()
  for number in 0..frames_per_round {
    tenant = rng.below(tenants)
    sender = machine(tenant, rng.below(tenant_size))
    target = machine(tenant, rng.below(tenant_size))
    is_broadcast = rng.below(50) == 0
    if is_broadcast {
      for mac in 0..tenant_size { owed.add((machine(tenant, mac), u32(number))) }
      owed.swap_remove((sender, u32(number)))
    } else {
      owed.add((target, u32(number)))
    }

    to = if is_broadcast { everyone } else { target.mac }
    var packet = new_packet(to, sender.mac, 0x0800, u32(number).be_bytes())
    network.send(sender, edit packet)
    if rng.below(4) == 0 { network.move(target, HostAddress(rng.below(hosts))) }
    network.step()
  }

  network.settle()
  for delivery in network.take_deliveries() {
    number = delivery.frame.load_be32(frame_header_size)
    if not owed.swap_remove((delivery.to, number)) { panic("a frame went astray, or came twice") }
  }

  if not owed.is_empty() { panic("a frame was lost") }
}

fn machine(tenant: Int, mac: Int) -> Machine { Machine { tenant: Tenant(tenant), mac: Mac(mac) } }
