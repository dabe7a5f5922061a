// How many packets a broadcast costs, when its host has heard nothing for many moves.

import overlay { HostAddress, Mac, everyone, new_packet }
import random
import overlay/network { Faults, Network }
import ../helpers { red }

// Broadcasts from machine 0, and returns how many packets that took.
fn count_packets(edit network: Network, hearers: Int) -> Int {
  earlier = network.traffic().transmitted
  var packet = new_packet(everyone, 0, 0x0800, "hello")
  network.send(red(0), edit packet)
  network.settle()
  reached = network.take_deliveries().map(delivery => Int(delivery.to.mac))
  expect reached.sorted() == List.filled_by(hearers, at => at + 1)
  network.traffic().transmitted - earlier
}

test "a broadcast follows each machine through each of its hosts at most once" (seed: u64) {
  var network = Network(Faults { reorders: true, seed }), rng = random.new(seed)
  host_count = each(2, 6, 30)

  // The sender has host 0 to itself, so only corrections bring it news.
  network.add(red(0), host: 0)
  machines = List.filled_by(1 + rng.below(20), at => red(Mac(at + 1)))
  for machine in machines { network.add(machine, HostAddress(1 + rng.below(host_count))) }
  _ = count_packets(edit network, machines.size)

  for _ in 0..4 {
    // A move on the sender's host has it draw up a new audience.
    network.move(red(0), to: 0)
    copies = count_packets(edit network, machines.size)

    var hops = 0
    for machine in machines.first_items(1 + rng.below(machines.size)) {
      var visited = Set.of([network.host_of(machine)])
      for _ in 0..rng.below(3 * host_count) {
        network.move(machine, HostAddress(1 + rng.below(host_count)))
        visited.add(network.host_of(machine))
      }

      hops += visited.size - 1
    }

    // Each hop is a relayed copy and a correction.
    expect count_packets(edit network, machines.size) <= copies + 2 * hops
  }
}
