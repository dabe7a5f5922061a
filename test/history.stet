// Checks that a host doesn't slow down as its history grows. Machines come and go on the same two
// hosts, each with a new address, and the last of them have to be about as quick as the first.

import overlay { Mac, Machine, everyone, new_packet }
import overlay/network { Network }

const batches = 100
const batch_size = 1000

// This allows for a noisy machine, and for maps that outgrow the processor's cache. A call that
// reads the whole history is many times worse.
const max_slowdown = 8

const resident = Machine { tenant: 1, mac: 0 }

fn main() {
  var network = Network(), times = List<Duration>()
  network.add(resident, host: 0)
  for batch in 0..batches {
    start = Clock.monotonic()
    for number in 1..=batch_size {
      come_and_go(edit network, Machine { ..resident, mac: Mac(batch * batch_size + number) })
    }

    times.push(Clock.monotonic() - start)
  }

  // Noise only adds time, so the late batches are judged by their best.
  first = times[0]
  late = times[batches / 2..].min() else panic("there are batches")
  Console.print("a batch took {first} at first, and {late} later")
  if late > first * max_slowdown { panic("the hosts slowed down") }
}

fn come_and_go(edit network: Network, machine: Machine) {
  network.add(machine, host: 1)
  for to in [machine.mac, everyone] { send(edit network, to) }
  network.move(machine, to: 2)
  network.settle()
  if network.take_deliveries().size != 2 { panic("each frame should arrive once") }

  // This broadcast has to be relayed to it by its old address.
  send(edit network, everyone)
  network.move(machine, to: 1)
  renamed = Machine { ..machine, mac: machine.mac + (1 << 32) }
  network.change_mac(machine, renamed.mac)
  send(edit network, renamed.mac)
  network.settle()
  if network.take_deliveries().size != 2 { panic("each frame should reach the new address once") }
  network.remove(renamed)
}

fn send(edit network: Network, to: Mac) {
  var packet = new_packet(to, resident.mac, 0x0800, "hello")
  network.send(resident, edit packet)
}
