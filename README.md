# overlay
A Stet package that gives a hosting provider's customers private Ethernet networks over shared wires. Tenants may use the same addresses, and frames keep arriving as their virtual machines move.

Each frame is wrapped with a tenant number and a host address, found in a versioned directory. When a machine moves, its old host forwards stragglers and corrects their senders. A broadcast is copied only to the hosts that have its tenant's machines. The 40-byte header (header.stet has its format) is written in space that's reserved in front of the frame, so a host never shifts or copies a payload.

## Start with a simulated network
Add the package to your program with `stet add PATH/TO/THIS/FOLDER net/overlay`.

```stet
import net/overlay { Machine, frame_header_size, new_packet }
import net/overlay/network { Faults, Network }

fn main() {
  web = Machine { tenant: 7, mac: 0x0200_0000_0001 }
  database = Machine { tenant: 7, mac: 0x0200_0000_0002 }

  var network = Network(Faults { reorders: true })  // Wires can lose and repeat packets too.
  network.add(web, host: 1)
  network.add(database, host: 2)

  var packet = new_packet(database.mac, web.mac, 0x88b5, "hello")
  network.send(web, edit packet)
  network.move(database, to: 3)  // The frame is still on its way to host 2.
  network.settle()

  for delivery in network.take_deliveries() {
    Console.print(delivery.frame[frame_header_size..].utf8_lossy())  // hello
  }
}
```

demo/main.stet tells a longer story, with two tenants: `stet build demo/main.stet -o tmp/demo && tmp/demo`.

## Bring your own wires
A `Host` does no input or output, and never calls the directory. It hands its output to your provider of `Links`. If it needs a lookup, it fails and leaves the packet as it was, so that you can try again. A packet is any `[u8]` with `headroom` spare bytes and then a frame.

```stet
import net/overlay { Directory, Host, HostAddress, Links, Machine, new_packet }

type Printer {}

Printer is Links {
  fn transmit(self, to: HostAddress, packet: [u8]) { Console.print("{packet.size} bytes to {to}") }
  fn deliver(self, to: Machine, frame: [u8]) { Console.print("{frame.size} bytes for {to.mac}") }
}

fn main() {
  web = Machine { tenant: 7, mac: 1 }
  database = Machine { tenant: 7, mac: 2 }

  var directory = Directory(), left = Host(10), right = Host(20)
  left.attach(directory.add(web, left.address))
  right.attach(directory.add(database, right.address))
  if directory.locate(database) is some(location) { left.learn(location) }

  var packet = new_packet(database.mac, web.mac, 0x88b5, "hello")
  with Links = Printer {} {
    left.send(web, edit packet)  // 59 bytes to 20
    right.receive(edit packet)  // 19 bytes for 2
  }
}
```

| When | Do this, as network.stet does |
|-|-|
| A machine starts | `host.attach(directory.add(machine, host.address))`, and then `learn_version` on each host in `directory.audience(tenant)`. Until a host is told, its broadcasts may miss the machine |
| It moves, or is removed | Take the four steps below |
| A call fails with `:needs_location(machine)` | Give `directory.locate(machine)` to `learn`, and try again if that was news |
| A call fails with `:needs_audience(tenant)` | Give `directory.audience(tenant)` to `learn_audience`, and try again |

## Moving a machine
1. **Record it:** `next = directory.move(machine, to)`. The machine goes on running, and hearing broadcasts, on its old host.
2. **Hand it over:** `old_host.detach(next)`, and `attach` the Guest that this returns to the new host.
3. **Finish it:** `released = directory.finish(next)`. Never do this before the `detach`, or the machine misses broadcasts.
4. **Tell each host in `released`:** `host.learn_version(tenant, directory.version(tenant))`. These are hosts that the machine left or never reached, and that the tenant no longer needs. They correct the senders, so no other host has to be told.

Any time may pass between steps, and more moves may be recorded meanwhile. Until the last step, the tenant's broadcasts may go to the old host and to each host that a move named. Finishing a move also finishes those that it overtook.

| If | Do this |
|-|-|
| The move is called off | Take all four steps for a move to the host that the machine is on, so it's detached and attached there |
| It's sent elsewhere | Take all four steps for a move to the other host. The machine never has to visit the first one |
| Either happens after the `detach` | Attach the Guest to the host that it's for, and move it from there |
| The machine is removed | Take the four steps with `next = directory.remove(machine)`. There's no Guest to attach. If the machine is between hosts, drop its Guest in place of step 2 |

If you're holding packets at a host that the machine won't now reach, try them again, and they'll follow it.

## After a host crashes
A host that crashes forwards, relays and corrects nothing, so frames and broadcasts that pass through it are lost.
1. **Replace it:** start a new `Host` at its address, with a higher `HostOptions.restarts`. Do this even if it's to have no machines, since a late correction can still send another host there.
2. **Remove the machines that were attached to it,** with no `detach`, and add them again. If one's removal was already recorded, just finish that, since its address may be a new machine's by now.
3. **Give the other hosts the current location** of each machine that they still place there.
4. **Give every host the current version** of each tenant whose audience it was ever in, even one whose machines had all left it, or never reached it. If you haven't kept track, do this for every tenant.

## What to expect
- As on Ethernet, a lost frame isn't sent again, and a unicast frame that the wire repeats arrives twice.
- Between `detach` and `attach`, a machine misses broadcasts. Its new host refuses packets for it with `:needs_location`, and you can hold them until it's attached.
- A machine waits for up to `HostOptions.max_gaps` (1,024) runs of missing broadcasts from each host. Beyond that it gives up the oldest, so those are dropped if they do come.
- A host keeps one entry for every machine that it has ever heard of, since forgetting would let old news back in.
- The header has a checksum against damage, but nothing is encrypted or authenticated.

## What's proved, and what's tested
These are proved of each call on a `Host` or a `Directory`, for any packet:
- **Tenants stay apart.** `send` delivers only within the sender's tenant, and puts that tenant in each header. `receive` delivers and forwards only within the header's tenant.
- **An older location never overwrites a newer one** on a host. Each change in the directory gets a higher version.
- **Forwarding can't loop.** Whatever a host sends in answer to a packet has a higher version than that packet had. So a packet returns to a host only by following a later move.
- **A broadcast is heard at most once.** `receive` gives a machine only a broadcast that it hasn't heard, and records that. The record is kept when the machine moves, and a forwarded copy keeps its number. That `send` gives all copies one number, and records what it delivers on its own host, is only tested.
- **Recording a move or a removal takes no host out of a tenant's audience** in the directory, and a move puts its new host in. `finish` takes out just the hosts that it returns, under a higher version. That it picks the right ones is only tested.
- **Frames follow their machines.** `receive` delivers an intact unicast packet if its machine is there. If the host knows of a newer location elsewhere, it sends a packet there, and one to the sending host if that is another. What the correction says is only tested.
- **The frame is untouched.** It stays where it is in the buffer, and is delivered and forwarded byte for byte.

The rest is tested: that `send` picks the right host, that broadcasts go only to interested hosts and reach every machine, that damaged headers are refused, and the simulated network. Whole networks are compared with a plain switch for each tenant, on wires that lose, repeat and reorder packets. tests/slow_model.tests takes the steps of many moves and removals in any order. It checks that a machine which stays attached hears each broadcast exactly once, and that afterward broadcasts go only to their tenant's hosts. test/large.stet checks a million frames among 100,000 moving machines. `attach` checks at run time that a Guest is for that host, and that its address isn't still attached there, and panics otherwise.

## Speed
`stet build bench/main.stet -o tmp/bench && tmp/bench 10000 100` times 10,000 tenants of 100 machines, on 1,000 hosts that share one core and about 1.7 GB.

| Work | Time |
|-|-|
| Sending and receiving a frame of one flow, whether 50 bytes or 9,000 | 50 ns |
| The same across a million flows, where lookups miss the processor's cache | 600 ns |
| The same for a straggler, with its forwarding and its correction | 1,100 ns |
| A broadcast, for each machine that it reaches | 70 ns |
| Moving a machine, by all four steps | 2,400 ns |
