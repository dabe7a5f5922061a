# overlay
This Stet package gives each of a hosting provider's customers a private Ethernet network, over wires that they all share. A customer is called a *tenant*. Tenants may use the same addresses, and their frames keep arriving as their virtual machines move between hosts.

A host wraps each frame in a packet, whose header has the tenant's number and the address of the host that it's for. It finds that host in a *directory*, whose answers have versions, so that it can tell which of two is newer. You can run the package on its own simulated wires, or connect its hosts to yours.

## What it promises
These are SPEC.md's promises. *Proved* means that the compiler has shown it for a single call on a host or the directory, with any packet and in any state. A proof says what the call does if it returns or fails, and only rules out a panic where this page says so. **That these calls add up to a working network is only tested,** since it depends on the steps that you take between them. The simulated network is only tested too.

**A frame never reaches another tenant, even one with the same addresses.** It's proved that a host marks each frame with its sender's tenant, and delivers and forwards it only within that tenant. A packet reaches nobody if it's too short, is for another host, or fails its header's checksum. That the checksum catches damage is only tested.

**An older location never overwrites a newer one.** This is proved of every call on a host. It's also proved that a host keeps each newer location that it's given, and that each change in the directory gets a higher version.

**Forwarding never loops.** It's proved that whatever a host sends in answer to a packet has a higher version than that packet had. So a packet can only return to a host by following a later move. It's also proved that a host passes on at most one copy of a packet that's for one machine.

**A broadcast reaches each machine at most once.** It's proved that all of a broadcast's copies have one number, which its host never uses again for that tenant. A machine is only given a broadcast that it hasn't heard, and keeps its record of those when it moves or changes its address.

**A machine's old host forwards its frames, and corrects their senders.** It's proved that a host delivers a frame if its machine is there. If it has newer news that puts the machine on another host, it passes the frame on and tells the sender. If it can do neither, it sends the frame nowhere, and names the machine to look up. This leaves out hosts that are known to have failed. That frames and broadcasts arrive after many moves is only tested.

**Broadcasts are copied only to interested hosts.** It's proved that the directory lists just the hosts that haven't failed, and that have one of the tenant's machines, or may have until a move or a removal is finished. A host sends one copy to each other host on the list that it has, and none elsewhere. That every sender has the right list once moves are over is only tested.

**A payload is never shifted.** The 40-byte header goes in space that's reserved in front of the frame. It's proved that the frame stays where it is in the buffer, and is delivered and forwarded byte for byte, and that a header reads back as it was written. That it has the format in header.stet is only tested.

[Limits](#limits) says what isn't promised, and [What else is proved](#what-else-is-proved) covers the other rules.

## Start with a simulated network
Create a program, and add this package to it:

```sh
stet new hello tool empty
cd hello
stet add PATH/TO/THIS/FOLDER net/overlay
```

Put this in its src/main.stet. It sends a frame to a machine that moves before the frame gets there.

```stet
import net/overlay { Machine, frame_header_size, new_packet }
import net/overlay/network { Faults, Network }

fn main() {
  web = Machine { tenant: 7, mac: 0x0200_0000_0001 }
  database = Machine { tenant: 7, mac: 0x0200_0000_0002 }

  var network = Network(Faults { reorders: true })  // Wires can lose and repeat packets too.
  network.add(web, host: 1)
  network.add(database, host: 2)

  var packet = new_packet(database.mac, web.mac, 0x88b5, "hello")
  network.send(web, edit packet)
  network.move(database, to: 3)  // The frame is still on its way to host 2.
  network.settle()

  for delivery in network.take_deliveries() {
    Console.print(delivery.frame[frame_header_size..].utf8_lossy())  // hello
  }
}
```

`stet run` then prints `hello`. For a longer story with two tenants, run `stet run demo/main.stet` in this package's folder.

## Terms
A `Network` takes every step for you. To use your own wires, you take the steps in the next four sections, which use these terms.

- A **Machine** is a tenant's number and an Ethernet address. A *unicast* frame is for one machine, and a *broadcast* is for all the others in its tenant.
- The **Directory** records which host each machine is on. A **Location** is its answer about one machine. Its **version** rises with each change to that tenant.
- A **Host** is one host's end of all the tunnels. It only knows what you or other hosts have told it, which may be out of date. A **correction** is a packet that brings it newer news from another host.
- A **Guest** is a machine's connection to the network. You *attach* it to a host, and *detach* it when the machine leaves. Each machine has just one, which can't be copied, and which remembers the broadcasts that the machine has heard.
- A tenant's **Audience** is the list of hosts that get its broadcasts. If a machine has left one of those, that host *relays* a copy after it.
- A **generation** tells apart the hosts that have had one address. The first is 0, and its replacement is 1.
- A **Notice** says that a host has failed. The directory makes one when you *declare* the failure, and a host is *told* once you give it that notice.
- A failed host's machines are **lost**. But one that has an unfinished move from or to that host is **in doubt**, since only you know whether it still runs.

## Bring your own wires
A `Host` does no input or output, and never calls the directory. It hands its output to your provider of `Links`. If it needs a lookup, it fails and leaves the packet as it was, so that you can try again. A packet is any `[u8]` with `headroom` spare bytes and then a frame.

```stet
import net/overlay { Directory, Host, HostAddress, Links, Machine, new_packet }

type Printer {}

Printer is Links {
  fn transmit(self, to: HostAddress, packet: [u8]) { Console.print("{packet.size} bytes to {to}") }
  fn deliver(self, to: Machine, frame: [u8]) { Console.print("{frame.size} bytes for {to.mac}") }
}

fn main() {
  web = Machine { tenant: 7, mac: 1 }
  database = Machine { tenant: 7, mac: 2 }

  var directory = Directory()
  var left = Host(directory.start_host(10)), right = Host(directory.start_host(20))
  left.attach(directory.add(web, left.address))
  right.attach(directory.add(database, right.address))
  if directory.locate(database) is some(location) { left.learn(location) }

  var packet = new_packet(database.mac, web.mac, 0x88b5, "hello")
  with Links = Printer {} {
    left.send(web, edit packet)  // 59 bytes to 20
    right.receive(edit packet)  // 19 bytes for 2
  }
}
```

From then on, it's up to you to keep the hosts informed.

| When | Do this, as network.stet does |
|-|-|
| A machine starts | `host.attach(directory.add(machine, host.address))`, and then `learn_version` on each host in `directory.audience(tenant)`. Until a host is told, its broadcasts may miss the machine. If `attach` refuses, do as for a move |
| It moves, or is removed | Take the four steps in [Moving a machine](#moving-a-machine) |
| Its Ethernet address changes | Take the two steps in [Changing a machine's address](#changing-a-machines-address) |
| A host crashes, or has to be restarted | Take the steps in [After a host crashes](#after-a-host-crashes) |
| A call fails with `:needs_location(machine)` | Give `directory.locate(machine)` to `learn`, and try once more, even if that wasn't news. If it's refused again, hold it, as below. If there's no such machine, drop the packet |
| A call fails with `:needs_audience(tenant)` | Give `directory.audience(tenant)` to `learn_audience`, and try again |
| A call fails with `:from_failed_host` or `:to_failed_host` | Drop the packet |

**Holding a packet.** Its machine is on its way, has yet to take its new address, or was cut off by a crash, so don't keep trying. Wait until a machine with that address is attached or taken back on any host, takes the address or gives it up, or is removed or lost. Then start over: make a new lookup, give its answer to `learn`, and try once more. Do the same for a packet whose lookup is still out at that time, since its answer may be too old.

If you carry a Location or an Audience between processes, keep all its fields. A Location's `generation` tells a host from its replacement, and an Audience's `failures` shows that it was drawn up after a failure.

## Moving a machine
1. **Record it:** `next = directory.move(machine, to)`. The machine goes on running, and hearing broadcasts, on its old host. `next` is a `Change`, which only the directory makes, so keep it for steps 2 and 3.
2. **Hand it over:** `old_host.detach(next)`, and `attach` the Guest that this returns to the new host.
3. **Finish it:** `released = directory.finish(next)`. Never do this before the `detach`, or the machine misses broadcasts. Wait for the `attach` too, or the machine is lost if its new host fails first.
4. **Tell each host in `released`:** `host.learn_version(tenant, directory.version(tenant))`. These are hosts that the machine left or never reached, and that the tenant no longer needs. They correct the senders, so no other host has to be told.

Any time may pass between steps, and more moves may be recorded meanwhile. Until the last step, the tenant's broadcasts may go to the old host and to each host that a move named. Finishing a move also finishes those that it overtook.

| If | Do this |
|-|-|
| `attach` refuses with `:address_attached` | The address's last owner is still attached there, since its removal or change of address is only recorded. Keep the Guest, and attach it once that machine is detached or takes its new address. Then go on to step 3 |
| The move is called off | Take all four steps for a move to the host that the machine is on, so it's detached and attached there |
| It's sent elsewhere | Take all four steps for a move to the other host. The machine never has to visit the first one |
| Either happens after the `detach` | Attach the Guest to the host that it's for, and move it from there |
| The new host fails before the `attach` | Don't finish the move. The old host takes the machine back, as below |
| The machine is removed | Take the four steps with `next = directory.remove(machine)`. There's no Guest to attach. If the machine is between hosts, drop its Guest in place of step 2 |

Once the machine is attached, start over with the packets that you're holding for it. Any at a host that it never reached will follow it.

A host that refuses a Guest changes nothing, and fails with a `Refusal`, which holds your `guest` and the `reason`. That's `:wrong_host` if the Guest is for another host or generation, and otherwise `:address_attached`. A machine has only one Guest, so don't drop it:

```stet
new_host.attach(guest) catch refusal { waiting.push(refusal.guest) }
```

## Changing a machine's address
The machine stays attached to its host, and goes on hearing each broadcast once.
1. **Record it:** `change = directory.change_mac(machine, to)`. The new address is now located on the machine's host, and the old one is free. The host still knows the machine by the old one. It refuses frames for the new one with `:needs_location`, and you can hold them.
2. **Carry it out:** `host.change_mac(change)`, on the host at `change.host`. The machine is now `change.renamed()` to `send`, `deliver` and every other call, and a unicast frame for its old address is treated like one for a removed machine. Start over with any held frames.

There's nothing to finish, and no other host has to be told. Take step 2 before you record anything more for the machine. If its host fails first, it's lost under its new address. If its Guest is waiting, attach that before step 1, or another machine could take the old address there and keep it out.

A refused call changes nothing, and fails with the first error that fits.

| Step | Error | Why |
|-|-|-|
| 1 | `:no_such_machine` | The tenant has no such machine |
| 1 | `:group_address` | The new address is a broadcast or multicast one |
| 1 | `:address_in_use` | The tenant has a machine with the new address, even this one |
| 1 | `:unfinished_move` | The machine's last move hasn't been finished |
| 2 | `:not_attached` | The change is for another host, or the machine isn't attached there by its old address, as when the change has been carried out |
| 2 | `:stale` | The change has been carried out, and the machine has since taken its old address back |
| 2 | `:address_attached` | Another machine still has the new address there. Try again once that's detached, or its own change is carried out |

In a simulated network, `network.change_mac(machine, to)` takes both steps.

## After a host crashes
These steps also shut out a host that only seems dead, and is still running.
1. **Declare it:** `declaration = directory.declare_failed(address, generation)`, with that `Host`'s own `address` and `generation`. The host leaves every audience, and `add` and `move` refuse it with `:host_failed` until it's replaced. Keep the result, since declaring it again changes nothing, even once it's replaced, and returns empty lists and the address's latest notice. An address's first host has generation 0, and can be declared before it starts. A replacement that hasn't started is refused with `:not_started`.
2. **Tell each other host:** `host.learn_failure(declaration.notice)`, and then answer its lookups as usual. Notices may come late, twice or out of order, but packets that are sent before every host is told may be lost. Tell the failed host too, if it's still running and you can reach it. It then delivers and transmits nothing.
3. **See to its machines,** by the table below. Both lists are in order of tenant, and then address.
4. **Replace it, if you like:** `Host(directory.start_host(address))`. Nobody has to be told. It takes only machines that are added or moved there from now on. An address can have 65,535 replacements, and the next is refused.

| A machine that's | Do this |
|-|-|
| In `declaration.lost` | It's removed, with nothing to finish. Drop any Guest, and add it again if you want it |
| In `declaration.in_doubt`, and was attached to the failed host | Take steps 1, 3 and 4 of a removal, with no `detach`. Then you can add it again |
| In `in_doubt`, and its Guest is for the failed host, whether it was detached before the declaration or after | Don't finish that move. Once the host that it left is told, call `old_host.take_back(guest)`. It runs on as if the `detach` had been refused, though it may have missed what was sent meanwhile. Then call its move off, or send it elsewhere. If it's refused, you can still drop the Guest, and remove the machine as in the row above |
| In `in_doubt` otherwise | It runs on and hears broadcasts. Finish its move, call it off or send it elsewhere, and hold its frames until then. A move to the failed host can't be carried out: a told host's `detach` refuses it with `:host_failed` |
| On the failed host, with its removal already recorded | It's in neither list. Finish that removal, with no `detach` |

A refused `take_back` changes nothing, and fails with a `Refusal` that holds your Guest and the first reason that fits.

| Reason | Why |
|-|-|
| `:not_from_here` | This isn't the host that detached it for that move. Nor is that host's replacement, and a new machine has no such host |
| `:no_notice` | The host doesn't know that the destination has failed |
| `:own_notice` | The host knows that it has failed itself |
| `:address_attached` | Another machine has its address there. Try again once that's detached, or takes its new address |

A host starts with `start_host`, and knows of every failure up to that call. That's refused while the address has a host that hasn't been declared failed, so declare even a planned restart.

In a simulated network, `network.fail_host(address)` is the crash itself, so it stops whichever host is running there. It takes the first two steps and returns the lost machines, and `network.replace_host(address)` takes the last. Packets on the wires to or from the failed host count as dropped.

## Limits
**Frames can be lost, repeated or reordered.**
- As on Ethernet, a lost frame isn't sent again, and a unicast frame that the wire repeats arrives twice. Each hop can repeat it, so copies multiply along a long trail of moves.
- A broadcast's repeated packets multiply along that trail too, though each machine hears it only once.
- A move can reorder frames, even on wires that don't. A frame that goes straight to the new host can overtake one that's being forwarded.
- Stopping an emptied host loses the frames that are still sent through it. A sender goes on using a machine's old host until it's corrected or given that host's notice, and nothing says when the last such frame has passed.
- Between `detach` and `attach`, a machine misses broadcasts. However short that time is, it may miss one that was sent after its move was recorded and is still on the wires. Its new host refuses packets that are addressed to it with `:needs_location`, and you can hold them until it's attached.
- A machine waits for up to `HostOptions.max_gaps` (1,024) runs of missing broadcasts from each host. Beyond that it gives up the oldest, so those are dropped if they do come.

**Some things aren't checked.**
- A machine can pose as another in its own tenant, since source addresses aren't checked.
- The header has a checksum against damage, but the frame has none, so one that the wires damage or cut short is delivered that way. Nothing is encrypted or authenticated.
- A unicast frame goes to whichever machine has its address on the host that it reaches. That may be the address's last owner, if its removal or change of address is recorded but not yet carried out.
- Nothing checks that `finish` comes after `detach`, or that a move is still unfinished when its machine is taken back.

**Some costs grow.**
- A host keeps one entry for every machine's address that it has ever heard of, since forgetting would let old news back in. It also keeps 40 bytes for every move that it has detached a machine for, so that just one host sends an old broadcast after that machine.
- A host keeps one notice for each address that has failed. So after every host has been replaced, their notices together grow with the square of the number of hosts. That took 63 MB for 1,000 simulated hosts, and 7 GB for 10,000.
- A very high `max_gaps` can cost quadratic time. With it set to a million, 100,000 shuffled broadcasts from one host took 1.1 s, and a million took 135 s.
- Taking back many of one tenant's machines on one host is quadratic too. It took 50 ms for 10,000 of them, and 8 s for 100,000.

## What else is proved
As with the promises, each of these is proved of a single call. `stet prove --list-claims` prints the exact claims.

### Broadcasts and corrections
A machine *awaits* a broadcast until it has heard it, or given it up at `max_gaps`. A new machine awaits them all, and hearing one costs it no other while it's under that limit. Leaving aside hosts that are known to have failed:
- A host delivers a broadcast to each of the tenant's machines there that awaits it, apart from the sender.
- It relays one after just those machines that were placed there when the audience was drawn up, and have since left for another host. The copy follows its machine onward, even if another has taken its address.
- It corrects the sender of a broadcast that it has to relay. It does the same for one that came by an old audience, if it has none of the tenant's machines.
- A correction says what its host knows, even if that's a machine's removal.
- A host takes a correction if it's news, and never answers one. It then refuses to broadcast by an older audience.
- An audience's hosts only change along with its version. A host only replaces an audience with a newer one, and keeps a newer one if it has heard of the tenant. Of two with one version, the newer was drawn up after more failures.

It's only tested which addresses are multicast, that a host uses the `max_gaps` that you gave it, and that a machine at that limit gives up just its oldest run.

### Moves
- `attach` and `take_back` refuse a Guest for just the reasons that are listed above, and never panic. A refusal changes nothing, and gives the Guest back as it was.
- `detach` succeeds just when the change is for the very machine that's attached, is newer than the one that brought it there, and isn't to a host that's known to have failed.
- A machine that's taken back is the same machine, and awaits the broadcasts that it did. Its host forgets that it left.
- None of those calls touches the host's other machines, or its record of where others went.
- `finish` ends its change and those that it overtook, and never another machine's or a later one. It returns just the hosts that this takes out of the audience.

It's only tested which error `detach` gives, that only the host that a machine left can take it back, and that frames and broadcasts reach it afterward.

### Changes of address
- The directory refuses a change with the first of its four errors that fits. Otherwise it locates the same machine on the same host by just its new address. No other location changes, in any tenant, and no audience's hosts do.
- A host carries a change out just when it's for that host and the very machine that's attached, is newer than the one that gave the machine its address, and the new address isn't attached. The machine is then attached by just the new address, and the host's other machines are left alone. The host learns where both addresses now stand, unless it has newer news.
- A refused change changes nothing, in the directory or on a host.

It's only tested which error a host gives, and that frames and broadcasts from other hosts reach the machine afterward.

### Failed hosts
- `declare_failed` fails the host that it names and no other, even at that address, and takes just that one out of every audience. It lists just the machines that are lost or in doubt, and removes just the lost ones. A declaration that's repeated or refused changes nothing.
- `add` and `move` refuse a failed host until it's replaced. A replacement has the next generation, and its broadcasts have numbers that no other generation uses.
- A notice shuts out its host and those that had the address before, and never a later one. No call forgets a failure, and a new host knows of all that were declared before `start_host`.
- A told host refuses each frame that started on the failed one, even if it was forwarded. It sends no frame by a location or a move that names the failed host, and only broadcasts by an audience from after the failure.
- A host that has its own notice delivers and transmits nothing. It refuses a frame from the wire with `:to_failed_host`, or with `:from_failed_host` if that fits too, and changes nothing.

It's only tested that a declaration's lists are in order and have no repeats, and that frames and broadcasts reach the running machines once every host is told.

## Speed
`stet build bench/main.stet -o tmp/bench && tmp/bench 10000 100` times 10,000 tenants of 100 machines, on 1,000 hosts that share one core and about 2 GB. Each time here is the median of seven runs, on 2027-01-08.

| Work | Time |
|-|-|
| Sending and receiving a frame of one flow, whether 50 bytes or 9,000 | 73 ns |
| The same, once its hosts know of failures | 84 ns |
| The same across a million flows, where lookups miss the processor's cache | 390 ns |
| The same for a machine that has moved, with the forwarding and the correction | 840 ns |
| A broadcast, for each machine that it reaches | 120 ns |
| Moving a machine, by all four steps | 1,600 ns |
| Changing a machine's address, by both steps | 1,000 ns |

Taking a machine back costs about 200 ns in tenants of that size.

Declaring one of those hosts failed and telling the rest reads every machine once. That takes 13 ms in test/large_failure.stet, and took 0.25 s when all the million had two unfinished moves.

## Working on the package
A change has to pass `stet prove --thorough`, and then `stet test --thorough --scripts`. NOTES.md has the rules that it has to keep.

| To find | Look in |
|-|-|
| The public names and errors | overlay.stet |
| What a host keeps, and each of its calls | host/ |
| The terms that one rule's claims use, and where those claims are | That rule's file in rules/ |
| How a relayed broadcast finds its machine | trail.stet |
| The directory, the header's format or the simulated network | directory.stet, header.stet or network.stet |

A test of one module goes beside it, as overlay.tests does for wrapping and unwrapping a frame. The others go by their subject. They carry packets by hand with helpers.tests's `Rack`, and can start from the machines and networks in tests/scenes.tests.

| A test of | Goes in |
|-|-|
| Forwarding and corrections | tests/moves.tests |
| Broadcasts, those during an unfinished move, or the packets that they cost | tests/broadcasts.tests, tests/unfinished_moves.tests or tests/costs.tests |
| A Guest that's refused or taken back | tests/handovers.tests |
| A change of address | tests/new_addresses.tests |
| The steps for a lookup | tests/lookups.tests |
| A failed host | tests/failures/, which has a file each for declarations, other hosts' notices, its own notice and replacements |
| What isn't promised, or what a caller's slip costs | tests/limits.tests |
| Size or speed | A script in test/ |

Two models try random runs. tests/model.tests compares the simulated network with a plain switch for each tenant, on wires that lose, repeat and reorder packets. tests/slow_model/ takes the steps of many moves, removals and changes of address in any order, while hosts crash and notices come late.
