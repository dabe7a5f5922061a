# overlay
A Stet package that gives a hosting provider's customers private Ethernet networks over shared wires. Tenants may use the same addresses, and frames keep arriving as their virtual machines move.

Each frame is wrapped with a tenant number and a host address, found in a versioned directory. When a machine moves, its old host forwards stragglers and corrects their senders. A broadcast is copied only to the hosts that have its tenant's machines. The 40-byte header (header.stet has its format) is written in space that's reserved in front of the frame, so a host never shifts or copies a payload.

## Start with a simulated network
Add the package to your program with `stet add PATH/TO/THIS/FOLDER net/overlay`.

```stet
import net/overlay { Machine, frame_header_size, new_packet }
import net/overlay/network { Faults, Network }

fn main() {
  web = Machine { tenant: 7, mac: 0x0200_0000_0001 }
  database = Machine { tenant: 7, mac: 0x0200_0000_0002 }

  var network = Network(Faults { reorders: true })  // Wires can lose and repeat packets too.
  network.add(web, host: 1)
  network.add(database, host: 2)

  var packet = new_packet(database.mac, web.mac, 0x88b5, "hello")
  network.send(web, edit packet)
  network.move(database, to: 3)  // The frame is still on its way to host 2.
  network.settle()

  for delivery in network.take_deliveries() {
    Console.print(delivery.frame[frame_header_size..].utf8_lossy())  // hello
  }
}
```

demo/main.stet tells a longer story, with two tenants: `stet build demo/main.stet -o tmp/demo && tmp/demo`.

## Bring your own wires
A `Host` does no input or output, and never calls the directory. It hands its output to your provider of `Links`. If it needs a lookup, it fails and leaves the packet as it was, so that you can try again. A packet is any `[u8]` with `headroom` spare bytes and then a frame.

```stet
import net/overlay { Directory, Host, HostAddress, Links, Machine, new_packet }

type Printer {}

Printer is Links {
  fn transmit(self, to: HostAddress, packet: [u8]) { Console.print("{packet.size} bytes to {to}") }
  fn deliver(self, to: Machine, frame: [u8]) { Console.print("{frame.size} bytes for {to.mac}") }
}

fn main() {
  web = Machine { tenant: 7, mac: 1 }
  database = Machine { tenant: 7, mac: 2 }

  var directory = Directory()
  var left = Host(directory.start_host(10)), right = Host(directory.start_host(20))
  left.attach(directory.add(web, left.address))
  right.attach(directory.add(database, right.address))
  if directory.locate(database) is some(location) { left.learn(location) }

  var packet = new_packet(database.mac, web.mac, 0x88b5, "hello")
  with Links = Printer {} {
    left.send(web, edit packet)  // 59 bytes to 20
    right.receive(edit packet)  // 19 bytes for 2
  }
}
```

| When | Do this, as network.stet does |
|-|-|
| A machine starts | `host.attach(directory.add(machine, host.address))`, and then `learn_version` on each host in `directory.audience(tenant)`. Until a host is told, its broadcasts may miss the machine. If `attach` refuses, do as for a move |
| It moves, or is removed | Take the four steps below |
| Its Ethernet address changes | Take the two steps after those |
| A call fails with `:needs_location(machine)` | Give `directory.locate(machine)` to `learn`, and try once more, even if that wasn't news. If it's refused again, hold it, as below. If there's no such machine, drop the packet |
| A call fails with `:needs_audience(tenant)` | Give `directory.audience(tenant)` to `learn_audience`, and try again |
| A call fails with `:from_failed_host` or `:to_failed_host` | Drop the packet |

**Holding a packet.** Its machine is on its way, has yet to take its new address, or was cut off by a crash, so don't keep trying. Wait until a machine with that address is attached or taken back on any host, takes the address or gives it up, or is removed or lost. Then start over: make a new lookup, give its answer to `learn`, and try once more. Do the same for a packet whose lookup is still out at that time, since its answer may be too old.

If you carry a Location or an Audience between processes, keep all its fields. A Location's `generation` tells a host from its replacement, and an Audience's `failures` shows that it was drawn up after a failure.

## Moving a machine
1. **Record it:** `next = directory.move(machine, to)`. The machine goes on running, and hearing broadcasts, on its old host. `next` is a `Change`, which only the directory makes, so keep it for steps 2 and 3.
2. **Hand it over:** `old_host.detach(next)`, and `attach` the Guest that this returns to the new host.
3. **Finish it:** `released = directory.finish(next)`. Never do this before the `detach`, or the machine misses broadcasts. Wait for the `attach` too, or the machine is lost if its new host fails first.
4. **Tell each host in `released`:** `host.learn_version(tenant, directory.version(tenant))`. These are hosts that the machine left or never reached, and that the tenant no longer needs. They correct the senders, so no other host has to be told.

Any time may pass between steps, and more moves may be recorded meanwhile. Until the last step, the tenant's broadcasts may go to the old host and to each host that a move named. Finishing a move also finishes those that it overtook.

| If | Do this |
|-|-|
| `attach` refuses with `:address_attached` | The address's last owner is still attached there, since its removal or change of address is only recorded. Keep the Guest, and attach it once that machine is detached or takes its new address. Then go on to step 3 |
| The move is called off | Take all four steps for a move to the host that the machine is on, so it's detached and attached there |
| It's sent elsewhere | Take all four steps for a move to the other host. The machine never has to visit the first one |
| Either happens after the `detach` | Attach the Guest to the host that it's for, and move it from there |
| The new host fails before the `attach` | Don't finish the move. The old host takes the machine back, as below |
| The machine is removed | Take the four steps with `next = directory.remove(machine)`. There's no Guest to attach. If the machine is between hosts, drop its Guest in place of step 2 |

Once the machine is attached, start over with the packets that you're holding for it. Any at a host that it never reached will follow it.

A host that refuses a Guest changes nothing, and fails with a `Refusal`, which holds your `guest` and the `reason`. That's `:wrong_host` if the Guest is for another host or generation, and otherwise `:address_attached`. A machine has only one Guest, so don't drop it:

```stet
new_host.attach(guest) catch refusal { waiting.push(refusal.guest) }
```

## Changing a machine's address
The machine stays attached to its host, and goes on hearing each broadcast once.
1. **Record it:** `change = directory.change_mac(machine, to)`. The new address is now located on the machine's host, and the old one is free. The host still knows the machine by the old one. It refuses frames for the new one with `:needs_location`, and you can hold them.
2. **Carry it out:** `host.change_mac(change)`, on the host at `change.host`. The machine is now `change.renamed()` to `send`, `deliver` and every other call, and a unicast frame for its old address is treated like one for a removed machine. Start over with any held frames.

There's nothing to finish, and no other host has to be told. Take step 2 before you record anything more for the machine. If its host fails first, it's lost under its new address. If its Guest is waiting, attach that before step 1, or another machine could take the old address there and keep it out.

A refused call changes nothing, and fails with the first error that fits.

| Step | Error | Why |
|-|-|-|
| 1 | `:no_such_machine` | The tenant has no such machine |
| 1 | `:group_address` | The new address is a broadcast or multicast one |
| 1 | `:address_in_use` | The tenant has a machine with the new address, even this one |
| 1 | `:unfinished_move` | The machine's last move hasn't been finished |
| 2 | `:not_attached` | The change is for another host, or the machine isn't attached there by its old address, as when the change has been carried out |
| 2 | `:stale` | The change has been carried out, and the machine has since taken its old address back |
| 2 | `:address_attached` | Another machine still has the new address there. Try again once that's detached, or its own change is carried out |

In a simulated network, `network.change_mac(machine, to)` takes both steps.

## After a host crashes
These steps also shut out a host that only seems dead, and is still running.
1. **Declare it:** `declaration = directory.declare_failed(address, generation)`, with that `Host`'s own `address` and `generation`. The host leaves every audience, and `add` and `move` refuse it with `:host_failed` until it's replaced. Keep the result, since declaring it again changes nothing, even once it's replaced, and returns empty lists and the address's latest notice. An address's first host has generation 0, and can be declared before it starts. A replacement that hasn't started is refused with `:not_started`.
2. **Tell each other host:** `host.learn_failure(declaration.notice)`, and then answer its lookups as usual. Notices may come late, twice or out of order, but packets that are sent before every host is told may be lost. Tell the failed host too, if it's still running and you can reach it. It then delivers and transmits nothing.
3. **See to its machines,** by the table below. Both lists are in order of tenant, and then address.
4. **Replace it, if you like:** `Host(directory.start_host(address))`. Nobody has to be told. It takes only machines that are added or moved there from now on. An address can have 65,535 replacements, and the next is refused.

| A machine that's | Do this |
|-|-|
| In `declaration.lost` | It's removed, with nothing to finish. Drop any Guest, and add it again if you want it |
| In `declaration.in_doubt`, and was attached to the failed host | Take steps 1, 3 and 4 of a removal, with no `detach`. Then you can add it again |
| In `in_doubt`, and its Guest is for the failed host, whether it was detached before the declaration or after | Don't finish that move. Once the host that it left is told, call `old_host.take_back(guest)`. It runs on as if the `detach` had been refused, though it may have missed what was sent meanwhile. Then call its move off, or send it elsewhere. If it's refused, you can still drop the Guest, and remove the machine as in the row above |
| In `in_doubt` otherwise | It runs on and hears broadcasts. Finish its move, call it off or send it elsewhere, and hold its frames until then. A move to the failed host can't be carried out: a told host's `detach` refuses it with `:host_failed` |
| On the failed host, with its removal already recorded | It's in neither list. Finish that removal, with no `detach` |

A refused `take_back` changes nothing, and fails with a `Refusal` that holds your Guest and the first reason that fits.

| Reason | Why |
|-|-|
| `:not_from_here` | This isn't the host that detached it for that move. Nor is that host's replacement, and a new machine has no such host |
| `:no_notice` | The host doesn't know that the destination has failed |
| `:own_notice` | The host knows that it has failed itself |
| `:address_attached` | Another machine has its address there. Try again once that's detached, or takes its new address |

A host starts with `start_host`, and knows of every failure up to that call. That's refused while the address has a host that hasn't been declared failed, so declare even a planned restart.

In a simulated network, `network.fail_host(address)` is the crash itself, so it stops whichever host is running there. It takes the first two steps and returns the lost machines, and `network.replace_host(address)` takes the last. Packets on the wires to or from the failed host count as dropped.

## What to expect
- As on Ethernet, a lost frame isn't sent again, and a unicast frame that the wire repeats arrives twice. Each hop can repeat it, so copies multiply along a long trail of moves.
- Between `detach` and `attach`, a machine misses broadcasts. However short that time is, it may miss one that was sent after its move was recorded and is still on the wires. Its new host refuses packets that are addressed to it with `:needs_location`, and you can hold them until it's attached.
- A machine waits for up to `HostOptions.max_gaps` (1,024) runs of missing broadcasts from each host. Beyond that it gives up the oldest, so those are dropped if they do come.
- A host keeps one entry for every machine's address that it has ever heard of, since forgetting would let old news back in. It also keeps 40 bytes for every move that it has detached a machine for, so that just one host sends an old broadcast after that machine, and one notice for each address that has failed.
- The header has a checksum against damage, but the frame has none, so one that the wires damage or cut short is delivered that way. Nothing is encrypted or authenticated.

## What's proved, and what's tested
Each proof is about one call on a `Host` or a `Directory`, for any packet and any state. It says what the call does if it returns or fails, and only rules out a panic where it says so.
- A unicast frame's machine is whichever one has its address on that host. That may be the address's last owner, if its removal or change of address is recorded but not yet carried out.
- A tenant's *audience* is the hosts that get its broadcasts. A host *relays* a broadcast when it sends a copy after a machine that has left. A machine *awaits* a broadcast until it has heard it, or given it up at `max_gaps`.
- The rows on delivering, forwarding and correcting leave out hosts that are known to have failed. The last six rows cover those.

| Rule | What's proved |
|-|-|
| Tenants stay apart | `send` delivers only within the sender's tenant, and puts that tenant in each header. `receive` delivers and forwards only within the header's tenant. A packet whose header fails its checksum, or that's too short or for another host, reaches nobody |
| Old news never wins | On a host, a location or an audience is only replaced by a newer one. A newer one that it's given is kept, though an audience only if it has heard of the tenant. Of two audiences with one version, the newer was drawn up after more failures. Each change in the directory gets a higher version, and an audience only changes along with its version |
| Forwarding can't loop | Whatever a host sends in answer to a packet has a higher version than that packet had, so a packet returns to a host only by following a later move. A packet for one machine is passed on at most once, and a correction is never answered |
| Frames follow their machines | `send` and `receive` deliver a unicast frame if its machine is there. Otherwise they send it to the other host where the machine was last known to be, though `receive` needs newer news than the packet had. If they can do neither, they fail, name the machine to look up, and send the frame nowhere. They never both deliver it and send it on |
| A refused Guest is still yours | `attach` succeeds just when the Guest is for that host and generation, and its address isn't attached there. Otherwise it changes nothing, and gives the Guest back unchanged, with the first of those reasons that fits. It never panics |
| Only its own change detaches a machine | `detach` succeeds just when the change is for the machine that's attached, not another with its address, is newer than the one that brought it there, and isn't to a host that's known to have failed |
| A machine can be taken back | `take_back` succeeds just when the host has a record of detaching a machine by the Guest's move, knows that the destination has failed, doesn't have its own notice, and doesn't have the address attached. The same machine is then attached, and awaits the broadcasts that it did. The host forgets that it left, and leaves its other machines alone. A refusal changes nothing, and gives the Guest back unchanged, with the first reason that fits. It never panics |
| Senders are corrected | A host corrects another that sends it a frame for a machine that it knows has left, or a broadcast that it has to relay. It does the same for a broadcast by an old audience, if it has none of the tenant's machines. The correction holds the location or the version that the host knows, and the sender takes it if it's news. `send` then refuses to broadcast by an older audience |
| A broadcast is heard at most once | `send` gives all copies one number, higher than any that this `Host` has used for the tenant, and a forwarded copy keeps it. `send` and `receive` give a machine only a broadcast that it awaits, and record that, for the sender too. The record is kept when the machine moves |
| A broadcast reaches those who await it | `send` and `receive` deliver it to each of the tenant's machines there that awaits it, apart from the sender. `receive` relays it after just those machines that were placed there when its audience was drawn up, and have since left for another host. A relayed copy follows its machine onward, even if another has taken its address there. Attaching or detaching one machine leaves the record of where the others went alone |
| A machine goes on waiting | A new machine awaits every broadcast. Hearing one costs it no other, unless it already has `max_gaps` runs missing from that host, and neither a move nor a new address changes what it awaits |
| Broadcasts go only to the audience | `send` copies one to each other host in its audience, and nowhere else. The directory's audience has a host, once, just when it hasn't failed and a machine is placed there, or was before a change that's unfinished. `finish` ends that change and those that it overtook, never another machine's or a later one, and returns just the hosts that this takes out |
| The frame is untouched | It stays where it is in the buffer, and is delivered and forwarded byte for byte |
| A change of address touches one machine | The directory's `change_mac` fails with the first of its four errors that fits. Otherwise it locates the same machine on the same host by just its new address, under a newer version. No other location changes, in any tenant, and no audience's hosts do. A refused change changes nothing, there or on a host |
| Only its own change gives a machine a new address | A host's `change_mac` succeeds just when the change is for that host and the machine that's attached, is newer than the one that gave it its address, and the new address isn't attached. The machine is then attached by just the new address, so it gets the unicast frames that reach its host for that one, and none for the old. The host learns where both addresses now stand, unless it has newer news, and leaves its other machines alone |
| A failure costs just its own machines | `declare_failed` fails the host that it names and no other, even at that address, and takes just that one out of every audience. It lists just the machines that are lost or in doubt, and removes just the lost ones. Naming a host that has already failed changes nothing. It refuses just a replacement that hasn't started, and changes nothing then either. `add` and `move` refuse the host until it's replaced |
| A notice shuts out just its own host | `learn_failure` adds that host and those that had its address before, never a later one. No call forgets a failure, and a new host knows of all that were declared before `start_host` |
| A failed host's frames are refused | `send` marks each frame with its host's address and generation, and forwarding keeps both. A told host's `receive` refuses such a frame with `:from_failed_host`, and delivers, transmits and changes nothing |
| A host that has its own notice is silent | No call on it delivers or transmits anything. `receive` refuses each frame and broadcast that's addressed to it, and changes nothing. The error is `:to_failed_host`, or `:from_failed_host` if that fits too |
| A told host sends a failed one nothing | `send` and `receive` follow no location or departure that names the failed host. `send` broadcasts only by an audience from after the newest failure that it knows of, and the directory's audience never has a failed host |
| A replacement is another host | `start_host` gives it the next generation, which each later `add` and `move` there names, and its broadcasts have numbers that no other generation uses |

These parts of those rules are only tested:
- The header's format, that its checksum catches damage, and which addresses are multicast. What's proved is that a header reads back as it was written.
- That a host uses the `max_gaps` that you gave it, and that a machine at that limit gives up only its oldest run of missing broadcasts.
- Which error a host's `change_mac` or `detach` refuses with.
- That only the host that a machine left has the record that `take_back` needs.
- That a declaration's lists are in order, and have no repeats.

**That these calls add up to a working network is only tested,** since it depends on the steps that you take between them. So only tests show that frames and broadcasts reach a machine after many moves, after a change of address, after it's taken back, and once every host is told of a failure. The same goes for broadcasts ending up on just their tenant's hosts, and for all of the simulated network.
- tests/model.tests compares whole networks with a plain switch for each tenant, on wires that lose, repeat and reorder packets, while addresses change and hosts crash.
- tests/slow_model.tests takes the steps of many moves, removals and changes of address in any order, while hosts crash, notices come late, Guests are refused or taken back, and new machines take running ones' addresses. A machine that stays attached has to hear each broadcast exactly once, unless a crash cuts it off, and each copy of a unicast frame has to arrive or be held. Afterward, a host's second frame or broadcast has to go to just the right hosts.
- tests/crashes.tests takes the steps after a crash, and shows what's lost without them. tests/failed_hosts.tests has failed hosts that run on, old answers, machines in doubt and replacements. tests/declarations.tests has late reports of a crash, and hosts that get their own notices.
- tests/handovers.tests has Guests that are refused, attached later or taken back.
- tests/lookups.tests follows the steps for a lookup to the letter, while answers come late and the machine moves or its host crashes. Each frame has to arrive once, and none is tried endlessly.
- tests/new_addresses.tests has changes of address that are late, repeated or refused, and broadcasts that chase a machine past one.
- tests/limits.tests shows what isn't promised, and what a caller's slips cost.
- tests/costs.tests counts a broadcast's packets after many moves. It may follow each machine through each of its hosts once.
- test/large.stet checks a million frames among 100,000 moving machines, and test/history.stet that hosts don't slow down as machines come and go. test/large_failure.stet times a failure among a million machines.

Nothing checks that `finish` comes after `detach`, or that a move is still unfinished when its machine is taken back.

## Speed
`stet build bench/main.stet -o tmp/bench && tmp/bench 10000 100` times 10,000 tenants of 100 machines, on 1,000 hosts that share one core and about 2 GB.

| Work | Time |
|-|-|
| Sending and receiving a frame of one flow, whether 50 bytes or 9,000 | 50 ns |
| The same across a million flows, where lookups miss the processor's cache | 600 ns |
| The same for a straggler, with its forwarding and its correction | 1,100 ns |
| A broadcast, for each machine that it reaches | 70 ns |
| Moving a machine, by all four steps | 2,400 ns |

Changing an address, by both steps, costs less than a move. So does taking a machine back, unless thousands of its tenant's machines have since left that host: taking back 10,000 of them took 26 ms, and 100,000 took 3 s.

Declaring one of those hosts failed and telling the rest reads every machine once. That takes 13 ms in test/large_failure.stet, and took 0.5 s at worst, when all the million had two unfinished moves. A frame takes about 10 ns longer once its hosts know of a failure.
