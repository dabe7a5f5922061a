# Notes

## Open questions
- **What does declaring a host again return?** It's taken to be the same notice and two empty lists, since a machine on the first lists may have been added again by then. So the caller has to keep the first ones.
- **May a host start at an address whose host hasn't been declared failed?** It's refused, since machines would take its broadcasts for ones that they had heard. So even a planned restart is declared first.

## Rules that must always hold
1. My frames never reach another tenant, even one who uses the same addresses.
2. An older location never overwrites a newer one.
3. However often my machine moves, a frame that chases it never goes around in a loop.
4. A broadcast reaches each of my machines at most once, even one that moves while it's on its way.
5. My machine still gets its frames after it moves, and their senders are told where it went.
6. My broadcasts aren't copied to hosts that have nothing to do with me. Once moves are over and senders are corrected, they go only to hosts that have my machines.
7. My frame arrives as I sent it, and wrapping never shifts it in memory.
8. While my machine is attached, it hears my tenant's broadcasts, even if it's about to move or be removed, or its move was called off. That stops at `max_gaps` runs of missing ones from a host, and one that's sent before every host is told of a failure may be lost.
9. Once my machine's host is told of a failure, no frame that started on the failed host reaches it, even if that host still runs or has been replaced.
10. Once every host is told, my running machines get their frames and broadcasts, wherever they've been. The frames of one that's in doubt may be held until its move is settled.
11. No failure breaks rules 1 to 4.

## Other rules
- The wires are the provider's own. They may lose, repeat, reorder or damage a packet, but nobody forges one. Tenants aren't trusted, and only write frames.
- A machine isn't located once its removal is recorded, so only hosts that already know it can send it frames.
- A machine that's removed and added again is a new machine, so a late copy of a broadcast that the old one heard may reach it, once.
- An address is free once its machine's removal is recorded. If a new machine takes it before the old one is detached, both hear broadcasts, but they can't be attached to the same host.
- A machine gets its frames until it's detached, even if its host has already heard that it's moving. A sender's host that has heard of the move sends them to the new host, which refuses them until it's attached.
- A host that a removed machine never reached refuses its frames, but doesn't correct their senders.
- A frame's source address isn't checked or learned from. Its tenant comes from the machine that sent it.
- Moving a machine to the host that it's on is a move like any other, with a new version.
- A multicast is handled as a broadcast. Neither comes back to its sender, but a unicast frame that a machine addresses to itself does.
- A host that a tenant's last machine left, or never reached, may get that tenant's broadcasts until the move is finished and it has corrected their senders.
- After a new notice, a host asks once for the audience of each tenant that broadcasts, even one that never used the failed host.
- A told host still takes a failed host's corrections, since they only repeat what the directory said.
- A failed host that's given its own notice refuses its own machines' frames.
- A packet that was sent to a failed host, and reaches its replacement, is handled there like any other.
- A machine that one failure left in doubt isn't listed when the replacement fails, unless it has been moved to the replacement too.
- Declaring an address where no host has started counts as its first host's failure.
- In the simulated network, a packet is from the host that put it on the wires, even one that only forwarded it. Replacing a host that never joined just starts it.
