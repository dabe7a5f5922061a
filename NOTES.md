# Notes

## Rules that must always hold
1. My frames never reach another tenant, even one who uses the same addresses.
2. An older location never overwrites a newer one.
3. However often my machine moves, a frame that chases it never goes around in a loop.
4. A broadcast reaches each of my machines at most once, even one that moves, is taken back or changes its address while it's on its way.
5. My running machine still gets its frames after it moves, and their senders are told where it went. After a failure, it gets them once every host is told, wherever it has been. If it's in doubt, they may be held until its move is settled.
6. While my machine is attached, it hears my tenant's broadcasts, wherever it has been. That's so even if it's about to move or be removed, its move was called off, it was taken back, or its address has changed. That stops at `max_gaps` runs of missing ones from a host, and one that's sent before every host is told of a failure may be lost.
7. My broadcasts aren't copied to hosts that have nothing to do with me. Once moves are over and senders are corrected, they go only to hosts that have my machines.
8. My frame arrives as I sent it, and wrapping never shifts it in memory.
9. Once my machine's host is told of a failure, no frame that started on the failed host reaches it, even if that host still runs or has been replaced. A host that's told of its own failure delivers nothing at all.
10. Declaring one host failed never fails another, even its replacement.
11. Once a change of address is carried out, my machine gets the unicast frames for its new address, and none for its old one. But an address's last owner gets the frames that reach its host, until its own removal or change is carried out.
12. Changing my machine's address changes no other machine's location, in any tenant.
13. A refused change of address changes nothing, and a refused Guest is still mine, unchanged.

## Other rules
### Frames
- The wires are the provider's own. They may lose, repeat, reorder or damage a packet, but nobody forges one. Tenants aren't trusted, and only write frames.
- A host learns nothing from a frame's source address.
- A multicast is handled as a broadcast. Neither comes back to its sender, but a unicast frame that a machine addresses to itself does.

### Moves and removals
- Moving a machine to the host that it's on is a move like any other, with a new version.
- A machine gets its frames until it's detached, even if its host has already heard that it's moving. A sender's host that has heard of the move sends them to the new host.
- A host that a tenant's last machine left, or never reached, may get that tenant's broadcasts even after the move is finished, until it has corrected their senders.
- A machine isn't located once its removal is recorded, so only hosts that already know it can send it frames.
- An address is free once its machine's removal is recorded. If a new machine takes it before the old one is detached, both hear broadcasts.
- A machine that's removed and added again is a new machine, so a late copy of a broadcast that the old one heard may reach it, once.
- A host that a removed machine never reached refuses its frames, but doesn't correct their senders.

### Changes of address
- A machine's old address isn't located once its change is recorded. Until that's carried out, only hosts that already know the old address can send it frames.
- A change of address may be recorded while the machine's Guest is waiting to be attached.
- A broadcast that a machine missed between hosts, and that's held at a host that it never reaches, doesn't follow it past a change of address.

### Failed hosts
- After a new notice, a host asks once for the audience of each tenant that broadcasts, even one that never used the failed host.
- A told host still takes a failed host's corrections, since they only repeat what the directory said.
- A failed host that's given its own notice refuses its own machines' frames with `:from_failed_host`. It still takes corrections, which have no frame, and still attaches and detaches machines. The notice of a later host at its address counts as its own.
- A packet that was sent to a failed host, and reaches its replacement, is handled there like any other.
- A machine that's taken back can still follow an earlier move that the failed one overtook. Until its move is called off or sent elsewhere, the directory still locates it on the failed host.
- A machine that one failure left in doubt isn't listed when the replacement fails, unless it has been moved to the replacement too.
- If an address's first host is declared before it starts, the next to start there is its replacement.

### The simulated network
- A packet is from the host that put it on the wires, even one that only forwarded it.
- Replacing a host that never joined just starts it.
