# Notes

## Open questions
- **Does rule 8 hold however far the wires reorder packets?** It's taken to stop at `HostOptions.max_gaps`, which bounds a machine's memory. A machine that's waiting for more runs of broadcasts than that from one host gives up the oldest, even if none was lost: of 10,000 that are shuffled together, it hears 5,237. With no limit, each run that's really lost would cost 16 bytes for the machine's life.
- **Does rule 7 hold when the wires damage a frame?** It's taken to mean that hosts don't change one. Only the header has a checksum, so a frame that's damaged or cut short is delivered that way. Checking it would have each host read every byte.
- **Should a machine whose removal is recorded be found until it's detached?** It hears broadcasts, but the directory no longer locates it, so only hosts that already know it can send it frames. The directory could go on answering until the removal is finished.
- **Should the package refuse a `finish` before its `detach`, and a replacement host with the same `restarts`?** Both are left to the caller, and both lose broadcasts with no error. `finish` could take a receipt from `detach`, with another call for crashes, and the directory could number each host's restarts.

## Rules that must always hold
1. My frames never reach another tenant, even one who uses the same addresses.
2. An older location never overwrites a newer one.
3. However often my machine moves, a frame that chases it never goes around in a loop.
4. A broadcast reaches each of my machines at most once, even one that moves while it's on its way.
5. My machine still gets its frames after it moves, and their senders are told where it went.
6. My broadcasts aren't copied to hosts that have nothing to do with me. Once moves are over and senders are corrected, they go only to hosts that have my machines.
7. My frame arrives as I sent it, and wrapping never shifts it in memory.
8. While my machine is attached, it hears my tenant's broadcasts, even if it's about to move or be removed, or its move was called off.

## Other rules
- The wires are the provider's own. They may lose, repeat, reorder or damage a packet, but nobody forges one. Tenants aren't trusted, and only write frames.
- A machine that's removed and added again is a new machine, so a late copy of a broadcast that the old one heard may reach it, once.
- An address is free once its machine's removal is recorded. If a new machine takes it before the old one is detached, both hear broadcasts, but they can't be attached to the same host.
- A machine gets its frames until it's detached, even if its host has already heard that it's moving. A sender's host that has heard of the move sends them to the new host, which refuses them until it's attached.
- A host that a removed machine never reached refuses its frames, but doesn't correct their senders.
- A frame's source address isn't checked or learned from. Its tenant comes from the machine that sent it.
- Moving a machine to the host that it's on is a move like any other, with a new version.
- A multicast is handled as a broadcast. Neither comes back to its sender, but a unicast frame that a machine addresses to itself does.
- A host that a tenant's last machine left, or never reached, may get that tenant's broadcasts until the move is finished and it has corrected their senders.
