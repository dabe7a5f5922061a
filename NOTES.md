# Notes

## Open questions
- **Can the wires be trusted?** SPEC.md doesn't say. They're taken to be the provider's own: they may lose, repeat, reorder or damage a packet, but nobody forges one. Tenants aren't trusted, and only write frames.
- **Is a machine that's removed, and then added with the same address, the same machine?** It's taken to be a new one, so a late copy of a broadcast that the old one heard may reach it, once.

## Rules that must always hold
1. My frames never reach another tenant, even one who uses the same addresses.
2. An older location never overwrites a newer one.
3. However often my machine moves, a frame that chases it never goes around in a loop.
4. A broadcast reaches each of my machines at most once, even one that moves while it's on its way.
5. My machine still gets its frames after it moves, and their senders are told where it went.
6. My broadcasts aren't copied to hosts that have nothing to do with me.
7. My frame arrives as I sent it, and wrapping never shifts it in memory.

## Other rules
- A machine gets its frames until it's detached, even if its host has already heard that it's moving.
- A frame's source address isn't checked or learned from. Its tenant comes from the machine that sent it.
- Moving a machine to the host that it's on is a move like any other, with a new version.
- A multicast is handled as a broadcast. Neither comes back to its sender, but a unicast frame that a machine addresses to itself does.
- A host that has lost a tenant's last machine may get that tenant's broadcasts until it has corrected their senders.
