# Reviews

## 2027-01-08, at 4d282e2: changing a machine's address
**No bug found.**

### What was tried
- README.md's two samples, from a project that adds the package, and the demo and the benchmark. Their output is right, and the times are near README.md's.
- The lowest and highest unicast addresses, two machines swapping addresses, an old change given to a replacement host, a move recorded before a change is carried out, and a change on an address's 65,535th replacement.
- A separate random model, over about 1.4 million short runs of moves, overtaken moves, removals and late changes of address, on wires that reorder and repeat. Every broadcast reached each of its tenant's remaining machines once, and no other tenant's. The project's slow model passed 140,000 runs.
- A million changes of one machine's address took 0.1 s. One broadcast that chased 40,000 moved and changed machines took 0.2 s, and reached them all.

### Gaps for the owner to decide
README.md or NOTES.md allows each of these, and each was seen. B has address 2 on host 1, and C has address 3 on host 2, in one tenant.
1. **An address's last owner can get the new owner's frames.** Record C's removal or change of address, and don't carry it out. B becomes 3. A frame for 3 still reaches C if its sender's host knew C, or if its sender is on host 2, even once host 2 has learned B's location. Nothing fails or is corrected. The ticket's first "must hold" has no such exception. This is NOTES.md's open question.
2. **A move can panic on an address that the directory calls free.** Only record B's change to 9. C becomes 2, and moves to host 1. `move` and `detach` succeed, and then `attach` panics. README.md says to ask `host.has` first, but not in its steps for a move.
3. **A machine can be kept off its host.** Detach B for host 3, finish the move, and record its change to 9 before attaching it. Add another machine with address 2 there. B can't be attached or take 9 until that one leaves or changes its address.
4. **Between the two steps, new senders can't reach the machine.** With B's change to 9 only recorded, a host that didn't know B can't look up 2, and its frames for 9 are refused until the change is carried out.
5. **A held broadcast can be lost to a change of address.** Broadcast, detach B for host 3, and record a move to host 4, where the relayed copy is then held. Attach B, and call the second move off. Tried again, the copy reaches B, unless B has changed its address. That's so even if B has since moved to host 4, which is a little more than NOTES.md says.
6. **Each new address costs its host memory for good.** A program that made a million changes to one machine reached 65 MB. Nothing limits how often a customer changes it.
7. **Source addresses aren't checked.** After B becomes 9, a frame that it writes with source 2 arrives that way, so it can pose as that address's next owner, within its tenant.
8. **Wires that lose nothing can still cost broadcasts.** Of 10,000 that were only shuffled, 5,237 were heard at the default `max_gaps`. A machine that's handed over between two copies of one misses both.
9. **Repeats multiply along a trail.** On wires that repeat a tenth of their packets, one unicast frame that followed 100 moves arrived 7,385 times.
10. **A frame that's damaged or cut short behind its header is delivered,** with no warning.
11. **`finish` before `detach` isn't refused,** and cuts the machine off from broadcasts.

### Also noticed
A sender isn't corrected if a machine leaves and comes back between its broadcasts, and each of its later ones then costs more: 1 µs after 1,000 round trips, and 137 µs after 100,000. That takes too many moves to call it a bug.

## 2027-01-08, at 9876bdb: failed hosts, unicast frames and scale
**No bug found.** This looked where the review above didn't.

### What was tried
- Three million short random runs of the simulated network, with crashes, replacements, moves, removals and changes of address, at the extreme tenant, host and machine addresses. Each unicast, multicast and broadcast that no crash interrupted reached the right machines, and no others. Once corrected, a broadcast cost one packet for each of its tenant's other hosts.
- Two million runs of a separate model in which failed hosts run on beside their replacements, with machines in doubt, late notices and replayed answers. No told host delivered a failed host's frame, and nothing was heard twice. What was sent once every host was told arrived, apart from the losses that README.md allows.
- Another tenant's whole packet as a payload and as a frame, its header in the reserved space, and payloads of 0 bytes and 4 MB. All stayed in their tenant, unchanged.
- A million addresses that share their low 20 bits (1.3 s, against 1.2 s for consecutive ones), one tenant of 100,000 machines on 10,000 hosts (18 s), and a broadcast from each of an address's 65,536 hosts, which were all heard.
- Using a Permit or a Guest twice, editing a Guest and forging a Change. None compiles. `stet release` passes.

### Gaps for the owner to decide
Each was seen, and none breaks a rule in SPEC.md, README.md or NOTES.md. A is on host 0 and B is on host 1, in one tenant.
1. **A repeated declaration fails a healthy replacement.** Fail host 1, replace it, and add B there again. A second `fail_host(1)` loses B again. The call names only an address, so a late report of the first crash can't be told from a new crash. README.md says that "declaring it again changes nothing", and doesn't warn that this ends at the replacement.
2. **README.md's step for a lookup can strand a frame.** Host 0 refuses two frames for B before either lookup is answered. The first `learn` returns true, and the second false. A caller who tries again only "if that was news" never sends the second frame, though `send` would now take it.
3. **A crash can cost a machine that was on a healthy host.** Record B's move to host 2, declare host 2 failed, and detach B before host 1 is told. No host takes the Guest, even after a move back to host 1 is recorded, so B has to be removed and added again.
4. **A failed host that still runs keeps an untold sender's frames.** Declare host 1 failed, and add B again on host 2. If host 0 knew B and hasn't been told, A's frames reach the old B, with no correction. That's so even if host 1 has its own notice and B's new location.
5. **Shutting down an emptied host loses frames.** A has sent to B, and B moves to host 2, by all four steps. A sends a frame or a broadcast, and host 1 is then failed. No machine is listed as lost, but B never gets the frame. Nothing says when an emptied host is safe to stop.
6. **A rolling restart's memory grows with the square of the hosts,** since each keeps a notice for every failed address. Failing and replacing each of 10,000 simulated hosts once, with ten machines each, reached 7 GB in 33 s. For 1,000 hosts with a million machines in all, it was 0.7 GB and 43 s.
7. **Raising `max_gaps` trades lost broadcasts for quadratic time.** At a million, 100,000 shuffled broadcasts from A to B took 1.2 s, and a million took 107 s. All were heard. At the default, the million took 1.2 s, and 10,066 were heard. It isn't counted as a bug, since one host has to have them all on the wires at once.
8. **A broadcast's repeats multiply along a trail too,** which README.md says only of unicast frames. On wires that repeat a tenth of their packets, one that followed 100 moves cost 975,400 packets. It was heard once.
9. **A move reorders frames, even on wires that don't.** A sends B a frame, B moves to host 0, and A sends another. The second arrives first. Nothing promises their order, or warns of this.
