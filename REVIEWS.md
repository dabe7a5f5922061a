# Reviews

## 2027-01-08, at 4d282e2: changing a machine's address
**No bug found.**

### What was tried
- README.md's two samples, from a project that adds the package, and the demo and the benchmark. Their output is right, and the times are near README.md's.
- The lowest and highest unicast addresses, two machines swapping addresses, an old change given to a replacement host, a move recorded before a change is carried out, and a change on an address's 65,535th replacement.
- A separate random model, over about 1.4 million short runs of moves, overtaken moves, removals and late changes of address, on wires that reorder and repeat. Every broadcast reached each of its tenant's remaining machines once, and no other tenant's. The project's slow model passed 140,000 runs.
- A million changes of one machine's address took 0.1 s. One broadcast that chased 40,000 moved and changed machines took 0.2 s, and reached them all.

### Gaps for the owner to decide
README.md or NOTES.md allows each of these, and each was seen. B has address 2 on host 1, and C has address 3 on host 2, in one tenant.
1. **An address's last owner can get the new owner's frames.** Record C's removal or change of address, and don't carry it out. B becomes 3. A frame for 3 still reaches C if its sender's host knew C, or if its sender is on host 2, even once host 2 has learned B's location. Nothing fails or is corrected. The ticket's first "must hold" has no such exception. This is NOTES.md's open question.
2. **A move can panic on an address that the directory calls free.** Only record B's change to 9. C becomes 2, and moves to host 1. `move` and `detach` succeed, and then `attach` panics. README.md says to ask `host.has` first, but not in its steps for a move.
3. **A machine can be kept off its host.** Detach B for host 3, finish the move, and record its change to 9 before attaching it. Add another machine with address 2 there. B can't be attached or take 9 until that one leaves or changes its address.
4. **Between the two steps, new senders can't reach the machine.** With B's change to 9 only recorded, a host that didn't know B can't look up 2, and its frames for 9 are refused until the change is carried out.
5. **A held broadcast can be lost to a change of address.** Broadcast, detach B for host 3, and record a move to host 4, where the relayed copy is then held. Attach B, and call the second move off. Tried again, the copy reaches B, unless B has changed its address. That's so even if B has since moved to host 4, which is a little more than NOTES.md says.
6. **Each new address costs its host memory for good.** A program that made a million changes to one machine reached 65 MB. Nothing limits how often a customer changes it.
7. **Source addresses aren't checked.** After B becomes 9, a frame that it writes with source 2 arrives that way, so it can pose as that address's next owner, within its tenant.
8. **Wires that lose nothing can still cost broadcasts.** Of 10,000 that were only shuffled, 5,237 were heard at the default `max_gaps`. A machine that's handed over between two copies of one misses both.
9. **Repeats multiply along a trail.** On wires that repeat a tenth of their packets, one unicast frame that followed 100 moves arrived 7,385 times.
10. **A frame that's damaged or cut short behind its header is delivered,** with no warning.
11. **`finish` before `detach` isn't refused,** and cuts the machine off from broadcasts.

### Also noticed
A sender isn't corrected if a machine leaves and comes back between its broadcasts, and each of its later ones then costs more: 1 µs after 1,000 round trips, and 137 µs after 100,000. That takes too many moves to call it a bug.
