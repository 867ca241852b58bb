# Notes

## Rules that must always hold
1. I get back exactly what I added, whether I read a whole member, a slice or one position.
2. Switching to another reference changes nothing that I read, and every member keeps its id and its name.
3. Each copied stretch is the longest match available at that point, and the earliest on a tie. A byte is a literal only if the reference has it nowhere, even in a long run.
4. A member is stored plainly exactly when that's smaller, so it never takes more room than its own bytes. "Smaller" counts data alone, and a tie stays divided.
5. When I ask who copies a range of the reference, I'm told every member that does, and no other. One call asks for the whole range within one stretch, and another for any of it. A plain member copies nothing.
6. A bad id, position or range is refused, and never answered with other bytes.
7. Reading a slice or a position doesn't unpack the rest of the member.
8. Whatever bytes I give them, adding and switching finish without a panic, so I'm never left with a collection that's half switched.
9. A name always leads to the one member that was added under it. An empty name or one in use is refused.
10. A refused add, merge or switch changes nothing, not even whether I have an index.
11. Whatever I save loads again as the same collection: reference, ids, names, contents and pieces.
12. The same reference, with the same sequences and names in the same order, always saves as the same bytes. They're no longer than the reference, plus each member's stored size, its name's bytes and 32, plus 64.
13. Whatever bytes I load, I get a refusal or a collection that keeps all these rules and saves as those very bytes, and never a panic. Nothing is repaired. The refusal is the first that applies in the README's table, so saved bytes that are cut short, have anything appended or have one byte changed are refused, and never as over my limit.
14. Saving changes nothing, unpacks no member and builds no index. Loading holds one unpacked member at most, and none before it has checked my limit. It reserves no room for a false count.
15. After a merge, each member of the other collection reads back exactly from mine, with its name, at its old id plus the number of members that I had. It's stored as adding it would store it, whatever the other's reference. My reference stays, and each of my own members keeps its id and its name, and reads as before.
16. A merge leaves the other collection unchanged, and whatever I later do to either doesn't affect the other. Merging a collection with no members changes nothing, whatever its reference.
17. Merging a collection whose reference has the same bytes as mine unpacks no member and builds no index, with a limit or without.
18. A name that's in both collections refuses the whole merge, even if the two members have the same sequence. The refusal gives my id for the first such name in the other's order, and comes before any refusal for size.
19. A switch or a merge with a limit never leaves me over it, and is refused for it only if I would have been. The limit is on my total size afterwards with the index freed, even if that's no more than it was. At or under it, the call does just what it does without one.
20. That refusal comes before the room is taken. Beyond what the collections already hold, the call needs memory only for about the limit, building one index and working on one member.

## Other rules
- An empty member is allowed, and is divided into no pieces. An empty reference is allowed, and every other member is then stored plainly.
- Adding the same sequence twice makes two members. A member can't be removed, changed or renamed.
- Every collection is over a negative limit.
- A collection can be merged into itself, as a copy of it could. That doubles its members, or is refused if any has a name.
