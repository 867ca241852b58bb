# Notes

## Open questions about the spec
None.

## Rules that must always hold
1. I get back exactly what I added, whether I read a whole member, a slice or one position.
2. Switching to another reference changes nothing that I read, and every member keeps its id and its name.
3. Each copied stretch is the longest match available at that point, and the earliest on a tie. An item is a literal only if the reference has it nowhere, even in a long run.
4. A member is stored plainly exactly when that's smaller, so it never takes more room than its own items. "Smaller" counts data alone, and a tie stays divided.
5. When I ask who copies a range of the reference, I'm told every member that does, and no other. One call asks for the whole range within one stretch, and another for any of it. A plain member copies nothing.
6. A bad id, position or range is refused, and never answered with other items.
7. Reading a slice or a position doesn't unpack the rest of the member.
8. Whatever bytes I give them, adding and switching finish without a panic, so I'm never left with a collection that's half switched.
9. Whatever I save loads again as the same collection: reference, ids, names, contents and pieces.
10. Whatever bytes I load, I get a refusal or a collection that keeps all these rules and saves as those very bytes, and never a panic. Nothing is repaired.
11. A name always leads to the one member that was added under it. An empty name or one in use is refused, and a refused add changes nothing.
12. The same reference, with the same sequences and names in the same order, always saves as the same bytes. They're no longer than the reference, plus each member's stored size, its name's bytes and 32, plus 64.
13. Saved bytes that are cut short, have anything appended or have one byte changed are refused, and never as over my limit.
14. Saving changes nothing, unpacks no member and builds no index. Loading holds one unpacked member at most, and none before it has checked my limit. It reserves no room for a false count.
15. Loading gives the first refusal that applies, in the order of the README's table: no mark; another version; damage to the layout or the checksum, a copy that isn't all in the reference, or a repeated name; over my limit; and last, as damaged, a member that isn't stored as adding would store it.
16. After a merge, each member of the other collection reads back exactly from mine, with its name, at its old id plus the number of members that I had. My reference stays, and each of my own members keeps its id and its name, and reads as before.
17. A merge leaves the other collection unchanged, and whatever I later do to either doesn't affect the other. A refused merge changes nothing, and nor does merging a collection with no members, whatever its reference.
18. Merging a collection that has the same reference unpacks no member and builds no index, with a limit or without.
19. A name that's in both collections refuses the whole merge, even if the two members have the same sequence. The refusal gives my id for the first such name in the other's order, and comes before any refusal for size.
20. Members that are merged from another reference are stored again against mine, as adding them would store them. References are the same if their bytes are.
21. A switch or a merge with a limit never leaves me over it, and is refused for it only if I would have been. The limit is on my total size afterwards with the index freed, even if that's no more than it was. At or under it, the call does just what it does without one.
22. A refused switch or merge changes nothing, not even whether I have an index.
23. That refusal comes before the room is taken. Beyond what the collections already hold, the call needs memory only for about the limit, building one index and working on one member.

## Other rules
- An item is a byte.
- Nobody copies an empty range, so both calls return no members for one.
- An empty member is allowed, and is divided into no pieces. An empty reference is allowed, and every other member is then stored plainly.
- Adding the same sequence twice makes two members. A member can't be removed, changed or renamed.
- Every collection is over a negative limit.
- Bytes that describe a member of more than 2^48 items are damaged, since no such sequence can be added or read.
- A collection can be merged into itself, as a copy of it could. That doubles its members, or is refused if any has a name.
