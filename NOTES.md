# Notes

## Open questions about the spec
- **Does a member "copy a range" if it copies only part of it?** The spec doesn't say, and both questions are useful, so there's a call for each. `members_copying` wants the whole range inside one copied stretch, and `members_copying_any_of` wants at least one of its positions.
- **Does a member that's stored plainly copy anything?** We say no, since it has no copied stretches. So neither call lists it, even if it has the same items as the range. The alternative is to list it by the stretches that it would have copied, which means keeping them or dividing it again for each question.
- **Should a long run of one byte cost a member its sharing?** By the spec, a literal is an item that the reference has nowhere. So if the reference has a byte only singly, each byte of a run of it is a piece of its own, which typically takes 4 to 8 bytes. If a genome of 100 KB has one N, a member that's the same but for a run of 12,500 Ns is stored plainly, and neither call lists it. An erased block of a device dump does the same. We follow the spec, and a user can avoid it by putting a long run of that byte in the reference. The alternative is to allow literals wherever they're smaller than copies, which changes rule 3.
- **What is "smaller"?** We compare the bytes that each form really holds: one for each item of a plain member, against a divided member's table of pieces and its literals. On a tie, the member stays divided. The allocator's rounding isn't counted, so a divided member of a few bytes can take about 16 bytes more memory than it would plainly.
- **What is an item?** We take it to be a byte, which suits both device dumps and gene letters.

## Rules that must always hold
1. I get back exactly what I added, whether I read a whole member, a slice or one position.
2. Switching to another reference changes nothing that I read, and every member keeps its id.
3. Each copied stretch is the longest match available at that point, and the earliest on a tie. An item is a literal only if the reference has it nowhere.
4. A member is stored plainly exactly when that's smaller, so it never takes more room than its own items.
5. When I ask who copies a range of the reference, I'm told every member that does, and no other.
6. A bad id, position or range is refused, and never answered with other items.
7. Reading a slice or a position doesn't unpack the rest of the member.
8. Whatever bytes I give them, adding and switching finish without a panic, so I'm never left with a collection that's half switched.

## Other rules
- Nobody copies an empty range, so both calls return no members for one.
- An empty member is allowed, and is divided into no pieces. An empty reference is allowed, and every other member is then stored plainly.
- Adding the same sequence twice makes two members. A member can't be removed or changed.
