# Reviews

## 2027-01-08, at 482a8e5
**No bug found.**

### Tried
These ran in an optimized caller that added the package with `stet add`.
- About 800,000 calls agreed with a separate model in Python. They mixed adds, merges (from another reference, into itself, and refused), switches, copies, saves and loads across three collections. The inputs had empty and periodic references, sizes around 256 and 65,536, members that hold the saved mark, odd names (NUL, newline, BOM, both spellings of é), and ids and ranges out to the least and greatest Int.
- Among those, saved bytes with one or two changes and a mended checksum loaded exactly when the model found them valid. Good bytes loaded with a limit of their members' total length, and were refused with one less.
- Time, with random references of up to 128 MiB, and ones of 4 to 6 MB that are full of ties (zeros, a short period, a Fibonacci word). Also a million empty members, and 60,000 merges in a row. None was out of proportion. The slowest load took 1.6 times as long as making the collection, for 5,000 copies of a 32 MiB reference.
- A hand-written member of 200 GB loaded, merged into its own collection, and gave the right slice across position 2^32.
- Stopping a switch halfway with a memory limit, to read what's left. The compiler refuses that caller.

No reference of over 4 GiB was tried.

### For the owner to decide
The program keeps its rules in all of these, but each could hurt a user.
1. **A switch or a merge has no limit on the room that it takes.** 2,000 genomes of 1 MB took 8.7 MB. After a switch to the same reference in lower case they took 2 GB, with no warning. Merging such a batch into a collection with an empty reference did the same. They still read back, but a larger collection would run out of memory. Should those calls take a limit, as `load` does?
2. **`load` has no limit unless it's given one.** Take a reference of 999,999 zero bytes and a 1, and one member that's copy 0..500000 and the literal `X`, 100,000 times over. Those 3.5 MB describe 50 GB, and took 34 s to load, where the README's 200 GB took 12 s. A limit refused them in 6 ms. Should callers have to give one?
3. **The limit doesn't cover the index that `load` builds.** A 32 MiB reference with one empty member loaded under a limit of 0, in 3.7 s and 490 MB of memory. So a caller has to cap the length of the bytes too. Should the limit count the reference?
4. **A long run can hide a member from `members_copying`.** Take 1 MiB of random bytes as the reference, and add it with its second half erased to 0xFF. It's stored plainly, so it isn't listed for 0..100, though its whole first half is the reference's. Rules 3 to 5 ask for that. The README's example of 12,500 Ns depends on where the reference's N is: with it at 50,000, and the run at 20,000, the member stays divided, in 75 KB.
5. **A deliberate change to saved bytes isn't noticed.** With `RED` changed to `RAD` and the checksum mended, they load, and the member reads `the quick RAD fox jumps`.

## 2027-01-08, at 4c860d6
**No bug found.** This review looked where the one above didn't.

### Tried
These ran in callers that added the package with `stet add`.
- Other builds. 600 runs of 25 mixed steps (adds, merges, loads, snapshots, and switches to the collection's own members or part of its reference) read back rightly. Their saved bytes had the same checksums in an optimized, a development, a JavaScript and a Wasm build.
- 21 hand-written files got the same answers natively, in JavaScript and in Wasm. They had counts, ends and sources past 2^32, past 2^53 and up to 2^64 - 1, and names with a surrogate, an overlong NUL or a BOM.
- A real sequence of 4.36 GB was added, read back, saved and loaded, both divided and plain. As a reference with no members, it was saved and loaded. The checksums of the two files of over 4 GiB agreed with zlib's.
- Four cores copied, merged, added to and switched one shared collection, in 4,000 jobs. Each saved the same bytes as it did on one core.
- Compilers' binaries, FASTA with shifted lines, another width or CR LF, a reverse complement, and a saved collection as both the reference and a member of another.
- Loading against making afresh, for 24 shapes, such as no members, an empty reference and names of 20 KB. The worst was 1.73 times, for plain members that share no byte with the reference. Sets of 262,144 names that differ only in the middle, in one bit of each block, or in the order of blocks took at most twice as long to load as numbered ones.
- Memory for the index, on nine references of 16 MiB. It took 9 to 18.4 times the reference, and 20.6 for one made to be hard for the sort, where the README says 8 to 20.

No index was built for a reference of over 4 GiB, which needs more memory than we had.

### For the owner to decide
The numbers go on from the list above.

6. **One shared name shuts out a whole batch.** Mine had `control`, and the batch had 100 new names and a `control` with the same bytes. The merge was refused, as NOTES.md's open question says. Nothing can be renamed or removed, so the only way on is to read and add the rest one by one. A batch with no names has the opposite risk: merging one of 100 twice gave 200 members, which can't be taken out.
7. **A change can hide the unchanged bytes after it from both `members_copying` calls.** Take 1 MB of random ACGT, and add it with position 500,000 changed. It's stored as copy 0..500000, copy 278226..278236 and copy 500010..1000000. So `members_copying_any_of(500001, 500005)` is empty, though the member has just the reference's bytes there. Rules 3 and 5 ask for that, and the README says that these calls aren't a search. But someone who uses them to find who has a variant would get a wrong list.
8. **Rule 15 says more than `load` does.** With the reference `abcdefgh-abcdefgh` and a limit of 0, a member `XYZ` that's stored as literals is refused as over the limit. So are one with two runs of literals in a row, and one that's copy 0..4 and copy 4..8. Each is damaged, and that shows without searching the reference. This isn't listed as a bug, since the ticket settles the question "as built", and the README's table gives this order. Should the rule be worded as the table is?
9. **In JavaScript, loading can take over twice as long as making afresh.** bench/load_time.stet, built with `--js`, failed its own check in three runs of three. Its 100 members that share no byte took 2.0 to 2.9 times as long, and at most 0.7 s. Adding a 1 MB genome took about 7 ms there, against 0.2 ms natively. The README doesn't say that its times are for native builds. The Wasm build passed that check.
