# Reviews

## 2027-01-08, at 482a8e5
**No bug found.**

### Tried
These ran in an optimized caller that added the package with `stet add`.
- About 800,000 calls agreed with a separate model in Python. They mixed adds, merges (from another reference, into itself, and refused), switches, copies, saves and loads across three collections. The inputs had empty and periodic references, sizes around 256 and 65,536, members that hold the saved mark, odd names (NUL, newline, BOM, both spellings of é), and ids and ranges out to the least and greatest Int.
- Among those, saved bytes with one or two changes and a mended checksum loaded exactly when the model found them valid. Good bytes loaded with a limit of their members' total length, and were refused with one less.
- Time, with random references of up to 128 MiB, and ones of 4 to 6 MB that are full of ties (zeros, a short period, a Fibonacci word). Also a million empty members, and 60,000 merges in a row. None was out of proportion. The slowest load took 1.6 times as long as making the collection, for 5,000 copies of a 32 MiB reference.
- A hand-written member of 200 GB loaded, merged into its own collection, and gave the right slice across position 2^32.
- Stopping a switch halfway with a memory limit, to read what's left. The compiler refuses that caller.

No reference of over 4 GiB was tried.

### For the owner to decide
The program keeps its rules in all of these, but each could hurt a user.
1. **A switch or a merge has no limit on the room that it takes.** 2,000 genomes of 1 MB took 8.7 MB. After a switch to the same reference in lower case they took 2 GB, with no warning. Merging such a batch into a collection with an empty reference did the same. They still read back, but a larger collection would run out of memory. Should those calls take a limit, as `load` does?
2. **`load` has no limit unless it's given one.** Take a reference of 999,999 zero bytes and a 1, and one member that's copy 0..500000 and the literal `X`, 100,000 times over. Those 3.5 MB describe 50 GB, and took 34 s to load, where the README's 200 GB took 12 s. A limit refused them in 6 ms. Should callers have to give one?
3. **The limit doesn't cover the index that `load` builds.** A 32 MiB reference with one empty member loaded under a limit of 0, in 3.7 s and 490 MB of memory. So a caller has to cap the length of the bytes too. Should the limit count the reference?
4. **A long run can hide a member from `members_copying`.** Take 1 MiB of random bytes as the reference, and add it with its second half erased to 0xFF. It's stored plainly, so it isn't listed for 0..100, though its whole first half is the reference's. Rules 3 to 5 ask for that. The README's example of 12,500 Ns depends on where the reference's N is: with it at 50,000, and the run at 20,000, the member stays divided, in 75 KB.
5. **A deliberate change to saved bytes isn't noticed.** With `RED` changed to `RAD` and the checksum mended, they load, and the member reads `the quick RAD fox jumps`.
