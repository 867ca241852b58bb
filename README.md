# variants
A collection of similar sequences of bytes, such as device dumps or gene variants. Each member is kept as copies from one reference plus literals, so thousands of them take little more room than one, and any slice can be read without unpacking the rest.

Add it to your project with `stet add PATH/TO/THIS/FOLDER local/variants`, and then:

```stet
import local/variants { Collection }

fn main() {
  var lines = Collection.new("the quick brown fox jumps over the lazy dog")
  id = lines.add("the quick RED fox jumps")  // Stored as copy 0..10, "RED" and copy 15..25.

  Console.print(lines.slice(id, 10, 17).utf8_lossy())  // RED fox
  Console.print("{lines.members_copying(4, 9)}")  // [0], since that member copies "quick".

  // This is refused if the collection would then take more than 1 MB.
  lines.switch_reference_within("a quick RED fox", limit: 1_000_000)
  Console.print(lines.read(id).utf8_lossy())  // the quick RED fox jumps

  lines.add_named("slow", "a slow RED fox")
  bytes = lines.save()  // Keep these in a file, as with io.save.

  // In a later run. The limit is on the members' total length.
  loaded = Collection.load(bytes, limit: 1_000_000)
  if loaded.id_of("slow") is some(slow) {
    Console.print(loaded.read(slow).utf8_lossy())  // a slow RED fox
  }
}
```

demo/main.stet is a longer example, which prints each member's pieces.

## Calls
Ids and positions count from 0, and a range includes its start but not its end. A bad id, position or range fails with a `Problem`.

| Call | What it does |
|-|-|
| `Collection.new(reference)` | Makes an empty collection. |
| `reference()` | Returns the current reference. |
| `add(sequence)` | Adds a member with no name, and returns its id. |
| `add_named(name, sequence)` | Adds a member under a name, and returns its id. |
| `merge(other)` | Adds all of another collection's members after yours, with their names, and returns the number that you had before. |
| `merge_within(other, limit)` | Does the same, unless your total size would then be over the limit. |
| `name(id)`, `id_of(name)` | Return a member's name, or a name's id, or none if there isn't one. |
| `save()` | Returns bytes that hold the whole collection, without its index. |
| `Collection.load(bytes)`, `Collection.load(bytes, limit)` | Return the collection that was saved as those bytes. |
| `read(id)`, `slice(id, start, end)`, `at(id, position)` | Read a whole member, a range of it, or one byte. |
| `count()`, `length(id)` | Count the members, or one member's bytes. |
| `members_copying(start, end)` | Lists the members that copy that whole range of the reference within one stretch. |
| `members_copying_any_of(start, end)` | Lists the members that copy at least one position of it. |
| `switch_reference(reference)` | Stores every member again, against another reference. |
| `switch_reference_within(reference, limit)` | Does the same, unless your total size would then be over the limit. |
| `pieces(id)`, `is_plain(id)` | Say how a member is stored. A plain member has no pieces. |
| `stored_size(id)`, `total_size()` | Count the bytes of data that a member or the collection holds, leaving out names. |
| `drop_index()` | Frees the search index. A later `add` or `switch_reference` builds one again. |

The two `members_copying` calls are about how members are stored, and aren't a search of their contents. A plain member copies nothing, and a stretch that the reference has twice is copied from the earlier place.

**A member that isn't listed needn't differ from the reference there.** One change can hide the unchanged bytes after it, since the longest match for the changed byte and those after it is somewhere else. Against the reference in the example above, `the quick brown dox jumps over the lazy dog` is copy 0..16, copy 40..42 and copy 18..43, because its `do` is found in `dog`. It differs only at position 16, but neither call lists it for 17..18, though both do for 18..43. In a genome of 1 MB, one change hides about ten bytes. So before you report a variant, read that part of the member with `slice`.

A name is any text that isn't empty, and names are compared byte for byte. `add_named` fails with a `NameProblem`, which is `:empty_name` or `:name_in_use(id)`, and then changes nothing.

After `first = mine.merge(other)`, the other's member `i` has the id `first + i` in yours. Your reference, ids and names stay, and the two collections remain independent. If both have the same name, `merge` fails with `:name_in_use(id)` and changes nothing. The id is that of your member with the first such name, in the other's order. If the references differ, each of the other's members is read and added in turn, which takes as long as adding does and leaves you with an index.

**Give a switch or a merge a limit, unless you know that the members are near the reference.** One that's unlike it is stored at full length, so a switch to the same reference in lower case turns 3.4 MB of genomes into 2 GB. The two `_within` calls fail with a `SizeProblem`, which is `:over_limit(limit)`, if `total_size` would be more than the limit afterwards, with the index freed. That's so even if the collection would shrink or stay as it is. A refused call changes nothing, not even whether you have an index, and one that isn't refused does just what the call with no limit does. If a merge also has a name in use, it's refused for the name.

`load` repairs nothing. It fails with the first `LoadProblem` here that applies:

| Refusal | When |
|-|-|
| `:not_a_collection` | The bytes don't begin with the whole mark. |
| `:unknown_version(version)` | The version isn't 1. |
| `:damaged` | They don't follow the layout below, the checksum is wrong, a copy isn't all in the reference, or a name is repeated. |
| `:over_limit(limit)` | The members' total length is more than your limit. |
| `:damaged` | A member isn't stored as `add` would store it. |

**Give a limit for bytes that someone else made.** Under 3 MB can describe a member of 200 GB. That loaded in 13 s and 22 MB of memory, but reading it whole or switching its reference would unpack it. A limit refused it in 5 ms. The checksum shows accidents, and not who made the bytes.

## Room and time
**Every time in this README, and every bound on one, is for optimized native code,** as `stet build` or `stet release` makes it, unless it says otherwise. None is promised for a JavaScript or Wasm build. In JavaScript, loading the 100 members below that share no byte took 2.5 to 2.9 times as long as making them afresh.

A piece is one copied stretch or one run of literals. It takes two numbers, of 1, 2, 4 or 8 bytes each, whichever holds the member's largest, and each literal takes a byte. A member is stored plainly if its length is less than that total. Either form also has 125 to 175 bytes of bookkeeping, which the sizes leave out. They leave out a name too, which is kept twice, so that it can be found.

**Beware of long runs of one byte,** such as a gap of Ns in a genome or an erased block in a dump. A literal is only ever a byte that the reference lacks, so if the reference has that byte only singly, each byte of the run is a piece of its own. Take 100,000 bytes of random ACGT with one N as the reference, and a member that's the same but for Ns at 20,000..32,500. If the reference's N is at 50,000, the member stays divided, in 75,012 bytes. If it's at 90,000, each piece's source takes four bytes instead of two, so the member is stored plainly, and copies nothing. The way round is to append a long run of that byte to the reference. With 1,000 Ns there, the member takes under 200 bytes in either case.

The first `add` builds a search index, in linear time, and so does each `switch_reference`. It's kept until `drop_index`, and is a little over four times the size of a reference of more than 64 KiB, up to 4 GiB. Building it briefly takes 8 to 21 times the size of the reference, and 11 to 15 times for a genome or random bytes. Reading never needs it. A slice takes a binary search of the member's pieces, and asking who copies a range scans all the members' pieces. Finding a name is one lookup in a hash table. Loading builds an index to check the members, if there are any, and then frees it. It unpacks one piece at a time.

bench/times.stet stores 2,000 genomes of 1 MB, with 100 changes each. Those 2 GB take 3.4 MB, or 7.7 MB with the index. In a release build on one core, adding them all or switching their reference took about 0.4 s, reading 100 bytes took under 0.1 µs, and asking who copies a range took 0.6 ms.

With their names, those genomes save as 3.5 MB. Saving took 1 ms, and loading took 0.25 s. These times are from bench/load_time.stet, built the same way. The slowest load that we found, of members with a million short pieces from a tiny reference, took 1.5 times as long as making the collection.

| Members | Making afresh | Loading |
|-|-:|-:|
| 500 of 1 MB, near the reference | 77 ms | 72 ms |
| 5 of 50,000 pieces | 115 ms | 103 ms |
| 200 plain ones of 100 KB | 54 ms | 55 ms |
| 100 of 1 MB that share no byte with the reference | 35 ms | 44 ms |
| 200,000 of 50 bytes | 28 ms | 32 ms |

If two collections' references have the same bytes, merging copies the members as they're stored, and builds no index. bench/merge_time.stet folds 2,000 of those genomes into 2,000 others, with both collections just loaded. These are the best of five tries, in a release build.

| How | Time |
|-|-:|
| Merging | 0.5 ms |
| Reading and adding them one by one | 350 ms |
| Merging, when the batch has another reference | 340 ms |

A call with a limit measures the members one at a time, keeps none of them, and stops as soon as they're over. So a refusal only needs memory for building one index and working on one member. A call that goes ahead then divides each member again, and takes about twice as long as it would with no limit. A merge with the same reference just adds up the stored sizes, and still unpacks nothing and builds no index. In bench/limits.stet, with a limit of 20 MB, refusing both a switch of 2,000 such genomes to lower case and their merge into an empty reference took 55 ms, and switching them to a near reference took 0.8 s.

## The saved bytes
Every number is unsigned and big-endian. *Sized bytes* are their count, in 8 bytes, and then the bytes themselves.

| Bytes | What they hold |
|-|-|
| 8 | The mark: the byte 0x89, and then `VARIANT` in ASCII |
| 4 | The format version, which is 1 |
| sized | The reference |
| 8 | The number of members |
| | Each member, in order of id |
| 4 | The CRC-32 of all the bytes before it, as gzip and PNG compute it |

A member is:

| Bytes | What they hold |
|-|-|
| sized | Its name in UTF-8, or no bytes if it has none |
| 1 | Its form: 0 for plain, or 1 for divided |
| | *If it's plain:* |
| sized | Its items |
| | *If it's divided:* |
| 8 | The number of pieces |
| table | Where each piece ends in the member. The first starts at 0, and each other where the one before it ends. |
| table | Each piece's source. For a copy, that's its start in the reference. For a run of literals, it's the reference's length plus the number of literals in the member's earlier pieces. |
| sized | All its literals, in order |

A *table* is one byte that gives a width, and then a number of that many bytes for each piece. The width is the least of 1, 2, 4 and 8 that holds all the table's numbers, so it's 1 if there are none. No piece is empty, and no member is longer than 2^48, the most that a list can hold.

So the bytes are the reference and 32 more, plus each member's stored size, its name, and 17 more if it's plain or 27 if it's divided.

## What's proved
These hold for any reference and any members, in a new collection or a loaded one, whatever is added or merged later and however often the reference is switched. The claims are in variants.stet. They use the definitions in internal/rules.stet and internal/layout.stet, which call none of the package's code.
- A whole member, a slice or a position reads back exactly as it was added.
- A call that takes an id, a position or a range is refused exactly when one of them is bad. The `Problem` says which, and gives the bad value, with the true length for a position or a range. If the id is bad too, it names the id.
- Unless a member is plain, its `pieces` spell it out, literals included.
- Each copied stretch is the longest match at that point, and the earliest on a tie. A literal is a byte that the reference has nowhere, and literals in a row make one piece. The suffix sort and the search are proved too, for references of any size.
- A member is stored plainly exactly when it's shorter than its pieces would be, counted as "Room and time" says. Its `stored_size` is the lesser of the two, so it's never more than its length.
- The two `members_copying` calls list exactly the members with a copied stretch that covers the range, or for `members_copying_any_of`, overlaps it. They come in order and once each. A plain member is never listed, whatever it holds, and nobody is listed for an empty range.
- `total_size` is the reference, plus each member's stored size, plus the index if there is one. The index counts as one number for each position of the reference, and at most a fifteenth more.
- A name leads to the one member that was added under it, and `name` gives it back. `add_named` is refused exactly when the name is empty or in use. It then says which, gives the id that has the name, and changes nothing.
- After a merge, each of the other's members reads back exactly at its new id, and has its name, whatever the other's reference. Your own members read as before and keep their ids and names, and your reference stays. Merging a collection with no members changes nothing.
- A merge is refused exactly when a member of yours and one of the other's have the same name. It then changes nothing, and gives your member's id for the first such name in the other's order.
- If the references are the same, a merge builds no index, and leaves your index as it was. Its speed is only tested.
- A switch or a merge with a limit never leaves you over it, and is refused for it exactly when you would have been. It then gives your limit and changes nothing, not even the index. Otherwise it leaves the same reference, members and names as the call with no limit. A shared name is refused first, as `merge` refuses it, and with the same reference no index is built.
- `save` returns the bytes that the layout above gives for the reference, the sequences and the names, so nothing else affects them. They're no longer than the reference, the members' stored sizes and their names, plus 32 bytes for each member and 64 for the whole. Saving builds no index.
- Whatever is saved loads again with the same reference, ids, names and contents, and so the same pieces, and with no index. The one exception is a collection that's over your limit, which is refused as that.
- Any bytes that load give a collection that's within your limit and saves as those very bytes.
- Saved bytes that are cut short, have anything appended or have any one byte changed are refused, and never as over the limit.
- `load` refuses bytes as `:not_a_collection` exactly when they lack the mark, and as `:unknown_version` exactly when they have the mark and another version, which it gives. `:over_limit` gives your limit, and comes before any index is built.
- `add`, `add_named`, `merge`, `switch_reference`, the two `_within` calls, `save`, `load`, `id_of` and each call that takes an id or a range finish without a panic, unless memory or the stack runs out, as the next section says.

## Where the proofs stop
They assume nothing about this package's own functions. They rely on the claims of Stet's libraries, such as that changing one byte changes a CRC-32.
- Any call can run out of memory. A switch holds the new index and one unpacked member as it works, and each member that's unlike the new reference becomes plain. So with no limit, a switch to an unrelated reference needs room for all the members at full length. The same goes for the members that are merged from another reference.
- The limit on a switch or a merge counts what `total_size` does, so it leaves out names and bookkeeping, and the index too. A member is unpacked whole to be measured, however low the limit is. A switch with a limit holds your old index while it builds the new one.
- `load`'s limit is only on the members' total length. It doesn't bound the reference, the index that's built from it, the names or the number of empty members. Those grow with the length of the bytes, so cap that too if someone else made them.
- A change to several bytes isn't proved to be refused. If the checksum still fits and the rules are kept, the bytes load as a different collection.
- The sort that builds the index, for an add, a merge, a switch or a load, calls itself, and isn't proved to fit on the stack. Each level has at most half the text of the one above, so there are under 50. A switch or a merge builds the index before it changes or adds any member.
- The sizes are counts of the data in the lists, and not measurements of memory. They leave out bookkeeping and spare capacity.
- `total_size` adds up its parts with a check for overflow at run time. Other checks stay in the built code too, and `stet add` counts them, but the proofs show that they never fail in the calls that are listed as finishing without a panic.

## What's only tested
- A slice or a position is read without unpacking the rest. test/full_size.stet checks that it takes under a tenth of the time that a whole member does, whether that's divided or plain, and under a hundredth for a member of 50,000 pieces.
- Members really share the reference, and a switch unpacks one at a time. A test adds, switches and reads 50 MB of members under a memory limit of 2 MB.
- A later `add` uses the index that's there. test/lookups.stet checks that 200 of them take less time than the first.
- Saving and loading unpack no whole member. A test refuses, loads and saves one of 100 MB under a memory limit of 2 MB.
- A false count reserves no room. A test gives each count in the layout five false values, under a memory limit of 1 MB.
- In an optimized native build, loading takes at most twice as long as making the collection afresh. bench/load_time.stet checks that for each row of the table of times.
- In that build, merging 2,000 genomes with the same reference takes under a tenth of the time of reading and adding them. bench/merge_time.stet checks that.
- Merged members don't keep the other's reference in memory, and a merge from another reference unpacks one member at a time. Each has a test under a memory limit of 2 MB.
- A switch or a merge is refused before the room is taken. Tests refuse 50 MB of members under a memory limit of 2 MB, and a merge of 20,000 tiny ones under 1 MB. bench/limits.stet refuses 2 GB under 100 MB.
- A switch or a merge that's within its limit leaves an index just when it would with no limit.
- A merge leaves the other collection unchanged, and later changes to one don't reach the other. Stet's ownership rules ensure that, so it has tests and no claim.
- Finding a name doesn't scan the members. test/lookups.stet times it among 100,000.
- Which refusal is given for bytes that have the right checksum, and break a rule, when there's a limit.
- The wording of each refusal's message.
- The exact length of the saved bytes, within the bound above.
- The index's exact size, within the bounds above.

The tests also compare the package with a slow, obvious model, which shares nothing with the proofs' definitions. They do that on short words, on generated sequences, additions, merges and switches, and on references of up to 70,000 bytes, on both sides of where positions take two bytes and four. The model also writes the saved bytes, from the layout above. test/full_size.stet checks some members' pieces against a 1 MB reference, by searching it directly.

test/full_size.stet checks its bounds on time in unoptimized native code, and no test times a JavaScript or Wasm build. The times in "Room and time" are only measured, and so are the bookkeeping, the linear time to build the index and the memory that building it takes. No test has a reference of over 4 GiB. The wider sort that one would get is proved, and is tested on short texts.
