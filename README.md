# variants
This package keeps thousands of similar sequences of bytes, such as device dumps or gene variants, in little more room than one of them takes. You give it a *reference*, and each sequence that you add becomes a *member* of the collection. You can read any part of a member without unpacking the rest.

A member is *divided* into *pieces*. Each piece is a stretch that's copied from the reference, or a run of *literals*, which are bytes that the reference doesn't have. If its pieces would take more room than its own bytes, the member is stored *plainly* instead.

## An example
Add the package to your project with `stet add PATH/TO/THIS/FOLDER local/variants`. This program stores two sequences, reads part of one, and then saves the collection and loads it again.

```stet
import local/variants { Collection }

fn main() {
  var lines = Collection.new("the quick brown fox jumps over the lazy dog")
  id = lines.add("the quick RED fox jumps")  // Stored as copy 0..10, "RED" and copy 15..25.
  lines.add_named("lazy", "the lazy fox")

  Console.print(lines.slice(id, 10, 17).utf8_lossy())
  Console.print("{lines.length(id)} bytes are stored in {lines.stored_size(id)}")

  bytes = lines.save()  // You can keep these in a file, as with io.save.
  loaded = Collection.load(bytes, limit: 1_000_000)
  if loaded.id_of("lazy") is some(lazy) { Console.print(loaded.read(lazy).utf8_lossy()) }
}
```

It prints:

```text
RED fox
23 bytes are stored in 9
the lazy fox
```

A collection can also say which members copy a range of the reference, switch to another reference, and merge another collection into itself. demo/main.stet shows the first two, and [Calls](#calls) lists everything.

## What's proved
These hold for any reference and any members, whatever you've added, merged, switched or loaded before.

**Reading and storing**
- A whole member, a slice or a position reads back exactly as it was added.
- A call that takes an id, a position or a range is refused exactly when one of them is bad. The refusal gives the bad value, with the true length for a position or a range. If the id is bad too, it gives the id.
- Unless a member is plain, its pieces spell it out. Each copied stretch is the longest match at that point, and the earliest on a tie. Only bytes that the reference has nowhere are literals, and literals in a row make one piece.
- A member is plain exactly when it's shorter than its pieces would be, and its stored size is the lesser of the two.
- The total size is the reference, plus each member's stored size, plus the search index if there is one. The index counts as one number for each position of the reference, and at most a fifteenth more.
- Asking who copies a range lists exactly the members with a stretch that covers it, or that overlaps it if you ask about any of it. They come in order and once each. A plain member is never listed, and nobody is listed for an empty range.
- A name leads to the one member that was added under it, and that member gives it back. A new name is refused exactly when it's empty or in use. The refusal says which, and gives the id of any member that has it.

**Switching and merging**
- After a switch, every member reads as before, and keeps its id and its name.
- After a merge, so do your own members, and your reference stays. The other's members follow yours in order, with their names, and read back exactly, whatever its reference. Merging a collection with no members changes nothing.
- A merge with no limit is refused exactly when a member of yours and one of the other's have the same name. The refusal gives your member's id for the first such name in the other's order. With a limit, this refusal comes first.
- If the references have the same bytes, a merge builds no index, and leaves yours as it was.
- A switch or a merge is refused for its limit exactly when your total size afterwards, without the index, would be over it. The refusal gives your limit. Within the limit, you get the same reference, members and names as with none.
- A refused add, merge or switch changes nothing, not even whether you have an index.

**Saving and loading**
- Saving gives [the layout below](#the-saved-bytes) for the reference, the sequences and the names, so nothing else affects the bytes, and it builds no index. The bytes are no longer than the reference, the members' stored sizes and their names, plus 32 for each member and 64 for the whole.
- Whatever you save loads again with the same reference, ids, names, contents and pieces, and with no index. The one exception is a collection that's over your limit, which is refused as that.
- Any bytes that load give a collection that's within your limit and saves as those very bytes.
- Saved bytes that are cut short, have anything appended or have any one byte changed are refused, and never as over the limit.
- The first two of [loading's refusals](#refusals) are given exactly when their table says. A refusal for the limit gives your limit, and comes before any index is built.

Adding, merging, switching, saving, loading, finding a name and each call that takes an id or a range are proved to finish without a panic, unless memory or the stack runs out.

### Where the proofs stop
The claims are in variants.stet, and use the definitions in internal/rules.stet and internal/layout.stet, which call none of the package's code. The proofs assume nothing about this package's own functions, including its sort and its search. They do rely on the claims of Stet's libraries, such as that changing one byte changes a CRC-32.
- Any call can run out of memory. The [warnings](#warnings) say what the limits don't cover.
- The sizes count the data in the lists, and don't measure memory. They leave out names, bookkeeping and spare capacity.
- A change to several saved bytes isn't proved to be refused. If the checksum still fits and the rules are kept, the bytes load as a different collection. So the checksum shows accidents, and not who made the bytes.
- The sort that builds the index calls itself, and isn't proved to fit on the stack. Each level has at most half the text of the one above, so there are under 50. A switch or a merge builds the index before it changes or adds any member.
- `total_size` checks for overflow at run time. Other checks stay in the built code too, and `stet add` counts them, but they never fail in the calls that are proved not to panic.

## What's only tested
Tests with a limit on memory check these:
- Members really share the reference, and a switch or a merge unpacks one at a time. 50 MB of members are added, switched, merged and read in 2 MB, and merged members don't keep the other's reference in memory.
- Saving and loading unpack no whole member. One of 100 MB is refused, loaded and saved in 2 MB.
- A false count in saved bytes reserves no room.
- A switch or a merge is refused before the room is taken. Tests refuse 2 GB of members in 100 MB, 50 MB in 2 MB, and a merge of 20,000 tiny ones in 1 MB.

Scripts time these in native code, which is optimized only for the last two:
- Reading a slice or a position takes under a tenth of the time that reading its 1 MB member does, whether that's divided or plain, and under a hundredth for a member of 50,000 pieces.
- Adding reuses the index, so 200 later adds take less time than the first.
- Finding a name among 100,000 doesn't scan them.
- Loading takes at most twice as long as making the collection afresh, for each row of its table in [Time](#time).
- Merging 2,000 genomes with the same reference takes under a tenth of the time of reading and adding them.

Ordinary tests check these:
- A merge leaves the other collection unchanged, and later changes to one don't reach the other. Stet's ownership rules ensure that too.
- A switch or a merge that's within its limit leaves an index just when it would with no limit.
- Bytes that have the right checksum, but break a rule, get the refusal that the table gives when there's a limit.
- Each refusal's wording, the exact length of the saved bytes and the index's exact size are right.

The tests also compare the package with a slow, obvious model, which shares nothing with the proofs' definitions. They use short words, generated adds, merges, switches and saves, and references of up to 70,000 bytes. Some members' pieces are also checked by searching a 1 MB reference directly. No test has a reference of over 4 GiB, though the wider sort that one would get is proved, and is tested on short texts.

## Calls
Ids and positions count from 0, and a range includes its start but not its end. A name can be any text that isn't empty, and names are compared byte for byte.

| Call | What it does |
|-|-|
| `Collection.new(reference)` | Makes an empty collection. |
| `reference()` | Returns the current reference. |
| `add(sequence)` | Adds a member with no name, and returns its id. |
| `add_named(name, sequence)` | Adds a member under a name, and returns its id. |
| `merge(other)` | Adds all of another collection's members after yours, with their names, and returns the number that you had before. |
| `merge_within(other, limit)` | Does the same, unless your total size would then be over the limit. |
| `name(id)`, `id_of(name)` | Return a member's name, or a name's id, or none if there isn't one. |
| `save()` | Returns bytes that hold the whole collection, without its index. |
| `Collection.load(bytes)`, `Collection.load(bytes, limit)` | Return the collection that was saved as those bytes. |
| `read(id)`, `slice(id, start, end)`, `at(id, position)` | Read a whole member, a range of it, or one byte. |
| `count()`, `length(id)` | Count the members, or one member's bytes. |
| `members_copying(start, end)` | Lists the members that copy that whole range of the reference within one stretch. |
| `members_copying_any_of(start, end)` | Lists the members that copy at least one position of it. |
| `switch_reference(reference)` | Stores every member again, against another reference. |
| `switch_reference_within(reference, limit)` | Does the same, unless your total size would then be over the limit. |
| `pieces(id)`, `is_plain(id)` | Say how a member is stored. A plain member has no pieces. |
| `stored_size(id)`, `total_size()` | Count the bytes of data that a member or the collection holds, leaving out names. |
| `drop_index()` | Frees the search index. A later `add` or `switch_reference` builds one again. |

After `first = mine.merge(other)`, the other's member `i` has the id `first + i` in yours.

### Refusals
A bad id, position or range fails with a `Problem`. `add_named` and the two merges can fail with a `NameProblem`, which is `:empty_name` or `:name_in_use(id)`. The two `_within` calls can fail with a `SizeProblem`, which is `:over_limit(limit)`.

`load` repairs nothing. It fails with the first `LoadProblem` here that applies:

| Refusal | When |
|-|-|
| `:not_a_collection` | The bytes don't begin with the whole mark. |
| `:unknown_version(version)` | The version isn't 1. |
| `:damaged` | They don't follow the layout below, the checksum is wrong, a copy isn't all in the reference, or a name is repeated. |
| `:over_limit(limit)` | The members' total length is more than your limit. |
| `:damaged` | A member isn't stored as `add` would store it. |

## Warnings
**Give a switch or a merge a limit, unless you know that the members are near the reference.** A member that's unlike it is stored at full length, so a switch to the same reference in lower case turns 3.4 MB of genomes into 2 GB. The limit applies even if the collection would shrink or stay as it is. It doesn't cover names, bookkeeping or the index. A member that has to be divided again is unpacked whole to be measured, however low the limit is, and a switch with a limit holds your old index while it builds the new one.

**Give `load` a limit for bytes that someone else made.** Under 3 MB can describe a member of 200 GB. That loaded in 13 s and 22 MB of memory, but reading it whole or switching its reference would unpack it. A limit refused it in 5 ms. The limit doesn't cover the reference, the index that's built from it, the names or the number of empty members. Those grow with the length of the bytes, so cap that too.

**A member that isn't listed as copying a range needn't differ from the reference there.** The two `members_copying` calls say how members are stored, and don't search their contents. So they miss a plain member, and one that copies the same bytes from an earlier place. One change can also hide the unchanged bytes after it. Against the example's reference, `the quick brown dox jumps over the lazy dog` is copy 0..16, copy 40..42 and copy 18..43, because its `do` is found in `dog`. It differs only at position 16, but neither call lists it for 17..18, though both do for 18..43. In a genome of 1 MB, one change hides about ten bytes. So before you report a variant, read that part of the member with `slice`.

**Beware of long runs of one byte,** such as a gap of Ns in a genome or an erased block in a dump. If the reference has that byte only singly, each byte of the run is a piece of its own. Take 100,000 bytes of random ACGT with one N as the reference, and a member that's the same but for Ns at 20,000..32,500. If the reference's N is at 50,000, the member stays divided, in 75,012 bytes. If it's at 90,000, each piece's source takes four bytes instead of two, so the member is stored plainly. The way round is to append a long run of that byte to the reference. With 1,000 Ns there, the member takes under 200 bytes in either case.

## Room
A piece takes two numbers, of 1, 2, 4 or 8 bytes each, whichever holds the member's largest, and each literal takes a byte. So 2,000 genomes of 1 MB, with 100 changes each, take 3.4 MB, or 7.7 MB with the index. Beyond that, we measured 125 to 175 bytes of bookkeeping for each member, and a name is kept twice so that it can be found.

Dividing a sequence needs a search index of the reference, and reading never does. The first add builds one, as does each switch, and a merge from another reference if you have none. It's kept until `drop_index`. Loading builds one to check the members, if there are any, and then frees it. For a reference of more than 64 KiB, up to 4 GiB, the index is a little over four times its size. As we measured it, building one takes linear time, and briefly takes 8 to 21 times the size of the reference, or 11 to 15 times for a genome or random bytes.

## Time
These times are only measured, by the programs in bench/. **Every measured time in this README is for optimized native code on one core,** as `stet build` or `stet release` makes it, unless it says otherwise. No time or bound is promised or tested for a JavaScript or Wasm build.

| Job, on those 2,000 genomes | Time |
|-|-:|
| Adding them all, or switching their reference | 0.4 s |
| Reading 100 bytes, by a binary search of the member's pieces | under 0.1 µs |
| Asking who copies a range, which scans all the members' pieces | 0.6 ms |
| Saving them with their names, as 3.5 MB | 1 ms |
| Loading them | 0.25 s |
| Merging 2,000 more with the same reference, which copies them as they're stored | 0.5 ms |
| Merging those from another reference | 0.34 s |
| Reading and adding those one by one | 0.35 s |
| Switching within a limit of 20 MB | 0.8 s |
| Refusing both a switch and a merge that would take 2 GB, with that limit | 55 ms |

A switch or a merge with a limit first measures the members one at a time, and stops as soon as they're over. If they fit, it divides them again, so it takes about twice as long as with no limit. A merge with the same reference only has to add up the stored sizes.

Loading checks how each member is stored, so it takes about as long as making the collection:

| Members | Making afresh | Loading |
|-|-:|-:|
| 500 of 1 MB, near the reference | 77 ms | 72 ms |
| 5 of 50,000 pieces | 115 ms | 103 ms |
| 200 plain ones of 100 KB | 54 ms | 55 ms |
| 100 of 1 MB that share no byte with the reference | 35 ms | 44 ms |
| 200,000 of 50 bytes | 28 ms | 32 ms |

The slowest load that we found took 1.73 times as long as making the collection, for plain members that share no byte with the reference. In JavaScript, the table's 100 such members took 2.5 to 2.9 times as long.

## The saved bytes
Every number is unsigned and big-endian. *Sized bytes* are their count, in 8 bytes, and then the bytes themselves.

| Bytes | What they hold |
|-|-|
| 8 | The mark: the byte 0x89, and then `VARIANT` in ASCII |
| 4 | The format version, which is 1 |
| sized | The reference |
| 8 | The number of members |
| | Each member, in order of id |
| 4 | The CRC-32 of all the bytes before it, as gzip and PNG compute it |

A member is:

| Bytes | What they hold |
|-|-|
| sized | Its name in UTF-8, or no bytes if it has none |
| 1 | Its form: 0 for plain, or 1 for divided |
| | *If it's plain:* |
| sized | Its items |
| | *If it's divided:* |
| 8 | The number of pieces |
| table | Where each piece ends in the member. The first starts at 0, and each other where the one before it ends. |
| table | Each piece's source. For a copy, that's its start in the reference. For a run of literals, it's the reference's length plus the number of literals in the member's earlier pieces. |
| sized | All its literals, in order |

A *table* is one byte that gives a width, and then a number of that many bytes for each piece. The width is the least of 1, 2, 4 and 8 that holds all the table's numbers, so it's 1 if there are none. No piece is empty, and no member is longer than 2^48, the most that a list can hold.

So the bytes are the reference and 32 more, plus each member's stored size, its name, and 17 more if it's plain or 27 if it's divided.
