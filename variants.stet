// A collection of similar sequences of bytes, each kept as copies from one reference plus literals,
// with direct access to any position of any member.
//
// Positions count from 0, and a range runs from its start up to, but not including, its end.

pub module

part internal/proofs/loading, internal/proofs/totals

import ./internal/division
import ./internal/index { Index, Reference }
import ./internal/layout { saved_bytes }
import ./internal/member { Member }
import ./internal/names { Names }
import ./internal/room { room_after }
import ./internal/rules {
  fits, greedy_pieces, is_first_shared, is_index_size, items_of, size_if_divided, size_if_stored,
  total_if_stored,
}
import ./internal/saved { Contents }

// A part of a member: either :copied(stretch), or :literals(bytes) that the reference has nowhere.
pub type Piece = division.Piece

// A range of the reference, with a start and an end.
pub type Stretch = division.Stretch

pub type Problem = no_member(Int) | bad_position(BadPosition) | bad_range(BadRange)

// The length is that of the member or the reference that was asked about.
pub data BadPosition { position: Int, length: Size }
pub data BadRange { start: Int, end: Int, length: Size }

Problem is Shown {
  fn text(self) -> Text {
    match self {
      :no_member(id) => "no member has the id {id}"
      :bad_position(bad) => "position {bad.position} isn't in 0..{bad.length}"
      :bad_range(bad) => "{bad.start}..{bad.end} isn't a range within 0..{bad.length}"
    }
  }
}

// Why a name was refused. One that's in use comes with the id of the member that has it.
pub type NameProblem = empty_name | name_in_use(Size)

NameProblem is Shown {
  fn text(self) -> Text {
    match self {
      :empty_name => "a name can't be empty"
      :name_in_use(id) => "member {id} already has that name"
    }
  }
}

// Why a switch or a merge was refused for its size. It comes with the limit that was given.
pub type SizeProblem = over_limit(Int)

SizeProblem is Shown {
  fn text(self) -> Text {
    match self {
      :over_limit(limit) => "the collection's total size would be over the limit of {limit}"
    }
  }
}

// Why bytes weren't loaded. It's :not_a_collection, :unknown_version(version), :damaged or
// :over_limit(limit).
pub type LoadProblem = saved.LoadProblem

pub type Collection {
  reference: Reference,
  members: List<Member> = [],
  names: Names = Names.new(),
  index: Index? = none,  // Only adding needs it, and it's several times the size of the reference.
}
  // Each member is stored as the rules say, and a switch leaves nothing on the old reference.
  claim every member in @members { member.is_against(@reference) }
  claim if @index is some(index) { index.reference == @reference }
  claim @names.by_id.size == @members.size

  // No member takes more room than it would if it were stored plainly.
  claim every member in @members { member.stored_size() <= member.sequence().size }

// The sequences that were added, by id. The claims below say that every read agrees with these.
pub spec fn Collection.added(self) -> [[u8]] { @members.map(member => member.sequence()) }

// The name that each member was added under, if any, by id.
pub spec fn Collection.given_names(self) -> [Text?] { @names.by_id }

// The bytes that the README's layout gives for the collection.
pub spec fn Collection.bytes(self) -> [u8] { saved_bytes(@reference, @added(), @given_names()) }

// Whether the members' total length is at most `load`'s limit, if there is one.
pub spec fn Collection.is_total_length_within(self, limit: Int?) -> Bool {
  if limit is some(most) { @added().sum(sequence => sequence.size) <= most }
}

// An older name for that, which is kept because callers' claims may use it.
pub spec fn Collection.is_within(self, limit: Int?) -> Bool { @is_total_length_within(limit) }

// The bytes of data that the reference and the members hold, which is what the limit on a switch or
// a merge counts.
pub spec fn Collection.size_without_index(self) -> Int {
  @reference.size + @members.sum(member => member.stored_size())
}

// Makes an empty collection, with its own copy of the reference.
pub fn Collection.new(reference: [u8]) -> Collection {
  claim result.reference == reference and result.added().size == 0

  Collection { reference: Frozen.of(copy reference) }
}

pub fn Collection.reference(self) -> [u8] {
  claim result == @reference

  @reference
}

// The number of members. Their ids are 0..count().
pub fn Collection.count(self) -> Size {
  claim result == @added().size

  @members.size
}

// Adds a member with no name, and returns its id. If there's no search index yet, this builds one.
pub fn Collection.add(edit self, sequence: [u8]) -> ignorable Size {
  claim @added() == (old self).added() + [sequence] and result == (old self).count()
  claim @given_names() == (old self).given_names() + [none]
  claim @reference == old @reference
  claim never panics except ["deep recursion"]
  claim terminates

  @push(none, sequence)
}

// Adds a member under a name, which can be any text that isn't empty or in use, and returns its id.
pub fn Collection.add_named(edit self, name: Str, sequence: [u8]) -> ignorable Size
    fails NameProblem {
  claim fails == (name.is_empty() or (old self).given_names().has(name))
  claim if succeeds {
    @added() == (old self).added() + [sequence]
      and @given_names() == (old self).given_names() + [some(name)]
      and result == (old self).count()
  }

  claim if fails problem {
    match problem {
      :empty_name => name.is_empty()
      :name_in_use(id) => id < @count() and @given_names()[id] == name
    }
  }

  claim if fails { identical(self, old self) }
  claim @reference == old @reference
  claim never panics except ["deep recursion"]
  claim terminates

  if name.is_empty() { fail :empty_name }
  if @id_of(name) is some(id) { fail :name_in_use(id) }
  @push(name, sequence)
}

fn Collection.push(edit self, name: Str?, sequence: [u8]) -> Size {
  proved require if name is some(text) { not text.is_empty() and @id_of(text) is none }

  index = @index.take() else Index.new(@reference)
  @members.push(Member.new(index, sequence))
  @names.push(name)
  @index = index
  @members.size - 1
}

// Adds the other collection's members after these, with their names, and returns the number that
// there were before. If the two collections share a name, nothing is added. Members are copied as
// they're stored, unless the references differ, when each is unpacked in turn and added.
pub fn Collection.merge(edit self, other: Collection) -> ignorable Size fails NameProblem {
  claim fails
    == any name in other.given_names() { name is not none and (old self).given_names().has(name) }

  claim if succeeds {
    @added() == (old self).added() + other.added()
      and @given_names() == (old self).given_names() + other.given_names()
      and result == (old self).count()
  }

  // Nothing that could be read from either collection is lost, or found at the wrong id.
  claim every id in 0..(old self).count() { @read(id) == (old self).read(id) }
  claim if succeeds {
    every id in 0..other.count() { @read(result + id) == other.read(id) }
  }

  claim if fails problem {
    problem is :name_in_use(id) and is_first_shared(@given_names(), other.given_names(), id)
  }

  claim if fails or other.count() == 0 { identical(self, old self) }
  claim @reference == old @reference
  claim if other.reference == @reference {
    identical(@index, old @index) and Index.new never called and Member.slice never called
  }

  claim never panics except ["deep recursion"]
  claim terminates

  if @names.first_shared(other.names) is some(id) { fail :name_in_use(id) }

  first_id = @count()
  has_same_reference = other.reference == @reference
  for id, member in other.members {
    // So far, the other's first members have been added, each with its name.
    invariant @added() == (old self).added() + other.added()[..id]
    invariant @given_names() == (old self).given_names() + other.given_names()[..id]

    name = other.names.by_id[id]
    if has_same_reference {
      @members.push(member.copy_sharing(@reference))
      @names.push(name)
    } else {
      _ = @push(name, member.slice(0, member.length()))
    }
  }

  first_id
}

// Merges, unless the total size without an index would then be over the limit. A name in use is
// refused first. Members from another reference are unpacked twice, since all are measured first.
pub fn Collection.merge_within(edit self, other: Collection, limit: Int) -> ignorable Size
    fails NameProblem | SizeProblem {
  spec shares_name = any name in other.given_names() {
    name is not none and (old self).given_names().has(name)
  }

  claim fails
    == (shares_name or total_if_stored(old @reference, (old self).added() + other.added()) > limit)
  claim if fails problem {
    match problem {
      NameProblem(found) =>
        found is :name_in_use(id) and is_first_shared(@given_names(), other.given_names(), id)
      SizeProblem(found) => found == :over_limit(limit) and not shares_name
    }
  }

  claim if succeeds {
    @added() == (old self).added() + other.added()
      and @given_names() == (old self).given_names() + other.given_names()
      and result == (old self).count()
  }

  // I'm never left over my limit, or with part of a merge.
  claim if succeeds { @size_without_index() <= limit }
  claim if fails or other.count() == 0 { identical(self, old self) }

  claim @reference == old @reference
  claim if other.reference == @reference {
    identical(@index, old @index) and Index.new never called and Member.slice never called
  }

  claim never panics except ["deep recursion"]
  claim terminates

  if @names.first_shared(other.names) is some(id) { fail NameProblem.name_in_use(id) }
  if not @prepare_merge(other, limit) { fail SizeProblem.over_limit(limit) }
  @merge(other)
}

// Returns whether a merge would be within the limit. If so, any index that was built to measure the
// other's members is kept for adding them. If not, nothing changes.
fn Collection.prepare_merge(edit self, other: Collection, limit: Int) -> Bool {
  claim result == (total_if_stored(old @reference, (old self).added() + other.added()) <= limit)

  proof size_is_total(self)
  proof size_is_total(other)
  proof totals_add_up(@reference, @added(), other.members)
  left = room_after(@members, :stored_size, limit) else return false
  room = left - @reference.size

  // `merge` builds no index in these two cases, so this mustn't leave one. With the same reference
  // it copies the members as they're stored, and with no members it changes nothing.
  if other.reference == @reference or other.members.is_empty() {
    return room_after(other.members, :stored_size, room) is not none
  }

  had_index = @index is not none
  index = @index.take() else Index.new(@reference)
  has_room = room_after(other.members, :size_against(index), room) is not none
  if had_index or has_room { @index = index }
  has_room
}

// Stores every member again, as if it had been added against the new reference. Ids and names
// don't change, and only one member is unpacked at a time.
pub fn Collection.switch_reference(edit self, reference: [u8]) {
  claim @added() == (old self).added() and @reference == reference
  claim @given_names() == (old self).given_names()
  claim never panics except ["deep recursion"]
  claim terminates

  @drop_index()  // Otherwise there would be two at once.
  @switch_to(Index.new(Frozen.of(copy reference)))
}

// Switches, unless the total size without an index would then be over the limit. The members are
// all measured before any is changed, so this takes about twice as long as a switch with no limit.
pub fn Collection.switch_reference_within(edit self, reference: [u8], limit: Int)
    fails SizeProblem {
  claim fails == (total_if_stored(reference, (old self).added()) > limit)
  claim if fails problem { problem == :over_limit(limit) }
  claim if succeeds { @reference == reference }
  claim @added() == (old self).added() and @given_names() == (old self).given_names()

  // I'm never left over my limit, or with part of a switch.
  claim if succeeds { @size_without_index() <= limit }
  claim if fails { identical(self, old self) }

  claim never panics except ["deep recursion"]
  claim terminates

  if limit < reference.size { fail :over_limit(limit) }

  // Any index that's here stays until the switch is sure, since a refusal has to leave it.
  index = Index.new(Frozen.of(copy reference))
  if room_after(@members, :size_against(index), limit - reference.size) is none {
    fail :over_limit(limit)
  }

  @switch_to(index)
}

// This can't panic, even for want of stack, so it doesn't leave only some members switched.
fn Collection.switch_to(edit self, take index: Index) {
  for edit member in @members { member = Member.new(index, member.slice(0, member.length())) }
  @reference = index.reference
  @index = index
}

// Frees the search index, for when there's nothing more to add. Adding or switching builds another.
pub fn Collection.drop_index(edit self) {
  claim @added() == (old self).added() and @reference == old @reference and @index is none
  claim @given_names() == (old self).given_names()

  @index = none
}

// Returns bytes that hold the reference, the members and their names, but no index. They're the
// same whenever those are, and making them unpacks no member.
pub fn Collection.save(self) -> List<u8> {
  claim result == @bytes()
  claim result.size
    <= @reference.size
      + 64
      + range_list(0, @count())
        .sum(id => @members[id].stored_size() + (@given_names()[id]?.size else 0) + 32)
  claim Index.new never called and Member.slice never called
  claim never panics
  claim terminates

  saved.write(@reference, @members, @names)
}

// Returns the collection that saves as these bytes, with no index, or refuses them if none does.
// A few bytes can describe enormous members, so the limit, if any, is on their total length.
pub fn Collection.load(bytes: [u8], limit: Int? = none) -> Collection fails LoadProblem {
  claim if succeeds {
    result.bytes() == bytes and result.is_total_length_within(limit) and result.index is none
  }

  // Whatever was saved loads as the same collection, unless it's over the limit.
  claim every other: Collection {
    if bytes == other.bytes() {
      if other.is_total_length_within(limit) {
        succeeds
          and result.reference == other.reference
          and result.added() == other.added()
          and result.given_names() == other.given_names()
      } else {
        fails :over_limit(_)
      }
    }
  }

  // Saved bytes that were cut short, lengthened or changed in one byte are refused for that.
  claim every other: Collection {
    if layout.is_spoiled(bytes, other.bytes()) { fails and not fails :over_limit(_) }
  }

  claim (fails :not_a_collection) == not layout.mark().is_prefix_of(bytes)
  claim (fails :unknown_version(_)) == (layout.version_of(bytes) is some(found) and found != 1)
  claim if fails :unknown_version(found) { layout.version_of(bytes) == found }
  claim if fails :over_limit(most) { limit == most and Index.new never called }

  claim never panics except ["deep recursion"]
  claim terminates

  prove every other: Collection { other.bytes() == layout.sealed(other.contents().bytes()) }
  Contents { reference, members, names } = saved.read(bytes)

  // What was read settles how the bytes compare with those of any collection.
  spec contents = Contents { reference, members, names }
  prove every other: Collection {
    not layout.is_spoiled(bytes, other.bytes())
      and if bytes == other.bytes() { other.is_held_in(contents) }
  } by {
    saved.damage_shows(contents, other.contents())
    prove if bytes == other.bytes() { contents.is_like(other.contents()) }
    like_contents_hold(other, contents)
  }

  if limit is some(most) and room_after(members, :length, most) is none { fail :over_limit(most) }

  // As when a collection is made afresh, an index is only built if there's a member.
  if not members.is_empty() {
    index = Index.new(reference)
    for member in members {
      if not member.keeps_rules(index) { fail :damaged }
    }
  }

  Collection { reference, members, names }
}

// The bytes of data that the collection holds: the reference, the members and the index, if any.
// Names aren't counted.
pub fn Collection.total_size(self) -> Int {
  claim if @index is none {
    result == @size_without_index() and result == total_if_stored(@reference, @added())
  } else {
    is_index_size(@reference, result - @size_without_index())
  }

  @reference.size + @members.sum(member => member.stored_size()) + (@index?.stored_size() else 0)
}

// Returns the name that a member was added under, or none if it has none.
pub fn Collection.name(self, id: Int) -> Str? fails Problem {
  claim if 0 <= id < @count() { succeeds and result == @given_names()[id] } else { fails }
  claim if fails problem { problem == :no_member(id) }
  claim never panics
  claim terminates

  if not 0 <= id < @count() { fail :no_member(id) }
  @names.by_id[id]
}

// Returns the id of the member that was added under exactly this name, or none if none was.
pub fn Collection.id_of(self, name: Str) -> Size? {
  claim if result is some(id) { id < @count() }
  claim every id in 0..@count() { (result == id) == (@given_names()[id] == name) }
  claim never panics
  claim terminates

  @names.id_of(name)
}

// The number of bytes that a member reads back as.
pub fn Collection.length(self, id: Int) -> Size fails Problem {
  claim if 0 <= id < @count() { succeeds and result == @added()[id].size } else { fails }
  claim if fails problem { problem == :no_member(id) }
  claim never panics
  claim terminates

  @member(id).length()
}

// Reads a whole member.
pub fn Collection.read(self, id: Int) -> List<u8> fails Problem {
  claim if 0 <= id < @count() { succeeds and result == @added()[id] } else { fails }
  claim if fails problem { problem == :no_member(id) }
  claim never panics
  claim terminates

  @slice(id, 0, @length(id))
}

// Reads one byte of a member.
pub fn Collection.at(self, id: Int, position: Int) -> u8 fails Problem {
  claim succeeds == (0 <= id < @count() and 0 <= position < @added()[id].size)
  claim if succeeds { result == @added()[id][position] }
  claim if fails problem {
    problem
      == if 0 <= id < @count() {
        :bad_position(BadPosition { position, length: @added()[id].size })
      } else {
        :no_member(id)
      }
  }

  claim never panics
  claim terminates

  member = @member(id)
  length = member.length()
  if not 0 <= position < length { fail :bad_position(BadPosition { position, length }) }
  member.at(position)
}

// Reads a range of a member, without unpacking the rest.
pub fn Collection.slice(self, id: Int, start: Int, end: Int) -> List<u8> fails Problem {
  claim succeeds == (0 <= id < @count() and 0 <= start <= end <= @added()[id].size)
  claim if succeeds { result == @added()[id][start..end] }
  claim if fails problem {
    problem
      == if 0 <= id < @count() {
        :bad_range(BadRange { start, end, length: @added()[id].size })
      } else {
        :no_member(id)
      }
  }

  claim never panics
  claim terminates

  member = @member(id)
  check_range(start, end, member.length())
  member.slice(start, end)
}

// Returns the pieces that a member is stored as, in order, or none if it's stored plainly.
pub fn Collection.pieces(self, id: Int) -> List<Piece>? fails Problem {
  claim succeeds == (0 <= id < @count())
  claim if succeeds { (result is none) == @is_plain(id) }
  claim if succeeds and result is some(pieces) { pieces == greedy_pieces(@reference, @added()[id]) }

  // Whatever "greedy" means, the pieces spell out the member.
  claim if succeeds and result is some(pieces) {
    pieces.flat_map(piece => items_of(piece, @reference)) == @added()[id]
  }

  claim if fails problem { problem == :no_member(id) }
  claim never panics
  claim terminates

  @member(id).pieces()
}

// Whether a member is stored as its own bytes, which it is if its pieces would take more room.
pub fn Collection.is_plain(self, id: Int) -> Bool fails Problem {
  claim succeeds == (0 <= id < @count())
  claim if succeeds {
    result == (@added()[id].size < size_if_divided(@reference, @added()[id]))
  }

  claim if fails problem { problem == :no_member(id) }
  claim never panics
  claim terminates

  @member(id) is :plain(_)
}

// The bytes that a member's data takes, in the form that it's stored in.
pub fn Collection.stored_size(self, id: Int) -> Int fails Problem {
  claim if 0 <= id < @count() { succeeds and result <= @added()[id].size } else { fails }
  claim if succeeds {
    result == min(@added()[id].size, size_if_divided(@reference, @added()[id]))
  }

  claim if fails problem { problem == :no_member(id) }
  claim never panics
  claim terminates

  @member(id).stored_size()
}

// Returns the ids, in order, of the members that copy this whole range of the reference within one
// stretch. A member that's stored plainly copies nothing, and nobody copies an empty range.
// A member that isn't listed needn't differ there, since it may copy those bytes from elsewhere.
pub fn Collection.members_copying(self, start: Int, end: Int) -> List<Size> fails Problem {
  claim succeeds == (0 <= start <= end <= @reference.size)
  claim if succeeds { is_id_list(result, @count()) }
  claim if succeeds {
    every id in 0..@count() {
      result.has(id)
        == (@pieces(id) is some(pieces)
          and any piece in pieces { piece is :copied(s) and s.start <= start < end <= s.end })
    }
  }

  claim if fails problem {
    problem == :bad_range(BadRange { start, end, length: @reference.size })
  }

  claim never panics
  claim terminates

  check_range(start, end, @reference.size)
  if start == end { return [] }
  @members_with_stretch(starts_by: start, reaches: end)
}

// The same, for the members that copy at least one position of the range.
pub fn Collection.members_copying_any_of(self, start: Int, end: Int) -> List<Size> fails Problem {
  claim succeeds == (0 <= start <= end <= @reference.size)
  claim if succeeds { is_id_list(result, @count()) }
  claim if succeeds {
    every id in 0..@count() {
      result.has(id)
        == (@pieces(id) is some(pieces) and any piece in pieces {
          piece is :copied(s) and start < end and s.start < end and start < s.end
        })
    }
  }

  claim if fails problem {
    problem == :bad_range(BadRange { start, end, length: @reference.size })
  }

  claim never panics
  claim terminates

  check_range(start, end, @reference.size)
  if start == end { return [] }
  @members_with_stretch(starts_by: end - 1, reaches: start + 1)
}

// This scans the members' pieces, since an index of them would take as much room again.
fn Collection.members_with_stretch(self, starts_by: Size, reaches: Size) -> List<Size> {
  claim is_id_list(result, @count())
  claim every id, member in @members {
    result.has(id) == (member is :divided(division) and division.has_stretch(starts_by, reaches))
  }

  var ids = List<Size>()
  for id, member in @members {
    if member is :divided(division) and division.has_stretch(starts_by, reaches) { ids.push(id) }
  }

  ids
}

// Whether these are members' ids, in order and with no repeats.
spec fn is_id_list(ids: [Int], count: Int) -> Bool {
  (every id in ids { 0 <= id < count }) and every i in 1..ids.size { ids[i - 1] < ids[i] }
}

fn Collection.member(self, id: Int) -> read Member fails Problem {
  @members.get(id) else fail :no_member(id)
}

fn check_range(start: Int, end: Int, length: Size) fails Problem {
  if not 0 <= start <= end <= length { fail :bad_range(BadRange { start, end, length }) }
}
