// The members' names, which can be looked up in both directions.

import ./rules { is_first_shared }

pub type Names { pub readonly by_id: List<Text?> = [], ids: Map<Text, Size> = Map() }
  // The two directions agree, so no two members share a name.
  claim every id, entry in @by_id {
    if entry is some(name) { not name.is_empty() and @ids.get(name) == id }
  }
  claim every name, id in @ids { id < @by_id.size and @by_id[id] == name }

pub fn Names.new() -> Names { Names {} }

pub fn Names.id_of(self, name: Str) -> Size? {
  claim if result is some(id) { id < @by_id.size }
  claim every id, entry in @by_id { (entry == name) == (result == id) }

  @ids.get(name)
}

// Finds the first of the other's names that's also here, and returns its id here.
pub fn Names.first_shared(self, other: Names) -> Size? {
  claim match result {
    some(id) => is_first_shared(@by_id, other.by_id, id)
    none => every entry in other.by_id { entry is none or not @by_id.has(entry) }
  }

  for entry in other.by_id {
    if entry is some(name) and @id_of(name) is some(id) { return id }
  }

  none
}

// Gives the next id a name, or none.
pub fn Names.push(edit self, name: Str?) {
  proved require if name is some(text) { not text.is_empty() and @id_of(text) is none }
  claim @by_id == old @by_id + [name]

  if name is some(text) { @ids[text] = @by_id.size }
  @by_id.push(name)
}
