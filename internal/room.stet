// Counts members against a limit, for a load, a merge or a switch.

import ./index { Index }
import ./member { Member }
import ./rules { fits, size_if_stored }

// What a member counts for: its length, the bytes that it takes now, or the bytes that it would
// take against an index's reference.
pub type Measure = length | stored_size | size_against(read Index)

pub spec fn measured(member: Member, measure: Measure) -> Int {
  require fits(member.sequence())
  claim result >= 0

  match measure {
    :length => member.sequence().size
    :stored_size => member.stored_size()
    :size_against(index) => size_if_stored(index.reference, member.sequence())
  }
}

// Returns what's left of the room after the members, or none as soon as they don't fit. It counts
// down, since their total may overflow. It keeps no member that it divides to measure, since their
// bookkeeping alone could take many times the room.
pub inline fn room_after(members: [Member], measure: Measure, room: Int) -> Int? {
  proved require every member in members { fits(member.sequence()) }

  spec rest = room - members.sum(member => measured(member, measure))
  claim if result is some(left) { left == rest and rest >= 0 } else { rest < 0 }

  var left = room
  for member in members {
    size = match measure {
      :length => member.length()
      :stored_size => member.stored_size()
      :size_against(index) => member.size_against(index)
    }

    if left < size { return none }
    left -= size
  }

  if left < 0 { none } else { left }
}
