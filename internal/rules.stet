// The rules of SPEC.md and NOTES.md, in the words that the claims use. None of this is ever run,
// and it calls none of the package's code, so a slip in that code can't change what's claimed of
// it.

// The number of items at the beginning of the text that match the reference from this start on.
pub spec fn match_size(reference: [u8], start: Int, text: [u8]) -> Int {
  opaque

  require 0 <= start <= reference.size
  claim 0 <= result <= min(text.size, reference.size - start)
  claim every at in 0..result { reference[start + at] == text[at] }
  claim result == min(text.size, reference.size - start)
    or reference[start + result] != text[result]

  size = min(text.size, reference.size - start)
  range_list(0, size).find_where(at => reference[start + at] != text[at]) else size
}

// Whether the longest match for the beginning of the text starts here, and no earlier one ties.
pub spec fn is_best_start(reference: [u8], start: Int, text: [u8]) -> Bool {
  0 <= start < reference.size
    and match_size(reference, start, text) > 0
    and (every earlier in 0..start {
      match_size(reference, earlier, text) < match_size(reference, start, text)
    })
    and every later in start..reference.size {
      match_size(reference, later, text) <= match_size(reference, start, text)
    }
}
