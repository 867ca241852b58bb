// Why a division can be checked one piece at a time.

part of division

// A first piece of this size is settled by that many items and one more.
proof fn first_piece_is_local(reference: [u8], text: [u8], size: Int) {
  require fits(reference) and fits(text) and 0 < size <= text.size

  spec short = text[..min(size + 1, text.size)]
  spec of_text = first_piece(reference, text)
  spec of_short = first_piece(reference, short)
  claim if size_of(of_text) == size or size_of(of_short) == size { of_text == of_short }

  prove every start in 0..reference.size {
    match_size(reference, start, short) == min(match_size(reference, start, text), short.size)
  }
}
