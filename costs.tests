// The plain version really flips each set of bits in a word, and reads it with each tag.
fn try_flips(code: Code, word: Word, tags: [Int], flips: Int, from: Int, edit tally: Tally) {
  if flips > 0 {
    for bit in from..code.stored_bits() {
      try_flips(code, code.flip(word, bit), tags, flips - 1, bit + 1, edit tally)
    }

    return
  }

  for tag in tags {
    match code.decode(word, tag) {
      :clean(_) => tally.clean += 1
      :repaired(_, _) => tally.repaired += 1
      :wrong_tag(_) => tally.wrong_tag += 1
      :uncorrectable => tally.uncorrectable += 1
    }
  }
}

test "the tallies are what really flipping the bits gives" {
  (data_bits, check_bits, tag_bits) = each((1, 2, 0), (8, 5, 2), (8, 6, 5), (9, 4, 1), (32, 7, 3))
  flips = each(0..=3)
  code = Code.new(data_bits, check_bits, tag_bits)
  owner = code.tag_count() * 2 / 3
  word = code.encode(0x9e37_79b9 & code.max_data, owner)
  wrong_tags = List.filled_by(code.tag_count(), tag => tag).filter(tag => tag != owner)

  var owned = Tally {}, stale = Tally {}
  try_flips(code, word, [owner], flips, 0, edit owned)
  try_flips(code, word, wrong_tags, flips, 0, edit stale)
  expect tally_flips(code, flips) == owned
  expect tally_stale_reads(code, flips) == stale
}

test "one fault is always explained, and two flips never return data" {
  code = Code.new(64, 8, 7)
  expect tally_flips(code, 1) == Tally { repaired: 72 }
  expect tally_stale_reads(code, 0) == Tally { wrong_tag: 127 }
  expect tally_flips(code, 2) == Tally { wrong_tag: 72 * 71 / 2 }
}

test "counts that don't fit in 64 bits are still exact" {
  // This is 72 choose 36.
  expect "{tally_flips(Code.new(64, 8, 7), 36).total()}" == "442512540276836779204"
}

test "there's no way to flip more bits than a word has" {
  code = Code.new(4, 4, 1)
  expect tally_flips(code, 8).total() == 1
  expect tally_flips(code, each(9, 1 << 40)) == Tally {}
}
