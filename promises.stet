// The promises about single words, proved for every code, data and tag. A caller's own proofs can
// cite them. A memory's are the claims in memory.stet.

part of parity_tags

pub proof fn an_undamaged_word_is_clean(code: Code, data: u64, tag: Int) {
  require data <= code.max_data, 0 <= tag < code.tag_count()
  claim code.decode(code.encode(data, tag), tag) == :clean(data)

  prove code.syndrome(code.encode(data, tag), tag) == 0
}

pub proof fn one_flip_is_repaired(code: Code, data: u64, tag: Int, bit: Int) {
  require data <= code.max_data, 0 <= tag < code.tag_count(), 0 <= bit < code.stored_bits()
  claim code.decode(code.flip(code.encode(data, tag), bit), tag) == :repaired(data, bit)

  spec word = code.encode(data, tag)
  spec damaged = code.flip(word, bit)
  prove code.flip(damaged, bit).data == data
  a_flip_adds_its_column(code, word, tag, bit)
  prove code.matrix_syndrome(damaged, tag) == code.stored_columns[bit]
  prove code.syndrome(damaged, tag) == code.stored_columns[bit]
  prove means(code.verdicts, code.stored_columns[bit], :flipped(u8(bit)))
}

pub proof fn a_wrong_tag_is_caught(code: Code, data: u64, owner: Int, tag: Int) {
  require data <= code.max_data, 0 <= owner < code.tag_count(), 0 <= tag < code.tag_count()
  require tag != owner
  claim code.decode(code.encode(data, owner), tag) == :wrong_tag(owner)

  // The data cancels out, which leaves the syndrome of the tags' difference.
  spec word = code.encode(data, owner)
  tags_differ_by_xor(code, word, tag)
  prove tag ^ owner > 0 and tag ^ (tag ^ owner) == owner
  prove means(code.verdicts, code.syndrome(word, tag), :tag_differs(u16(tag ^ owner)))
}

// However damaged a word is, a reading tells a story that would have left exactly that word.
pub proof fn a_reading_is_never_made_up(code: Code, word: Word, tag: Int) {
  require code.fits(word), 0 <= tag < code.tag_count()
  claim match code.decode(word, tag) {
    :clean(data) => word == code.encode(data, tag)
    :repaired(data, bit) => code.flip(word, bit) == code.encode(data, tag)
    :wrong_tag(owner) => owner != tag and word == code.encode(word.data, owner)
    :uncorrectable => true
  }

  if code.decode(word, tag) is :repaired(data, bit) {
    spec repaired = code.flip(word, bit)
    a_flip_adds_its_column(code, word, tag, bit)
    prove code.matrix_syndrome(repaired, tag) == 0
    prove repaired.data == data and repaired.check == code.matrix_check(data, tag)
  }
}

// A flip can hide a wrong tag only by looking like another flip. The read is never clean, and it
// never blames some third tag.
pub proof fn a_stale_read_sees_a_flip(code: Code, data: u64, owner: Int, tag: Int, bit: Int) {
  require data <= code.max_data, 0 <= owner < code.tag_count(), 0 <= tag < code.tag_count()
  require 0 <= bit < code.stored_bits()

  spec damaged = code.flip(code.encode(data, owner), bit)
  claim code.decode(damaged, tag) is :repaired(_, _) | :uncorrectable

  // Otherwise the damaged word would be some tag's own, and its owner couldn't have repaired it.
  one_flip_is_repaired(code, data, owner, bit)
  a_reading_is_never_made_up(code, damaged, tag)
  spec blamed = if code.decode(damaged, tag) is :wrong_tag(other) { other } else { tag }
  an_undamaged_word_is_clean(code, damaged.data, owner)
  if blamed != owner { a_wrong_tag_is_caught(code, damaged.data, blamed, owner) }
}

// This is for codes that have an odd syndrome for each stored bit, such as 64 and 8 bits.
pub proof fn two_flips_return_no_data(code: Code, data: u64, tag: Int, first: Int, second: Int) {
  require data <= code.max_data, 0 <= tag < code.tag_count()
  require 0 <= first < code.stored_bits(), 0 <= second < code.stored_bits(), first != second
  require 2 * code.stored_bits() <= 1 << code.shape.check_bits

  spec word = code.encode(data, tag)
  spec damaged = code.flip(code.flip(word, first), second)
  claim code.decode(damaged, tag) is :wrong_tag(_) | :uncorrectable

  // The syndrome is the xor of the two bits' columns.
  spec syndrome = code.stored_columns[first] ^ code.stored_columns[second]
  prove code.matrix_syndrome(word, tag) == 0
  a_flip_adds_its_column(code, word, tag, first)
  a_flip_adds_its_column(code, code.flip(word, first), tag, second)  // And so does the second flip.
  prove code.matrix_syndrome(damaged, tag) == syndrome

  // Two different odd columns add up to an even syndrome, which is neither zero nor a column.
  matrix.weights_add_up(code.stored_columns[first], code.stored_columns[second])
  prove means(code.verdicts, code.stored_columns[first], :flipped(u8(first)))
  prove means(code.verdicts, code.stored_columns[second], :flipped(u8(second)))
  prove syndrome != 0 and not matrix.is_odd(syndrome)  // So it's neither clean nor a flip.
}

// Flipping a bit changes the syndrome by that bit's column.
pub proof fn a_flip_adds_its_column(code: Code, word: Word, tag: Int, bit: Int) {
  require code.fits(word), 0 <= tag < code.tag_count(), 0 <= bit < code.stored_bits()
  claim code.matrix_syndrome(code.flip(word, bit), tag)
    == code.matrix_syndrome(word, tag) ^ code.stored_columns[bit]

  spec damaged = code.flip(word, bit)
  spec column = code.stored_columns[bit]
  spec data_columns = code.stored_columns[..code.shape.data_bits]
  if bit < code.shape.data_bits {
    // A data bit changes the check bits that are expected.
    matrix.product_is_linear(data_columns, word.data, u64(1) << bit)
    matrix.product_of_one_bit(data_columns, bit)
    prove product(data_columns, damaged.data) == product(data_columns, word.data) ^ column
    prove damaged.check == word.check
  } else {
    // A check bit changes the ones that are found.
    spec row = bit - code.shape.data_bits
    prove code.stored_columns[code.shape.data_bits + row] == u16(1) << row
    prove damaged.data == word.data and damaged.check == word.check ^ column
    spec expected = code.matrix_check(word.data, tag)
    prove (word.check ^ column) ^ expected == (word.check ^ expected) ^ column by bits
  }
}

// Any word gets the same kind of reading as one that has just its syndrome, with no data or tag.
pub proof fn the_syndrome_decides(code: Code, word: Word, tag: Int) {
  require code.fits(word), 0 <= tag < code.tag_count()

  spec bare = Word { data: 0, check: code.matrix_syndrome(word, tag) }
  claim code.fits(bare)
  claim match code.decode(word, tag) {
    :clean(_) => code.decode(bare, 0) is :clean(_)
    :repaired(_, _) => code.decode(bare, 0) is :repaired(_, _)
    :wrong_tag(_) => code.decode(bare, 0) is :wrong_tag(_)
    :uncorrectable => code.decode(bare, 0) is :uncorrectable
  }

  matrix.product_of_zero(code.stored_columns[..code.shape.data_bits])
  matrix.product_of_zero(code.tag_columns)
  prove code.syndrome(word, tag) == bare.check
  prove code.syndrome(bare, 0) == bare.check
}
