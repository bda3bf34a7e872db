// What it means for a code's tables to agree with its matrix, and what follows from that.

part of parity_tags

spec fn multiplies_bytes(tables: [[u16; 256]; 8], data_columns: [u16]) -> Bool {
  every byte in 0..8 { multiplies_byte(tables[byte], byte, data_columns) }
}

spec fn multiplies_byte(table: [u16; 256], byte: Int, data_columns: [u16]) -> Bool {
  require 0 <= byte < 8

  every value in 0..256 {
    table[value] == product(data_columns, u64(value) <<% (8 * byte))
  }
}

spec fn means(verdicts: [Verdict], syndrome: u16, verdict: Verdict) -> Bool {
  0 < syndrome < verdicts.size and verdicts[syndrome] == verdict
}

// Whether each flip and each difference of tags has a syndrome that means it.
spec fn names_every_fault(verdicts: [Verdict], stored_columns: [u16], tag_checks: [u16]) -> Bool {
  stored_columns.size <= 256
    and tag_checks.size <= 1 << 16
    and (every bit, column in stored_columns { means(verdicts, column, :flipped(u8(bit))) })
    and every difference in 1..tag_checks.size {
      means(verdicts, tag_checks[difference], :tag_differs(u16(difference)))
    }
}

// Whether each verdict that names a fault is at that fault's syndrome.
spec fn names_only_faults(verdicts: [Verdict], stored_columns: [u16], tag_checks: [u16]) -> Bool {
  every syndrome, verdict in verdicts {
    match verdict {
      :flipped(bit) => bit < stored_columns.size and stored_columns[bit] == syndrome
      :tag_differs(difference) =>
        0 < difference < tag_checks.size and tag_checks[difference] == syndrome
      :uncorrectable => true
    }
  }
}

proof fn byte_checks_fit(tables: [[u16; 256]; 8], data_columns: [u16], rows: CheckBits) {
  require multiplies_bytes(tables, data_columns),
    every column in data_columns { column < 1 << rows }
  claim every byte in 0..8 {
    every value in 0..256 { tables[byte][value] < 1 << rows }
  } by {
    matrix.product_fits(data_columns, u64(value) <<% (8 * byte), rows)
  }
}

// The data, with all of its other bytes cleared.
spec fn only_byte(data: u64, byte: Int) -> u64 {
  require 0 <= byte < 8

  u64(u8.wrap(data >> (8 * byte))) <<% (8 * byte)
}

proof fn bytes_add_up(columns: [u16], data: u64) {
  claim product(columns, data)
    == product(columns, only_byte(data, 0))
      ^ product(columns, only_byte(data, 1))
      ^ product(columns, only_byte(data, 2))
      ^ product(columns, only_byte(data, 3))
      ^ product(columns, only_byte(data, 4))
      ^ product(columns, only_byte(data, 5))
      ^ product(columns, only_byte(data, 6))
      ^ product(columns, only_byte(data, 7))

  spec two = only_byte(data, 0) ^ only_byte(data, 1)
  spec three = two ^ only_byte(data, 2)
  spec four = three ^ only_byte(data, 3)
  spec five = four ^ only_byte(data, 4)
  spec six = five ^ only_byte(data, 5)
  spec seven = six ^ only_byte(data, 6)

  // The eight bytes make up the data, and the product of an xor is the xor of the products.
  prove seven ^ only_byte(data, 7) == data
  matrix.product_is_linear(columns, only_byte(data, 0), only_byte(data, 1))
  matrix.product_is_linear(columns, two, only_byte(data, 2))
  matrix.product_is_linear(columns, three, only_byte(data, 3))
  matrix.product_is_linear(columns, four, only_byte(data, 4))
  matrix.product_is_linear(columns, five, only_byte(data, 5))
  matrix.product_is_linear(columns, six, only_byte(data, 6))
  matrix.product_is_linear(columns, seven, only_byte(data, 7))
}

proof fn tags_add_up(code: Code, a: Int, b: Int) {
  require 0 <= a < code.tag_checks.size, 0 <= b < code.tag_checks.size
  claim 0 <= a ^ b < code.tag_checks.size
  claim code.tag_checks[a ^ b] == code.tag_checks[a] ^ code.tag_checks[b]

  matrix.product_is_linear(code.tag_columns, u64(a), u64(b))
}

// A word has another tag's check bits exactly when its syndrome is that of the tags' difference.
proof fn tags_differ_by_xor(code: Code, word: Word, tag: Int) {
  require 0 <= tag < code.tag_count()

  spec syndrome = code.matrix_syndrome(word, tag)
  claim every owner in 0..code.tag_count() {
    0 <= tag ^ owner < code.tag_count()
      and (word.check == code.matrix_check(word.data, owner))
        == (syndrome == code.tag_checks[tag ^ owner])
  } by {
    tags_add_up(code, tag, owner)
    prove code.matrix_check(word.data, owner)
      == code.matrix_check(word.data, tag) ^ code.tag_checks[tag ^ owner]
  }

  claim every difference in 0..code.tag_count() {
    0 <= tag ^ difference < code.tag_count()
      and (word.check == code.matrix_check(word.data, tag ^ difference))
        == (syndrome == code.tag_checks[difference])
  } by {
    // This is the same step, seen from the difference.
    tags_add_up(code, tag, difference)
    prove code.matrix_check(word.data, tag ^ difference)
      == code.matrix_check(word.data, tag) ^ code.tag_checks[difference]
  }
}

proof fn a_flip_stays_in_range(bits: u64, width: DataBits, at: Int) {
  claim if 0 <= at < width and bits < 1 << width { bits ^ (u64(1) << at) < 1 << width } by {
    cases width
  }
}
