import sim
import ./panics { panics }

// Some usual widths, the smallest, some that end inside a byte, and some with even columns.
const shapes = [
  (64, 8, 7),
  (64, 8, 0),
  (32, 7, 3),
  (1, 2, 0),
  (1, 3, 2),
  (13, 9, 8),
  (57, 6, 0),
  (64, 7, 5),
]

fn each_code() -> Code {
  (data_bits, check_bits, tag_bits) = each(shapes)
  Code.new(data_bits, check_bits, tag_bits)
}

test "a read tells a flipped bit from a stale handle" {
  code = Code.new(64, 8, 7)
  word = code.encode(0xc0ffee, 5)
  expect code.decode(word, 5) == :clean(0xc0ffee)
  expect code.decode(code.flip(word, 17), 5) == :repaired(0xc0ffee, 17)
  expect code.decode(word, 6) == :wrong_tag(5)
}

test "a code isn't built for a tag that's too wide" {
  expect widest_tag(64, 8) == 7
  expect Code.new(64, 8, 8) fails :tag_too_wide(7)
}

test "positions count the data bits and then the check bits" {
  code = Code.new(13, 9, 0)
  zero = Word { data: 0, check: 0 }
  expect code.flip(zero, 0) == Word { data: 1, check: 0 }
  expect code.flip(zero, 12) == Word { data: 0x1000, check: 0 }
  expect code.flip(zero, 13) == Word { data: 0, check: 1 }
  expect code.flip(zero, 21) == Word { data: 0, check: 0x100 }
}

test "with the right tag, every single flip is repaired" (noise: u64, pick: u16) {
  code = each_code()
  (data, tag) = (noise & code.max_data, Int(pick) % code.tag_count())
  word = code.encode(data, tag)
  expect code.decode(word, tag) == :clean(data)
  for bit in 0..code.stored_bits() {
    expect code.decode(code.flip(word, bit), tag) == :repaired(data, bit)
  }
}

test "with undamaged data, every wrong tag is caught" (noise: u64, pick: u16) {
  code = each_code()
  owner = Int(pick) % code.tag_count()
  word = code.encode(noise & code.max_data, owner)
  for tag in 0..code.tag_count() {
    if tag != owner { expect code.decode(word, tag) == :wrong_tag(owner) }
  }
}

test "a word has no room for anything but its data and its check bits" (noise: u64, pick: u16) {
  code = each_code()
  data = noise & code.max_data
  word = code.encode(data, Int(pick) % code.tag_count())
  expect word.data == data and Int(word.check) < 1 << code.shape.check_bits
}

// Each of these differs from `word` in just one of the 80 bits that a Word has room for.
fn neighbors(word: Word) -> List<Word> {
  List.filled_by(64, at => Word { ..word, data: word.data ^ (u64(1) << at) })
    + List.filled_by(16, at => Word { ..word, check: word.check ^ (u16(1) << at) })
}

test "each call panics exactly when its data or its word is too wide" {
  code = each_code()
  (data_bits, check_bits) = (code.shape.data_bits, code.shape.check_bits)
  from_a_wide_code = Code.new(64, 8, 3).encode(1 << 40, 0)
  sim.allow_panics(1000)
  for word in neighbors(code.encode(u64(each(0, 1)), 0)) + [from_a_wide_code] {
    has_wide_data = i128(word.data) >= i128(1) << data_bits
    is_too_wide = has_wide_data or Int(word.check) >= 1 << check_bits
    expect panics(() => { _ = code.encode(word.data, 0) }) == has_wide_data
    expect panics(() => { _ = code.decode(word, 0) }) == is_too_wide

    // A flip has to refuse a wide word, even if it only changes a check bit.
    for bit in [0] + List.filled_by(check_bits, row => data_bits + row) {
      expect panics(() => { _ = code.flip(word, bit) }) == is_too_wide
    }
  }
}

test "each call panics exactly when its tag or its position is out of range" {
  code = each_code()
  word = code.encode(u64(each(0, 1)), 0)
  sim.allow_panics(1000)
  for n in -1..=256 {
    is_tag = 0 <= n < 1 << code.shape.tag_bits
    expect panics(() => { _ = code.encode(word.data, n) }) != is_tag
    expect panics(() => { _ = code.decode(word, n) }) != is_tag
    expect panics(() => { _ = code.flip(word, n) })
      != (0 <= n < code.shape.data_bits + code.shape.check_bits)
  }
}

test "no code can have a matrix in which a tag looks like a flip" {
  code = Code.new(8, 5, 1)
  tag_checks = span([code.stored_columns[each(0, 12)]])
  sim.allow_panics(1)
  expect panics(() => { _ = tabulate_verdicts(5, code.stored_columns, tag_checks) })
}

test "no code can have a column that's zero, too large or used twice" {
  (stored, tag) = each((0, 0), (8, 9), (4, 3))
  sim.allow_panics(2)
  expect tabulate_verdicts(3, [7, 1, 2, 4], span([3, 5])).size == 8
  expect panics(() => {
    _ = tabulate_verdicts(3, [u16(stored), 1, 2, 4], span([3, 5]))
  })

  expect panics(() => { _ = tabulate_verdicts(3, [7, 1, 2, 4], span([3, u16(tag)])) })
}

// The plain version multiplies by the matrix a bit at a time, and searches for an explanation.
fn plain_check(code: Code, data: u64, tag: Int) -> u16 {
  var check: u16 = 0
  for bit in 0..code.shape.data_bits {
    if ((data >> bit) & 1) == 1 { check ^= code.stored_columns[bit] }
  }

  for bit, column in code.tag_columns {
    if ((tag >> bit) & 1) == 1 { check ^= column }
  }

  check
}

fn plain_decode(code: Code, word: Word, tag: Int) -> Reading {
  expected = plain_check(code, word.data, tag)
  if expected == word.check { return :clean(word.data) }
  for bit in 0..code.shape.data_bits {
    data = word.data ^ (u64(1) << bit)
    if plain_check(code, data, tag) == word.check { return :repaired(data, bit) }
  }

  for row in 0..code.shape.check_bits {
    if (expected ^ (u16(1) << row)) == word.check {
      return :repaired(word.data, code.shape.data_bits + row)
    }
  }

  for owner in 0..1 << code.shape.tag_bits {
    if plain_check(code, word.data, owner) == word.check { return :wrong_tag(owner) }
  }

  :uncorrectable
}

test "the tables agree with the plain version on any word" (noise: u64, check: u16, pick: u16) {
  code = each_code()
  word = Word { data: noise & code.max_data, check: u16(Int(check) % (1 << code.shape.check_bits)) }
  tag = Int(pick) % code.tag_count()
  expect code.encode(word.data, tag).check == plain_check(code, word.data, tag)
  expect code.decode(word, tag) == plain_decode(code, word, tag)
}

test "the tables agree with the plain version in the widest code" {
  code = Code.new(64, 16, 15)
  for tag in 0..code.tag_count() {
    data = u64(tag) *% 0x9e37_79b9_7f4a_7c15
    expect code.encode(data, tag).check == plain_check(code, data, tag)
  }
}
