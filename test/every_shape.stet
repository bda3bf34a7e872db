// There are only a few thousand codes, so this builds them all. In each, it tries every single flip
// and every difference of tags, and makes sure that one more tag bit than the widest is refused. It
// also compares each with the code whose tag is one bit narrower.
//
// The search for the matrix isn't proved, so this is all that shows that `Code.new` never panics.

import parity_tags { Code, Word }
import random

fn check(is_true: Bool, code: Code, rule: Str) {
  if is_true { return }
  shape = code.shape
  panic("{rule}, with widths {shape.data_bits}, {shape.check_bits} and {shape.tag_bits}")
}

fn check_code(code: Code, data: u64, owner: Int) {
  word = code.encode(data, owner)
  check(Int(word.check) < 1 << code.shape.check_bits, code, "a word has too many check bits")
  check(code.decode(word, owner) == :clean(data), code, "an undamaged word wasn't clean")
  for bit in 0..code.stored_bits() {
    reading = code.decode(code.flip(word, bit), owner)
    check(reading == :repaired(data, bit), code, "a flip wasn't repaired")
  }

  for tag in 0..1 << code.shape.tag_bits {
    if tag == owner { continue }
    check(code.decode(word, tag) == :wrong_tag(owner), code, "a wrong tag wasn't caught")
  }

  if 2 * code.stored_bits() <= 1 << code.shape.check_bits { check_double_flips(code, word, owner) }
}

fn check_double_flips(code: Code, word: Word, owner: Int) {
  // The tag splits the odd syndromes into groups, and two columns in one group look like a wrong
  // tag. Dealing the columns out evenly makes the fewest such pairs.
  groups = 1 << (code.shape.check_bits - 1 - code.shape.tag_bits)
  var blamed = 0, fewest = 0
  for first in 0..code.stored_bits() {
    fewest += first / groups
    for second in 0..first {
      reading = code.decode(code.flip(code.flip(word, first), second), owner)
      check(reading is :wrong_tag(_) | :uncorrectable, code, "two flips returned data")
      if reading is :wrong_tag(_) { blamed += 1 }
    }
  }

  check(blamed == fewest, code, "too many double flips were blamed on the tag")
}

fn check_widening(narrow: Code, wide: Code, data: u64, owner: Int) {
  check(wide.stored_columns == narrow.stored_columns, wide, "a wider tag moved a stored column")
  kept = wide.tag_columns[..narrow.shape.tag_bits]
  check(kept == narrow.tag_columns, wide, "a wider tag moved a tag column")

  word = narrow.encode(data, owner)
  check(wide.encode(data, owner) == word, wide, "a wider tag changed a word")
  for bit in 0..narrow.stored_bits() {
    reading = wide.decode(narrow.flip(word, bit), owner)
    check(reading == :repaired(data, bit), wide, "a narrower tag's word wasn't repaired")
  }
}

fn main() {
  var rng = random.new(1), built = 0
  for check_bits in 1..=16 {
    for data_bits in 1..=64 {
      var narrower: Code? = none
      for tag_bits in 0..=check_bits {
        has_room = data_bits + check_bits + (1 << tag_bits) <= 1 << check_bits
        code = Code.new(data_bits, check_bits, tag_bits) catch _ {
          if has_room {
            panic("widths {data_bits}, {check_bits} and {tag_bits} were refused")
          }

          continue
        }

        check(has_room, code, "a tag that's too wide was accepted")
        check_code(code, rng.next() >> (64 - data_bits), rng.below(1 << tag_bits))
        if narrower is some(narrow) {
          check_widening(narrow, code, rng.next() & code.max_data, rng.below(narrow.tag_count()))
        }

        narrower = code
        built += 1
      }
    }
  }

  Console.print("all {built} codes keep their promises")
}
