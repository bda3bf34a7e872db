// Folds an ownership tag into a memory word's check bits, so that a read can tell a stale handle
// from a flipped bit without the tag being stored anywhere.
//
// A tag, a word or a bit's position that doesn't fit the code is the caller's mistake, and panics.
// It's never cut down to size, since two different tags could then pass for each other.

pub module

import ./matrix { Matrix, span }
import ./shape

pub type DataBits = shape.DataBits
pub type CheckBits = shape.CheckBits
pub type TagBits = shape.TagBits
pub type Shape = shape.Shape
pub type Refusal = shape.Refusal

// All that a memory has to store. Each field uses only as many of its low bits as the code has.
pub data Word { data: u64, check: u16 }

// What a read found. It's certain if there was one fault at most: one flip, or a wrong tag.
pub type Reading =
  | clean(u64)
  | repaired(u64, Int)  // The corrected data, and the position of the bit that had flipped.
  | wrong_tag(Int)      // The tag that the word was written with.
  | uncorrectable

// What a mismatch means. A wrong tag's syndrome depends only on its xor with the right one.
type Verdict = flipped(u8) | tag_differs(u16) | uncorrectable

// A parity matrix, and the tables that apply it. Building one is far slower than using it, so
// build one for a whole memory.
pub type Code {
  pub readonly shape: Shape,
  // The matrix, as the syndrome of each bit. The data bits come before the check bits.
  pub readonly stored_columns: List<u16>,
  pub readonly tag_columns: List<u16>,
  pub readonly max_data: u64,
  // For each of the data's eight bytes, what each of its values adds to the check bits. Six tables
  // of 11 bits were about 15% faster in bench/, but would take 24 KB of the cache, and not 4 KB.
  byte_checks: [[u16; 256]; 8],
  // What each tag adds to the check bits.
  tag_checks: List<u16>,
  // What each syndrome other than zero means.
  verdicts: List<Verdict>,
}

// Returns the most tag bits that a word with these widths can hide.
pub fn widest_tag(data_bits: Int, check_bits: Int) -> Int fails Refusal {
  shape.widest_tag(data_bits, check_bits)
}

// Builds a code, or refuses if no matrix with these widths could both repair any one flip and tell
// it from any wrong tag. The same widths always give the same matrix.
pub fn Code.new(data_bits: Int, check_bits: Int, tag_bits: Int) -> Code fails Refusal {
  widths = Shape.new(data_bits, check_bits, tag_bits)
  Matrix { stored_columns, tag_columns } = Matrix.new(widths)
  tag_checks = span(tag_columns)
  Code {
    shape: widths,
    max_data: u64.max_value() >> (64 - data_bits),
    byte_checks: tabulate_bytes(stored_columns[..data_bits]),
    verdicts: tabulate_verdicts(check_bits, stored_columns, tag_checks),
    stored_columns,
    tag_columns,
    tag_checks,
  }
}

fn tabulate_bytes(data_columns: [u16]) -> [[u16; 256]; 8] {
  var tables = [[u16(0); 256]; 8]
  for byte in 0..data_columns.size.ceil_div(8) {
    for value, check in span(data_columns[8 * byte..].first_items(8)) {
      tables[byte][value] = check
    }
  }

  tables
}

fn tabulate_verdicts(check_bits: Int, stored_columns: [u16], tag_checks: [u16]) -> List<Verdict> {
  var verdicts = List.filled(1 << check_bits, Verdict.uncorrectable)
  for bit, column in stored_columns { verdicts[column] = :flipped(u8(bit)) }
  for difference in 1..tag_checks.size {
    verdicts[tag_checks[difference]] = :tag_differs(u16(difference))
  }

  verdicts
}

// Tags run from 0 to one less than this.
pub fn Code.tag_count(self) -> Size { @tag_checks.size }

// The number of bits in a word. Their positions count the data bits first, from the lowest.
pub fn Code.stored_bits(self) -> Size { @shape.data_bits + @shape.check_bits }

// Whether a word has no more data bits or check bits than this code does.
pub fn Code.fits(self, word: Word) -> Bool {
  word.data <= @max_data and word.check < @verdicts.size
}

// Returns the word to store. The tag takes part in its check bits, and is then thrown away.
pub inline fn Code.encode(self, data: u64, tag: Int) -> Word {
  require data <= @max_data, 0 <= tag < @tag_count()

  Word { data, check: @data_check(data) ^ @tag_checks[tag] }
}

// Reads a word with the tag that the reader expects it to have. A repair isn't written back: to do
// that, encode the corrected data.
pub inline fn Code.decode(self, word: Word, tag: Int) -> Reading {
  require @fits(word), 0 <= tag < @tag_count()

  syndrome = word.check ^ @data_check(word.data) ^ @tag_checks[tag]
  if syndrome == 0 { return :clean(word.data) }
  match @verdicts[syndrome] {
    :flipped(bit) => :repaired(@flip(word, bit).data, bit)
    :tag_differs(difference) => :wrong_tag(tag ^ Int(difference))
    :uncorrectable => :uncorrectable
  }
}

// Returns the word with one of its stored bits flipped, as a fault would leave it.
pub fn Code.flip(self, word: Word, bit: Int) -> Word {
  require 0 <= bit < @stored_bits()

  if bit < @shape.data_bits {
    Word { ..word, data: word.data ^ (u64(1) << bit) }
  } else {
    Word { ..word, check: word.check ^ (u16(1) << (bit - @shape.data_bits)) }
  }
}

inline fn Code.data_check(self, data: u64) -> u16 {
  var check: u16 = 0
  for byte in 0..8 { check ^= @byte_checks[byte][u8.wrap(data >> (8 * byte))] }
  check
}
