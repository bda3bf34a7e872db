// Folds an ownership tag into a memory word's check bits, so that a read can tell a stale handle
// from a flipped bit without the tag being stored anywhere.
//
// A tag, a word or a bit's position that doesn't fit the code is the caller's mistake, and panics.
// It's never cut down to size, since two different tags could then pass for each other.

pub module

must only panic explicitly

part promises, limit, widening, proofs/tables

import ./matrix { Matrix, product, span }
import ./shape { is_possible }

pub type DataBits = shape.DataBits
pub type CheckBits = shape.CheckBits
pub type TagBits = shape.TagBits
pub type Shape = shape.Shape
pub type Refusal = shape.Refusal

// All that a memory has to store. Each field uses only as many of its low bits as the code has.
pub data Word { data: u64, check: u16 }

// What a read found. It's certain if there was one fault at most: one flip, or a wrong tag.
pub type Reading =
  | clean(u64)
  | repaired(u64, Int)  // The corrected data, and the position of the bit that had flipped.
  | wrong_tag(Int)      // The tag that the word was written with.
  | uncorrectable

// What a mismatch means. A wrong tag's syndrome depends only on its xor with the right one.
type Verdict = flipped(u8) | tag_differs(u16) | uncorrectable

// A parity matrix, and the tables that apply it. Building one is far slower than using it, so
// build one for a whole memory.
pub type Code {
  pub readonly shape: Shape,
  // The matrix, as the syndrome of each bit. The data bits come before the check bits.
  pub readonly stored_columns: List<u16>,
  pub readonly tag_columns: List<u16>,
  pub readonly max_data: u64,
  // For each of the data's eight bytes, what each of its values adds to the check bits. Six tables
  // of 11 bits were about 15% faster in bench/, but would take 24 KB of the cache, and not 4 KB.
  byte_checks: [[u16; 256]; 8],
  // What each tag adds to the check bits.
  tag_checks: List<u16>,
  // What each syndrome other than zero means.
  verdicts: List<Verdict>,
}
  where max_data == u64.max_value() >> (64 - shape.data_bits),
    stored_columns.size == shape.data_bits + shape.check_bits,
    tag_columns.size == shape.tag_bits,
    tag_checks.size == 1 << shape.tag_bits and verdicts.size == 1 << shape.check_bits,
    // The claims imply this too, but only a `where` takes the guard out of a repair.
    every verdict in verdicts {
      if verdict is :flipped(bit) { bit < shape.data_bits + shape.check_bits }
    }
  claim every byte in 0..8 {
    every value in 0..256 { @byte_checks[byte][value] < @verdicts.size }
  }
  claim every check in @tag_checks { check < @verdicts.size }
  // The matrix depends only on the widths.
  claim Matrix.new(@shape) returns _
    and Matrix.new(@shape).stored_columns == @stored_columns
    and Matrix.new(@shape).tag_columns == @tag_columns
  // The tables say just what the matrix does.
  claim every row in 0..@shape.check_bits { @stored_columns[@shape.data_bits + row] == 1 << row }
  claim multiplies_bytes(@byte_checks, @stored_columns[..@shape.data_bits])
  claim every tag, check in @tag_checks { check == product(@tag_columns, u64(tag)) }
  claim names_every_fault(@verdicts, @stored_columns, @tag_checks)
  claim names_only_faults(@verdicts, @stored_columns, @tag_checks)

// The check bits that the matrix gives some data and a tag.
pub spec fn Code.matrix_check(self, data: u64, tag: Int) -> u16 {
  require 0 <= tag < @tag_count()

  product(@stored_columns[..@shape.data_bits], data) ^ product(@tag_columns, u64(tag))
}

// How a word's check bits differ from those.
pub spec fn Code.matrix_syndrome(self, word: Word, tag: Int) -> u16 {
  require 0 <= tag < @tag_count()

  word.check ^ @matrix_check(word.data, tag)
}

// Whether the matrix bears a reading out. It's `uncorrectable` only if no one fault explains it.
pub spec fn Code.bears_out(self, reading: Reading, word: Word, tag: Int) -> Bool {
  require @fits(word), 0 <= tag < @tag_count()

  syndrome = @matrix_syndrome(word, tag)
  match reading {
    :clean(data) => syndrome == 0 and data == word.data
    :repaired(data, bit) => 0 <= bit < @stored_bits()
      and syndrome == @stored_columns[bit]
      and data == @flip(word, bit).data
    :wrong_tag(owner) =>
      0 <= owner < @tag_count() and owner != tag and word.check == @matrix_check(word.data, owner)
    :uncorrectable => not @stored_columns.has(syndrome)
      and every owner in 0..@tag_count() { word.check != @matrix_check(word.data, owner) }
  }
}

// Returns the most tag bits that a word with these widths can hide.
pub fn widest_tag(data_bits: Int, check_bits: Int) -> Int fails Refusal {
  claim succeeds == is_possible(data_bits, check_bits, 0)
  claim if fails refusal { refusal.is_true_of(data_bits, check_bits, 0) }
  claim if succeeds {
    is_possible(data_bits, check_bits, result)
      and not is_possible(data_bits, check_bits, result + 1)
  }

  shape.widest_tag(data_bits, check_bits)
}

// Builds a code, or refuses if no matrix with these widths could both repair any one flip and tell
// it from any wrong tag. The same widths always give the same matrix.
pub fn Code.new(data_bits: Int, check_bits: Int, tag_bits: Int) -> Code fails Refusal {
  claim succeeds == is_possible(data_bits, check_bits, tag_bits)
  claim if fails refusal { refusal.is_true_of(data_bits, check_bits, tag_bits) }
  claim if succeeds {
    result.shape.data_bits == data_bits
      and result.shape.check_bits == check_bits
      and result.shape.tag_bits == tag_bits
  }

  widths = Shape.new(data_bits, check_bits, tag_bits)
  Matrix { stored_columns, tag_columns } = Matrix.new(widths)
  tag_checks = span(tag_columns)
  verdicts = tabulate_verdicts(check_bits, stored_columns, tag_checks)
  byte_checks = tabulate_bytes(stored_columns[..data_bits])
  proof byte_checks_fit(byte_checks, stored_columns[..data_bits], check_bits)

  // allow(slow-guard): it's one pass over the verdicts here, and saves a test in every repair.
  Code {
    shape: widths,
    max_data: u64.max_value() >> (64 - data_bits),
    stored_columns,
    tag_columns,
    byte_checks,
    tag_checks,
    verdicts,
  }
}

fn tabulate_bytes(data_columns: [u16]) -> [[u16; 256]; 8] {
  claim multiplies_bytes(result, data_columns)

  // The bits past the end of a narrow word add nothing.
  columns = List.filled_by(64, bit => if bit < data_columns.size { data_columns[bit] } else { 0 })
  var tables = [[u16(0); 256]; 8]
  for byte in 0..8 {
    tables[byte].copy_from(span(columns[8 * byte..8 * byte + 8]))
    prove every value in 0..256 {
      tables[byte][value] == product(data_columns, u64(value) <<% (8 * byte))
    } by {
      matrix.product_of_window(data_columns, 8 * byte, columns[8 * byte..8 * byte + 8], u64(value))
    }
  }

  tables
}

fn tabulate_verdicts(
  check_bits: CheckBits,
  stored_columns: [u16],
  tag_checks: [u16],
) -> List<Verdict> {
  require stored_columns.size <= 256, tag_checks.size <= 1 << 16
  claim result.size == 1 << check_bits
  claim names_every_fault(result, stored_columns, tag_checks)
  claim names_only_faults(result, stored_columns, tag_checks)

  var verdicts = List.filled(1 << check_bits, Verdict.uncorrectable)
  for bit, column in stored_columns { assign(edit verdicts, column, :flipped(u8(bit))) }
  for difference in 1..tag_checks.size {
    assign(edit verdicts, tag_checks[difference], :tag_differs(u16(difference)))
  }

  verdicts
}

// The search for the matrix isn't proved, so the promises rest on this check of its answer.
fn assign(edit verdicts: [Verdict], syndrome: u16, verdict: Verdict) {
  if not (0 < syndrome < verdicts.size and verdicts[syndrome] is :uncorrectable) {
    panic("the matrix gives each fault a syndrome to itself")
  }

  verdicts[syndrome] = verdict
}

// Tags run from 0 to one less than this.
pub fn Code.tag_count(self) -> Size {
  claim result == 1 << @shape.tag_bits

  @tag_checks.size
}

// The number of bits in a word. Their positions count the data bits first, from the lowest.
pub fn Code.stored_bits(self) -> Size {
  claim result == @shape.data_bits + @shape.check_bits

  @stored_columns.size
}

// Whether a word has no more data bits or check bits than this code does.
pub fn Code.fits(self, word: Word) -> Bool {
  claim result == (word.data < 1 << @shape.data_bits and word.check < 1 << @shape.check_bits)

  word.data <= @max_data and word.check < @verdicts.size
}

// Returns the word to store. The tag takes part in its check bits, and is then thrown away.
pub inline fn Code.encode(self, data: u64, tag: Int) -> Word {
  require data <= @max_data, 0 <= tag < @tag_count()
  claim result.data == data and result.check < 1 << @shape.check_bits and @fits(result)
  claim result == Word { data, check: @matrix_check(data, tag) }
  claim never panics
  claim never allocates

  Word { data, check: @data_check(data) ^ @tag_checks[tag] }
}

// Reads a word with the tag that the reader expects it to have. A repair isn't written back. To do
// that, encode the corrected data, but only if the tag is known to be right: a stale handle can get
// `repaired` from a word with a flipped bit, and writing that back would destroy the owner's data.
pub inline fn Code.decode(self, word: Word, tag: Int) -> Reading {
  require @fits(word), 0 <= tag < @tag_count()
  claim @bears_out(result, word, tag)
  claim never panics
  claim never allocates

  syndrome = @syndrome(word, tag)
  proof tags_differ_by_xor(self, word, tag)
  if syndrome == 0 { return :clean(word.data) }
  match @verdicts[syndrome] {
    :flipped(bit) => :repaired(@flip(word, bit).data, bit)
    :tag_differs(difference) => :wrong_tag(tag ^ Int(difference))
    :uncorrectable => :uncorrectable
  }
}

// Returns the word with one of its stored bits flipped, as a fault would leave it.
pub fn Code.flip(self, word: Word, bit: Int) -> Word {
  require @fits(word), 0 <= bit < @stored_bits()
  claim @fits(result)
  claim (result.data ^ word.data).count_ones() + (result.check ^ word.check).count_ones() == 1
  claim every at in 0..@stored_bits() { (@bit_at(result, at) != @bit_at(word, at)) == (at == bit) }

  proof a_flip_stays_in_range(word.data, @shape.data_bits, bit)
  proof a_flip_stays_in_range(word.check, @shape.check_bits, bit - @shape.data_bits)
  if bit < @shape.data_bits {
    Word { ..word, data: word.data ^ (u64(1) << bit) }
  } else {
    Word { ..word, check: word.check ^ (u16(1) << (bit - @shape.data_bits)) }
  }
}

// Whether the stored bit at a position is set.
pub spec fn Code.bit_at(self, word: Word, at: Int) -> Bool {
  require 0 <= at < @stored_bits()

  if at < @shape.data_bits {
    ((word.data >> at) & 1) == 1
  } else {
    ((word.check >> (at - @shape.data_bits)) & 1) == 1
  }
}

// The xor of the check bits that a word has, and those that its data and this tag would give it.
internal inline fn Code.syndrome(self, word: Word, tag: Int) -> u16 {
  require 0 <= tag < @tag_checks.size
  claim if word.check < @verdicts.size { result < @verdicts.size }
  claim result == @matrix_syndrome(word, tag)

  word.check ^ @data_check(word.data) ^ @tag_checks[tag]
}

inline fn Code.data_check(self, data: u64) -> u16 {
  claim result < @verdicts.size
  claim result == product(@stored_columns[..@shape.data_bits], data) by {
    bytes_add_up(@stored_columns[..@shape.data_bits], data)
  }

  @byte_check(data, 0)
    ^ @byte_check(data, 1)
    ^ @byte_check(data, 2)
    ^ @byte_check(data, 3)
    ^ @byte_check(data, 4)
    ^ @byte_check(data, 5)
    ^ @byte_check(data, 6)
    ^ @byte_check(data, 7)
}

inline fn Code.byte_check(self, data: u64, byte: Int) -> u16 {
  require 0 <= byte < 8
  claim result < @verdicts.size
  claim result == product(@stored_columns[..@shape.data_bits], only_byte(data, byte))

  @byte_checks[byte][u8.wrap(data >> (8 * byte))]
}
