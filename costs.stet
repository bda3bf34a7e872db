// Counts what reads answer when several things go wrong at once.
//
// The counts are exact, and aren't sampled. They hold for any data and any owner's tag, because a
// syndrome depends only on the faults. They are i128s, since 80 bits can flip in 2^80 ways.

pub module

import ./parity_tags { Code, Word }

// How many cases get each kind of reading.
pub data Tally { clean: i128 = 0, repaired: i128 = 0, wrong_tag: i128 = 0, uncorrectable: i128 = 0 }

pub fn Tally.total(self) -> i128 { @clean + @repaired + @wrong_tag + @uncorrectable }

// Tallies reads with the right tag, over every way to flip exactly `flips` of a word's bits. With
// two flips or more, each `clean` or `repaired` has returned wrong data.
pub fn tally_flips(code: Code, flips: Size) -> Tally {
  tally_syndromes(code, count_syndromes(code, flips))
}

// Tallies reads with every wrong tag, over every way to flip exactly `flips` of a word's bits. Each
// `clean` or `repaired` has given data to a stale handle.
pub fn tally_stale_reads(code: Code, flips: Size) -> Tally {
  with_right_tag = count_syndromes(code, flips)
  var with_any_tag = copy with_right_tag
  for column in code.tag_columns {
    with_any_tag = List.filled_by(
      with_any_tag.size,
      syndrome => with_any_tag[syndrome] + with_any_tag[syndrome ^ Int(column)],
    )
  }

  with_wrong_tag = List.filled_by(with_any_tag.size, at => with_any_tag[at] - with_right_tag[at])
  tally_syndromes(code, with_wrong_tag)
}

// For each syndrome, counts the sets of exactly `flips` stored bits that would cause it.
fn count_syndromes(code: Code, flips: Size) -> List<i128> {
  zeros = List.filled(1 << code.shape.check_bits, i128(0))
  if flips > code.stored_bits() { return zeros }

  // counts[n] is for sets of n bits, out of the columns that have been seen so far.
  var counts = List.filled(flips + 1, zeros)
  counts[0][0] = 1
  for seen, column in code.stored_columns {
    // The largest sets go first, so that none takes this column twice.
    for n in reverse 1..=min(flips, seen + 1) { add_shifted(edit counts[n], counts[n - 1], column) }
  }

  counts.remove(flips)
}

fn add_shifted(edit totals: [i128], counts: [i128], column: u16) {
  for syndrome, count in counts { totals[syndrome ^ Int(column)] += count }
}

// Asks the real decoder about each syndrome. With no data and no tag, it's the word's check bits.
fn tally_syndromes(code: Code, counts: [i128]) -> Tally {
  var tally = Tally {}
  for syndrome, count in counts {
    match code.decode(Word { data: 0, check: u16(syndrome) }, 0) {
      :clean(_) => tally.clean += count
      :repaired(_, _) => tally.repaired += count
      :wrong_tag(_) => tally.wrong_tag += count
      :uncorrectable => tally.uncorrectable += count
    }
  }

  tally
}
