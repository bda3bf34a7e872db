// Counts what reads answer when several things go wrong at once, and what each tag bit costs.
//
// The counts are exact, and aren't sampled. They hold for any data and any owner's tag, because a
// syndrome depends only on the faults. They are i128s, since 80 bits can flip in 2^80 ways.
//
// So one syndrome's count is at most 2^80, or 2^95 with every tag, and 2^16 of those add up to at
// most 2^111. That's loose, but it leaves room to total a tally and multiply by 10,000.

pub module

must only panic explicitly

part exact, proofs/counting, proofs/stale_reads

import unicode
import ./matrix { product }
import ./parity_tags { Code, Reading, Refusal, Word, widest_tag }
import ./shape { is_possible }

// How many cases get each kind of reading.
pub data Tally { clean: i128 = 0, repaired: i128 = 0, wrong_tag: i128 = 0, uncorrectable: i128 = 0 }

pub fn Tally.total(self) -> i128 {
  // Four such counts can't overflow. Only a tally that's made by hand could have a larger one.
  require is_summable(@clean),
    is_summable(@repaired),
    is_summable(@wrong_tag),
    is_summable(@uncorrectable)

  @clean + @repaired + @wrong_tag + @uncorrectable
}

fn is_summable(count: i128) -> Bool { -(1 << 125) <= count < 1 << 125 }

// Tallies reads with the right tag, over every way to flip exactly `flips` of a word's bits. With
// two flips or more, each `clean` or `repaired` has returned wrong data.
pub fn tally_flips(code: Code, flips: Size) -> Tally {
  claim tallies_flips(result, code, flips) and result.is_within(1 << 111)

  counts = count_syndromes(code, flips)
  tally = tally_syndromes(code, counts)
  proof flips_are_tallied(code, flips, counts, tally)
  tally
}

// Tallies reads with every wrong tag, over every way to flip exactly `flips` of a word's bits. Each
// `clean` or `repaired` has given data to a stale handle.
pub fn tally_stale_reads(code: Code, flips: Size) -> Tally {
  claim tallies_stale_reads(result, code, flips) and result.is_within(1 << 111)

  with_right_tag = count_syndromes(code, flips)
  with_any_tag = spread_over_tags(code, with_right_tag)
  proof tag_totals_are_few(with_any_tag, code, with_right_tag, code.tag_count())
  with_wrong_tag = List.filled_by(with_any_tag.size, at => with_any_tag[at] - with_right_tag[at])
  tally = tally_syndromes(code, with_wrong_tag)
  proof stale_reads_are_tallied(code, flips, with_right_tag, with_wrong_tag, tally)
  tally
}

// How one tag width copes with some number of flips, in reads with the right tag.
pub data TagCost {
  tag_bits: Int,
  tally: Tally,
  // How many of the patterns were `uncorrectable` with one tag bit fewer, and are now `wrong_tag`.
  lost: i128,
}

// Returns the cost of each tag width, from 0 to the widest, in patterns of exactly `flips` bits.
pub fn per_tag_bit(data_bits: Int, check_bits: Int, flips: Size) -> List<TagCost> fails Refusal {
  claim succeeds == is_possible(data_bits, check_bits, 0)
  claim if fails refusal { refusal.is_true_of(data_bits, check_bits, 0) }
  claim if succeeds {
    result.size == widest_tag(data_bits, check_bits) + 1 and charges_each_bit(result)
  }

  claim if succeeds {
    every tag_bits, cost in result {
      every code: Code {
        if has_widths(code, data_bits, check_bits, tag_bits) {
          tallies_flips(cost.tally, code, flips)
        }
      }
    }
  }

  codes = every_width(data_bits, check_bits)
  prove every tag_bits, built in codes {
    every code: Code {
      if has_widths(code, data_bits, check_bits, tag_bits) { identical(code, built) }
    }
  } by {
    parity_tags.the_widths_decide_the_code(code, built)
  }

  costs_of(codes, flips)
}

// Returns a table to print, with a row for each tag width, that covers from 2 to `max_flips` flips.
pub fn report(data_bits: Int, check_bits: Int, max_flips: Size = 4) -> Text fails Refusal {
  claim succeeds == is_possible(data_bits, check_bits, 0)
  claim if fails refusal { refusal.is_true_of(data_bits, check_bits, 0) }

  codes = every_width(data_bits, check_bits)
  var rows: List<List<Text>> = [["tag bits"]]
  for code in codes { rows.push(["{code.shape.tag_bits}"]) }

  for flips in 2..=min(max_flips, data_bits + check_bits) {
    rows[0].append(["{flips} flips", "cost"])
    for cost in costs_of(codes, flips) {
      detected = percent(cost.tally.uncorrectable, cost.tally.total())
      rows[cost.tag_bits + 1].append([detected, "{cost.lost}"])
    }
  }

  rows[0].push("stale + 1 flip")
  for code in codes {
    rows[code.shape.tag_bits + 1].push(share_without_data(tally_stale_reads(code, 1)))
  }

  grid = unicode.format_table(rows, List.filled(rows[0].size, unicode.Align.right))
  "{data_bits.with_noun("data bit", "data bits")}, {check_bits} check bits\n{grid}{legend}"
}

const legend = """
  N flips: the share of such errors that a read with the right tag calls uncorrectable.
  cost: how many more of them this tag bit causes to be blamed on the tag.
  stale + 1 flip: the share of reads with a wrong tag and a flipped bit that get no data.
  """

fn share_without_data(tally: Tally) -> Text {
  proved require tally.is_within(1 << 111)

  percent(tally.wrong_tag + tally.uncorrectable, tally.total())
}

fn percent(part: i128, whole: i128) -> Text {
  proved require 0 <= part <= whole <= 1 << 113

  if whole == 0 { return "-" }
  hundredths = hundredths_of_percent(part, whole)
  "{hundredths / 100}.{(hundredths % 100).zero_pad(2)}%"
}

// It rounds down, so that 100.00% means every case.
fn hundredths_of_percent(part: i128, whole: i128) -> Int {
  proved require 0 <= part <= whole <= 1 << 113 and whole > 0
  claim result * whole <= part * 10_000 < (result + 1) * whole
  claim 0 <= result <= 10_000 and (result == 10_000) == (part == whole)

  Int(part * 10_000 / whole)
}

fn every_width(data_bits: Int, check_bits: Int) -> List<Code> fails Refusal {
  claim succeeds == is_possible(data_bits, check_bits, 0)
  claim if fails refusal { refusal.is_true_of(data_bits, check_bits, 0) }
  claim if succeeds {
    result.size == widest_tag(data_bits, check_bits) + 1
      and are_widenings(result)
      and every tag_bits, code in result { has_widths(code, data_bits, check_bits, tag_bits) }
  }

  var codes = List<Code>()
  for tag_bits in 0..widest_tag(data_bits, check_bits) + 1 {
    invariant codes.size == tag_bits and are_widenings(codes)
    invariant every at, code in codes { has_widths(code, data_bits, check_bits, at) }

    codes.push(Code.new(data_bits, check_bits, tag_bits))
    proof parity_tags.a_wider_tag_just_adds_columns(codes[0], codes[tag_bits])
  }

  codes
}

fn costs_of(codes: [Code], flips: Size) -> List<TagCost> {
  require not codes.is_empty()
  proved require are_widenings(codes)
  claim result.size == codes.size and charges_each_bit(result)
  claim every at, cost in result { tallies_flips(cost.tally, codes[at], flips) }
  claim every cost in result { cost.tally.is_within(1 << 111) }

  // The stored bits have the same columns at every tag width, so one count serves for all.
  counts = count_syndromes(codes[0], flips)
  var costs = List<TagCost>()
  for at, code in codes {
    invariant costs.size == at and charges_each_bit(costs)

    tally = tally_syndromes(code, counts)
    proof flips_are_tallied(code, flips, counts, tally)
    lost = if costs.last() is some(last) {
      last.tally.uncorrectable - tally.uncorrectable
    } else {
      0
    }

    costs.push(TagCost { tag_bits: code.shape.tag_bits, tally, lost })
  }

  costs
}

// For each syndrome, counts the sets of exactly `flips` stored bits that would cause it.
fn count_syndromes(code: Code, flips: Size) -> List<i128> {
  claim counts_ways(result, code, code.stored_bits(), flips)
  claim are_within(result, 1 << 80) by { ways_are_few(result, code, code.stored_bits(), flips) }

  zeros = List.filled(1 << code.shape.check_bits, i128(0))
  if flips > code.stored_bits() { return zeros }

  // counts[n] is for sets of n bits, out of the columns that have been seen so far.
  var counts = List.filled(flips + 1, zeros)
  counts[0][0] = 1
  for seen, column in code.stored_columns {
    invariant every n, row in counts { counts_ways(row, code, seen, n) }

    // The largest sets go first, so that none takes this column twice.
    for n in reverse 1..min(flips, seen + 1) + 1 {
      invariant every m, row in counts {
        counts_ways(row, code, if m == 0 or m >= n { seen + 1 } else { seen }, m)
      }

      spec before = counts[n]
      add_shifted(edit counts[n], counts[n - 1], column)
      proof one_more_column(code, seen, n, before, counts[n - 1], counts[n])
    }
  }

  counts.remove(flips)
}

fn add_shifted(edit totals: [i128], counts: [i128], column: u16) {
  proved require totals.size == counts.size and column < counts.size
  proved require any rows in 1..=16 { counts.size == 1 << rows }
  proved require are_within(totals, 1 << 80) and are_within(counts, 1 << 80)
  claim every at, total in totals {
    0 <= at ^ Int(column) < counts.size and total == (old totals)[at] + counts[at ^ Int(column)]
  }

  for syndrome, count in counts {
    invariant every at, total in totals {
      0 <= at ^ Int(column) < counts.size
        and total
          == (old totals)[at]
            + if at ^ Int(column) < syndrome { counts[at ^ Int(column)] } else { 0 }
    }

    totals[syndrome ^ Int(column)] += count
  }
}

// Turns the counts for reads with the right tag into those for reads with every tag.
fn spread_over_tags(code: Code, counts: [i128]) -> List<i128> {
  proved require counts.size == 1 << code.shape.check_bits and are_within(counts, 1 << 80)
  claim counts_with_tags(result, code, counts, code.tag_count())

  var totals = copy counts
  proof matrix.product_of_zero(code.tag_columns)
  for seen, column in code.tag_columns {
    invariant counts_with_tags(totals, code, counts, 1 << seen)

    proof tag_totals_are_few(totals, code, counts, 1 << seen)
    proof one_more_tag_column(code, counts, seen, totals)
    proof parity_tags.every_code_tells_faults_apart(code)
    prove column < totals.size
    totals =
      List.filled_by(totals.size, syndrome => totals[syndrome] + totals[syndrome ^ Int(column)])
  }

  totals
}

// Asks the real decoder about each syndrome. With no data and no tag, it's the word's check bits.
fn tally_syndromes(code: Code, counts: [i128]) -> Tally {
  proved require counts.size == 1 << code.shape.check_bits and are_within(counts, 1 << 95)
  claim result.is_within(1 << 111)
  claim every kind: Kind { result.count(kind) == weigh(code, kind, counts, counts.size) }

  var tally = Tally {}
  for syndrome, count in counts {
    invariant tally.is_within(syndrome * (1 << 95))
    invariant every kind: Kind { tally.count(kind) == weigh(code, kind, counts, syndrome) }

    match code.decode(Word { data: 0, check: u16(syndrome) }, 0) {
      :clean(_) => tally.clean += count
      :repaired(_, _) => tally.repaired += count
      :wrong_tag(_) => tally.wrong_tag += count
      :uncorrectable => tally.uncorrectable += count
    }
  }

  tally
}
