// Why counting syndromes gives the same tallies as really flipping the bits.

part of costs

// The number of ways to flip exactly `flips` of the bits below `end` and get this syndrome.
spec fn ways(columns: [u16], end: Int, flips: Int, syndrome: u16) -> Int {
  require 0 <= end <= columns.size
  claim 0 <= result <= 1 << end
  claim if flips > end { result == 0 }
  decreases end

  if flips <= 0 {
    return if syndrome == 0 { 1 } else { 0 }
  }

  if end == 0 { return 0 }
  ways(columns, end - 1, flips, syndrome)
    + ways(columns, end - 1, flips - 1, syndrome ^ columns[end - 1])
}

spec fn counts_ways(counts: [i128], code: Code, end: Int, flips: Int) -> Bool {
  require 0 <= end <= code.stored_bits()

  counts.size == 1 << code.shape.check_bits and every syndrome, count in counts {
    count == ways(code.stored_columns, end, flips, u16(syndrome))
  }
}

spec fn are_widenings(codes: [Code]) -> Bool {
  every at, code in codes { code.shape.tag_bits == at and code.widens(codes[0]) }
}

spec fn are_within(counts: [i128], limit: Int) -> Bool {
  every count in counts { 0 <= count <= limit }
}

proof fn ways_are_few(counts: [i128], code: Code, end: Int, flips: Int) {
  require 0 <= end <= code.stored_bits(), counts_ways(counts, code, end, flips)
  claim are_within(counts, 1 << 80)
}

// A set of bits either leaves the next column out, or adds it to a set that has one bit fewer.
proof fn one_more_column(
  code: Code,
  seen: Int,
  flips: Int,
  without: [i128],
  fewer: [i128],
  totals: [i128],
) {
  require 0 <= seen < code.stored_bits(), flips > 0, totals.size == without.size
  require counts_ways(without, code, seen, flips), counts_ways(fewer, code, seen, flips - 1)

  spec column = code.stored_columns[seen]

  require every at, total in totals {
    0 <= at ^ Int(column) < fewer.size and total == without[at] + fewer[at ^ Int(column)]
  }

  claim counts_ways(totals, code, seen + 1, flips)
}

// The kind of reading that a syndrome gets.
spec fn kind_at(code: Code, syndrome: Int) -> Kind {
  opaque

  require 0 <= syndrome < 1 << code.shape.check_bits

  kind_of(code.decode(Word { data: 0, check: u16(syndrome) }, 0))
}

// Adds up the counts of the syndromes below `until` that get this kind of reading.
spec fn weigh(code: Code, kind: Kind, counts: [i128], until: Int) -> Int {
  require 0 <= until <= counts.size, counts.size == 1 << code.shape.check_bits
  decreases until

  if until == 0 { return 0 }
  weigh(code, kind, counts, until - 1)
    + if kind_at(code, until - 1) == kind { counts[until - 1] } else { 0 }
}

// The same, for the ways to reach each syndrome from a word whose syndrome is already `start`.
spec fn weigh_ways(code: Code, kind: Kind, end: Int, flips: Int, start: u16, until: Int) -> Int {
  require 0 <= end <= code.stored_bits(), 0 <= until <= 1 << code.shape.check_bits
  decreases until

  if until == 0 { return 0 }
  weigh_ways(code, kind, end, flips, start, until - 1)
    + if kind_at(code, until - 1) == kind {
      ways(code.stored_columns, end, flips, u16(until - 1) ^ start)
    } else {
      0
    }
}

// The weighed ways follow the same recursion as `count_reads`.
proof fn weighed_ways_recur(code: Code, kind: Kind, end: Int, flips: Int, start: u16, until: Int) {
  require 0 <= end <= code.stored_bits(), 0 <= until <= 1 << code.shape.check_bits
  claim weigh_ways(code, kind, end, flips, start, until)
    == if flips <= 0 {
      if start < until and kind_at(code, start) == kind { 1 } else { 0 }
    } else if end == 0 {
      0
    } else {
      weigh_ways(code, kind, end - 1, flips, start, until)
        + weigh_ways(code, kind, end - 1, flips - 1, start ^ code.stored_columns[end - 1], until)
    }

  decreases until

  if until > 0 {
    weighed_ways_recur(code, kind, end, flips, start, until - 1)
    prove (u16(until - 1) ^ start == 0) == (start == until - 1)
    if end > 0 {
      prove (u16(until - 1) ^ start) ^ code.stored_columns[end - 1]
        == u16(until - 1) ^ (start ^ code.stored_columns[end - 1])
    }
  }
}

proof fn ways_give_reads(code: Code, word: Word, tag: Int, flips: Int, end: Int, kind: Kind) {
  require code.fits(word), 0 <= tag < code.tag_count(), 0 <= end <= code.stored_bits()

  spec start = code.matrix_syndrome(word, tag)
  spec syndromes = 1 << code.shape.check_bits
  claim count_reads(code, word, tag, flips, end, kind)
    == weigh_ways(code, kind, end, flips, start, syndromes)

  decreases end

  weighed_ways_recur(code, kind, end, flips, start, syndromes)
  if flips <= 0 {
    parity_tags.the_syndrome_decides(code, word, tag)
  } else if end > 0 {
    parity_tags.a_flip_adds_its_column(code, word, tag, end - 1)
    ways_give_reads(code, word, tag, flips, end - 1, kind)
    ways_give_reads(code, code.flip(word, end - 1), tag, flips - 1, end - 1, kind)
  }
}

proof fn counts_weigh_as_ways(code: Code, kind: Kind, flips: Int, counts: [i128], until: Int) {
  require counts_ways(counts, code, code.stored_bits(), flips), 0 <= until <= counts.size
  claim weigh(code, kind, counts, until)
    == weigh_ways(code, kind, code.stored_bits(), flips, 0, until)
  decreases until

  if until > 0 { counts_weigh_as_ways(code, kind, flips, counts, until - 1) }
}

proof fn flips_are_tallied(code: Code, flips: Size, counts: [i128], tally: Tally) {
  require counts_ways(counts, code, code.stored_bits(), flips)
  require every kind: Kind { tally.count(kind) == weigh(code, kind, counts, counts.size) }
  claim tallies_flips(tally, code, flips)

  prove every data in 0..=code.max_data {
    every owner in 0..code.tag_count() {
      every kind: Kind {
        tally.count(kind)
          == count_reads(code, code.encode(data, owner), owner, flips, code.stored_bits(), kind)
      }
    }
  } by {
    prove code.matrix_syndrome(code.encode(data, owner), owner) == 0
    ways_give_reads(code, code.encode(data, owner), owner, flips, code.stored_bits(), kind)
    counts_weigh_as_ways(code, kind, flips, counts, counts.size)
  }
}
