// What it means for a tally to be exact. This really flips the bits of a word and reads it, and
// knows nothing about syndromes.

part of costs

pub spec type Kind = clean | repaired | wrong_tag | uncorrectable

pub spec fn kind_of(reading: Reading) -> Kind {
  match reading {
    :clean(_) => :clean
    :repaired(_, _) => :repaired
    :wrong_tag(_) => :wrong_tag
    :uncorrectable => :uncorrectable
  }
}

pub spec fn Tally.count(self, kind: Kind) -> Int {
  match kind {
    :clean => @clean
    :repaired => @repaired
    :wrong_tag => @wrong_tag
    :uncorrectable => @uncorrectable
  }
}

pub spec fn Tally.is_within(self, limit: Int) -> Bool {
  0 <= @clean <= limit
    and 0 <= @repaired <= limit
    and 0 <= @wrong_tag <= limit
    and 0 <= @uncorrectable <= limit
}

// Counts the ways to flip exactly `flips` of the bits below `end` that give this kind of reading.
pub spec fn count_reads(code: Code, word: Word, tag: Int, flips: Int, end: Int, kind: Kind) -> Int {
  require code.fits(word), 0 <= tag < code.tag_count(), end <= code.stored_bits()
  decreases end

  if flips <= 0 {
    return if kind_of(code.decode(word, tag)) == kind { 1 } else { 0 }
  }

  if end <= 0 { return 0 }
  count_reads(code, word, tag, flips, end - 1, kind)
    + count_reads(code, code.flip(word, end - 1), tag, flips - 1, end - 1, kind)
}

// Whether a tally is right for reads by a word's owner, whatever its data and its tag.
pub spec fn tallies_flips(tally: Tally, code: Code, flips: Size) -> Bool {
  every data in 0..=code.max_data {
    every owner in 0..code.tag_count() {
      every kind: Kind {
        tally.count(kind)
          == count_reads(code, code.encode(data, owner), owner, flips, code.stored_bits(), kind)
      }
    }
  }
}

// The same count over all of a word's bits, added up for each tag below `end` but the owner's.
pub spec fn count_stale_reads(
  code: Code,
  word: Word,
  owner: Int,
  flips: Int,
  end: Int,
  kind: Kind,
) -> Int {
  require code.fits(word), end <= code.tag_count()
  decreases end

  if end <= 0 { return 0 }
  tag = end - 1
  count_stale_reads(code, word, owner, flips, end - 1, kind)
    + if tag == owner {
      0
    } else {
      count_reads(code, word, tag, flips, code.stored_bits(), kind)
    }
}

// Whether a tally is right for reads with every wrong tag, whatever the word's data and its tag.
pub spec fn tallies_stale_reads(tally: Tally, code: Code, flips: Size) -> Bool {
  every data in 0..=code.max_data {
    every owner in 0..code.tag_count() {
      every kind: Kind {
        tally.count(kind)
          == count_stale_reads(code, code.encode(data, owner), owner, flips, code.tag_count(), kind)
      }
    }
  }
}

// Whether there's a cost for each width in turn, with what that width has lost against the last.
pub spec fn charges_each_bit(costs: [TagCost]) -> Bool {
  every at, cost in costs {
    cost.tag_bits == at
      and cost.lost
        == if at == 0 { 0 } else { costs[at - 1].tally.uncorrectable - cost.tally.uncorrectable }
  }
}

pub spec fn has_widths(code: Code, data_bits: Int, check_bits: Int, tag_bits: Int) -> Bool {
  code.shape.data_bits == data_bits
    and code.shape.check_bits == check_bits
    and code.shape.tag_bits == tag_bits
}
