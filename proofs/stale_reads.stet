// Why doubling the counts once for each tag column gives the same tally as reading with each tag.

part of costs

// Adds up the counts that each tag below `tags` would move to this syndrome.
spec fn with_tags(columns: [u16], counts: [i128], syndrome: u16, tags: Int) -> Int {
  require 0 <= tags <= 1 << 16
  decreases tags

  if tags == 0 { return 0 }
  with_tags(columns, counts, syndrome, tags - 1)
    + count_at(counts, syndrome ^ product(columns, u64(tags - 1)))
}

spec fn count_at(counts: [i128], syndrome: u16) -> Int { counts.get(syndrome) else 0 }

spec fn counts_with_tags(totals: [i128], code: Code, counts: [i128], tags: Int) -> Bool {
  require 0 <= tags <= 1 << 16

  totals.size == 1 << code.shape.check_bits and every syndrome, total in totals {
    total == with_tags(code.tag_columns, counts, u16(syndrome), tags)
  }
}

proof fn tag_bit_adds_its_column(columns: [u16], at: Int, low: Int) {
  require 0 <= at < columns.size, at < 16, 0 <= low < 1 << at
  claim product(columns, u64((1 << at) + low)) == product(columns, u64(low)) ^ columns[at]

  prove u64((1 << at) + low) == u64(low) ^ (u64(1) << at)

  matrix.product_is_linear(columns, u64(low), u64(1) << at)
  matrix.product_of_one_bit(columns, at)
}

// The tags from 2^at on repeat the ones before them, moved by column `at`.
proof fn tags_double(columns: [u16], counts: [i128], syndrome: u16, at: Int, more: Int) {
  require 0 <= at < columns.size, at < 16, 0 <= more <= 1 << at
  claim with_tags(columns, counts, syndrome, (1 << at) + more)
    == with_tags(columns, counts, syndrome, 1 << at)
      + with_tags(columns, counts, syndrome ^ columns[at], more)
  decreases more

  if more > 0 {
    tags_double(columns, counts, syndrome, at, more - 1)
    tag_bit_adds_its_column(columns, at, more - 1)
    prove syndrome ^ product(columns, u64((1 << at) + more - 1))
      == (syndrome ^ columns[at]) ^ product(columns, u64(more - 1))
  }
}

proof fn with_tags_is_bounded(columns: [u16], counts: [i128], syndrome: u16, tags: Int) {
  require 0 < tags <= 1 << 16, are_within(counts, 1 << 80)
  claim count_at(counts, syndrome) <= with_tags(columns, counts, syndrome, tags) <= tags * (1 << 80)
  decreases tags

  matrix.product_of_zero(columns)
  if tags > 1 { with_tags_is_bounded(columns, counts, syndrome, tags - 1) }
}

proof fn tag_totals_are_few(totals: [i128], code: Code, counts: [i128], tags: Int) {
  require 0 < tags <= 1 << 15, counts_with_tags(totals, code, counts, tags)
  require counts.size == totals.size, are_within(counts, 1 << 80)
  claim every at, total in totals { 0 <= counts[at] <= total <= 1 << 95 } by {
    with_tags_is_bounded(code.tag_columns, counts, u16(at), tags)
  }
}

proof fn one_more_tag_column(code: Code, counts: [i128], seen: Int, totals: [i128]) {
  require 0 <= seen < code.tag_columns.size, counts_with_tags(totals, code, counts, 1 << seen)

  spec column = code.tag_columns[seen]
  claim every at, total in totals {
    0 <= at ^ Int(column) < totals.size
      and total + totals[at ^ Int(column)]
        == with_tags(code.tag_columns, counts, u16(at), 1 << (seen + 1))
  } by {
    prove column < 1 << code.shape.check_bits
    prove 0 <= at ^ Int(column) < totals.size and u16(at ^ Int(column)) == u16(at) ^ column
    tags_double(code.tag_columns, counts, u16(at), seen, 1 << seen)
  }
}

// Every owner sees the same differences of tags, in another order.
proof fn the_owner_makes_no_difference(
  columns: [u16],
  counts: [i128],
  syndrome: u16,
  width: Int,
  owner: Int,
) {
  require 0 <= width <= columns.size, width < 16, 0 <= owner < 1 << width

  spec moved = syndrome ^ product(columns, u64(owner))
  claim with_tags(columns, counts, moved, 1 << width)
    == with_tags(columns, counts, syndrome, 1 << width)

  decreases width

  if width == 0 {
    matrix.product_of_zero(columns)
  } else {
    spec half = 1 << (width - 1)
    spec column = columns[width - 1]
    spec low = if owner < half { owner } else { owner - half }
    spec shift = product(columns, u64(low))
    tags_double(columns, counts, syndrome, width - 1, half)
    tags_double(columns, counts, moved, width - 1, half)
    the_owner_makes_no_difference(columns, counts, syndrome, width - 1, low)
    the_owner_makes_no_difference(columns, counts, syndrome ^ column, width - 1, low)
    tag_bit_adds_its_column(columns, width - 1, low)
    if owner < half {
      prove moved == syndrome ^ shift and moved ^ column == (syndrome ^ column) ^ shift
    } else {
      prove moved == (syndrome ^ column) ^ shift and moved ^ column == syndrome ^ shift
    }
  }
}

// Like `weigh_ways`, for reads of an owner's word with each tag below `tags`.
spec fn weigh_tags(
  code: Code,
  kind: Kind,
  counts: [i128],
  start: u16,
  tags: Int,
  until: Int,
) -> Int {
  require 0 <= tags <= 1 << 16, 0 <= until <= 1 << code.shape.check_bits
  decreases until

  if until == 0 { return 0 }
  weigh_tags(code, kind, counts, start, tags, until - 1)
    + if kind_at(code, until - 1) == kind {
      with_tags(code.tag_columns, counts, u16(until - 1) ^ start, tags)
    } else {
      0
    }
}

proof fn xor_fits(a: u16, b: u16, rows: Int) {
  require 0 <= rows <= 16, a < 1 << rows, b < 1 << rows
  claim a ^ b < 1 << rows
}

// What the last tag adds to one syndrome's count.
proof fn one_more_tag(code: Code, flips: Int, counts: [i128], at: u16, start: u16, tags: Int) {
  require counts_ways(counts, code, code.stored_bits(), flips)
  require at < counts.size, start < counts.size, 0 < tags <= code.tag_count()

  spec shift = product(code.tag_columns, u64(tags - 1))
  claim with_tags(code.tag_columns, counts, at ^ start, tags)
    == with_tags(code.tag_columns, counts, at ^ start, tags - 1)
      + ways(code.stored_columns, code.stored_bits(), flips, at ^ (start ^ shift))

  // The tag's columns fit in the rows, so the syndrome that it moves to has a count.
  parity_tags.every_code_tells_faults_apart(code)
  spec syndrome = at ^ (start ^ shift)
  prove (at ^ start) ^ shift == syndrome by bits
  xor_fits(start, shift, code.shape.check_bits)
  xor_fits(at, start ^ shift, code.shape.check_bits)
}

proof fn weighed_tags_recur(
  code: Code,
  kind: Kind,
  flips: Int,
  counts: [i128],
  start: u16,
  tags: Int,
  until: Int,
) {
  require counts_ways(counts, code, code.stored_bits(), flips), start < counts.size
  require 0 <= tags <= code.tag_count(), 0 <= until <= counts.size
  claim weigh_tags(code, kind, counts, start, tags, until)
    == if tags == 0 {
      0
    } else {
      weigh_tags(code, kind, counts, start, tags - 1, until) + weigh_ways(
        code,
        kind,
        code.stored_bits(),
        flips,
        start ^ product(code.tag_columns, u64(tags - 1)),
        until,
      )
    }

  decreases until

  if until > 0 {
    weighed_tags_recur(code, kind, flips, counts, start, tags, until - 1)
    if tags > 0 {
      one_more_tag(code, flips, counts, u16(until - 1), start, tags)
    }
  }
}

proof fn tags_give_reads(
  code: Code,
  data: u64,
  owner: Int,
  flips: Int,
  counts: [i128],
  tags: Int,
  kind: Kind,
) {
  require counts_ways(counts, code, code.stored_bits(), flips)
  require data <= code.max_data, 0 <= owner < code.tag_count(), 0 <= tags <= code.tag_count()

  spec word = code.encode(data, owner)
  spec start = product(code.tag_columns, u64(owner))
  claim count_stale_reads(code, word, owner, flips, tags, kind)
    == weigh_tags(code, kind, counts, start, tags, counts.size)
      - if owner < tags {
        weigh_ways(code, kind, code.stored_bits(), flips, 0, counts.size)
      } else {
        0
      }

  decreases tags

  weighed_tags_recur(code, kind, flips, counts, start, tags, counts.size)
  if tags > 0 {
    tags_give_reads(code, data, owner, flips, counts, tags - 1, kind)
    a_stale_read_starts_at_both_tags(code, data, owner, tags - 1)
    ways_give_reads(code, word, tags - 1, flips, code.stored_bits(), kind)
  }
}

proof fn a_stale_read_starts_at_both_tags(code: Code, data: u64, owner: Int, tag: Int) {
  require data <= code.max_data, 0 <= owner < code.tag_count(), 0 <= tag < code.tag_count()

  spec syndrome = code.matrix_syndrome(code.encode(data, owner), tag)
  claim syndrome == product(code.tag_columns, u64(owner)) ^ product(code.tag_columns, u64(tag))
  claim if tag == owner { syndrome == 0 }

  prove syndrome == code.matrix_check(data, owner) ^ code.matrix_check(data, tag)
}

spec fn counts_wrong_tags(stale: [i128], code: Code, counts: [i128]) -> Bool {
  stale.size == 1 << code.shape.check_bits
    and counts.size == stale.size
    and every at, count in stale {
      count == with_tags(code.tag_columns, counts, u16(at), code.tag_count()) - counts[at]
    }
}

proof fn stale_counts_weigh_as_tags(
  code: Code,
  kind: Kind,
  counts: [i128],
  stale: [i128],
  owner: Int,
  until: Int,
) {
  require counts_wrong_tags(stale, code, counts),
    0 <= owner < code.tag_count(),
    0 <= until <= stale.size

  spec start = product(code.tag_columns, u64(owner))
  claim weigh(code, kind, stale, until)
    == weigh_tags(code, kind, counts, start, code.tag_count(), until)
      - weigh(code, kind, counts, until)

  decreases until

  if until > 0 {
    stale_counts_weigh_as_tags(code, kind, counts, stale, owner, until - 1)
    the_owner_makes_no_difference(
      code.tag_columns,
      counts,
      u16(until - 1),
      code.shape.tag_bits,
      owner,
    )
  }
}

proof fn stale_reads_are_tallied(
  code: Code,
  flips: Size,
  counts: [i128],
  stale: [i128],
  tally: Tally,
) {
  require counts_ways(counts, code, code.stored_bits(), flips),
    counts_wrong_tags(stale, code, counts)
  require every kind: Kind { tally.count(kind) == weigh(code, kind, stale, stale.size) }
  claim tallies_stale_reads(tally, code, flips)

  prove every data in 0..=code.max_data {
    every owner in 0..code.tag_count() {
      every kind: Kind {
        tally.count(kind)
          == count_stale_reads(code, code.encode(data, owner), owner, flips, code.tag_count(), kind)
      }
    }
  } by {
    tags_give_reads(code, data, owner, flips, counts, code.tag_count(), kind)
    stale_counts_weigh_as_tags(code, kind, counts, stale, owner, stale.size)
    counts_weigh_as_ways(code, kind, flips, counts, counts.size)
  }
}
