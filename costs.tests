// The plain version really flips each set of bits in a word, and reads it with each tag.
fn try_flips(code: Code, word: Word, tags: [Int], flips: Int, from: Int, edit tally: Tally) {
  if flips > 0 {
    for bit in from..code.stored_bits() {
      try_flips(code, code.flip(word, bit), tags, flips - 1, bit + 1, edit tally)
    }

    return
  }

  for tag in tags {
    match code.decode(word, tag) {
      :clean(_) => tally.clean += 1
      :repaired(_, _) => tally.repaired += 1
      :wrong_tag(_) => tally.wrong_tag += 1
      :uncorrectable => tally.uncorrectable += 1
    }
  }
}

fn expect_plain_tallies(code: Code, flips: Size) {
  owner = code.tag_count() * 2 / 3
  word = code.encode(0x9e37_79b9 & code.max_data, owner)
  wrong_tags = List.filled_by(code.tag_count(), tag => tag).filter(tag => tag != owner)

  var owned = Tally {}, stale = Tally {}
  try_flips(code, word, [owner], flips, 0, edit owned)
  try_flips(code, word, wrong_tags, flips, 0, edit stale)
  expect tally_flips(code, flips) == owned
  expect tally_stale_reads(code, flips) == stale
}

test "the tallies are what really flipping the bits gives" {
  (data_bits, check_bits, tag_bits) = each((1, 2, 0), (8, 5, 2), (8, 6, 5), (9, 4, 1), (32, 7, 3))
  expect_plain_tallies(Code.new(data_bits, check_bits, tag_bits), each(0..=3))
}

test "the tallies are exact for tags of more than a byte" {
  (data_bits, check_bits, tag_bits, flips) = each((3, 10, 9, 3), (5, 13, 11, 2), (2, 16, 15, 1))
  expect_plain_tallies(Code.new(data_bits, check_bits, tag_bits), flips)
}

test "every wrong tag is counted once, at every tag width" {
  code = Code.new(64, 16, each(0..16))
  expect tally_stale_reads(code, 0) == Tally { wrong_tag: (1 << code.shape.tag_bits) - 1 }
}

test "one fault is always explained, and two flips never return data" {
  code = Code.new(64, 8, 7)
  expect tally_flips(code, 1) == Tally { repaired: 72 }
  expect tally_stale_reads(code, 0) == Tally { wrong_tag: 127 }
  expect tally_flips(code, 2) == Tally { wrong_tag: 72 * 71 / 2 }
}

test "counts that don't fit in 64 bits are still exact" {
  // This is 72 choose 36.
  expect "{tally_flips(Code.new(64, 8, 7), 36).total()}" == "442512540276836779204"
}

test "the largest tally is exact" {
  // This is 80 choose 40, for each of 32,767 wrong tags.
  expect "{tally_stale_reads(Code.new(64, 16, 15), 40).total()}" == "3522688708565226494117902540"
}

test "a tally that's made by hand can be totaled too" {
  most: i128 = (1 << 125) - 1
  tally = Tally { clean: most, repaired: most, wrong_tag: most, uncorrectable: most }
  expect tally.total() == 4 * most
  expect Tally { clean: 1, wrong_tag: -3 }.total() == -2
}

test "there's no way to flip more bits than a word has" {
  code = Code.new(4, 4, 1)
  expect tally_flips(code, 8).total() == 1
  expect tally_flips(code, each(9, 1 << 40)) == Tally {}
}

test "each row is its own code's tally, and a tag bit only shifts the blame" {
  (data_bits, check_bits) = each((64, 8), (20, 9), (64, 7), (1, 2))
  flips = each(2..=4)
  costs = per_tag_bit(data_bits, check_bits, flips)
  expect costs.size == widest_tag(data_bits, check_bits) + 1

  var blamed: i128 = 0
  for tag_bits, cost in costs {
    blamed += cost.lost
    expect cost.tag_bits == tag_bits and cost.lost >= 0
    expect cost.tally == tally_flips(Code.new(data_bits, check_bits, tag_bits), flips)
    expect cost.tally.wrong_tag == blamed
    expect cost.tally.clean == costs[0].tally.clean
    expect cost.tally.repaired == costs[0].tally.repaired
  }
}

// A tag with even columns splits the odd syndromes into groups, and two columns in one group look
// like a wrong tag. Dealing the stored bits' columns out evenly makes the fewest such pairs.
fn fewest_pairs(columns: Int, groups: Int) -> Int {
  var pairs = 0
  for column in 0..columns { pairs += column / groups }
  pairs
}

test "as few double flips are blamed on the tag as its even columns allow" {
  (data_bits, check_bits) = each((64, 8), (32, 7), (16, 6), (5, 9), (64, 11))
  for cost in per_tag_bit(data_bits, check_bits, 2) {
    groups = 1 << (check_bits - 1 - cost.tag_bits)
    expect cost.tally.wrong_tag == fewest_pairs(data_bits + check_bits, groups)
  }
}

expect percent(1, 1) == "100.00%" and percent(99_999, 100_000) == "99.99%"
expect percent(1, 99) == "1.01%" and percent(0, 0) == "-"
expect percent((1 << 113) - 1, 1 << 113) == "99.99%"
expect report(64, 6) fails :too_few_check_bits

// This is the extended Hamming code. Each of its 7 even syndromes comes from 4 pairs of bits and
// from 8 sets of four, and the other 14 sets of four are codewords.
test "the report for a code that can be worked out by hand" {
  expect report(4, 4) == """
    4 data bits, 4 check bits
    tag bits  2 flips  cost  3 flips  cost  4 flips  cost  stale + 1 flip
           0  100.00%     0    0.00%     0   80.00%     0               -
           1   85.71%     4    0.00%     0   68.57%     8           0.00%
           2   57.14%     8    0.00%     0   45.71%    16           0.00%
           3    0.00%    16    0.00%     0    0.00%    32           0.00%
    {legend}
    """
}

test "the report has no columns for more flips than a word has bits" {
  expect report(1, 2, 1 << 40).lines()[1]
    == "tag bits  2 flips  cost  3 flips  cost  stale + 1 flip"
}

test "the last column is the share of stale reads that get no data" {
  // With one tag bit, 16 of the 72 columns are that bit's syndrome away from another.
  expect report(64, 8, 1).lines()[3].words().list() == ["1", "77.77%"]
}

// A wrong tag and one flip never read as `wrong_tag` or `clean`, so no report can show whether
// those are counted on the right side. This tally is made up.
test "a read that's blamed on the tag is one that gets no data" {
  expect share_without_data(Tally { clean: 1, repaired: 2, wrong_tag: 4, uncorrectable: 9 })
    == "81.25%"
}

test "the report in the README" {
  expect report(64, 8) == """
    64 data bits, 8 check bits
    tag bits  2 flips  cost  3 flips  cost  4 flips    cost  stale + 1 flip
           0  100.00%     0   45.07%     0   99.20%       0               -
           1   99.68%     8   45.07%     0   98.38%    8400          77.77%
           2   98.12%    40   45.07%     0   96.82%   16080          55.55%
           3   94.99%    80   45.07%     0   93.69%   32160          49.20%
           4   88.73%   160   45.07%     0   87.44%   64320          46.66%
           5   76.05%   324   45.07%     0   74.95%  128520          45.16%
           6   50.70%   648   45.07%     0   49.96%  257040          44.44%
           7    0.00%  1296   45.07%     0    0.00%  514080          44.09%
    N flips: the share of such errors that a read with the right tag calls uncorrectable.
    cost: how many more of them this tag bit causes to be blamed on the tag.
    stale + 1 flip: the share of reads with a wrong tag and a flipped bit that get no data.
    """
}

test "with 16 check bits, 8 tag bits cost nothing in double or triple flips" {
  tally = tally_flips(Code.new(64, 16, 8), each(2, 3))
  expect tally.uncorrectable == tally.total()
}
