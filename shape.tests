// The usual memory words can give all but one of their check bits to a tag.
expect widest_tag(32, 7) == 6
expect widest_tag(64, 8) == 7
expect widest_tag(64, 16) == 15

// These have fewer check bits, and a perfect Hamming code has no syndromes to spare.
expect widest_tag(64, 7) == 5
expect widest_tag(57, 6) == 0
expect widest_tag(1, 2) == 0
expect widest_tag(58, 6) fails :too_few_check_bits
expect widest_tag(1, 1) fails :too_few_check_bits

test "a tag that's too wide is refused, with the width that would fit" {
  expect Shape.new(64, 8, 7).tag_bits == 7
  expect Shape.new(64, 8, each(8, 16, 64, Int.max_value())) fails :tag_too_wide(7)
  expect "{Refusal.tag_too_wide(7)}" == "the tag is too wide: at most 7 bits will fit"
}

test "widths that are out of range are refused" {
  below = each(-1, Int.min_value())
  expect Shape.new(each(below, 0, 65, Int.max_value()), 8, 0) fails :data_bits_out_of_range
  expect Shape.new(64, each(below, 0, 17, Int.max_value()), 0) fails :check_bits_out_of_range
  expect Shape.new(64, 8, below) fails :negative_tag_bits
}

test "each refusal says what's wrong" {
  expect "{Refusal.data_bits_out_of_range}" == "a word needs 1 to 64 data bits"
  expect "{Refusal.check_bits_out_of_range}" == "a word needs 1 to 16 check bits"
  expect "{Refusal.negative_tag_bits}" == "a tag can't have a negative width"
  expect "{Refusal.too_few_check_bits}"
    == "there are too few check bits to repair a flip, even with no tag"
}
