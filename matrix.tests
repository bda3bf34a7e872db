import ./shape { widest_tag }

expect span([]) == [0]
expect span([1, 6]) == [0, 1, 6, 7]

fn widest_matrix(data_bits: Int, check_bits: Int) -> Matrix {
  Matrix.new(Shape.new(data_bits, check_bits, widest_tag(data_bits, check_bits)))
}

// The last three have more stored bits than odd syndromes.
const widths = [
  (1, 3),
  (4, 4),
  (8, 5),
  (32, 7),
  (57, 7),
  (64, 8),
  (20, 11),
  (1, 2),
  (57, 6),
  (64, 7),
]

test "each stored bit and each difference of tags has a syndrome to itself" {
  (data_bits, check_bits) = each(widths)
  matrix = widest_matrix(data_bits, check_bits)
  syndromes = matrix.stored_columns + span(matrix.tag_columns)
  expect matrix.stored_columns.size == data_bits + check_bits
  expect matrix.tag_columns.size == widest_tag(data_bits, check_bits)
  expect Set.of(syndromes).size == syndromes.size
  expect syndromes.all(syndrome => Int(syndrome) < 1 << check_bits)
}

test "a check bit's column has only its own row" {
  expect widest_matrix(8, 5).stored_columns[8..] == [1, 2, 4, 8, 16]
}

test "a narrower tag has the same matrix, with fewer tag columns" {
  (data_bits, check_bits) = each(widths)
  wide = widest_matrix(data_bits, check_bits)
  tag_bits = each(0..=wide.tag_columns.size)
  narrow = Matrix.new(Shape.new(data_bits, check_bits, tag_bits))
  expect narrow.stored_columns == wide.stored_columns
  expect narrow.tag_columns == wide.tag_columns[..tag_bits]
}

test "two flips never look like a tag while that can be avoided" {
  // Of these 12 check bits, 8 would be enough for 76 distinct odd columns.
  matrix = Matrix.new(Shape.new(64, 12, 4))
  tag_syndromes = span(matrix.tag_columns)
  for i, first in matrix.stored_columns {
    for second in matrix.stored_columns[..i] { expect not tag_syndromes.has(first ^ second) }
  }
}
