// Why a width that's refused couldn't have worked with any other matrix.

part of parity_tags

// What any matrix needs if a reader is to repair each flip and catch each wrong tag, since all
// that the reader has to go on is the syndrome. It may have any columns that fit in its rows.
pub spec fn tells_faults_apart(rows: CheckBits, stored_columns: [u16], tag_columns: [u16]) -> Bool {
  (every column in stored_columns { column < 1 << rows })
    and (every column in tag_columns { column < 1 << rows })
    // No flip looks like a clean word, or like another flip.
    and not stored_columns.has(0)
    and stored_columns.all_distinct(column => column)
    // No wrong tag looks like the right one, or like a flip.
    and every difference: u64 {
      if 0 < difference < 1 << tag_columns.size {
        product(tag_columns, difference) != 0
          and not stored_columns.has(product(tag_columns, difference))
      }
    }
}

pub proof fn no_matrix_has_refused_widths(
  data_bits: DataBits,
  check_bits: CheckBits,
  stored_columns: [u16],
  tag_columns: [u16],
) {
  require stored_columns.size == data_bits + check_bits
  require not is_possible(data_bits, check_bits, tag_columns.size)
  claim not tells_faults_apart(check_bits, stored_columns, tag_columns)

  // A tag with as many bits as there are rows is already too wide.
  spec tag_bits = min(tag_columns.size, check_bits)
  if tells_faults_apart(check_bits, stored_columns, tag_columns) {
    faults_need_syndromes(check_bits, stored_columns, tag_columns, tag_bits)
  }
}

// The condition isn't one that nothing could meet: the matrix of every code meets it.
pub proof fn every_code_tells_faults_apart(code: Code) {
  claim tells_faults_apart(code.shape.check_bits, code.stored_columns, code.tag_columns)
}

// The flips and the tags all have different syndromes, so there can't be more of them than that.
proof fn faults_need_syndromes(
  rows: CheckBits,
  stored_columns: [u16],
  tag_columns: [u16],
  tag_bits: Int,
) {
  require tells_faults_apart(rows, stored_columns, tag_columns)
  require 0 <= tag_bits <= 16, 1 << tag_bits <= 1 << tag_columns.size
  claim stored_columns.size + (1 << tag_bits) <= 1 << rows

  spec of_tags = range_list(0, 1 << tag_bits).map(tag => product(tag_columns, u64.wrap(tag)))
  prove every tag, syndrome in of_tags { syndrome == product(tag_columns, u64(tag)) }
  prove every tag, syndrome in of_tags {
    syndrome < 1 << rows and not stored_columns.has(syndrome)
  } by {
    matrix.product_fits(tag_columns, u64(tag), rows)
    matrix.product_of_zero(tag_columns)
  }

  prove every a in 0..of_tags.size {
    every b in 0..a { of_tags[a] != of_tags[b] }
  } by {
    prove 0 < u64(a) ^ u64(b) < 1 << tag_bits
    matrix.product_is_linear(tag_columns, u64(a), u64(b))
    prove product(tag_columns, u64(a) ^ u64(b)) != 0
  }

  pigeonhole_in_range(stored_columns + of_tags, syndrome => Int(syndrome), 0, 1 << rows)
}
