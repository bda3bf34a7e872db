// Facts about the product of a matrix and some bits.

part of matrix

pub proof fn product_of_zero(columns: [u16]) {
  claim product(columns, 0) == 0

  if not columns.is_empty() { product_of_zero(columns[1..]) }
}

pub proof fn product_of_one_bit(columns: [u16], at: Int) {
  require 0 <= at < columns.size, at < 64
  claim product(columns, u64(1) << at) == columns[at]

  if at == 0 { product_of_zero(columns[1..]) } else { product_of_one_bit(columns[1..], at - 1) }
}

pub proof fn product_is_linear(columns: [u16], a: u64, b: u64) {
  claim product(columns, a ^ b) == product(columns, a) ^ product(columns, b)

  if not columns.is_empty() {
    prove (a ^ b) >> 1 == (a >> 1) ^ (b >> 1)
    product_is_linear(columns[1..], a >> 1, b >> 1)

    // The package proves without these steps, but test/outside_caller.sh doesn't.
    spec first_a: u16 = if (a & 1) == 1 { columns[0] } else { 0 }
    spec first_b: u16 = if (b & 1) == 1 { columns[0] } else { 0 }
    spec rest_a = product(columns[1..], a >> 1)
    spec rest_b = product(columns[1..], b >> 1)
    prove (if ((a ^ b) & 1) == 1 { columns[0] } else { 0 }) == first_a ^ first_b
    prove product(columns, a ^ b) == (first_a ^ first_b) ^ (rest_a ^ rest_b)
    prove product(columns, a) == first_a ^ rest_a
    prove product(columns, b) == first_b ^ rest_b
  }
}

pub proof fn product_fits(columns: [u16], bits: u64, rows: Int) {
  require 0 <= rows <= 16, every column in columns { column < 1 << rows }
  claim product(columns, bits) < 1 << rows

  if not columns.is_empty() { product_fits(columns[1..], bits >> 1, rows) }
}

pub proof fn weights_add_up(a: u16, b: u16) {
  claim is_odd(a ^ b) == (is_odd(a) != is_odd(b)) by bits
}

pub proof fn product_stays_even(columns: [u16], bits: u64) {
  require every column in columns { not is_odd(column) }
  claim not is_odd(product(columns, bits))

  if not columns.is_empty() {
    product_stays_even(columns[1..], bits >> 1)
    weights_add_up(columns[0], product(columns[1..], bits >> 1))
  }
}

// The last column adds itself to each product of the others, when its bit is set.
pub proof fn last_column_doubles(columns: [u16], bits: u64) {
  spec last = columns.size - 1

  require 0 <= last < 16, bits < 1 << last

  claim product(columns, bits) == product(columns[..last], bits)
  claim product(columns, bits + (u64(1) << last)) == product(columns[..last], bits) ^ columns[last]

  if last > 0 {
    prove (bits + (u64(1) << last)) >> 1 == (bits >> 1) + (u64(1) << (last - 1))
    prove ((bits + (u64(1) << last)) & 1) == (bits & 1)
    last_column_doubles(columns[1..], bits >> 1)
  }
}

// Some bits that are shifted up meet only a window of the columns.
pub proof fn product_of_window(columns: [u16], from: Int, window: [u16], bits: u64) {
  require 0 <= from < 64, from + window.size <= 64, bits < 1 << window.size
  require every at, column in window { column == (columns.get(from + at) else 0) }
  claim product(columns, bits <<% from) == product(window, bits)
  decreases from + window.size

  spec rest = if columns.is_empty() { columns } else { columns[1..] }
  if window.is_empty() {
    product_of_zero(columns)
  } else if from > 0 {
    prove (bits <<% from) >> 1 == bits <<% (from - 1) and ((bits <<% from) & 1) == 0
    product_of_window(rest, from - 1, window, bits)
  } else {
    product_of_window(rest, 0, window[1..], bits >> 1)
  }
}
