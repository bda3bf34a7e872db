// Builds the parity matrix. It has a row for each check bit, and a column for each stored bit and
// each tag bit. A column is the syndrome that a read sees if that bit alone is wrong.
//
// The tag's columns are independent and have even weight, so the difference between two tags has
// an even syndrome that isn't zero. The stored bits' columns are distinct and have odd weight, so
// no wrong tag looks like a flip. If there are more stored bits than odd syndromes, the rest take
// even ones that no tag reaches.
//
// The stored bits' columns don't depend on the tag's width. So one more tag bit changes nothing
// except that some syndromes which meant "uncorrectable" come to mean "wrong tag".

part proofs/products

import ./shape { CheckBits, Shape }

pub data Matrix {
  // One column for each data bit, and then one for each check bit.
  stored_columns: List<u16>,
  tag_columns: List<u16>,
}

pub fn Matrix.new(shape: Shape) -> Matrix {
  claim result.stored_columns.size == shape.data_bits + shape.check_bits
  claim result.tag_columns.size == shape.tag_bits
  claim every row in 0..shape.check_bits {
    result.stored_columns[shape.data_bits + row] == 1 << row
  }

  claim if 2 * result.stored_columns.size <= 1 << shape.check_bits {
    every column in result.stored_columns { is_odd(column) }
  }

  basis = even_basis(shape.check_bits)
  evens = span(basis)
  prove every at, even in evens { even < 1 << shape.check_bits and not is_odd(even) } by {
    product_fits(basis, u64(at), shape.check_bits)
    product_stays_even(basis, u64(at))
  }

  check_columns = List.filled_by(shape.check_bits, row => u16(1) << row)
  odd_count = min(shape.data_bits, evens.size - shape.check_bits)
  data_columns = choose_odd_columns(evens, check_columns, odd_count)

  // Tags use `evens` from its start, and the shape leaves room for these at its end.
  leftover_columns = evens[evens.size - (shape.data_bits - odd_count)..]
  Matrix {
    stored_columns: data_columns + leftover_columns + check_columns,
    tag_columns: basis[..shape.tag_bits],
  }
}

// The product of a matrix and some bits: the xor of the columns whose bits are set.
pub spec fn product(columns: [u16], bits: u64) -> u16 {
  if columns.is_empty() { return 0 }
  (if (bits & 1) == 1 { columns[0] } else { 0 }) ^ product(columns[1..], bits >> 1)
}

// Whether a column or a syndrome has odd weight.
pub spec fn is_odd(column: u16) -> Bool { column.count_ones() % 2 == 1 }

// Returns the xor of every subset of the columns. An index's bits say which columns are in it.
pub fn span(columns: [u16]) -> List<u16> {
  require columns.size < 16
  claim result.size == 1 << columns.size
  claim every bits, sum in result { sum == product(columns, u64(bits)) }

  var sums: List<u16> = [0]
  for at, column in columns {
    invariant sums.size == 1 << at
    invariant every bits, sum in sums { sum == product(columns[..at], u64(bits)) }

    spec half = sums.size
    sums.append(sums.map(sum => sum ^ column))
    prove every bits, sum in sums { sum == product(columns[..at + 1], u64(bits)) } by {
      last_column_doubles(columns[..at + 1], u64(if bits < half { bits } else { bits - half }))
    }
  }

  sums
}

// Returns columns that span all the even syndromes, in the order in which tag bits take them.
//
// Two flipped check bits look like a wrong tag if the tag's columns span their syndrome. To put
// that off as long as possible, the words of an extended Hamming code come first, since no sum of
// those has a weight of two. The columns that join two rows come last.
fn even_basis(check_bits: CheckBits) -> List<u16> {
  claim result.size == check_bits - 1
  claim every column in result { column < 1 << check_bits and not is_odd(column) }

  var hamming_words = List<u16>(), row_pairs = List<u16>()
  for row in reverse 1..check_bits {
    invariant every column in hamming_words { column < 1 << check_bits and not is_odd(column) }

    var column = u16(1) << row
    if row.is_power_of_two() {
      row_pairs.push(column | 1)
    } else {
      for parity_row in [1, 2, 4, 8] {
        invariant column < 1 << check_bits and (column & 1) == 0

        if (row & parity_row) != 0 { column |= 1 << parity_row }
      }

      hamming_words.push(column | u16(column.count_ones() % 2))
    }
  }

  hamming_words + row_pairs
}

// Chooses odd columns for the data bits, one at a time, so that tag bits cost as little as they
// can.
//
// Think of the odd syndromes as the leaves of a binary tree, where leaf i is `evens[i] ^ 1`. Two
// flips look like a wrong tag of t bits exactly when their columns are in one subtree of height t.
// Keeping the tree balanced leaves the fewest such pairs, for every t at once. Among the leaves
// that keep it balanced, the best is the one that the fewest triple flips would be mistaken for.
fn choose_odd_columns(evens: [u16], check_columns: [u16], count: Size) -> List<u16> {
  spec syndromes = 1 << check_columns.size
  proved require 1 <= check_columns.size <= 16 and count <= 64
  proved require 2 * evens.size == syndromes and every even in evens { even < syndromes }
  proved require every even in evens { not is_odd(even) }
  claim result.size == count and every column in result { is_odd(column) }

  var tree = Tree.new(evens.size), columns = List<u16>(), triples = List.filled(2 * evens.size, 0)
  for at in 0..check_columns.size + count {
    invariant tree.loads.size == syndromes and every load in tree.loads { load <= at }
    invariant columns.size == at and every column in columns { column < syndromes }
    invariant every column in columns { is_odd(column) }

    leaf = if at < check_columns.size {
      evens.find(check_columns[at] ^ 1) else panic("the basis spans every even syndrome")
    } else {
      tree.emptiest_leaves().min_by(each => triples[evens[each] ^ 1])
        else panic("a tree has leaves")
    }

    column = evens[leaf] ^ 1
    proof weights_add_up(evens[leaf], 1)
    prove is_odd(column) and column < syndromes
    for i, first in columns {
      for second in columns[..i] {
        prove first ^ second < syndromes and first ^ second ^ column < syndromes
        triples[first ^ second ^ column] += 1
      }
    }

    tree.occupy(leaf)
    columns.push(column)
  }

  columns.split_off(check_columns.size)
}

// Counts the occupied leaves under each node. The root is node 1, node n has the children 2n and
// 2n + 1, and the leaves are the second half of the nodes.
type Tree { loads: List<u8> }

fn Tree.new(leaf_count: Size) -> Tree { Tree { loads: List.filled(2 * leaf_count, u8(0)) } }

fn Tree.occupy(edit self, leaf: Size) {
  proved require leaf < @loads.size / 2 and every load in @loads { load < 255 }
  claim @loads.size == old @loads.size and every at, load in @loads { load <= (old @loads)[at] + 1 }

  var node = @loads.size / 2 + leaf
  while node > 0 {
    decreases node

    @loads[node] += 1
    node /= 2
  }
}

// Returns the leaves that can be reached without ever taking the fuller of two branches.
fn Tree.emptiest_leaves(self) -> List<Int> {
  proved require any height in 1..=16 { @loads.size == 1 << height }
  claim every leaf in result { 0 <= leaf < @loads.size / 2 }

  leaf_count = @loads.size / 2
  var nodes: List<Int> = [1]
  prove leaf_count.trailing_zeros() < 16 and 1 << leaf_count.trailing_zeros() == leaf_count
  for depth in 0..leaf_count.trailing_zeros() {
    invariant every node in nodes { 1 << depth <= node < 2 << depth }

    var children = List<Int>()
    for node in nodes {
      invariant every child in children { 2 << depth <= child < 4 << depth }

      (left, right) = (2 * node, 2 * node + 1)
      if @loads[left] <= @loads[right] { children.push(left) }
      if @loads[right] <= @loads[left] { children.push(right) }
    }

    nodes = children
  }

  nodes.map(node => node - leaf_count)
}
