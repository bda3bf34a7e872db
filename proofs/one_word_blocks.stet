// Why one word shows whether a code can have one-word blocks.

part of memory

proof fn one_word_stands_for_all(code: Code) {
  require every bit in 0..code.stored_bits() {
    every tag in 1..code.tag_count() { not is_mistaken(code, 0, 0, bit, tag) }
  }

  claim not can_mistake_a_tag(code)

  prove every data: u64 {
    every owner in 0..code.tag_count() {
      every bit in 0..code.stored_bits() {
        every tag in 0..code.tag_count() {
          if data <= code.max_data and tag != owner { not is_mistaken(code, data, owner, bit, tag) }
        }
      }
    }
  } by {
    only_the_faults_matter(code, data, owner, bit, tag)
  }
}

proof fn only_the_faults_matter(code: Code, data: u64, owner: Int, bit: Int, tag: Int) {
  require data <= code.max_data, 0 <= bit < code.stored_bits(), tag != owner
  require 0 <= owner < code.tag_count(), 0 <= tag < code.tag_count()
  claim 1 <= tag ^ owner < code.tag_count()
  claim is_mistaken(code, data, owner, bit, tag) == is_mistaken(code, 0, 0, bit, tag ^ owner)

  spec word = code.encode(data, owner)
  spec zero = code.encode(0, 0)
  prove 1 <= tag ^ owner < code.tag_count()
  matrix.product_is_linear(code.tag_columns, u64(tag), u64(owner))
  matrix.product_of_zero(code.tag_columns)
  spec difference = matrix.product(code.tag_columns, u64(tag ^ owner))
  prove code.matrix_syndrome(word, tag) == difference
  prove code.matrix_syndrome(zero, tag ^ owner) == difference

  // The flip adds the same column to both syndromes, so both words get the same kind of reading.
  parity_tags.a_flip_adds_its_column(code, word, tag, bit)
  parity_tags.a_flip_adds_its_column(code, zero, tag ^ owner, bit)
  parity_tags.the_syndrome_decides(code, code.flip(word, bit), tag)
  parity_tags.the_syndrome_decides(code, code.flip(zero, bit), tag ^ owner)
}
