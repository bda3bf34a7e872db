// What changes when a tag is made wider, and what doesn't.

part of parity_tags

// Whether this code's matrix is the other's, with any more tag columns at the end.
pub spec fn Code.widens(self, narrow: Code) -> Bool {
  @shape.data_bits == narrow.shape.data_bits
    and @shape.check_bits == narrow.shape.check_bits
    and @stored_columns == narrow.stored_columns
    and narrow.tag_columns.is_prefix_of(@tag_columns)
}

pub proof fn a_wider_tag_just_adds_columns(narrow: Code, wide: Code) {
  require wide.shape.data_bits == narrow.shape.data_bits,
    wide.shape.check_bits == narrow.shape.check_bits
  require narrow.shape.tag_bits <= wide.shape.tag_bits
  claim wide.widens(narrow)
}

pub proof fn the_widths_decide_the_code(a: Code, b: Code) {
  require identical(a.shape, b.shape)
  claim identical(a, b)
}

pub proof fn a_wider_tag_writes_the_same_word(narrow: Code, wide: Code, data: u64, tag: Int) {
  require wide.widens(narrow), data <= narrow.max_data, 0 <= tag < narrow.tag_count()
  claim wide.encode(data, tag) == narrow.encode(data, tag)

  narrow_tags_keep_their_checks(narrow, wide)
}

// This is for any word, however damaged. The only reading that can change is `uncorrectable`, and
// it can only become `wrong_tag`.
pub proof fn a_wider_tag_only_shifts_the_blame(narrow: Code, wide: Code, word: Word, tag: Int) {
  require wide.widens(narrow), narrow.fits(word), 0 <= tag < narrow.tag_count()
  claim wide.decode(word, tag) == narrow.decode(word, tag)
    or (narrow.decode(word, tag) is :uncorrectable and wide.decode(word, tag) is :wrong_tag(_))

  narrow_tags_keep_their_checks(narrow, wide)
  spec syndrome = narrow.matrix_syndrome(word, tag)
  prove wide.matrix_syndrome(word, tag) == syndrome
  prove narrow.syndrome(word, tag) == syndrome and wide.syndrome(word, tag) == syndrome
  prove wide.verdicts[syndrome] == narrow.verdicts[syndrome]
    or (narrow.verdicts[syndrome] is :uncorrectable and wide.verdicts[syndrome] is :tag_differs(_))
}

proof fn narrow_tags_keep_their_checks(narrow: Code, wide: Code) {
  require wide.widens(narrow)
  claim narrow.tag_checks.size <= wide.tag_checks.size
  claim every tag, check in narrow.tag_checks { wide.tag_checks[tag] == check } by {
    matrix.product_of_window(wide.tag_columns, 0, narrow.tag_columns, u64(tag))
  }
}
