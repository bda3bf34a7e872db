// A law about several calls, which is only here for its proof. Callers can't import this file.

import ./memory { Denial, Handle, Memory }

// With every data bit in the mask, a masked store answers and changes a memory as a store does.
pub fn a_full_mask_is_a_store(
  edit whole: Memory,
  edit masked: Memory,
  handle: Handle,
  offset: Int,
  data: u64,
) -> (Denial?, Denial?) {
  require whole.fits(handle), 0 <= offset < whole.words_per_block, data <= whole.code.max_data
  proved require identical(whole, masked)
  claim result.0 == result.1
  claim masked.has_shape_of(whole) and masked.queue() == whole.queue()
  claim every block in 0..whole.block_count {
    masked.block(block) == whole.block(block) and masked.is_in_use(block) == whole.is_in_use(block)
  }

  var of_whole: Denial? = none, of_masked: Denial? = none
  whole.store(handle, offset, data) catch denial { of_whole = denial }
  _ = masked.store_masked(handle, offset, data, masked.code.max_data) catch denial {
    of_masked = denial
  }

  (of_whole, of_masked)
}
