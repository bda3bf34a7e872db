// Compares the memory with a slow, plain one that follows the rules word for word.

import ./memory { Denial, Handle, Loaded, Memory, Scrubbed, Stored }
import ./parity_tags { Code, Word }
import ./plain_owner { plain_owner }

const block_count = 2
const max_steps = 60

// With so few blocks, tags, offsets and bits, steps often meet.
type Block = Int where 0 <= it < block_count
type Few = Int where 0 <= it <= 3
type Steps = List<Step> where it.size <= max_steps

// A mask that's drawn bit by bit would seldom be full, or nearly so.
type Mask = bits(u64) | all | all_but(u8)

type Step =
  | allocate
  | load(Block, Few, Few)
  | store(Block, Few, Few, u64)
  | store_masked(Block, Few, Few, u64, Mask)
  | free(Block, Few)
  | flip(Block, Few, u8)
  | flip_every_word(Block, u8)
  | scrub

type Answer =
  | handle(Handle)
  | full
  | loaded(Loaded)
  | stored(Stored)
  | done
  | denied(Denial)
  | scrubbed(Scrubbed)

type Plain { code: Code, blocks: List<List<Word>>, queue: List<Int>, set_aside: List<Int> = [] }

fn Plain.allocate(edit self) -> Answer {
  while not @queue.is_empty() {
    block = @queue.remove(0)
    if plain_owner(@code, @blocks[block]) is some(tag) {
      for edit word in @blocks[block] { word = @code.encode(0, tag) }
      return :handle(Handle { block, tag })
    }

    @set_aside.push(block)
  }

  :full
}

// A free has no offset.
fn Plain.denial(self, block: Int, tag: Int, offset: Int?) -> Denial? {
  if @queue.has(block) or @set_aside.has(block) { return :stale }
  if offset is some(at) and @code.decode(@blocks[block][at], tag) is :clean(_) { return none }
  owner = plain_owner(@code, @blocks[block]) else return :damaged
  if owner == tag { none } else { :stale }
}

fn Plain.load(edit self, block: Int, tag: Int, offset: Int) -> Answer {
  if @denial(block, tag, offset) is some(denial) { return :denied(denial) }
  word = @blocks[block][offset]
  match @code.decode(word, tag) {
    :clean(data) => :loaded(Loaded { data })
    :repaired(data, bit) => {
      @blocks[block][offset] = @code.flip(word, bit)
      :loaded(Loaded { data, repaired_bit: bit })
    }
    else => :denied(:damaged)
  }
}

fn Plain.store(edit self, block: Int, tag: Int, offset: Int, data: u64) -> Answer {
  if @denial(block, tag, offset) is some(denial) { return :denied(denial) }
  @blocks[block][offset] = @code.encode(data, tag)
  :done
}

fn Plain.store_masked(
  edit self,
  block: Int,
  tag: Int,
  offset: Int,
  data: u64,
  mask: u64,
) -> Answer {
  data_bits = @code.shape.data_bits
  if mask.count_ones() == data_bits {
    answer = @store(block, tag, offset, data)
    return if answer is :done { :stored(Stored {}) } else { answer }
  }

  answer = @load(block, tag, offset)
  :loaded(loaded) = answer else return answer

  var word = @blocks[block][offset]
  for bit in 0..data_bits {
    if is_set(mask, bit) and is_set(word.data, bit) != is_set(data, bit) {
      word = @code.flip(word, bit)
    }
  }

  @blocks[block][offset] = @code.encode(word.data, tag)
  :stored(Stored { repaired_bit: loaded.repaired_bit })
}

fn is_set(bits: u64, at: Int) -> Bool { (bits >> at) % 2 == 1 }

fn Plain.free(edit self, block: Int, tag: Int) -> Answer {
  if @denial(block, tag, none) is some(denial) { return :denied(denial) }
  next = if tag == @code.tag_count() - 1 { 0 } else { tag + 1 }
  for edit word in @blocks[block] { word = @code.encode(0, next) }
  @queue.push(block)
  :done
}

fn Plain.scrub(edit self) -> Answer {
  var repaired_words = 0, damaged_blocks = List<Int>()
  for block in 0..@blocks.size {
    tag = plain_owner(@code, @blocks[block]) else continue
    for edit word in @blocks[block] {
      if @code.decode(word, tag) is :repaired(_, bit) {
        word = @code.flip(word, bit)
        repaired_words += 1
      }
    }
  }

  for block, words in @blocks {
    is_sound = plain_owner(@code, words) is some(tag)
      and words.all(word => @code.decode(word, tag) is :clean(_))

    if not is_sound { damaged_blocks.push(block) }
  }

  :scrubbed(Scrubbed { repaired_words, damaged_blocks })
}

fn flip_in_both(edit real: Memory, edit plain: Plain, block: Int, offset: Int, pick: u8) {
  bit = Int(pick) % plain.code.stored_bits()
  real.flip(block, offset, bit)
  plain.blocks[block][offset] = plain.code.flip(plain.blocks[block][offset], bit)
}

fn done_or_denied(call: fn() fails Denial) -> Answer {
  call() catch denial { return :denied(denial) }
  :done
}

fn take_step(edit real: Memory, edit plain: Plain, step: Step) {
  (size, tags) = (real.words_per_block, real.code.tag_count())
  match step {
    :allocate => {
      answer = Answer.handle(real.allocate()) catch _ { Answer.full }
      expect answer == plain.allocate()
    }
    :load(block, tag, offset) => {
      handle = Handle { block, tag: tag % tags }
      answer = Answer.loaded(real.load(handle, offset % size)) catch e { Answer.denied(e) }
      expect answer == plain.load(block, handle.tag, offset % size)
    }
    :store(block, tag, offset, noise) => {
      (handle, data) = (Handle { block, tag: tag % tags }, noise & real.code.max_data)
      answer = done_or_denied(() => real.store(handle, offset % size, data))
      expect answer == plain.store(block, handle.tag, offset % size, data)
    }
    :store_masked(block, tag, offset, noise, kind) => {
      (handle, data) = (Handle { block, tag: tag % tags }, noise & real.code.max_data)
      mask = real.code.max_data & match kind {
        :bits(bits) => bits
        :all => u64.max_value()
        :all_but(bit) => ~(u64(1) << (Int(bit) % real.code.shape.data_bits))
      }

      answer = Answer.stored(real.store_masked(handle, offset % size, data, mask)) catch e {
        Answer.denied(e)
      }

      expect answer == plain.store_masked(block, handle.tag, offset % size, data, mask)
    }
    :free(block, tag) => {
      answer = done_or_denied(() => real.free(Handle { block, tag: tag % tags }))
      expect answer == plain.free(block, tag % tags)
    }
    :flip(block, offset, bit) => flip_in_both(edit real, edit plain, block, offset % size, bit)
    :flip_every_word(block, bit) => for offset in 0..size {
      flip_in_both(edit real, edit plain, block, offset, bit)
    }
    :scrub => expect Answer.scrubbed(real.scrub()) == plain.scrub()
  }
}

test "a memory agrees with the plain one, in every answer and every word" (steps: Steps) {
  (data_bits, check_bits, tag_bits, size) =
    each((64, 8, 1, 2), (64, 8, 4, 4), (1, 3, 2, 3), (3, 4, 1, 2), (8, 8, 2, 1))

  code = Code.new(data_bits, check_bits, tag_bits)
  var real = Memory.new(code, block_count, size)
  blocks = List.filled(block_count, List.filled(size, code.encode(0, 0)))
  var plain = Plain { code, blocks, queue: List.filled_by(block_count, block => block) }
  for step in steps {
    take_step(edit real, edit plain, step)
    expect real.set_aside_blocks() == plain.set_aside.sorted()
    for block, words in plain.blocks {
      for offset, word in words { expect real.word(block, offset) == word }
    }
  }
}
