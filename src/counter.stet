// How a block's bits count boot attempts. Nothing here touches the chip.
import ./flash { Reading, block_bits }

// The attempts that a slot gets between resets. Each one needs a bit of its block.
pub type Tries = Int where 1 <= it <= block_bits

// A number of attempts that were spent, or of tries that are left.
pub type Count = Int where 0 <= it <= block_bits

spec fn weak_bits(block: Reading) -> u32 { ~(block.set | block.cleared) }

// Counts bits, and doesn't look for the end of a run, because a torn erase can leave gaps.
pub fn attempts(block: Reading) -> Count {
  // A weak bit is a spent attempt, just as a cleared one is.
  claim result == block.cleared.count_ones() + weak_bits(block).count_ones()

  block_bits - block.set.count_ones()
}

pub fn tries_left(block: Reading, tries: Tries) -> Count {
  claim (result == 0) == (attempts(block) >= tries)
  claim if result > 0 { result + attempts(block) == tries }

  max(tries - attempts(block), 0)
}

// Returns the word that records one more attempt, by clearing the lowest bit that's cleanly set.
// Its weak bits are zero too, so writing it finishes any clear that was torn.
pub fn next_word(block: Reading) -> u32 {
  require block.set != 0
  claim (result & ~block.set) == 0
  claim result.count_ones() == block.set.count_ones() - 1

  block.set & (block.set - 1)
}

// Returns the word that spends every try that's left, by clearing the lowest bits that are set.
pub fn final_word(block: Reading, tries: Tries) -> u32 {
  claim (result & ~block.set) == 0
  claim result.count_ones() == min(block.set.count_ones(), block_bits - tries)

  var word = block.set
  for spent in 0..tries_left(block, tries) {
    invariant word.count_ones() == block.set.count_ones() - spent

    word = next_word(Reading { set: word, cleared: 0 })
  }

  word
}

// The count can only go down if a spent bit is set again.
pub proof fn count_never_falls(before: Reading, after: Reading) {
  require (after.set & ~before.set) == 0
  claim attempts(after) >= attempts(before)
}
