// A simulated NOR flash chip. flash.c answers the port.

pub const block_count = 3
pub const block_bits = 32

// The number of an erase block, which holds one word.
pub type Block = Int where 0 <= it < block_count

// The bits of a block that read as a clean one, and those that read as a clean zero. A bit that's
// in neither mask is weak: a write was cut off while it was changing that bit.
pub data Reading { set: u32, cleared: u32 } where (set & cleared) == 0

pub const erased = Reading { set: 0xffff_ffff, cleared: 0 }

// What the power does during one write. A write that's cut halfway finishes the lower half of the
// bits that it had to change, rounded down, and leaves the others weak.
pub type Power = steady | cut_before | cut_halfway | cut_after

pub data PowerLost {}

// The word has a one where the block has a zero or a weak bit. Nothing was written.
pub data NeedsErase {}

// The chip's blocks live in C, from one call to the next, until this handle is dropped.
pub foreign type Chip

pub port Flash {
  Chip.holding(blocks: [Reading; block_count]) -> Chip

  // `spent` has the bits that the caller knows have been cleared or torn since the block was last
  // erased. The C code ignores it. It's there so that an answer which sets one again is rejected.
  Chip.read(self, block: Block, spent: u32) readonly -> Reading
    guarded claim (result.set & spent) == 0

  // Clears each bit that's zero in the word. Like an erase, it can't succeed if its power is cut.
  Chip.program(edit self, block: Block, word: u32, power: Power) fails PowerLost | NeedsErase
    guarded claim if succeeds { power == :steady }

  // Sets every bit of the block.
  Chip.erase(edit self, block: Block, power: Power) fails PowerLost
    guarded claim succeeds == (power == :steady)
}

// Whether every read so far has shown all the bits outside `spent` as cleanly set. This isn't
// guarded, since a bit that goes weak by itself has to count as an attempt, and not stop the
// device.
pub spec fn lost_no_bit() -> Bool {
  every Flash.read(_, _, spent) returned reading { reading.set == ~spent }
}
