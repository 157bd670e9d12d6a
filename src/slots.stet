// The two slots' counters as they were last read from the chip, and the choice between them.
import json { Json }
import ./counter { Count, Tries }
import ./flash { Block, Reading, block_count }

pub table Slot | block: Block {
  a            | 0
  b            | 1
}

pub data Counters { tries: Tries, blocks: [Reading; block_count] }

pub Counters is Json { is_saved = true }

pub fn Counters.erased(tries: Tries) -> Counters {
  Counters { tries, blocks: [flash.erased; block_count] }
}

pub fn Counters.attempts(self, slot: Slot) -> Count { counter.attempts(@blocks[slot.block]) }

pub fn Counters.tries_left(self, slot: Slot) -> Count {
  claim result == max(@tries - @attempts(slot), 0)

  counter.tries_left(@blocks[slot.block], @tries)
}

// Whether the other slot's bits are just as they were.
pub spec fn Counters.only_differs_in(self, slot: Slot, earlier: Counters) -> Bool {
  every other: Slot {
    other == slot or @blocks[other.block] == earlier.blocks[other.block]
  }
}

// Draws a slot's bits from the lowest, with ? for a weak one. It shows one bit for each try, and
// more if a higher bit is spent.
pub fn Counters.bits(self, slot: Slot) -> Text {
  Reading { set, cleared } = @blocks[slot.block]
  var picture = ""
  for bit in 0..max(@tries, flash.block_bits - (~set).leading_zeros()) {
    mask = u32(1) << bit
    picture.push(if (set & mask) != 0 { '1' } else if (cleared & mask) != 0 { '0' } else { '?' })
  }

  picture
}

// Returns the slot to boot, or none if both are used up.
pub fn Counters.pick(self) -> Slot? {
  // A slot that's used up is never chosen, and the device never gives up while it has a try.
  claim if result is some(slot) { @attempts(slot) < @tries }
  claim (result is none) == every slot: Slot { @attempts(slot) >= @tries }

  // Slot b is only the fallback.
  claim if @attempts(:a) < @tries { result == :a }

  if @tries_left(:a) > 0 { :a } else if @tries_left(:b) > 0 { :b } else { none }
}

// Otherwise an attempt or a reset of one slot would count for both.
claim Slot.a.block != Slot.b.block
