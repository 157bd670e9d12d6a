// The chip's counters as they were last read, and the choice between the two slots.
import json { Json }
import ./counter { Count, Tries }
import ./flash { Block, Reading }

pub table Slot | block: Block {
  a            | 0
  b            | 1
}

pub fn Slot.other(self) -> Slot {
  claim result != self

  if self == :a { :b } else { :a }
}

// The block that says which slot is active. Each switch spends one of its bits.
pub const switch_block: Block = 2

// Switches are counted as attempts are, so a torn one counts, and each one changes the slot.
pub fn active_slot(switches: Reading) -> Slot {
  if counter.attempts(switches) % 2 == 0 { :a } else { :b }
}

// This is the layout of the saved file, which keeps the switch block apart. Reach a block through
// `reading` and `record`, which hide that.
pub data Counters {
  tries: Tries,
  blocks: [Reading; 2],       // The slots' blocks.
  switches: Reading? = none,  // None if it's erased, as in a file from before there were switches.
}

pub Counters is Json { is_saved = true }

pub fn Counters.erased(tries: Tries) -> Counters { Counters { tries, blocks: [flash.erased; 2] } }

pub fn Counters.reading(self, block: Block) -> Reading {
  // The other claims see blocks through this function, so this one ties it to the file.
  claim every slot: Slot {
    if block == slot.block { result == @blocks[slot.block] }
  }

  if block == switch_block { @switches else flash.erased } else { @blocks[block] }
}

pub fn Counters.record(edit self, block: Block, reading: Reading) {
  if block == switch_block {
    @switches = if reading == flash.erased { none } else { reading }
  } else {
    @blocks[block] = reading
  }
}

pub fn Counters.active(self) -> Slot { active_slot(@reading(switch_block)) }

pub fn Counters.has_room_to_switch(self) -> Bool { @reading(switch_block).set != 0 }

pub fn Counters.attempts(self, slot: Slot) -> Count { counter.attempts(@reading(slot.block)) }

pub fn Counters.tries_left(self, slot: Slot) -> Count {
  claim result == max(@tries - @attempts(slot), 0)

  counter.tries_left(@reading(slot.block), @tries)
}

pub spec fn Counters.total_left(self) -> Int { @tries_left(:a) + @tries_left(:b) }

// Whether the slot is active, and has all its tries.
pub spec fn Counters.is_activated(self, slot: Slot) -> Bool {
  @active() == slot and @tries_left(slot) == @tries
}

// Whether the other blocks are just as they were, down to whether the file has `switches`.
pub spec fn Counters.only_differs_in_block(self, block: Block, earlier: Counters) -> Bool {
  (block == Slot.a.block or @reading(Slot.a.block) == earlier.reading(Slot.a.block))
    and (block == Slot.b.block or @reading(Slot.b.block) == earlier.reading(Slot.b.block))
    and (block == switch_block or @switches == earlier.switches)
}

// Draws a slot's bits from the lowest, with ? for a weak one. It shows one bit for each try, and
// more if a higher bit is spent.
pub fn Counters.bits(self, slot: Slot) -> Text {
  Reading { set, cleared } = @reading(slot.block)
  var picture = ""
  for bit in 0..max(@tries, flash.block_bits - (~set).leading_zeros()) {
    mask = u32(1) << bit
    picture.push(if (set & mask) != 0 { '1' } else if (cleared & mask) != 0 { '0' } else { '?' })
  }

  picture
}

// Returns the slot to boot, or none if both are used up.
pub fn Counters.pick(self) -> Slot? {
  // A slot that's used up is never chosen, and the device never gives up while it has a try.
  claim if result is some(slot) { @attempts(slot) < @tries }
  claim (result is none) == every slot: Slot { @attempts(slot) >= @tries }

  // The slot that isn't active is only the fallback.
  claim if @attempts(@active()) < @tries { result == @active() }

  active = @active()
  spare = active.other()
  if @tries_left(active) > 0 { active } else if @tries_left(spare) > 0 { spare } else { none }
}

// Otherwise an attempt or a reset of one slot would count for both, or as a switch.
claim Slot.a.block != Slot.b.block
claim every slot: Slot { slot.block != switch_block }
