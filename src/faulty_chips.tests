// Chips that each have one fault, for a test to use in place of the C simulator.
import ./flash { Block, Chip, Flash, Power, PowerLost }

// The simulator, except that it loses the power in every write and clears nothing.
pub data Unwritten {}

pub Unwritten is Flash {
  forward holding, read, erase

  fn program(self, edit _chip: Chip, _block: Block, _word: u32, _power: Power) { fail PowerLost {} }
}

// The simulator, except that its erases do nothing.
pub data Unerased {}

pub Unerased is Flash {
  forward holding, read, program

  fn erase(self, edit _chip: Chip, _block: Block, power: Power) {
    if power != :steady { fail PowerLost {} }
  }
}

// The simulator, except that every write gets this power and not the one that it was given.
pub data OwnPower { power: Power }

pub OwnPower is Flash {
  forward holding, read

  fn program(self, edit chip: Chip, block: Block, word: u32, _power: Power) {
    chip.program(block, word, @power)
  }

  fn erase(self, edit chip: Chip, block: Block, _power: Power) { chip.erase(block, @power) }
}

// The simulator, except that an erase of this block leaves it with only these bits set.
pub data Worn { block: Block, set: u32 }

pub Worn is Flash {
  forward holding, read, program

  fn erase(self, edit chip: Chip, block: Block, power: Power) {
    chip.erase(block, power)
    if block == @block {
      chip.program(block, @set, :steady) catch _ {}
    }
  }
}

// The simulator, except that each write also clears the highest bit of its block.
pub data Leaky {}

pub Leaky is Flash {
  forward holding, read, erase

  fn program(self, edit chip: Chip, block: Block, word: u32, power: Power) {
    chip.program(block, word & 0x7fff_ffff, power)
  }
}
