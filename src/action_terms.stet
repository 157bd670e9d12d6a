// The terms in which `Action.perform` states its rules. None of this runs, and it's kept apart from
// the code that it checks, so that one slip can't change both.
part of actions

// Whether the counters are fresh for each block that this action's answer depends on.
spec fn Action.has_read_its_blocks(self, counters: Counters) -> Bool {
  match self {
    :attempt(slot) | :tries(slot) | :reset(slot) => is_fresh(counters, slot.block)
    :activate(slot) => is_fresh(counters, slot.block) and is_fresh(counters, switch_block)
    :retire(_) => every slot: Slot { is_fresh(counters, slot.block) }
    :pick | :boot | :status => is_all_fresh(counters)
  }
}

// The answer that this action owes, given the counters before and after. None is a refusal.
pub spec fn Action.answer(self, before: Counters, after: Counters) -> Answer? {
  match self {
    :attempt(slot) => if before.tries_left(slot) > 0 {
      :tries_left(after.tries_left(slot))
    } else {
      none
    }
    :tries(slot) | :activate(slot) => :tries_left(after.tries_left(slot))
    :reset(slot) => if before.attempts(slot) == 0 {
      :nothing_to_erase(after.tries_left(slot))
    } else {
      :tries_left(after.tries_left(slot))
    }
    :pick | :boot => if before.pick() is some(slot) { :chosen(slot) } else { none }
    :retire(slot) => if before.tries_left(slot) > 0 and before.tries_left(slot.other()) == 0 {
      none
    } else {
      :tries_left(0)
    }
    :status => :status(Status {
      active: after.active(),
      next: after.pick(),
      a: after.tries_left(:a),
      b: after.tries_left(:b),
    })
  }
}

// Whether the answer fits what the chip showed, even if it has lost a bit since `before`.
spec fn Action.follows_chip(self, answer: Answer, before: Counters, after: Counters) -> Bool {
  match self {
    :pick | :boot => last Device.pick returned slot and answer == :chosen(slot)
    :reset(slot) => if Flash.erase called {
      answer == :tries_left(after.tries_left(slot))
    } else {
      answer == :nothing_to_erase(after.tries_left(slot))
    }
    :retire(slot) => answer == :tries_left(0) and after.tries_left(slot) == 0
    :attempt(_) | :tries(_) | :activate(_) | :status => answer == @answer(before, after)
  }
}

// Whether the latest read of a slot's block shows a try left.
spec fn has_try(block: Block, tries: Tries) -> Bool {
  last Flash.read(block: block) returned reading and counter.attempts(reading) < tries
}

// The slot on which this action should record an attempt. It's none if there's no try to spend.
pub spec fn Action.spends(self, counters: Counters) -> Slot? {
  match self {
    :attempt(slot) => if counters.tries_left(slot) > 0 { slot } else { none }
    :boot => counters.pick()
    :tries(_) | :pick | :reset(_) | :activate(_) | :retire(_) | :status => none
  }
}

// The tries that this action should cost a slot, once its write has begun.
pub spec fn Action.cost(self, counters: Counters, slot: Slot) -> Int {
  if self == :retire(slot) and counters.tries_left(slot.other()) > 0 {
    counters.tries_left(slot)
  } else {
    Int(@spends(counters) == slot)
  }
}

// Whether the slot that was picked, if any, has a higher count than when it was picked.
spec fn picked_slot_has_paid(after: Counters) -> Bool {
  every Device.pick(found) returned slot { after.attempts(slot) > found.counters.attempts(slot) }
}

// Whether each slot's count has gone up by just this action's cost, unless its erase has begun.
spec fn Action.has_exact_cost(self, power: Power, before: Counters, after: Counters) -> Bool {
  every slot: Slot {
    cost = if power == :cut_before { 0 } else { @cost(before, slot) }
    (@resets(slot) and @erase_power(before.active(), power) != :cut_before)
      or after.attempts(slot) == before.attempts(slot) + cost
  }
}

pub spec fn Action.resets(self, slot: Slot) -> Bool {
  self == :reset(slot) or self == :activate(slot)
}

// The slot that this action should leave active, on a chip that loses no bit.
spec fn Action.leaves_active(self, before: Counters, power: Power) -> Slot {
  if self is :activate(slot) { active_after(before, slot, power) } else { before.active() }
}

// Whether the bits of the slot that wasn't named or picked are just as they were. An action that
// picks, or a retirement, reads that slot too, and may find that it has lost a bit.
spec fn Action.spares_other_slot(self, before: Counters, after: Counters) -> Bool {
  every Device.pick(found) returned slot { after.only_differs_in_block(slot.block, found.counters) }
    and match self {
      :attempt(slot) | :tries(slot) | :reset(slot) =>
        after.only_differs_in_block(slot.block, before)
      :activate(slot) => after.reading(slot.other().block) == before.reading(slot.other().block)
      :pick | :boot | :retire(_) | :status => true
    }
}

// Whether this action may write to the block now: that of the slot that was named or picked, or the
// switch block once the slot named is ready for a switch.
spec fn Action.may_write(self, block: Block) -> Bool {
  match self {
    :attempt(slot) | :retire(slot) => block == slot.block
    :boot => last Device.pick returned slot and block == slot.block
    :activate(slot) => block == switch_block and may_switch_to(slot)
    :tries(_) | :pick | :reset(_) | :status => false
  }
}

// Whether the word spends one of the block's set bits, or for a retirement, one for each try left.
spec fn Action.spends_right_bits(self, block: Block, word: u32, tries: Tries) -> Bool {
  last Flash.read(block: block) returned reading
    and reading.set.count_ones() - word.count_ones()
      == if self is :retire(_) { tries - counter.attempts(reading) } else { 1 }
}

// Whether this action may erase the block now. A reset never wears a block that reads as blank, and
// the switch block is only erased to make room for a switch, once all its bits are spent.
spec fn Action.may_erase(self, block: Block) -> Bool {
  match self {
    :reset(slot) => block == slot.block
      and last Flash.read(block: block) returned reading
      and counter.attempts(reading) > 0
    :activate(slot) => block == slot.block
      or (block == switch_block
        and may_switch_to(slot)
        and last Flash.read(block: switch_block) returned switches
        and switches.set == 0)
    :attempt(_) | :tries(_) | :pick | :boot | :retire(_) | :status => false
  }
}

// The power that the erase of a slot should get. It isn't cut if a switch is to follow.
spec fn Action.erase_power(self, active: Slot, power: Power) -> Power {
  if self == :activate(active.other()) { :steady } else { power }
}

// Whether an erase of the block should get the power `given`, in a step that's cut as `power` says.
spec fn Action.is_erase_power(self, given: Power, block: Block, power: Power) -> Bool {
  if self is :activate(slot) and block == slot.block {
    last Flash.read(block: switch_block) returned switches
      and given == @erase_power(slots.active_slot(switches), power)
  } else {
    given == power
  }
}
