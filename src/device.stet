// The firmware's side of the counters: the only code that reads or writes the chip.
import ./counter { Count }
import ./flash { Block, Chip, Flash, NeedsErase, Power, PowerLost, Reading }
import ./slots { Counters, Slot, active_slot, switch_block }

// Why a step didn't happen, or didn't finish.
pub type Stop =
  | used_up(Slot)
  | nothing_to_boot
  | only_slot_left(Slot)
  | erase_failed
  | switch_failed(Slot)
  | power_lost

pub Stop is Shown {
  fn text(self) -> LogLine {
    match self {
      :used_up(slot) => "slot {slot.name} has no tries left"
      :nothing_to_boot => "neither slot has tries left"
      :only_slot_left(slot) => "only slot {slot.name} has tries left"
      :erase_failed => "an erase left bits spent"
      :switch_failed(slot) => "slot {slot.name} didn't become active"
      :power_lost => "power lost"
    }
  }
}

// `counters` is read again before each decision, since a bit can go weak by itself, and after each
// write, even one that was cut. It outlasts a power cut, as a probe on the bench would, so that
// every read can be held to the one before it.
pub type Device { chip: Chip, pub readonly counters: Counters }
  claim every pub method { @counters.tries == old @counters.tries }
  claim every pub method { only_falls_by_erase(old @counters, @counters) }

// Whether an erase of the slot's block has had the power to begin.
spec fn erase_began(slot: Slot) -> Bool {
  Flash.erase(block: slot.block, power: :steady) called
    or Flash.erase(block: slot.block, power: :cut_halfway) called
    or Flash.erase(block: slot.block, power: :cut_after) called
}

// Whether an erase of the slot's block has had the power to finish.
spec fn erase_finished(slot: Slot) -> Bool {
  Flash.erase(block: slot.block, power: :steady) called
    or Flash.erase(block: slot.block, power: :cut_after) called
}

// A slot's count only goes down through an erase of its own block.
pub spec fn only_falls_by_erase(before: Counters, after: Counters) -> Bool {
  every slot: Slot {
    after.attempts(slot) >= before.attempts(slot) or erase_began(slot)
  }
}

pub spec fn no_count_falls(before: Counters, after: Counters) -> Bool {
  every slot: Slot { after.attempts(slot) >= before.attempts(slot) }
}

// Whether this call has read the block, and the counters have what its latest read showed.
pub spec fn is_fresh(counters: Counters, block: Block) -> Bool {
  last Flash.read(block: block) returned reading and counters.reading(block) == reading
}

pub spec fn is_all_fresh(counters: Counters) -> Bool {
  is_fresh(counters, switch_block) and every slot: Slot { is_fresh(counters, slot.block) }
}

// Whether the counters have the same counts, and the same active slot. Their bits may differ.
pub spec fn same_counts_and_active(before: Counters, after: Counters) -> Bool {
  after.active() == before.active()
    and every slot: Slot { after.attempts(slot) == before.attempts(slot) }
}

// Whether the latest reads show that the slot isn't active yet, and has all its tries.
pub spec fn may_switch_to(slot: Slot) -> Bool {
  last Flash.read(block: switch_block) returned switches
    and active_slot(switches) != slot
    and last Flash.read(block: slot.block) returned reading
    and counter.attempts(reading) == 0
}

// The slot that an activation should leave active, on a chip that loses no bit. A torn switch
// counts. If there's no room for one, a cut falls on the erase, and there's no switch.
pub spec fn active_after(before: Counters, slot: Slot, power: Power) -> Slot {
  has_room = before.reading(switch_block).set != 0
  if power == :steady or (power != :cut_before and has_room) { slot } else { before.active() }
}

pub fn Device.new(saved: Counters) -> Device {
  claim before Flash.holding(blocks) {
    every block: Block { blocks[block] == saved.reading(block) }
  }

  claim result.counters.tries == saved.tries
  claim every slot: Slot { result.counters.attempts(slot) >= saved.attempts(slot) }
  claim if flash.lost_no_bit() { same_counts_and_active(saved, result.counters) }

  blocks = [saved.reading(Slot.a.block), saved.reading(Slot.b.block), saved.reading(switch_block)]
  var device = Device { chip: Chip.holding(blocks), counters: saved }
  device.read_all()
  device
}

pub fn Device.read_all(edit self) {
  claim is_all_fresh(@counters)
  claim no_count_falls(old @counters, @counters)
  claim if flash.lost_no_bit() { same_counts_and_active(old @counters, @counters) }

  @read(Slot.a.block)
  @read(Slot.b.block)
  @read(switch_block)
}

pub fn Device.tries_left(edit self, slot: Slot) -> Count {
  claim is_fresh(@counters, slot.block) and result == @counters.tries_left(slot)
  claim @counters.only_differs_in_block(slot.block, old @counters)
  claim no_count_falls(old @counters, @counters)
  claim if flash.lost_no_bit() { same_counts_and_active(old @counters, @counters) }

  @read(slot.block)
  @counters.tries_left(slot)
}

// Returns the slot to boot, by what the chip shows now.
pub fn Device.pick(edit self) -> Slot {
  claim is_all_fresh(@counters)
  claim no_count_falls(old @counters, @counters)
  claim if @counters.pick() is some(slot) {
    succeeds and result == slot
  } else {
    fails Stop.nothing_to_boot
  }

  claim if flash.lost_no_bit() { same_counts_and_active(old @counters, @counters) }

  @read_all()
  @counters.pick() else fail Stop.nothing_to_boot
}

// Records one attempt. The slot may only boot if this succeeds.
pub fn Device.attempt(edit self, slot: Slot, power: Power) {
  spec was = old @counters

  // It only succeeds if the slot had a try, and its write wasn't cut.
  claim if succeeds { was.attempts(slot) < @counters.tries and power == :steady }

  // Nothing but a cut refuses a slot that has a try.
  claim if fails {
    (fails Stop.power_lost and power != :steady and Flash.program failed PowerLost {})
      or (fails Stop.used_up(slot)
        and @counters.tries_left(slot) == 0
        and Flash.program never called)
  }

  claim if fails and power == :steady and flash.lost_no_bit() { was.tries_left(slot) == 0 }

  // An attempt is spent once its write has begun, even if the power fails and tears the bit.
  claim if power != :cut_before and was.tries_left(slot) > 0 {
    @counters.attempts(slot) > was.attempts(slot)
  }

  // It costs no more than one try, and none if it's refused or cut before its write.
  claim Flash.program.calls.size <= 1
  claim before Flash.program(_, written, word, _) {
    written == slot.block
      and last Flash.read(block: written) returned reading
      and word.count_ones() == reading.set.count_ones() - 1
  }

  claim if flash.lost_no_bit() {
    cost = Int(power != :cut_before and was.tries_left(slot) > 0)
    @counters.attempts(slot) == was.attempts(slot) + cost
  }

  // It reads its slot's block, leaves the others alone, and gives no try back.
  claim is_fresh(@counters, slot.block) and @counters.only_differs_in_block(slot.block, was)
  claim no_count_falls(was, @counters)
  claim Flash.erase never called

  @read(slot.block)
  if @counters.tries_left(slot) == 0 { fail Stop.used_up(slot) }
  @spend(slot.block, power)
}

// Picks a slot and records its attempt, as a bootloader does before it jumps there.
pub fn Device.boot(edit self, power: Power) -> Slot {
  spec was = old @counters

  // The slot that boots is the one that was picked. It had a try, and has paid for it.
  claim if succeeds { last Device.pick returned slot and slot == result }
  claim if succeeds { was.attempts(result) < @counters.tries }
  claim if succeeds { @counters.attempts(result) > was.attempts(result) }

  // With steady power, it's only refused if there's no slot to pick.
  claim if fails and power == :steady { fails Stop.nothing_to_boot and @counters.pick() is none }
  claim if fails and power == :steady and flash.lost_no_bit() { was.pick() is none }

  // Once its write has begun, it costs the device a try, and the active slot pays if it can. On a
  // chip that loses no bit, that's all that it costs.
  claim if power != :cut_before and was.total_left() > 0 {
    @counters.total_left() < was.total_left()
  }

  claim if power != :cut_before and was.pick() is some(slot) {
    @counters.attempts(slot) > was.attempts(slot) or @counters.active() != was.active()
  }

  claim if flash.lost_no_bit() {
    every slot: Slot {
      cost = Int(power != :cut_before and was.pick() == slot)
      @counters.attempts(slot) == was.attempts(slot) + cost
    }
  }

  // It reads every block, gives no try back, and leaves the same slot active.
  claim is_all_fresh(@counters)
  claim no_count_falls(was, @counters)
  claim Flash.erase never called
  claim if flash.lost_no_bit() { @counters.active() == was.active() }

  slot = @pick()
  @spend(slot.block, power)
  slot
}

// Gives a slot all its tries back, after a good boot. Returns whether that took an erase, which a
// blank block is spared.
pub fn Device.reset(edit self, slot: Slot, power: Power) -> Bool {
  spec was = old @counters

  // It only fails if its erase is cut, and otherwise says whether it made one.
  claim if power == :steady or Flash.erase never called { succeeds } else { fails Stop.power_lost }
  claim if succeeds { result == (Flash.erase called) }

  // It reads its slot's block, leaves the others alone, and makes no write.
  claim is_fresh(@counters, slot.block) and @counters.only_differs_in_block(slot.block, was)
  claim Flash.program never called

  // It erases once if the block shows a spent bit. Otherwise it only reads, and no bit changes.
  claim Flash.erase.calls.size <= 1
  claim before Flash.erase(_, block, _) {
    block == slot.block
      and last Flash.read(block: block) returned reading
      and counter.attempts(reading) > 0
  }

  claim if Flash.erase never called {
    @counters.attempts(slot) == 0 and @counters.reading(slot.block) == was.reading(slot.block)
  }

  claim if flash.lost_no_bit() { (Flash.erase called) == (was.attempts(slot) > 0) }

  // An erase that finishes gives every try back, and one that never began gives none.
  claim if succeeds {
    Flash.erase(block: slot.block) returned _ or @counters.attempts(slot) == 0
  }

  claim if power is :steady | :cut_after and flash.lost_no_bit() {
    @counters.tries_left(slot) == @counters.tries
  }

  claim if power == :cut_before { @counters.attempts(slot) >= was.attempts(slot) }
  claim if power == :cut_before and flash.lost_no_bit() { same_counts_and_active(was, @counters) }

  // A block with a weak bit isn't blank, since that's a spent attempt too.
  @read(slot.block)
  if @counters.reading(slot.block) == flash.erased { return false }
  @erase(slot.block, power)
  true
}

// Erases a slot's block, and then makes it the active one. If that takes a switch, a cut falls on
// the switch, or on the erase that makes room for it.
pub fn Device.activate(edit self, slot: Slot, power: Power) {
  spec was = old @counters

  // It only succeeds with the slot ready to boot, and only fails for a cut or a faulty chip.
  claim if succeeds { power == :steady and @counters.is_activated(slot) }
  claim if fails {
    (fails Stop.power_lost and power != :steady)
      or ((fails Stop.erase_failed or fails Stop.switch_failed(slot)) and not flash.lost_no_bit())
  }

  // It always erases the slot. If that finishes and leaves a bit spent, it's refused, and the
  // switch block is left alone.
  claim Flash.erase(block: slot.block) called
  claim if erase_finished(slot) and @counters.attempts(slot) > 0 {
    fails Stop.erase_failed
      and Flash.program never called
      and Flash.erase(block: switch_block) never called
  }

  // It reads the slot's block and the switch block, and leaves the other slot's bits alone.
  claim is_fresh(@counters, slot.block) and is_fresh(@counters, switch_block)
  claim @counters.reading(slot.other().block) == was.reading(slot.other().block)

  // It makes one switch at most, which counts once its write has begun.
  claim Flash.program.calls.size <= 1
  claim if flash.lost_no_bit() { @counters.active() == active_after(was, slot, power) }

  // The slot gets all its tries back, unless it was active and its erase never began. So the device
  // can't lose its last try.
  claim if flash.lost_no_bit() {
    is_untouched = power == :cut_before and was.active() == slot
    @counters.attempts(slot) == if is_untouched { was.attempts(slot) } else { 0 }
  }

  @read(switch_block)
  if @counters.active() == slot {
    @erase_and_verify(slot, power)
  } else {
    @erase_and_verify(slot, :steady)
    @switch_to(slot, power)
  }
}

// Erases a slot's block, and only succeeds if that leaves it blank.
fn Device.erase_and_verify(edit self, slot: Slot, power: Power) {
  // The erase is judged before a cut is reported, since one that's cut after has finished.
  @erase(slot.block, power) catch Stop.power_lost {}
  has_finished = power is :steady | :cut_after
  if has_finished and @counters.attempts(slot) > 0 { fail Stop.erase_failed }
  if power != :steady { fail Stop.power_lost }
}

// Switches to the slot that isn't active, and only succeeds if it then is.
fn Device.switch_to(edit self, slot: Slot, power: Power) {
  if not @counters.has_room_to_switch() {
    @erase(switch_block, power)
    if not @counters.has_room_to_switch() { fail Stop.erase_failed }
  }

  // Any bits that a worn block kept spent count as switches, so its erase may have made this one.
  if @counters.active() != slot { @spend(switch_block, power) }

  // A second bit that goes weak during the write switches back again.
  if @counters.active() != slot { fail Stop.switch_failed(slot) }
}

// Uses a slot up in one write, so that a half-written image can't boot.
pub fn Device.retire(edit self, slot: Slot, power: Power) {
  spec was = old @counters

  // It reads both slots' blocks, leaves the switch block alone, and gives no try back.
  claim every each_slot: Slot { is_fresh(@counters, each_slot.block) }
  claim no_count_falls(was, @counters)
  claim @counters.reading(switch_block) == was.reading(switch_block)

  // It makes at most one write, which spends just the tries that the slot has left. It only does so
  // while the other slot has a try.
  claim Flash.program.calls.size <= 1 and Flash.erase never called
  claim before Flash.program(_, written, word, _) {
    written == slot.block
      and last Flash.read(block: written) returned reading
      and counter.attempts(reading) < was.tries
      and word.count_ones() == flash.block_bits - was.tries
      and last Flash.read(block: slot.other().block) returned other
      and counter.attempts(other) < was.tries
  }

  claim if Flash.program called { @counters.attempts(slot.other()) < @counters.tries }

  // A write that's cut fails it. Otherwise it only fails if it would take the device's last try.
  claim if succeeds { power == :steady or Flash.program never called }
  claim if fails {
    (fails Stop.power_lost and power != :steady)
      or (fails Stop.only_slot_left(slot)
        and @counters.tries_left(slot) > 0
        and @counters.tries_left(slot.other()) == 0
        and Flash.program never called)
  }

  // The slot is used up once it succeeds or its write has begun, even if the power tears that.
  claim if succeeds { @counters.attempts(slot) >= @counters.tries }
  claim if fails Stop.power_lost and power != :cut_before {
    @counters.attempts(slot) >= @counters.tries
  }

  // It costs the slot just the tries that it had, and only if the other has some. It costs the
  // other nothing.
  claim if flash.lost_no_bit() {
    had = was.tries_left(slot)
    is_refused = had > 0 and was.tries_left(slot.other()) == 0
    cost = if is_refused or power == :cut_before { 0 } else { had }
    (fails Stop.only_slot_left(slot)) == is_refused
      and @counters.attempts(slot) == was.attempts(slot) + cost
      and @counters.attempts(slot.other()) == was.attempts(slot.other())
  }

  @read(slot.other().block)
  @read(slot.block)
  if @counters.tries_left(slot) == 0 { return }
  if @counters.tries_left(slot.other()) == 0 { fail Stop.only_slot_left(slot) }
  @program(slot.block, counter.final_word(@counters.reading(slot.block), @counters.tries), power)
}

// The helpers below each work on one block. The methods above repeat some of their claims for a
// slot, but can't do without them: their own proofs are then slow, or aren't found.

// Clears one bit of a block that has just been read, and found to have one set.
fn Device.spend(edit self, block: Block, power: Power) {
  spec spent = counter.attempts((old @counters).reading(block))

  // Once its write has begun, another bit is spent. On a chip that loses none, it's just the one.
  claim if power != :cut_before { counter.attempts(@counters.reading(block)) > spent }
  claim if flash.lost_no_bit() {
    counter.attempts(@counters.reading(block)) == spent + Int(power != :cut_before)
  }

  claim no_count_falls(old @counters, @counters)

  @program(block, counter.next_word(@counters.reading(block)), power)
}

fn Device.program(edit self, block: Block, word: u32, power: Power) {
  claim if power == :steady { succeeds } else { fails Stop.power_lost }

  // It reads this block back, and no other.
  claim @counters.only_differs_in_block(block, old @counters) and is_fresh(@counters, block)
  claim every other: Block { other == block or Flash.read(block: other) never called }

  // No try comes back, and each zero of the word is spent once the write has begun.
  claim if word.count_ones() <= (old @counters).reading(block).set.count_ones() {
    no_count_falls(old @counters, @counters)
  }

  claim if succeeds or power != :cut_before {
    counter.attempts(@counters.reading(block)) >= flash.block_bits - word.count_ones()
  }

  // On a chip that loses no bit, no other bit is spent.
  claim if flash.lost_no_bit() {
    @counters.reading(block).set
      == if power == :cut_before { (old @counters).reading(block).set } else { word }
  }

  @chip.program(block, word, power) catch failure {
    match failure {
      NeedsErase(_) => panic("the chip refused a word that only clears bits")
      PowerLost(_) => {
        match power {
          :steady => panic("the chip lost power that wasn't cut")
          :cut_before => @read(block)
          :cut_halfway | :cut_after => @read_back(block, word)
        }

        fail Stop.power_lost
      }
    }
  }

  @read_back(block, word)
}

fn Device.erase(edit self, block: Block, power: Power) {
  claim if power == :steady { succeeds } else { fails Stop.power_lost }
  claim @counters.only_differs_in_block(block, old @counters) and is_fresh(@counters, block)

  // On a chip that loses no bit, an erase that begins leaves none spent.
  claim if flash.lost_no_bit() {
    counter.attempts(@counters.reading(block))
      == if power == :cut_before { counter.attempts((old @counters).reading(block)) } else { 0 }
  }

  @chip.erase(block, power) catch PowerLost {} {
    if power == :cut_before { @read(block) } else { @read_expecting(block, spent: 0) }
    fail Stop.power_lost
  }

  @read_expecting(block, spent: 0)
}

// Reads a block that hasn't been erased since it was last read.
fn Device.read(edit self, block: Block) {
  claim @counters.only_differs_in_block(block, old @counters)
  claim no_count_falls(old @counters, @counters)

  spec earlier = @counters.reading(block)
  @read_expecting(block, spent: ~@counters.reading(block).set)
  proof counter.count_never_falls(earlier, @counters.reading(block))
}

// Reads a block after a write of `word` has begun. Each of its zeros has to show as spent.
fn Device.read_back(edit self, block: Block, word: u32) {
  claim @counters.only_differs_in_block(block, old @counters)
  claim counter.attempts(@counters.reading(block)) >= flash.block_bits - word.count_ones()

  @read_expecting(block, spent: ~word)
  proof counter.count_never_falls(Reading { set: word, cleared: 0 }, @counters.reading(block))
}

fn Device.read_expecting(edit self, block: Block, spent: u32) {
  claim @counters.only_differs_in_block(block, old @counters) and is_fresh(@counters, block)

  @counters.record(block, @chip.read(block, spent))
}
