import ./counter { Tries }
import ./slots { Counters }

test "every step can be written and read back" (action: Action, power: Power) {
  step = Step { action, power }
  if action is :pick | :tries(_) | :status and power != :steady {
    expect parse(step.line()) fails InvalidLine { line_number: 1, problem: :nothing_to_cut }
  } else {
    expect parse(step.line()) == [step]
  }
}

test "comments, blank lines, tabs and CR LF are allowed" {
  expect parse("# start\r\n\r\n \tboot\tcut  after#late\r\n")
    == [Step { action: :boot, power: :cut_after }]
}

test "a mistake is reported with its line" {
  expect parse("pick\nattempt") fails InvalidLine { line_number: 2, problem: :unknown_action }
  expect parse("attempt A") fails InvalidLine { line_number: 1, problem: :unknown_slot }
  for line in ["boot a", "boot cut", "reset a cut after that"] {
    expect parse(line) fails InvalidLine { line_number: 1, problem: :unknown_cut }
  }
}

// A line as its author sees it.
data Line { code: Code, has_comment: Bool, ending: Ending }

type Code = step(Action) | blank | mistake

table Ending | characters: Str {
  lf         | "\n"
  cr_lf      | "\r\n"
  cr         | "\r"
}

test "however its lines end, a script keeps every step or is refused" (lines: List<Line>) {
  var script = "", steps = List<Step>()
  for line in lines {
    match line.code {
      :step(action) => {
        step = Step { action, power: :steady }
        steps.push(step)
        script.add(step.line())
      }
      :blank => script.add(" ")
      :mistake => script.add("reboot")
    }

    if line.has_comment { script.add("# why") }
    script.add(line.ending.characters)
  }

  if lines.find_where(line => line.code == :mistake or line.ending == :cr) is some(index) {
    _ = parse(script) catch error {
      expect error.line_number == index + 1
      expect "{error.problem.message}".contains("carriage return") == (lines[index].ending == :cr)
      return
    }

    panic("the script wasn't refused")
  }

  expect parse(script) == steps
}

// A model with no bits and no chip, which just keeps each slot's tries left as a number. `room` is
// the switches that can be made before the next erase.
type Model { tries: Int, left: Map<Slot, Int>, active: Slot = :a, room: Int = 32 }

fn Model.spend(edit self, slot: Slot, power: Power) {
  if power != :cut_before { @left[slot] -= 1 }
}

fn Model.erase(edit self, slot: Slot, power: Power) {
  spent = @tries - @left[slot]
  @left[slot] += match power {
    :cut_before => 0
    :cut_halfway => spent / 2
    :steady | :cut_after => spent
  }
}

fn Model.switch_to(edit self, slot: Slot, power: Power) {
  if power == :cut_before { return }
  if @room == 0 {
    @room = if power == :cut_halfway { 16 } else { 32 }
    if power != :steady { return }
  }

  @room -= 1
  @active = slot
}

fn Model.outcome(edit self, step: Step) -> Text {
  next = if @left[@active] > 0 { @active } else { Slot.all.first_where(slot => @left[slot] > 0) }
  match step.action {
    :tries(slot) => @tries_text(slot)
    :status => "active={@active.name} next={next?.name else "none"} a={@left[:a]} b={@left[:b]}"
    :pick | :boot => {
      slot = next else return "neither slot has tries left"
      if step.action == :pick { return "slot {slot.name}" }
      @spend(slot, step.power)
      if step.power == :steady { "slot {slot.name}" } else { "power lost" }
    }
    :attempt(slot) => {
      if @left[slot] == 0 { return "slot {slot.name} has no tries left" }
      @spend(slot, step.power)
      if step.power == :steady { @tries_text(slot) } else { "power lost" }
    }
    :reset(slot) => {
      if @left[slot] == @tries { return "nothing to erase" }
      @erase(slot, step.power)
      if step.power == :steady { @tries_text(slot) } else { "power lost" }
    }
    :activate(slot) => {
      if slot == @active {
        @erase(slot, step.power)
      } else {
        @erase(slot, :steady)
        @switch_to(slot, step.power)
      }

      if step.power == :steady { @tries_text(slot) } else { "power lost" }
    }
    :retire(slot) => {
      if @left[slot] == 0 { return "0 tries left" }
      if @left[slot] == @left[:a] + @left[:b] { return "only slot {slot.name} has tries left" }
      if step.power != :cut_before { @left[slot] = 0 }
      if step.power == :steady { "0 tries left" } else { "power lost" }
    }
  }
}

fn Model.tries_text(self, slot: Slot) -> Text {
  if @left[slot] == 1 { "1 try left" } else { "{@left[slot]} tries left" }
}

fn expect_model(tries: Tries, steps: [Step]) {
  var device = Device(Counters.erased(tries))
  var model = Model { tries, left: Map.of(Slot.all, slot => (slot, Int(tries))) }
  for step in steps {
    line = replay(edit device, [step])
    expect line[step_width..step_width + outcome_width].trim() == model.outcome(step)
    expect line.ends_with(" active=b\n") == (model.active == :b)
    for slot in Slot.all { expect device.counters.tries_left(slot) == model.left[slot] }
  }
}

test "any script matches the model" (tries: Tries, steps: List<Step>) { expect_model(tries, steps) }

// With so few tries, slots are often used up.
test "any script matches the model, with few tries" (steps: List<Step>) {
  for tries in 1..=3 { expect_model(tries, steps) }
}

// A generated script is seldom long enough to fill the switch block.
test "any script matches the model, when the switch block is nearly full" (steps: List<Step>) {
  switches =
    List.filled_by(31, i => Step { action: :activate(Slot.all[(i + 1) % 2]), power: :steady })
  expect_model(2, switches + steps)
}

// This covers torn erases, which the claims that assume `flash.lost_no_bit` leave out.
test "on any chip, no step harms an update" (saved: Counters, is_full: Bool, steps: List<Step>) {
  switches = if is_full { flash.Reading { set: 0, cleared: 0xffff_ffff } } else { saved.switches }
  var device = Device(Counters { ..saved, switches })
  for step in steps {
    before = device.counters
    _ = replay(edit device, [step])
    after = device.counters
    if after.active() != before.active() {
      expect step.action == :activate(after.active())
      expect after.tries_left(after.active()) == after.tries
    }

    if step.action is :activate(slot) | :retire(slot) {
      expect after.bits(slot.other()) == before.bits(slot.other())
      expect before.pick() is none or after.pick() is not none
    }
  }
}
