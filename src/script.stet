// Scripts of actions and power cuts. A line is an action, such as `attempt a`, and if that writes,
// it may end with `cut before`, `cut halfway` or `cut after`. A # starts a comment.
import ./actions { Action }
import ./device { Device, only_falls_by_erase }
import ./flash { Flash, Power }
import ./slots { Counters, Slot }

pub data Step { action: Action, power: Power }

pub table Problem | message: LogLine {
  unknown_action  | "expected pick, boot, status, or attempt, tries, reset, activate or retire SLOT"
  unknown_slot    | "expected slot a or b"
  unknown_cut     | "expected cut before, cut halfway, cut after or the end of the line"
  nothing_to_cut  | "only attempt, boot, reset, activate and retire make a write that can be cut"
  lone_cr         | "a carriage return has to be followed by a line feed"
}

pub data InvalidLine { line_number: Int, problem: Problem }

pub fn parse(script: Str) -> List<Step> {
  var steps = List<Step>()
  for index, line in script.lines() {
    // `lines` has dropped the CR of each CR LF. Any other could let a comment hide the next steps.
    if line.has('\r') {
      fail InvalidLine { line_number: index + 1, problem: :lone_cr }
    }

    (code, _) = line.cut('#')
    if code.is_blank() { continue }
    step = parse_step(code.words().list()) catch problem {
      fail InvalidLine { line_number: index + 1, problem }
    }

    steps.push(step)
  }

  steps
}

fn parse_step(words: [Str]) -> Step {
  (action, used): (Action, Int) = match words {
    ["attempt", slot, ..] => (:attempt(parse_slot(slot)), 2)
    ["tries", slot, ..] => (:tries(parse_slot(slot)), 2)
    ["reset", slot, ..] => (:reset(parse_slot(slot)), 2)
    ["activate", slot, ..] => (:activate(parse_slot(slot)), 2)
    ["retire", slot, ..] => (:retire(parse_slot(slot)), 2)
    ["pick", ..] => (:pick, 1)
    ["boot", ..] => (:boot, 1)
    ["status", ..] => (:status, 1)
    else => fail Problem.unknown_action
  }

  power: Power = match words[used..] {
    [] => :steady
    ["cut", "before"] => :cut_before
    ["cut", "halfway"] => :cut_halfway
    ["cut", "after"] => :cut_after
    else => fail Problem.unknown_cut
  }

  if power != :steady and not action.writes() { fail Problem.nothing_to_cut }
  Step { action, power }
}

fn parse_slot(word: Str) -> Slot { Slot.from_name(word) else fail Problem.unknown_slot }

// The step as a script would have it.
fn Step.line(self) -> Text {
  action: Text = match @action {
    :attempt(slot) => "attempt {slot.name}"
    :tries(slot) => "tries {slot.name}"
    :reset(slot) => "reset {slot.name}"
    :activate(slot) => "activate {slot.name}"
    :retire(slot) => "retire {slot.name}"
    :pick => "pick"
    :boot => "boot"
    :status => "status"
  }

  match @power {
    :steady => action
    :cut_before => "{action} cut before"
    :cut_halfway => "{action} cut halfway"
    :cut_after => "{action} cut after"
  }
}

pub spec fn has(steps: [Step], action: Action) -> Bool {
  any step in steps { step.action == action }
}

// The number of times that the steps do this action with enough power to begin its write.
spec fn begun(steps: [Step], action: Action) -> Int {
  steps.count(step => step.action == action and step.power != :cut_before)
}

// The number of steps that may erase the slot. An activation may, even if it's cut before.
spec fn erasures(steps: [Step], slot: Slot) -> Int {
  begun(steps, :reset(slot)) + steps.count(step => step.action == :activate(slot))
}

// However the power is cut, a slot that isn't erased keeps its count, and pays for each attempt.
pub spec fn attempts_are_paid(steps: [Step], before: Counters, after: Counters) -> Bool {
  every slot: Slot {
    if erasures(steps, slot) == 0 {
      after.attempts(slot) >= before.attempts(slot)
        and after.tries_left(slot) <= max(before.tries_left(slot) - begun(steps, :attempt(slot)), 0)
    }
  }
}

// With no erase, boots that keep losing power still use up the device's tries.
pub spec fn boots_are_paid(steps: [Step], before: Counters, after: Counters) -> Bool {
  erasures(steps, :a) > 0
    or erasures(steps, :b) > 0
    or after.total_left() <= max(before.total_left() - begun(steps, :boot), 0)
}

// Whether the steps do nothing but reset this slot, with the power steady.
spec fn only_resets(steps: [Step], slot: Slot) -> Bool {
  every step in steps { step == Step { action: :reset(slot), power: :steady } }
}

// The widths of a report's first two columns, with the gap after each. The longest step is
// `activate b cut halfway`, and the longest outcome is `neither slot has tries left`.
pub const step_width = 23
pub const outcome_width = 29

// Runs every step, since the power comes back after a cut. Returns a line for each, with the step,
// what came of it, both counters' bits, and a mark if b is active.
pub fn replay(edit device: Device, steps: [Step]) -> Text {
  // Each step is performed once, in order, and with its own power.
  claim Action.perform.calls.size == steps.size
  claim before Action.perform(action, _, power) {
    steps.get(Action.perform.calls.size) == Step { action, power }
  }

  claim device.counters.tries == old device.counters.tries
  claim only_falls_by_erase(old device.counters, device.counters)
  claim attempts_are_paid(steps, old device.counters, device.counters)
  claim boots_are_paid(steps, old device.counters, device.counters)

  // However many times in a row a slot is reset, its block is erased once at most.
  claim every slot: Slot {
    if only_resets(steps, slot) and flash.lost_no_bit() { Flash.erase.calls.size <= 1 }
  }

  var report = ""
  for done, step in steps {
    // Each step pays for itself, so the rule holds for the steps that are done.
    invariant attempts_are_paid(steps[..done], old device.counters, device.counters)

    // The first erase leaves the block blank, and so it's the last.
    invariant every slot: Slot {
      if only_resets(steps, slot) and flash.lost_no_bit() {
        Flash.erase.calls.size <= Int(device.counters.attempts(slot) == 0)
      }
    }

    outcome = step.action.perform(edit device, step.power).description() catch stop { "{stop}" }
    report.add("{step.line().pad_end(step_width)}{outcome.pad_end(outcome_width)}")
    report.add("a={device.counters.bits(:a)} b={device.counters.bits(:b)}")
    report.add(if device.counters.active() == :b { " active=b\n" } else { "\n" })
  }

  report
}
