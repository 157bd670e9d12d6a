// Scripts of actions and power cuts. A line is an action, such as `attempt a`, and if that writes,
// it may end with `cut before`, `cut halfway` or `cut after`. A # starts a comment.
import ./actions { Action }
import ./device { Device }
import ./flash { Power }
import ./slots { Slot }

pub data Step { action: Action, power: Power }

pub table Problem | message: LogLine {
  unknown_action  | "expected attempt SLOT, tries SLOT, pick, boot or reset SLOT"
  unknown_slot    | "expected slot a or b"
  unknown_cut     | "expected cut before, cut halfway, cut after or the end of the line"
  nothing_to_cut  | "only attempt, boot and reset make a write that can be cut"
}

pub data InvalidLine { line_number: Int, problem: Problem }

pub fn parse(script: Str) -> List<Step> {
  var steps = List<Step>()
  for index, line in script.lines() {
    (code, _) = line.cut('#')
    if code.is_blank() { continue }
    step = parse_step(code.words().list()) catch problem {
      fail InvalidLine { line_number: index + 1, problem }
    }

    steps.push(step)
  }

  steps
}

fn parse_step(words: [Str]) -> Step {
  (action, used): (Action, Int) = match words {
    ["attempt", slot, ..] => (:attempt(parse_slot(slot)), 2)
    ["tries", slot, ..] => (:tries(parse_slot(slot)), 2)
    ["reset", slot, ..] => (:reset(parse_slot(slot)), 2)
    ["pick", ..] => (:pick, 1)
    ["boot", ..] => (:boot, 1)
    else => fail Problem.unknown_action
  }

  power: Power = match words[used..] {
    [] => :steady
    ["cut", "before"] => :cut_before
    ["cut", "halfway"] => :cut_halfway
    ["cut", "after"] => :cut_after
    else => fail Problem.unknown_cut
  }

  if power != :steady and not action.writes() { fail Problem.nothing_to_cut }
  Step { action, power }
}

fn parse_slot(word: Str) -> Slot { Slot.from_name(word) else fail Problem.unknown_slot }

// The step as a script would have it.
fn Step.line(self) -> Text {
  action: Text = match @action {
    :attempt(slot) => "attempt {slot.name}"
    :tries(slot) => "tries {slot.name}"
    :reset(slot) => "reset {slot.name}"
    :pick => "pick"
    :boot => "boot"
  }

  match @power {
    :steady => action
    :cut_before => "{action} cut before"
    :cut_halfway => "{action} cut halfway"
    :cut_after => "{action} cut after"
  }
}

// Runs every step, since the power comes back after a cut. Returns a line for each, with the step,
// what came of it, and both counters' bits.
pub fn replay(edit device: Device, steps: [Step]) -> Text {
  var report = ""
  for step in steps {
    outcome = step.action.perform(edit device, step.power).description() catch stop { "{stop}" }
    report.add("{step.line().pad_end(23)}{outcome.pad_end(29)}")
    report.add("a={device.counters.bits(:a)} b={device.counters.bits(:b)}\n")
  }

  report
}
