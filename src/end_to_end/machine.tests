// What the tests in this folder share. They run the real main, with the real C simulator, on a
// simulated machine.
import server/scenarios { CommandResult, run_command }
import ../main
import ../script

// Runs a test's commands on a machine where the file "chip" is a new chip with two tries a slot.
pub fn with_chip(scene: fn()) {
  scenarios.run(main.main, autostart: false, () => {
    expect run_command("chip init --tries 2") == CommandResult {}
    scene()
  })
}

// Runs a test's commands on a machine where the file "chip" has these contents.
pub fn with_chip_file(contents: Str, scene: fn()) {
  scenarios.run(main.main, autostart: false, files: [("chip", contents)], scene)
}

// The contents of a chip's file. Each block is drawn as in a report: from its lowest bit, with ?
// for a weak one, and any bit that's left out is set. This doesn't use the program's own encoder.
pub fn chip_text(tries: Int, a: Str = "", b: Str = "", switches: Str = "") -> Text {
  switch_field = if switches == "" { "" } else { `,"switches":` + block_text(switches) }
  "\{\"tries\":{tries},\"blocks\":[{block_text(a)},{block_text(b)}]{switch_field}}"
}

fn block_text(bits: Str) -> Text {
  var spent: u32 = 0, cleared: u32 = 0
  for bit, mark in bits.bytes {
    if mark != '1' { spent |= u32(1) << bit }
    if mark == '0' { cleared |= u32(1) << bit }
  }

  "\{\"set\":{~spent},\"cleared\":{cleared}}"
}

pub fn printed(line: Str) -> CommandResult { CommandResult { stdout: "{line}\n" } }

pub fn refused(exit_code: u8, message: Str) -> CommandResult {
  CommandResult { exit_code, stderr: "bootcount: {message}\n" }
}

// Checks a whole report, by replaying the steps in its first column on the chip.
pub fn expect_replay(report: Str) {
  steps = report.lines().map(line => line[..script.step_width]).join("\n")
  expect run_command("chip replay -", input: steps) == printed(report)
}

// Fails unless a command that says that it's busy has failed, and left its file as it was.
pub fn expect_busy_is_harmless(outcome: CommandResult, was: Text?, now: Text?) {
  if outcome.stderr.contains("busy") {
    expect outcome.exit_code == 2 and outcome.stdout == "" and now == was
  }
}
