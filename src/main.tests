// These tests run the real main, with the real C simulator, on a simulated machine.
import sim
import server/scenarios { CommandResult, check_all_or_nothing, check_concurrent }
import server/scenarios { main_host, read_file, remove_file, run_command, set_disk_fault }
import server/scenarios { start_command, write_file }
import ./faulty_chips { Worn }

// Runs a test's commands on a machine where the file "chip" is a new chip with two tries a slot.
fn with_chip(scene: fn()) {
  scenarios.run(main, autostart: false, () => {
    expect run_command("chip init --tries 2") == CommandResult {}
    scene()
  })
}

// Runs a test's commands on a machine where the file "chip" has these contents.
fn with_chip_file(contents: Str, scene: fn()) {
  scenarios.run(main, autostart: false, files: [("chip", contents)], scene)
}

// The contents of a chip's file. Each block is drawn as in a report: from its lowest bit, with ?
// for a weak one, and any bit that's left out is set. This doesn't use the program's own encoder.
fn chip_text(tries: Int, a: Str = "", b: Str = "", switches: Str = "") -> Text {
  switch_field = if switches == "" { "" } else { `,"switches":` + block_text(switches) }
  "\{\"tries\":{tries},\"blocks\":[{block_text(a)},{block_text(b)}]{switch_field}}"
}

fn block_text(bits: Str) -> Text {
  var spent: u32 = 0, cleared: u32 = 0
  for bit, mark in bits.bytes {
    if mark != '1' { spent |= u32(1) << bit }
    if mark == '0' { cleared |= u32(1) << bit }
  }

  "\{\"set\":{~spent},\"cleared\":{cleared}}"
}

fn printed(line: Str) -> CommandResult { CommandResult { stdout: "{line}\n" } }

fn refused(exit_code: u8, message: Str) -> CommandResult {
  CommandResult { exit_code, stderr: "bootcount: {message}\n" }
}

test "the counts last from command to command" with scenarios {
  with_chip(() => {
    expect run_command("chip tries a") == printed("2")
    expect run_command("chip pick") == printed("a")
    expect run_command("chip attempt a") == printed("1")
    expect run_command("chip boot") == printed("a")
    expect run_command("chip attempt a") == refused(1, "slot a has no tries left")
    expect run_command("chip pick") == printed("b")
    expect run_command("chip boot") == printed("b")
    expect run_command("chip attempt b") == printed("0")
    expect run_command("chip pick") == refused(1, "neither slot has tries left")
    expect run_command("chip boot") == refused(1, "neither slot has tries left")
    expect run_command("chip reset b") == printed("2")
    expect run_command("chip tries a") == printed("0")
    expect run_command("chip pick") == printed("b")
  })
}

test "an update that fails to boot falls back to the old slot" with scenarios {
  with_chip(() => {
    expect run_command("chip retire b") == printed("0")
    expect run_command("chip activate b") == printed("2")
    for slot in ["b", "b", "a"] { expect run_command("chip boot") == printed(slot) }
    expect run_command("chip status") == printed("active=b next=a a=1 b=0")
    expect run_command("chip activate a") == printed("2")
    expect run_command("chip status") == printed("active=a next=a a=2 b=0")
  })
}

// The program, on a chip whose erase of b leaves three bits spent.
fn main_with_worn_b() -> u8 {
  with Flash = Worn { block: Slot.b.block, set: 0xffff_fff8 } { main() }
}

test "on a worn chip, an update of the active slot is refused, but not a reset" with scenarios {
  saved = chip_text(tries: 3, b: "000", switches: "0")  // Slot b is active, and used up.
  scenarios.run(main_with_worn_b, autostart: false, files: [("chip", saved)], () => {
    expect run_command("chip retire b") == printed("0")
    expect run_command("chip activate b") == refused(1, "an erase left bits spent")
    expect run_command("chip replay -", input: "activate b\n")
      == printed("activate b             an erase left bits spent     a=111 b=000 active=b")
    expect run_command("chip reset b") == printed("0")
    expect run_command("chip status") == printed("active=b next=a a=3 b=0")
  })
}

test "the active slot may be retired, and stays active" with scenarios {
  with_chip(() => {
    expect run_command("chip retire a") == printed("0")
    expect run_command("chip status") == printed("active=a next=b a=0 b=2")
    expect run_command("chip retire b") == refused(1, "only slot b has tries left")
    expect run_command("chip boot") == printed("b")
  })
}

test "init gives three tries unless it's told, and never replaces a chip" with scenarios {
  with_chip(() => {
    expect run_command("other init") == CommandResult {}
    expect run_command("other tries b") == printed("3")
    expect run_command("other status") == printed("active=a next=a a=3 b=3")

    expect run_command("chip attempt a") == printed("1")
    expect run_command("chip init") == refused(2, "\"chip\": it already exists")
    expect run_command("chip tries a") == printed("1")
  })
}

test "a wrong command line or a missing chip changes nothing" with scenarios {
  with_chip(() => {
    for arguments in ["new init --tries 0", "new init --tries 33", "chip attempt c", "chip"] {
      expect run_command(arguments).exit_code == 2
    }

    expect run_command("new pick") == refused(2, "\"new\": no such file or folder")
    expect run_command("new boot") == refused(2, "\"new\": no such file or folder")
    expect read_file("new") is none
  })
}

test "a damaged chip file is refused, and left as it is" with scenarios {
  contents = each(
    "",
    `{"tries":3}`,
    `{"tries":0,"blocks":[{"set":1,"cleared":0},{"set":1,"cleared":0}]}`,
    `{"tries":3,"blocks":[{"set":1,"cleared":1},{"set":1,"cleared":0}]}`,
    `{"tries":3,"blocks":[{"set":1,"cleared":0}]}`,
    `{"tries":3,"blocks":[{"set":1,"cleared":0},{"set":1,"cleared":0}],"switches":{"set":1}}`,
  )
  with_chip_file(contents, () => {
    outcome = run_command("chip {each("pick", "reset a")}")
    expect outcome.exit_code == 2 and outcome.stderr.contains("isn't a chip file")
    expect read_file("chip") == contents
  })
}

const torn_boots = """
  # Both of a's tries are lost to power cuts.
  boot cut before
  boot cut halfway
  tries a

  attempt a cut after
  attempt a cut halfway  # It's used up, so there's no write to cut.
  boot
  reset a cut halfway
  pick
  """

const torn_boots_report = """
  boot cut before        power lost                   a=11 b=11
  boot cut halfway       power lost                   a=?1 b=11
  tries a                1 try left                   a=?1 b=11
  attempt a cut after    power lost                   a=00 b=11
  attempt a cut halfway  slot a has no tries left     a=00 b=11
  boot                   slot b                       a=00 b=01
  reset a cut halfway    power lost                   a=1? b=01
  pick                   slot a                       a=1? b=01
  """

test "a replay reports each step, and its torn bits last" with scenarios {
  with_chip(() => {
    write_file("script", torn_boots)
    expect run_command("chip replay script") == printed(torn_boots_report)
    expect run_command("chip tries a") == printed("1")
    expect run_command("chip replay -", input: "attempt a\n")
      == printed("attempt a              0 tries left                 a=00 b=01")
    expect run_command("chip replay -", input: "") == CommandResult {}
  })
}

test "boots that are torn in separate runs use up both slots" with scenarios {
  with_chip(() => {
    for bits in ["a=?1 b=11", "a=0? b=11", "a=0? b=?1", "a=0? b=0?"] {
      expect run_command("chip replay -", input: "boot cut halfway\n")
        == printed("boot cut halfway       power lost                   {bits}")
    }

    expect run_command("chip boot") == refused(1, "neither slot has tries left")
  })
}

// This test and the next spell out the saved file, so that a change to its form can't go unnoticed.
test "a weak bit in the file is a spent attempt, and only a write changes the file" with scenarios {
  torn = `{"tries":3,"blocks":[{"set":4294967294,"cleared":0},{"set":4294967288,"cleared":3}]}`
  expect torn == chip_text(tries: 3, a: "?11", b: "00?")
  with_chip_file(torn, () => {
    expect run_command("chip tries a") == printed("2")
    expect run_command("chip pick") == printed("a")
    expect run_command("chip status") == printed("active=a next=a a=2 b=0")
    expect run_command("chip attempt b") == refused(1, "slot b has no tries left")
    expect run_command("chip retire a") == refused(1, "only slot a has tries left")
    expect read_file("chip") == torn

    // This saves the file again, in the usual form, but with the same bits.
    expect run_command("chip retire b") == printed("0")
    expect read_file("chip") == torn + "\n"

    expect run_command("chip attempt a") == printed("1")
    expect read_file("chip")
      == `{"tries":3,"blocks":[{"set":4294967292,"cleared":3},{"set":4294967288,"cleared":3}]}`
        + "\n"
  })
}

test "the file's switch block says which slot is active, and a save keeps it" with scenarios {
  with_chip_file(chip_text(tries: 1, switches: "?"), () => {
    expect run_command("chip boot") == printed("b")
    expect run_command("chip status") == printed("active=b next=a a=1 b=0")
    expect run_command("chip replay -", input: "boot\n")
      == printed("boot                   slot a                       a=0 b=0 active=b")
    expect run_command("chip status") == printed("active=b next=none a=0 b=0")
    expect read_file("chip")
      == `{"tries":1,"blocks":[{"set":4294967294,"cleared":1},{"set":4294967294,"cleared":1}],`
        + `"switches":{"set":4294967294,"cleared":0}}`
        + "\n"
  })
}

// Checks a whole report, by replaying the steps in its first column on the chip.
fn expect_replay(report: Str) {
  steps = report.lines().map(line => line[..script.step_width]).join("\n")
  expect run_command("chip replay -", input: steps) == printed(report)
}

const failed_update = """
  boot                   slot a                       a=011 b=111
  reset a                3 tries left                 a=111 b=111
  retire b               0 tries left                 a=111 b=000
  status                 active=a next=a a=3 b=0      a=111 b=000
  activate b             3 tries left                 a=111 b=111 active=b
  boot                   slot b                       a=111 b=011 active=b
  boot cut halfway       power lost                   a=111 b=0?1 active=b
  boot                   slot b                       a=111 b=000 active=b
  boot                   slot a                       a=011 b=000 active=b
  reset a                3 tries left                 a=111 b=000 active=b
  """

test "an update is retired, activated, and given up on" with scenarios {
  with_chip_file(chip_text(tries: 3), () => {
    expect_replay(failed_update)
    expect run_command("chip status") == printed("active=b next=a a=3 b=0")
    expect run_command("chip retire a") == refused(1, "only slot a has tries left")
    expect run_command("chip activate b") == printed("3")
  })
}

const cut_activations = """
  status                 active=a next=a a=2 b=0      a=011 b=00?
  activate b cut before  power lost                   a=011 b=111
  pick                   slot a                       a=011 b=111
  activate b cut halfway power lost                   a=011 b=111 active=b
  boot                   slot b                       a=011 b=011 active=b
  boot                   slot b                       a=011 b=001 active=b
  activate b cut halfway power lost                   a=011 b=1?1 active=b
  activate a cut after   power lost                   a=111 b=1?1
  pick                   slot a                       a=111 b=1?1
  activate b             3 tries left                 a=111 b=111 active=b
  reset a cut halfway    nothing to erase             a=111 b=111 active=b
  pick                   slot b                       a=111 b=111 active=b
  """

test "a cut falls on an activation's switch, or on its erase if the slot is active" with scenarios {
  with_chip_file(chip_text(tries: 3, a: "011", b: "00?"), () => expect_replay(cut_activations))
}

const repeated_activations = """
  activate b             2 tries left                 a=11 b=11 active=b
  boot                   slot b                       a=11 b=01 active=b
  boot cut halfway       power lost                   a=11 b=0? active=b
  retire b               0 tries left                 a=11 b=0? active=b
  activate b             2 tries left                 a=11 b=11 active=b
  activate b cut halfway power lost                   a=11 b=11 active=b
  status                 active=b next=b a=2 b=2      a=11 b=11 active=b
  """

test "on a sound chip, the active slot can be updated again" with scenarios {
  with_chip_file(chip_text(tries: 2), () => expect_replay(repeated_activations))
}

const cut_retirements = """
  retire a cut before    power lost                   a=?111 b=1?11
  retire a cut halfway   power lost                   a=00?? b=1?11
  status                 active=a next=b a=0 b=3      a=00?? b=1?11
  retire a cut after     0 tries left                 a=00?? b=1?11
  retire b cut halfway   only slot b has tries left   a=00?? b=1?11
  reset a                4 tries left                 a=1111 b=1?11
  retire b cut after     power lost                   a=1111 b=0000
  boot                   slot a                       a=0111 b=0000
  boot                   slot a                       a=0011 b=0000
  boot                   slot a                       a=0001 b=0000
  boot                   slot a                       a=0000 b=0000
  retire a               0 tries left                 a=0000 b=0000
  status                 active=a next=none a=0 b=0   a=0000 b=0000
  activate b             4 tries left                 a=0000 b=1111 active=b
  boot                   slot b                       a=0000 b=0111 active=b
  """

test "a retirement can be torn, refused or needless" with scenarios {
  with_chip_file(chip_text(tries: 4, a: "?111", b: "1?11"), () => expect_replay(cut_retirements))
}

test "there's no limit on switches" with scenarios {
  there_and_back = """
    activate b             1 try left                   a=1 b=1 active=b
    activate a             1 try left                   a=1 b=1
    """
  ending = """
    activate b             1 try left                   a=1 b=1 active=b
    boot                   slot b                       a=1 b=0 active=b
    boot                   slot a                       a=0 b=0 active=b
    status                 active=b next=none a=0 b=0   a=0 b=0 active=b
    """
  with_chip_file(chip_text(tries: 1), () => expect_replay("{there_and_back}\n".repeat(35) + ending))
}

const repeated_resets = """
  reset a                nothing to erase             a=111 b=111
  boot                   slot a                       a=011 b=111
  reset a                3 tries left                 a=111 b=111
  reset a                nothing to erase             a=111 b=111
  reset a                nothing to erase             a=111 b=111
  reset b                nothing to erase             a=111 b=111
  status                 active=a next=a a=3 b=3      a=111 b=111
  """

test "only the first reset after a boot erases, and each prints the tries left" with scenarios {
  saved = chip_text(tries: 3)
  with_chip_file(saved, () => {
    expect_replay(repeated_resets)
    expect run_command("chip reset a") == printed("3")
    expect read_file("chip") == saved + "\n"
  })
}

// Runs a command on the chip, and returns the blocks that it wrote, and those that it erased.
fn wear_of(command: Str) -> (List<Int>, List<Int>) {
  (writes, erases) = (Flash.program.calls.size, Flash.erase.calls.size)
  _ = run_command("chip {command}")
  (
    Flash.program.calls[writes..].map(call => Int(call.args.block)),
    Flash.erase.calls[erases..].map(call => Int(call.args.block)),
  )
}

test "a single command only makes the writes and erases of its one action" with scenarios {
  scenarios.run(main, autostart: false, () => {
    for command in ["init", "reset a", "reset b", "tries a", "pick", "status"] {
      expect wear_of(command) == ([], [])
    }

    expect wear_of("boot") == ([0], [])
    expect wear_of("reset a") == ([], [0])
    expect wear_of("reset a") == ([], [])
    expect wear_of("attempt b") == ([1], [])
    expect wear_of("retire b") == ([1], [])
    for command in ["retire b", "retire a", "attempt b"] { expect wear_of(command) == ([], []) }
    expect wear_of("activate b") == ([switch_block], [1])
    expect wear_of("activate b") == ([], [1])
  })
}

const cut_resets = """
  reset a cut before     nothing to erase             a=111 b=111
  reset a cut halfway    nothing to erase             a=111 b=111
  reset b cut after      nothing to erase             a=111 b=111
  boot                   slot a                       a=011 b=111
  reset a cut before     power lost                   a=011 b=111
  reset a cut after      power lost                   a=111 b=111
  reset a cut after      nothing to erase             a=111 b=111
  boot                   slot a                       a=011 b=111
  boot                   slot a                       a=001 b=111
  reset a cut halfway    power lost                   a=1?1 b=111
  """

test "a cut does nothing to a reset that skips its erase" with scenarios {
  with_chip_file(chip_text(tries: 3), () => expect_replay(cut_resets))
}

const resets_of_both_slots = """
  activate b             2 tries left                 a=11 b=11 active=b
  reset b                nothing to erase             a=11 b=11 active=b
  boot                   slot b                       a=11 b=01 active=b
  reset a                nothing to erase             a=11 b=01 active=b
  reset b                2 tries left                 a=11 b=11 active=b
  reset b cut halfway    nothing to erase             a=11 b=11 active=b
  retire a               0 tries left                 a=00 b=11 active=b
  reset b                nothing to erase             a=00 b=11 active=b
  reset a                2 tries left                 a=11 b=11 active=b
  reset a                nothing to erase             a=11 b=11 active=b
  """

test "a reset goes by its own slot's block, active or not" with scenarios {
  with_chip_file(chip_text(tries: 2), () => expect_replay(resets_of_both_slots))
}

const blank_activations = """
  activate a             1 try left                   a=1 b=1
  activate a cut halfway power lost                   a=1 b=1
  reset a cut halfway    nothing to erase             a=1 b=1
  activate b cut before  power lost                   a=1 b=1
  activate b cut after   power lost                   a=1 b=1 active=b
  activate b             1 try left                   a=1 b=1 active=b
  activate b cut before  power lost                   a=1 b=1 active=b
  reset b                nothing to erase             a=1 b=1 active=b
  """

test "an activation erases a blank block, and takes its cut" with scenarios {
  with_chip_file(chip_text(tries: 1), () => expect_replay(blank_activations))
}

const high_bit_reset = """
  reset a                nothing to erase             a=111 b=11111110
  tries b                2 tries left                 a=111 b=11111110
  reset b                3 tries left                 a=111 b=111
  reset b                nothing to erase             a=111 b=111
  """

test "a reset erases a bit that's cleared beyond the slot's tries" with scenarios {
  with_chip_file(chip_text(tries: 3, b: "11111110"), () => expect_replay(high_bit_reset))
}

const weak_bit_resets = """
  boot cut halfway       power lost                   a=?11 b=111
  reset a cut halfway    power lost                   a=?11 b=111
  reset a                3 tries left                 a=111 b=111
  reset a                nothing to erase             a=111 b=111
  """

test "a block whose only spent bit is weak isn't blank" with scenarios {
  with_chip_file(chip_text(tries: 3), () => expect_replay(weak_bit_resets))
}

test "a script with a mistake changes nothing" with scenarios {
  with_chip(() => {
    expect run_command("chip replay -", input: "boot\n\nreset c\n")
      == refused(2, "line 3: expected slot a or b")
    expect run_command("chip replay -", input: "activate b\nstatus cut halfway\n") == refused(
      2,
      "line 2: only attempt, boot, reset, activate and retire make a write that can be cut",
    )
    expect run_command("chip status") == printed("active=a next=a a=2 b=2")
    expect run_command("chip replay script") == refused(2, "\"script\": no such file or folder")
    expect run_command("chip tries a") == printed("2")
  })
}

const lone_cr = "a carriage return has to be followed by a line feed"

test "a lone CR is a mistake, and the first line with any mistake is reported" with scenarios {
  with_chip(() => {
    for (script, message) in [
      ("# x\rboot\rboot\r", "line 1: {lone_cr}"),
      ("boot\r\n\r\nboot # x\rboot\nboot sideways\n", "line 3: {lone_cr}"),
      ("boot\rcut halfway\n", "line 1: {lone_cr}"),
      ("boot\nboot\r", "line 2: {lone_cr}"),
      ("boot\r\r\n", "line 1: {lone_cr}"),
      ("attempt c\n# x\rboot\n", "line 1: expected slot a or b"),
    ] {
      expect run_command("chip replay -", input: script) == refused(2, message)
    }

    expect run_command("chip status") == printed("active=a next=a a=2 b=2")
  })
}

const crlf_report = """
  boot cut halfway       power lost                   a=?11 b=111
  boot                   slot a                       a=001 b=111
  status                 active=a next=a a=1 b=3      a=001 b=111
  """

test "a script's lines may end in LF or CR LF" with scenarios {
  script = "# a torn boot\r\n\r\nboot cut halfway # torn\r\nboot\nstatus\r\n"
  with_chip(() => {
    expect run_command("new init") == CommandResult {}
    expect run_command("new replay -", input: script) == printed(crlf_report)
  })
}

// Fails unless two commands on one file act as if one ran after the other, wherever the first is
// paused for the second.
fn check_race(first: Str, second: Str) {
  (file, _) = first.cut(' ')
  was = read_file(file)
  first_then_second = (run_command(first), run_command(second), read_file(file))
  restore(file, was)
  earlier = run_command(second)
  second_then_first = (run_command(first), earlier, read_file(file))

  // A pause of nine seconds is waited out.
  for operation in 1..Int.max_value() {
    restore(file, was)
    (paused, during) =
      sim.pause_at_file_operation(operation, 9s, () => run_command(first), _ => run_command(second))
    other = during else break
    expect [first_then_second, second_then_first].has((paused, other, read_file(file)))
  }

  // This pauses for longer, so either command may give up, and is then run again. One whose time
  // runs out just as it renames the file can't tell whether that was done.
  restore(file, was)
  check_concurrent(first, second, busy: ["it's busy", "the chip may have changed"])
}

fn restore(file: Str, was: Text?) {
  if was is some(contents) { write_file(file, contents) } else { remove_file(file) }
}

test "two commands at once act as if one ran after the other" with scenarios {
  set_time_limit(120s)
  commands = ["chip attempt a", "chip boot", "chip reset a", "chip pick"]
  (first, second) = (each(commands), each(commands))
  with_chip(() => {
    expect run_command("chip attempt a") == printed("1")  // So they race for a's last try.
    check_race(first, second)
  })
}

test "a replay beside another command loses no attempt" with scenarios {
  set_time_limit(120s)
  replay = "chip replay script"
  other = each("chip boot", "chip reset a", replay)
  with_chip(() => {
    write_file("script", "boot cut halfway\nboot\n")
    expect run_command("chip attempt a") == printed("1")
    if each(true, false) { check_race(replay, other) } else { check_race(other, replay) }
  })
}

test "a retirement beside another command never takes the last try" with scenarios {
  set_time_limit(120s)
  other = each("chip retire b", "chip retire a", "chip boot")
  with_chip(() => check_race("chip retire a", other))
}

test "an activation beside another command acts as if one ran after the other" with scenarios {
  set_time_limit(120s)
  other = each("chip activate a", "chip activate b", "chip retire b", "chip boot", "chip status")
  with_chip(() => check_race("chip activate b", other))
}

test "a reset of a blank block loses no attempt that's made beside it" with scenarios {
  set_time_limit(120s)
  other = each("chip boot", "chip attempt b", "chip reset a")
  with_chip(() => check_race("chip reset a", other))
}

test "of two inits at once, only one makes the chip" with scenarios {
  with_chip(() => check_race("new init --tries 1", "new init --tries 5"))
}

test "whatever fails, the chip file is the old one or the new one" with scenarios {
  set_time_limit(120s)
  (spent, command) = each<(Str, Str)>(
    ("a", "attempt b"),
    ("a", "boot"),
    ("a", "reset a"),
    ("a", "replay script"),
    ("b", "activate b"),
    ("b", "retire b"),
  )
  with_chip(() => {
    write_file("script", "boot cut halfway\nboot\n")
    expect run_command("chip attempt {spent}") == printed("1")  // So an erase shows.
    check_all_or_nothing("chip {command}", reads: ["chip status"])
  })
}

// Runs a command, and returns none if it's still running after this long.
fn run_for(time: Duration, arguments: Str) -> CommandResult? {
  process = start_command(arguments)
  exit_code = try process.wait_for_exit(time)
  CommandResult { exit_code, stdout: process.stdout(), stderr: process.stderr() }
}

// By this file operation, a reset has its turn to save, and has yet to replace the file.
const mid_save = 10

test "a boot gives up after ten seconds behind a reset that's stalled in its save" with scenarios {
  with_chip(() => {
    _ = sim.pause_at_file_operation(
      mid_save,
      1m,
      () => run_command("chip reset a"),
      _ => {
        started = Clock.monotonic()
        expect run_for(40s, "chip boot") == refused(2, "\"chip\": it's busy")
        expect 10s <= Clock.monotonic() - started < 11s
      },
    )

    expect run_command("chip status") == printed("active=a next=a a=2 b=2")
    expect run_command("chip boot") == printed("a")
  })
}

// Fails unless a command that says that it's busy has failed, and left its file as it was.
fn expect_busy_is_harmless(outcome: CommandResult, was: Text?, now: Text?) {
  if outcome.stderr.contains("busy") {
    expect outcome.exit_code == 2 and outcome.stdout == "" and now == was
  }
}

test "wherever a command stalls, another ends in ten seconds, and busy is harmless" with scenarios {
  set_time_limit(120s)
  (file, stalled, other) = each<(Str, Str, Str)>(
    ("chip", "reset a", "boot"),
    ("chip", "reset a", "attempt b"),
    ("chip", "boot", "reset a"),
    ("chip", "boot", "activate b"),
    ("chip", "activate b", "retire b"),
    ("chip", "activate b", "replay script"),
    ("chip", "replay script", "boot"),
    ("chip", "replay script", "status"),
    ("chip", "retire b", "init"),
    ("new", "init", "init --tries 1"),
  )
  operation = each(1..=25)
  with_chip(() => {
    write_file("script", "boot cut halfway\nboot\n")
    (resumed, during) = sim.pause_at_file_operation(
      operation,
      1m,
      () => run_command("{file} {stalled}"),
      _ => (read_file(file), run_for(11s, "{file} {other}"), read_file(file)),
    )

    if operation == 25 { expect during is none }  // So no operation was left out.
    (before, ended, after) = during else return
    outcome = ended else panic("the command is still waiting")
    expect outcome.exit_code == 0
      or outcome == refused(2, "\"{file}\": it's busy")
      or outcome == refused(2, "\"{file}\": it already exists")
    expect_busy_is_harmless(outcome, before, after)
    expect_busy_is_harmless(resumed, after, read_file(file))
    expect not resumed.stderr.contains("it was stopped")  // Running out of time is being busy.
  })
}

test "a save that fails at its last sync says that the chip may have changed" with scenarios {
  (file, command, status) = each<(Str, Str, Str)>(
    ("chip", "activate b", "active=b next=b a=2 b=2"),
    ("new", "init", "active=a next=a a=3 b=3"),
  )
  with_chip(() => {
    set_disk_fault(:error_after(1))
    expect run_command("{file} {command}")
      == refused(2, "\"{file}\": the system reported an error, and the chip may have changed")
    set_disk_fault(:ok)
    expect run_command("{file} status") == printed(status)
  })
}

// Runs a command with one of its file calls failing, or returns none if it makes too few.
fn run_with_failing_call(call: Int, arguments: Str) -> CommandResult? {
  main_host().edit_disk(disk => { disk.failing_calls = [call] })
  outcome = run_command(arguments)
  unused = main_host().edit_disk(disk => replace(edit disk.failing_calls, []))
  if unused.is_empty() { outcome } else { none }
}

fn warns(outcome: CommandResult) -> Bool { outcome.stderr.contains("the chip may have changed") }

const most_calls = 60

test "whichever file call fails, the file is as it was unless the command warns" with scenarios {
  set_time_limit(120s)
  command = each("chip boot", "chip activate b", "chip replay script", "new init")
  call = each(0..=most_calls)
  with_chip(() => {
    write_file("script", "boot cut halfway\n")
    (file, _) = command.cut(' ')
    was = read_file(file)
    outcome = run_with_failing_call(call, command) else return
    expect call < most_calls  // So no call was left out.
    if outcome.exit_code == 0 { return }

    expect outcome.exit_code == 2 and outcome.stdout == ""
    expect_busy_is_harmless(outcome, was, read_file(file))
    expect warns(outcome) or read_file(file) == was
    scenarios.power_loss()
    expect warns(outcome) or read_file(file) == was
  })
}

test "a command that has nothing to save never warns, whichever file call fails" with scenarios {
  command = each(
    "chip init",
    "chip attempt c",
    "chip replay mistaken",
    "chip replay missing",
    "chip status",
    "missing boot",
    "damaged boot",
  )
  with_chip(() => {
    write_file("mistaken", "boot\nboot sideways\n")
    write_file("damaged", "boot\n")
    expect not warns(run_command(command))
    for call in 0..Int.max_value() {
      expect not warns(run_with_failing_call(call, command) else break)
    }
  })
}

test "a full disk fails even a reset with nothing to erase, with no warning" with scenarios {
  with_chip(() => {
    set_disk_fault(:full)
    expect run_command("chip reset a") == refused(2, "\"chip\": the disk is full")
  })
}
