// These tests run the real main, with the real C simulator, on a simulated machine.
import server/scenarios { CommandResult, check_all_or_nothing, check_concurrent }
import server/scenarios { read_file, run_command, write_file }

// Runs a test's commands on a machine where the file "chip" is a new chip with two tries a slot.
fn with_chip(scene: fn()) {
  scenarios.run(main, autostart: false, () => {
    expect run_command("chip init --tries 2") == CommandResult {}
    scene()
  })
}

fn printed(line: Str) -> CommandResult { CommandResult { stdout: "{line}\n" } }

fn refused(exit_code: u8, message: Str) -> CommandResult {
  CommandResult { exit_code, stderr: "bootcount: {message}\n" }
}

test "the counts last from command to command" with scenarios {
  with_chip(() => {
    expect run_command("chip tries a") == printed("2")
    expect run_command("chip pick") == printed("a")
    expect run_command("chip attempt a") == printed("1")
    expect run_command("chip boot") == printed("a")
    expect run_command("chip attempt a") == refused(1, "slot a has no tries left")
    expect run_command("chip pick") == printed("b")
    expect run_command("chip boot") == printed("b")
    expect run_command("chip attempt b") == printed("0")
    expect run_command("chip pick") == refused(1, "neither slot has tries left")
    expect run_command("chip boot") == refused(1, "neither slot has tries left")
    expect run_command("chip reset b") == printed("2")
    expect run_command("chip tries a") == printed("0")
    expect run_command("chip pick") == printed("b")
  })
}

test "an update that fails to boot falls back to the old slot" with scenarios {
  with_chip(() => {
    expect run_command("chip retire b") == printed("0")
    expect run_command("chip activate b") == printed("2")
    for slot in ["b", "b", "a"] { expect run_command("chip boot") == printed(slot) }
    expect run_command("chip status") == printed("active=b next=a a=1 b=0")
    expect run_command("chip activate a") == printed("2")
    expect run_command("chip status") == printed("active=a next=a a=2 b=0")
  })
}

test "the active slot may be retired, and stays active" with scenarios {
  with_chip(() => {
    expect run_command("chip retire a") == printed("0")
    expect run_command("chip status") == printed("active=a next=b a=0 b=2")
    expect run_command("chip retire b") == refused(1, "only slot b has tries left")
    expect run_command("chip boot") == printed("b")
  })
}

test "init gives three tries unless it's told, and never replaces a chip" with scenarios {
  with_chip(() => {
    expect run_command("other init") == CommandResult {}
    expect run_command("other tries b") == printed("3")
    expect run_command("other status") == printed("active=a next=a a=3 b=3")

    expect run_command("chip attempt a") == printed("1")
    expect run_command("chip init") == refused(2, "\"chip\": it already exists")
    expect run_command("chip tries a") == printed("1")
  })
}

test "a wrong command line or a missing chip changes nothing" with scenarios {
  with_chip(() => {
    for arguments in ["new init --tries 0", "new init --tries 33", "chip attempt c", "chip"] {
      expect run_command(arguments).exit_code == 2
    }

    expect run_command("new pick") == refused(2, "\"new\": no such file or folder")
    expect run_command("new boot") == refused(2, "\"new\": no such file or folder")
    expect read_file("new") is none
  })
}

test "a damaged chip file is refused, and left as it is" with scenarios {
  contents = each(
    "",
    `{"tries":3}`,
    `{"tries":0,"blocks":[{"set":1,"cleared":0},{"set":1,"cleared":0}]}`,
    `{"tries":3,"blocks":[{"set":1,"cleared":1},{"set":1,"cleared":0}]}`,
    `{"tries":3,"blocks":[{"set":1,"cleared":0}]}`,
    `{"tries":3,"blocks":[{"set":1,"cleared":0},{"set":1,"cleared":0}],"switches":{"set":1}}`,
  )
  with_chip(() => {
    write_file("chip", contents)
    outcome = run_command("chip {each("pick", "reset a")}")
    expect outcome.exit_code == 2 and outcome.stderr.contains("isn't a chip file")
    expect read_file("chip") == contents
  })
}

const torn_boots = """
  # Both of a's tries are lost to power cuts.
  boot cut before
  boot cut halfway
  tries a

  attempt a cut after
  attempt a cut halfway  # It's used up, so there's no write to cut.
  boot
  reset a cut halfway
  pick
  """

const torn_boots_report = """
  boot cut before        power lost                   a=11 b=11
  boot cut halfway       power lost                   a=?1 b=11
  tries a                1 try left                   a=?1 b=11
  attempt a cut after    power lost                   a=00 b=11
  attempt a cut halfway  slot a has no tries left     a=00 b=11
  boot                   slot b                       a=00 b=01
  reset a cut halfway    power lost                   a=1? b=01
  pick                   slot a                       a=1? b=01
  """

test "a replay reports each step, and its torn bits last" with scenarios {
  with_chip(() => {
    write_file("script", torn_boots)
    expect run_command("chip replay script") == printed(torn_boots_report)
    expect run_command("chip tries a") == printed("1")
    expect run_command("chip replay -", input: "attempt a\n")
      == printed("attempt a              0 tries left                 a=00 b=01")
    expect run_command("chip replay -", input: "") == CommandResult {}
  })
}

test "boots that are torn in separate runs use up both slots" with scenarios {
  with_chip(() => {
    for bits in ["a=?1 b=11", "a=0? b=11", "a=0? b=?1", "a=0? b=0?"] {
      expect run_command("chip replay -", input: "boot cut halfway\n")
        == printed("boot cut halfway       power lost                   {bits}")
    }

    expect run_command("chip boot") == refused(1, "neither slot has tries left")
  })
}

test "a weak bit in the file is a spent attempt, and only a write changes the file" with scenarios {
  torn = `{"tries":3,"blocks":[{"set":4294967294,"cleared":0},{"set":4294967288,"cleared":3}]}`
  with_chip(() => {
    write_file("chip", torn)
    expect run_command("chip tries a") == printed("2")
    expect run_command("chip pick") == printed("a")
    expect run_command("chip status") == printed("active=a next=a a=2 b=0")
    expect run_command("chip attempt b") == refused(1, "slot b has no tries left")
    expect run_command("chip retire b") == printed("0")
    expect run_command("chip retire a") == refused(1, "only slot a has tries left")
    expect read_file("chip") == torn

    expect run_command("chip attempt a") == printed("1")
    expect read_file("chip")
      == `{"tries":3,"blocks":[{"set":4294967292,"cleared":3},{"set":4294967288,"cleared":3}]}`
        + "\n"
  })
}

test "the file's switch block says which slot is active, and a save keeps it" with scenarios {
  switches = `"switches":{"set":4294967294,"cleared":0}`
  with_chip(() => {
    blocks = `"blocks":[{"set":4294967295,"cleared":0},{"set":4294967295,"cleared":0}]`
    write_file("chip", "\{\"tries\":1,{blocks},{switches}}")
    expect run_command("chip boot") == printed("b")
    expect run_command("chip status") == printed("active=b next=a a=1 b=0")
    expect run_command("chip replay -", input: "boot\n")
      == printed("boot                   slot a                       a=0 b=0 active=b")
    expect run_command("chip status") == printed("active=b next=none a=0 b=0")
    expect read_file("chip") is some(saved) and saved.contains(switches)
  })
}

test "a script with a mistake changes nothing" with scenarios {
  with_chip(() => {
    expect run_command("chip replay -", input: "boot\n\nreset c\n")
      == refused(2, "line 3: expected slot a or b")
    expect run_command("chip replay script") == refused(2, "\"script\": no such file or folder")
    expect run_command("chip tries a") == printed("2")
  })
}

table Concurrent | arguments: Str {
  attempt        | "chip attempt a"
  boot           | "chip boot"
  reset          | "chip reset a"
  pick           | "chip pick"
}

test "two commands at once act as if one ran after the other" with scenarios {
  set_time_limit(120s)
  first = each(Concurrent.all)
  second = each(Concurrent.all)
  with_chip(() => {
    expect run_command("chip attempt a") == printed("1")  // So they race for a's last try.
    check_concurrent(first.arguments, second.arguments)
  })
}

test "a replay beside another command loses no attempt" with scenarios {
  set_time_limit(120s)
  replay = "chip replay script"
  other = each("chip boot", "chip reset a", replay)
  with_chip(() => {
    write_file("script", "boot cut halfway\nboot\n")
    expect run_command("chip attempt a") == printed("1")
    if each(true, false) {
      check_concurrent(replay, other)
    } else {
      check_concurrent(other, replay)
    }
  })
}

test "a retirement beside another command never takes the last try" with scenarios {
  set_time_limit(120s)
  other = each("chip retire b", "chip retire a", "chip boot")
  with_chip(() => check_concurrent("chip retire a", other))
}

test "of two inits at once, only one makes the chip" with scenarios {
  with_chip(() => check_concurrent("new init --tries 1", "new init --tries 5"))
}

test "whatever fails, the chip file is the old one or the new one" with scenarios {
  command = each("chip attempt b", "chip boot", "chip reset a", "chip replay script")
  with_chip(() => {
    write_file("script", "boot cut halfway\nboot\n")
    expect run_command("chip attempt a") == printed("1")
    check_all_or_nothing(command, reads: ["chip tries a", "chip tries b"])
  })
}
