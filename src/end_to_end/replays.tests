// What a replay reports and saves, and the scripts that it refuses.
import server/scenarios { CommandResult, run_command, write_file }
import ./machine { chip_text, expect_replay, printed, refused, with_chip, with_chip_file }

const torn_boots = """
  # Both of a's tries are lost to power cuts.
  boot cut before
  boot cut halfway
  tries a

  attempt a cut after
  attempt a cut halfway  # It's used up, so there's no write to cut.
  boot
  reset a cut halfway
  pick
  """

const torn_boots_report = """
  boot cut before        power lost                   a=11 b=11
  boot cut halfway       power lost                   a=?1 b=11
  tries a                1 try left                   a=?1 b=11
  attempt a cut after    power lost                   a=00 b=11
  attempt a cut halfway  slot a has no tries left     a=00 b=11
  boot                   slot b                       a=00 b=01
  reset a cut halfway    power lost                   a=1? b=01
  pick                   slot a                       a=1? b=01
  """

test "a replay reports each step, and its torn bits last" with scenarios {
  with_chip(() => {
    write_file("script", torn_boots)
    expect run_command("chip replay script") == printed(torn_boots_report)
    expect run_command("chip tries a") == printed("1")
    expect run_command("chip replay -", input: "attempt a\n")
      == printed("attempt a              0 tries left                 a=00 b=01")
    expect run_command("chip replay -", input: "") == CommandResult {}
  })
}

test "boots that are torn in separate runs use up both slots" with scenarios {
  with_chip(() => {
    for bits in ["a=?1 b=11", "a=0? b=11", "a=0? b=?1", "a=0? b=0?"] {
      expect run_command("chip replay -", input: "boot cut halfway\n")
        == printed("boot cut halfway       power lost                   {bits}")
    }

    expect run_command("chip boot") == refused(1, "neither slot has tries left")
  })
}

const cut_attempts = """
  attempt b cut before   power lost                   a=11 b=?1 active=b
  attempt a cut halfway  power lost                   a=?1 b=?1 active=b
  attempt b              0 tries left                 a=?1 b=00 active=b
  attempt b cut halfway  slot b has no tries left     a=?1 b=00 active=b
  attempt a cut after    power lost                   a=00 b=00 active=b
  boot cut halfway       neither slot has tries left  a=00 b=00 active=b
  """

test "cut attempts use up a chip whose bits were already weak" with scenarios {
  with_chip_file(chip_text(tries: 2, b: "?1", switches: "?"), () => expect_replay(cut_attempts))
}

const failed_update = """
  boot                   slot a                       a=011 b=111
  reset a                3 tries left                 a=111 b=111
  retire b               0 tries left                 a=111 b=000
  status                 active=a next=a a=3 b=0      a=111 b=000
  activate b             3 tries left                 a=111 b=111 active=b
  boot                   slot b                       a=111 b=011 active=b
  boot cut halfway       power lost                   a=111 b=0?1 active=b
  boot                   slot b                       a=111 b=000 active=b
  boot                   slot a                       a=011 b=000 active=b
  reset a                3 tries left                 a=111 b=000 active=b
  """

test "an update is retired, activated, and given up on" with scenarios {
  with_chip_file(chip_text(tries: 3), () => {
    expect_replay(failed_update)
    expect run_command("chip status") == printed("active=b next=a a=3 b=0")
    expect run_command("chip retire a") == refused(1, "only slot a has tries left")
    expect run_command("chip activate b") == printed("3")
  })
}

const cut_activations = """
  status                 active=a next=a a=2 b=0      a=011 b=00?
  activate b cut before  power lost                   a=011 b=111
  pick                   slot a                       a=011 b=111
  activate b cut halfway power lost                   a=011 b=111 active=b
  boot                   slot b                       a=011 b=011 active=b
  boot                   slot b                       a=011 b=001 active=b
  activate b cut halfway power lost                   a=011 b=1?1 active=b
  activate a cut after   power lost                   a=111 b=1?1
  pick                   slot a                       a=111 b=1?1
  activate b             3 tries left                 a=111 b=111 active=b
  reset a cut halfway    nothing to erase             a=111 b=111 active=b
  pick                   slot b                       a=111 b=111 active=b
  """

test "a cut falls on an activation's switch, or on its erase if the slot is active" with scenarios {
  with_chip_file(chip_text(tries: 3, a: "011", b: "00?"), () => expect_replay(cut_activations))
}

const repeated_activations = """
  activate b             2 tries left                 a=11 b=11 active=b
  boot                   slot b                       a=11 b=01 active=b
  boot cut halfway       power lost                   a=11 b=0? active=b
  retire b               0 tries left                 a=11 b=0? active=b
  activate b             2 tries left                 a=11 b=11 active=b
  activate b cut halfway power lost                   a=11 b=11 active=b
  status                 active=b next=b a=2 b=2      a=11 b=11 active=b
  """

test "on a sound chip, the active slot can be updated again" with scenarios {
  with_chip_file(chip_text(tries: 2), () => expect_replay(repeated_activations))
}

const cut_retirements = """
  retire a cut before    power lost                   a=?111 b=1?11
  retire a cut halfway   power lost                   a=00?? b=1?11
  status                 active=a next=b a=0 b=3      a=00?? b=1?11
  retire a cut after     0 tries left                 a=00?? b=1?11
  retire b cut halfway   only slot b has tries left   a=00?? b=1?11
  reset a                4 tries left                 a=1111 b=1?11
  retire b cut after     power lost                   a=1111 b=0000
  boot                   slot a                       a=0111 b=0000
  boot                   slot a                       a=0011 b=0000
  boot                   slot a                       a=0001 b=0000
  boot                   slot a                       a=0000 b=0000
  retire a               0 tries left                 a=0000 b=0000
  status                 active=a next=none a=0 b=0   a=0000 b=0000
  activate b             4 tries left                 a=0000 b=1111 active=b
  boot                   slot b                       a=0000 b=0111 active=b
  """

test "a retirement can be torn, refused or needless" with scenarios {
  with_chip_file(chip_text(tries: 4, a: "?111", b: "1?11"), () => expect_replay(cut_retirements))
}

const cut_room_making = """
  status                 active=a next=a a=3 b=0      a=111 b=000
  activate b cut before  power lost                   a=111 b=111
  activate b cut halfway power lost                   a=111 b=111
  pick                   slot a                       a=111 b=111
  activate b cut halfway power lost                   a=111 b=111 active=b
  boot                   slot b                       a=111 b=011 active=b
  activate a             3 tries left                 a=111 b=011
  """

test "with the switch block full, a cut falls on the erase that makes room" with scenarios {
  saved = chip_text(tries: 3, b: "000", switches: "0".repeat(32))
  with_chip_file(saved, () => expect_replay(cut_room_making))
}

test "there's no limit on switches" with scenarios {
  there_and_back = """
    activate b             1 try left                   a=1 b=1 active=b
    activate a             1 try left                   a=1 b=1
    """
  ending = """
    activate b             1 try left                   a=1 b=1 active=b
    boot                   slot b                       a=1 b=0 active=b
    boot                   slot a                       a=0 b=0 active=b
    status                 active=b next=none a=0 b=0   a=0 b=0 active=b
    """
  with_chip_file(chip_text(tries: 1), () => expect_replay("{there_and_back}\n".repeat(35) + ending))
}

test "a script with a mistake changes nothing" with scenarios {
  with_chip(() => {
    expect run_command("chip replay -", input: "boot\n\nreset c\n")
      == refused(2, "line 3: expected slot a or b")
    expect run_command("chip replay -", input: "activate b\nstatus cut halfway\n") == refused(
      2,
      "line 2: only attempt, boot, reset, activate and retire make a write that can be cut",
    )
    expect run_command("chip status") == printed("active=a next=a a=2 b=2")
    expect run_command("chip replay script") == refused(2, "\"script\": no such file or folder")
    expect run_command("chip tries a") == printed("2")
  })
}

const lone_cr = "a carriage return has to be followed by a line feed"

test "a lone CR is a mistake, and the first line with any mistake is reported" with scenarios {
  with_chip(() => {
    for (script, message) in [
      ("# x\rboot\rboot\r", "line 1: {lone_cr}"),
      ("boot\r\n\r\nboot # x\rboot\nboot sideways\n", "line 3: {lone_cr}"),
      ("boot\rcut halfway\n", "line 1: {lone_cr}"),
      ("boot\nboot\r", "line 2: {lone_cr}"),
      ("boot\r\r\n", "line 1: {lone_cr}"),
      ("attempt c\n# x\rboot\n", "line 1: expected slot a or b"),
    ] {
      expect run_command("chip replay -", input: script) == refused(2, message)
    }

    expect run_command("chip status") == printed("active=a next=a a=2 b=2")
  })
}

const crlf_report = """
  boot cut halfway       power lost                   a=?11 b=111
  boot                   slot a                       a=001 b=111
  status                 active=a next=a a=1 b=3      a=001 b=111
  """

test "a script's lines may end in LF or CR LF" with scenarios {
  script = "# a torn boot\r\n\r\nboot cut halfway # torn\r\nboot\nstatus\r\n"
  with_chip(() => {
    expect run_command("new init") == CommandResult {}
    expect run_command("new replay -", input: script) == printed(crlf_report)
  })
}
