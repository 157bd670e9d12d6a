// Single commands, one after another, and the file that they read and save.
import server/scenarios { CommandResult, read_file, run_command }
import ./machine { chip_text, printed, refused, with_chip, with_chip_file }

test "the counts last from command to command" with scenarios {
  with_chip(() => {
    expect run_command("chip tries a") == printed("2")
    expect run_command("chip pick") == printed("a")
    expect run_command("chip attempt a") == printed("1")
    expect run_command("chip boot") == printed("a")
    expect run_command("chip attempt a") == refused(1, "slot a has no tries left")
    expect run_command("chip pick") == printed("b")
    expect run_command("chip boot") == printed("b")
    expect run_command("chip attempt b") == printed("0")
    expect run_command("chip pick") == refused(1, "neither slot has tries left")
    expect run_command("chip boot") == refused(1, "neither slot has tries left")
    expect run_command("chip reset b") == printed("2")
    expect run_command("chip tries a") == printed("0")
    expect run_command("chip pick") == printed("b")
  })
}

test "with one try a slot, an attempt and a boot use the chip up for good" with scenarios {
  with_chip(() => {
    expect run_command("new init --tries 1") == CommandResult {}
    expect run_command("new attempt a") == printed("0")
    expect run_command("new boot") == printed("b")
    expect run_command("new init") == refused(2, "\"new\": it already exists")
    expect run_command("new pick") == refused(1, "neither slot has tries left")
  })
}

test "an update that fails to boot falls back to the old slot" with scenarios {
  with_chip(() => {
    expect run_command("chip retire b") == printed("0")
    expect run_command("chip activate b") == printed("2")
    for slot in ["b", "b", "a"] { expect run_command("chip boot") == printed(slot) }
    expect run_command("chip status") == printed("active=b next=a a=1 b=0")
    expect run_command("chip activate a") == printed("2")
    expect run_command("chip status") == printed("active=a next=a a=2 b=0")
  })
}

test "the active slot may be retired, and stays active" with scenarios {
  with_chip(() => {
    expect run_command("chip retire a") == printed("0")
    expect run_command("chip status") == printed("active=a next=b a=0 b=2")
    expect run_command("chip retire b") == refused(1, "only slot b has tries left")
    expect run_command("chip boot") == printed("b")
  })
}

test "init gives three tries unless it's told, and never replaces a chip" with scenarios {
  with_chip(() => {
    expect run_command("other init") == CommandResult {}
    expect run_command("other tries b") == printed("3")
    expect run_command("other status") == printed("active=a next=a a=3 b=3")

    expect run_command("chip attempt a") == printed("1")
    expect run_command("chip init") == refused(2, "\"chip\": it already exists")
    expect run_command("chip tries a") == printed("1")
  })
}

test "a wrong command line or a missing chip changes nothing" with scenarios {
  with_chip(() => {
    for arguments in ["new init --tries 0", "new init --tries 33", "chip attempt c", "chip"] {
      expect run_command(arguments).exit_code == 2
    }

    expect run_command("new pick") == refused(2, "\"new\": no such file or folder")
    expect run_command("new boot") == refused(2, "\"new\": no such file or folder")
    expect read_file("new") is none
  })
}

test "a damaged chip file is refused, and left as it is" with scenarios {
  contents = each(
    "",
    `{"tries":3}`,
    `{"tries":0,"blocks":[{"set":1,"cleared":0},{"set":1,"cleared":0}]}`,
    `{"tries":3,"blocks":[{"set":1,"cleared":1},{"set":1,"cleared":0}]}`,
    `{"tries":3,"blocks":[{"set":4294967295,"cleared":1},{"set":4294967295,"cleared":0}]}`,
    `{"tries":3,"blocks":[{"set":1,"cleared":0}]}`,
    `{"tries":3,"blocks":[{"set":1,"cleared":0},{"set":1,"cleared":0}],"switches":{"set":1}}`,
  )
  with_chip_file(contents, () => {
    outcome = run_command("chip {each("pick", "tries a", "reset a")}")
    expect outcome.exit_code == 2 and outcome.stderr.contains("isn't a chip file")
    expect read_file("chip") == contents
  })
}

// This test and the next spell out the saved file, so that a change to its form can't go unnoticed.
test "a weak bit in the file is a spent attempt, and only a write changes the file" with scenarios {
  torn = `{"tries":3,"blocks":[{"set":4294967294,"cleared":0},{"set":4294967288,"cleared":3}]}`
  expect torn == chip_text(tries: 3, a: "?11", b: "00?")
  with_chip_file(torn, () => {
    expect run_command("chip tries a") == printed("2")
    expect run_command("chip pick") == printed("a")
    expect run_command("chip status") == printed("active=a next=a a=2 b=0")
    expect run_command("chip attempt b") == refused(1, "slot b has no tries left")
    expect run_command("chip retire a") == refused(1, "only slot a has tries left")
    expect read_file("chip") == torn

    // This saves the file again, in the usual form, but with the same bits.
    expect run_command("chip retire b") == printed("0")
    expect read_file("chip") == torn + "\n"

    expect run_command("chip attempt a") == printed("1")
    expect read_file("chip")
      == `{"tries":3,"blocks":[{"set":4294967292,"cleared":3},{"set":4294967288,"cleared":3}]}`
        + "\n"
  })
}

test "the file's switch block says which slot is active, and a save keeps it" with scenarios {
  with_chip_file(chip_text(tries: 1, switches: "?"), () => {
    expect run_command("chip boot") == printed("b")
    expect run_command("chip status") == printed("active=b next=a a=1 b=0")
    expect run_command("chip replay -", input: "boot\n")
      == printed("boot                   slot a                       a=0 b=0 active=b")
    expect run_command("chip status") == printed("active=b next=none a=0 b=0")
    expect read_file("chip")
      == `{"tries":1,"blocks":[{"set":4294967294,"cleared":1},{"set":4294967294,"cleared":1}],`
        + `"switches":{"set":4294967294,"cleared":0}}`
        + "\n"
  })
}
