# bootcount
A device that updates its own firmware keeps two copies of it, in slots `a` and `b`, so that a bad update can't leave it dead. It gives the active slot a few tries to boot, and then falls back to the other. For that it has to count the tries, and the count has to survive a power cut at any moment, or a bad image could be tried forever.

bootcount keeps those counts as a bootloader would, in a NOR flash chip. The chip is simulated in C and kept in a file, so you can run boots, updates and power cuts at your desk.

## Running it
Build it from the top of this project, which needs a C compiler, and then move to an empty folder. If you copy the program elsewhere, keep the folder bootcount.foreign beside it.

```sh
stet build -o tmp/bootcount
PATH="$PWD/tmp:$PATH"
cd "$(mktemp -d)"
```

Make a chip, and boot from it. `boot` spends a try before it prints the slot to start, so a boot counts as failed until you say otherwise. Here slot `a` fails three times, and the fourth boot falls back to `b`.

```console
$ bootcount chip.json init
$ bootcount chip.json boot
a
$ bootcount chip.json boot
a
$ bootcount chip.json boot
a
$ bootcount chip.json boot
b
$ bootcount chip.json status
active=a next=b a=0 b=2
```

This time the firmware comes up, so its health check resets the slot, which gives it all its tries back.

```console
$ bootcount chip.json reset b
3
$ bootcount chip.json status
active=a next=b a=0 b=3
```

**A health check must reset only the slot that booted.** `reset` undoes `retire`, so resetting the spare during an update would let a half-written image boot.

## Commands
| `bootcount CHIP …` | What it does | It prints |
|-|-|-|
| `init [--tries N]` | Makes a new chip, with 1 to 32 tries for each slot (3 by default) | nothing |
| `attempt SLOT` | Records an attempt | the tries left |
| `tries SLOT` | Reads a slot's counter | the tries left |
| `pick` | Chooses the active slot while it has tries, and then the other | the slot |
| `boot` | Picks a slot and records its attempt, in one step | the slot |
| `reset SLOT` | Erases the slot's block after a good boot, unless it's blank | the tries left |
| `activate SLOT` | Erases the slot's block, even if it's blank, and then makes it the active slot | the tries left |
| `retire SLOT` | Uses the slot up, unless it's the only one with tries left | `0` |
| `status` | Reads the active slot, the one to boot (or `none`) and the tries left | `active=b next=a a=3 b=0` |
| `replay SCRIPT` | Runs a script (`-` for standard input), and saves the chip that it leaves | a line for each step |

| Exit code | What it means |
|-|-|
| 0 | The work was done, and its answer was printed. |
| 1 | There's no try left to spend or to pick, or `retire` or `activate` was refused. |
| 2 | The command line, script or file is bad, the chip is busy, or the disk is failing. |
| 3 | The work was done, but the output was lost. |
| 101 | The program panicked. |

## Updating the firmware
Retire the spare slot, so that a half-written image can't boot. Write the image, and then activate the slot. If it uses up its tries, the old slot boots, though the new one stays active.

```console
$ bootcount update.json init
$ bootcount update.json retire b
0
$ bootcount update.json activate b
3
$ bootcount update.json status
active=b next=b a=3 b=3
```

`activate` only exits with 0 if the slot is active and has all its tries. If its erase of the slot finishes and leaves any bit spent, as on a worn chip, it says `an erase left bits spent` and exits with 1, even if the slot is already active. The active slot stays as it was.

## How the chip keeps count
NOR flash can clear any single bit, but it can only set bits again by erasing their whole block, which wears the chip. So each slot has an erase block of 32 bits, an attempt clears one of them, and only a reset or an activation erases. If the power fails while a bit is being cleared, the write is *torn* and the bit is left *weak*: it reads as neither set nor cleared. A weak bit still counts as a spent attempt.

The choice of the active slot is stored in a third erase block of 32 bits, the switch block. Each switch clears one bit. Slot `a` is active if an even number of its bits are cleared or weak, and `b` if an odd number are. So a torn switch counts, and a new chip starts with `a`, as does one that was saved before there was such a block.

Once all 32 bits are spent, `a` is active, and the next switch to `b` erases the block first. If that erase is cut, **`a` stays active**, and `b` has all its tries, so just activate it again. `cut before` leaves the block full, `cut halfway` leaves room for 16 switches, and `cut after` for 32. A chip that tore its erase differently could leave either slot active.

## When a reset erases
`reset` reads the slot's block, and erases it only if one of its 32 bits is cleared or weak. A blank block, as on a new chip or just after a reset, is left alone, whether or not its slot is active. So a health check can reset the slot that booted as often as it likes, and only the first after a boot wears the chip. Either way it prints the tries left, and exits with 0.

In a replay's report, a reset that skips its erase says `nothing to erase`. It makes no write, so a cut on its line does nothing.

## Scripted power cuts
`replay` shows what happens when the power fails at a chosen moment. Each line of its script is an `attempt`, `tries`, `pick`, `boot`, `reset`, `activate`, `retire` or `status`, and `#` starts a comment. A line that writes may end with `cut before`, `cut halfway` or `cut after`, which says when the power fails during that write. If an `activate` has to switch, the slot's erase finishes, and the cut falls on the switch, or on the erase that makes room for it. The report shows each slot's bits from the lowest, with `?` for a weak one. A line ends in `active=b` if `b` is active after its step.

```console
$ bootcount new.json init
$ cat > cuts.txt <<END
boot cut before
boot cut halfway  # torn, and spent all the same
boot
boot cut after
boot
reset a cut halfway
tries a
activate b cut halfway
END
$ bootcount new.json replay cuts.txt
boot cut before        power lost                   a=111 b=111
boot cut halfway       power lost                   a=?11 b=111
boot                   slot a                       a=001 b=111
boot cut after         power lost                   a=000 b=111
boot                   slot b                       a=000 b=011
reset a cut halfway    power lost                   a=1?? b=011
tries a                1 try left                   a=1?? b=011
activate b cut halfway power lost                   a=1?? b=111 active=b
```

Lines end in LF or CR LF. Any other carriage return is a mistake, even in a comment or at the very end. A script with a mistake runs no step: the replay gives the number of the first line that has one, and exits with 2.

## When a save can't finish
Commands take turns to save the chip. One that has waited 10 seconds for its turn gives up: it prints no answer, changes nothing, says `busy` and exits with 2. A disk that's this slow may have the same effect. The time that a replay spends on its steps doesn't count, and `tries`, `pick` and `status` never wait for a turn.

A save that fails also prints no answer, and exits with 2. Unless the chip's file is certainly as it was, the message says `the chip may have changed`, for `init` too. Then run `status` to see what the file holds. A busy chip, a mistake in the command or script, a missing or damaged chip, or `init` on an existing file never says that.

## Limits
- Nothing boots when both slots are used up.
- A slot gets three tries, unless `init` is given another number.
- A torn erase costs no try. It sets some of the spent bits, and leaves the others weak. A real chip that clears a whole block before erasing it could lose tries there.
- A block with a weak bit isn't blank. On a worn chip that never reads as blank, each reset erases again. A reset prints the tries that the chip shows, even if its erase gave none back.
- `reset` undoes `retire`, so a health check must reset only the slot that booted.
- A reset with nothing to erase still saves the file, and so can fail on a full disk.
- A save replaces the chip's file, so a hard link to the chip keeps the old counts. A symbolic link is followed.
- A bit that's lost between a read and its write stops the program.
- A bit of the switch block that goes weak by itself counts as a switch. The simulator loses none.
- A boot waits for a replay's save, for 10 seconds at most, but not for its steps.
- Commands that keep changing the chip can hold off a replay, since it starts again after each change.
- A file that's edited into another valid chip is believed.

## How sure it is
### What you can rely on
These five promises are proved.

1. **No boot is free.** `boot` and `attempt` only print an answer once the file has been saved with fewer tries for that slot. A try is spent once its write has begun, even if the power then fails.
2. **Spent tries stay spent.** A slot's count of attempts, which is its cleared bits plus its weak bits, never goes down, during a run or in what's saved, unless an erase of its block has begun. That block is only erased if the command, or its script, resets or activates the slot.
3. **The device falls back.** The active slot is chosen if it has a try, and otherwise the other one. A slot that reads as used up is never chosen, and all three blocks are read before each choice.
4. **An update that's reported is ready to boot.** `activate` only prints an answer once the file has been saved with its slot active, and with all its tries.
5. **No write asks for the impossible.** None asks the chip to set a bit that was just read as cleared or weak.

### What the proofs assume
Nothing is proved about the C simulator, so the proofs start from what its reads show. Apart from those for a sound chip, below, they hold for any chip that passes these checks, even a worn one. The checks run on every read and write, and the program panics and saves nothing if the chip:
- shows a bit as set that was cleared or weak when it was last read, unless an erase has begun since;
- shows a bit as set after a write has begun to clear it, even a write that was torn;
- reports success for a write whose power was cut, or a power cut that wasn't asked for;
- refuses a write. The C code refuses any that would set a bit, and a bit that went weak between a read and the write after it would cause that.

At the other end, the proofs stop at the call that replaces the chip's file if it hasn't changed. What the disk then does is only tested.

### Also proved, for any such chip
**Commands and saves.** A command only exits with 0 once its answer is printed. It exits with 1 just when its action is refused, and with 3 just when that printing fails. No command saves twice, and what's saved reads back as the same chip. The chip that `init` saves has the tries that were asked for, with none spent and `a` active.

**Writes.** An attempt or a boot asks the chip to clear at most one set bit, and never succeeds if that write is cut. Work on one slot never writes to the other's block.

**Updates.** `retire` makes no erase, and only writes while the other slot reads as having a try. Once that write has begun, or `retire` has succeeded, the slot is used up. `activate` always asks for its slot's erase. If that finishes and leaves a bit spent, it's refused, and leaves the switch block alone. Nothing else writes or erases that block, and `activate` only does so if its slot isn't active yet and reads as having all its tries. A switch clears one bit, and the block is only erased once all 32 are spent.

**Wear.** A single command makes no write or erase outside its one action, and `init` makes none. It only starts that action again after a save was dropped because the file had changed. No action writes twice, or erases a block twice. A reset only erases a block that it has just read with a spent bit. One that skips its erase has read the block as blank, makes no write, and succeeds however it's cut.

**Replays.** A replay performs each step once, in order and with its own cut, and saves the chip that they leave. Each attempt that isn't `cut before` costs its slot a try, while it has any, unless the script also resets or activates that slot. Each such boot costs the device a try too, unless the script resets or activates either slot.

### Proved only for a sound chip
These proofs also assume that no bit goes weak by itself, and that each erase that begins sets every bit. Neither is checked as the program runs. An erase that's `cut halfway` leaves weak bits, so for such a cut these rules are only tested.

- **Nothing costs more than it should.** An attempt or a boot costs exactly one try, or none if it's refused or cut before its write. A `retire` costs just its slot's tries, and nothing else costs a try.
- **Tries come back.** A reset or an activation whose erase of the slot finishes gives all its tries back.
- **A health check causes no needless wear.** A reset erases just when its slot has a spent attempt. With steady power it leaves the block blank, in the file too, so the next one doesn't erase. A script that does nothing but reset one slot, with no cuts, erases once at most.
- **An update can't strand the device.** `activate` and `retire` never change the other slot's count, or take away the device's last try. Only `activate` changes the active slot. It makes the slot named active, unless it's cut before the switch or in the erase that makes room.
- **The answers are right.** What any command but `init` or `replay` prints is right for what the file held, and so are the counts and the active slot that it saves. It only exits with 1 when there's no try to spend or to pick, or `retire` would take the last.

### Only tested
- **The file** keeps the counts and the active slot when commands race, are killed or lose power. A command whose save fails has left the file as it was, unless it says that the chip may have changed.
- **A busy command** gives up after waiting 10 seconds, and has changed nothing.
- **The C simulator** loses no bit, reads a torn bit as weak, and leaves the other blocks alone when it writes. What its torn erase leaves is only tested too: it costs no try, and in the switch block it leaves `a` active and room for 16 switches.
- **The exact bits** are tested, where the proofs only cover the counts and the active slot. A write clears the lowest bits, and a reset that skips its erase saves the very same bits, so a weak one stays weak.
- **The text** is tested: what a command line or a script means, what a replay's report says, the error messages, and when a command exits with 2.
