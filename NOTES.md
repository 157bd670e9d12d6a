# Notes

## Rules that must always hold
1. A bit that reads as neither cleanly set nor cleanly cleared counts as a spent attempt.
2. The attempts counted for a slot never go down, except through an erase of its block.
3. No write to any block ever asks the chip to turn a zero back into a one.
4. A slot whose tries are used up is never chosen while the other slot still has tries.
5. No slot boots until its attempt is on the chip, so power cuts can't win it extra boots. An attempt that was reported is never lost, even by a command that's killed or that runs beside another.
6. An attempt costs no more than one try, and a reset that finishes gives them all back.
7. Work on one slot never changes the other slot's count, and neither `activate` nor `retire` takes away the device's last try.
8. However the power is cut, only `activate` changes the active slot, only to the slot named, and only once that slot has all its tries back. It only exits with 0 if that slot is active and has all its tries.
9. The choice of the active slot is kept in the flash, outside the slots' blocks. There's no limit on switches, and a chip makes at least 16 before each erase that makes room for more.
10. The chip gets no needless wear. A single command does nothing to it but its one action. Resets of a slot in a row, with the power steady, erase its block once at most, unless the chip is so worn that it never reads as blank. A reset that skips its erase changes no bit.
11. No command waits without end for a stalled one, and one that says `busy` has changed nothing.

## Other rules
- An attempt on a slot that's used up writes nothing.
- `init` never replaces a file, so a chip's number of tries is fixed.
- A write that's cut halfway finishes the lower half of the bits that it had to change, rounded down, and leaves the others weak.
- An erase that's `cut after` counts as finished. So if a worn chip leaves a bit of the active slot spent, a replay that activates that slot with `cut after` reports `an erase left bits spent`, and not `power lost`.
- A weak bit stays weak until a write changes it. The slot's next attempt clears it fully, at no extra cost.
- A replay goes on after a power cut or a refusal, and exits with 0.
- A cut applies only to its own line, and does nothing if that line is refused before it writes.
- A script's line that has a lone CR and another mistake is reported for the CR.
- `activate` is refused if a worn switch block has no bit to clear even after its erase, or if a second bit goes weak during the switch and undoes it. The second says `slot b didn't become active`.
- Retiring a slot that's already used up writes nothing to the chip, but saves the file, in case an earlier save didn't reach the disk.
- A disk error early in a save can't be told from a late one, so it also says `the chip may have changed`. So can a save whose 10 seconds run out just as it renames the file. A full or read-only disk, or denied access, is known to have changed nothing.
- A command's 10 seconds of waiting are added up over all its tries to save. The time that its own save takes counts too, so a command that's held up there may say `busy` when it goes on.
- A chip's file only has `switches` once a switch has spent a bit. A build from before `activate` refuses such a file.
