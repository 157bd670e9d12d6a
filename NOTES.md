# Notes

## Open questions about the spec
- **What boots when both slots are used up?** Nothing is chosen, and the command says so. Trying a slot that was given up on would be the other choice.
- **Which slot boots when both have tries?** Slot a. The spec has no "active" slot, so b is only a fallback.
- **How many is "a few" failed boots?** Three, unless the chip is made with another number.
- **What does a torn erase leave?** Some of the spent bits set again, the others weak, and the set bits as they were. So it never costs a try. On a real chip that clears a whole block before it erases it, it could, and the slot might then be used up after a good boot.
- **Should a reset fail if its erase leaves bits spent?** It doesn't: it prints the tries that the chip shows, even 0, and exits with 0. The simulator's erase always works, but a worn chip's might not.
- **What if a bit goes weak between a read and the write after it?** The chip refuses the write, and the program panics and boots nothing. It could read again and retry. The simulator never does this.
- **Should a long replay make other commands wait?** It doesn't. It starts again whenever one of them changes the chip, so it can't finish while they keep doing that faster than it runs. A lock would cure that, but a boot would then wait for the replay.
- **Should a lone CR end a line of a script?** It doesn't, so in a script that has only those, a `#` hides all the rest with no warning. Such a script could be refused.

## Rules that must always hold
1. A bit that reads as neither cleanly set nor cleanly cleared counts as a spent attempt.
2. The attempts counted for a slot never go down, except through an erase of its block.
3. No write ever asks the chip to turn a zero back into a one.
4. A slot whose tries are used up is never chosen while the other slot still has tries.
5. No slot boots until its attempt is on the chip, so power cuts can't win it extra boots.
6. A command that's killed, or that runs beside another, never loses an attempt that was reported.
7. An attempt costs no more than one try, and a reset that finishes gives them all back. Neither costs the other slot anything.

## Other rules
- An attempt on a slot that's used up is refused, and writes nothing.
- `init` never replaces a file, so a chip's number of tries is fixed.
- A write that's cut halfway finishes the lower half of the bits that it had to change, rounded down, and leaves the others weak.
- A weak bit stays weak until a write changes it. The slot's next attempt clears it fully, at no extra cost.
- A replay goes on after a power cut or a refusal, and exits with 0. A script with a mistake on any line runs no step.
- If the disk fails late in a save, the command exits with 2 and prints no answer, but its change may have been made.
- A save replaces the chip's file, so a hard link to it keeps the old counts. A symbolic link is followed.
- A cut applies only to its own line, and does nothing if that line is refused before it writes.
