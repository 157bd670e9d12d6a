#!/bin/sh
# Runs the built program, $PROGRAM, on real files. It starts in an empty folder.
set -eu

expect() {
  [ "$1" = "$2" ] || { echo "expected '$2', but got '$1'"; exit 1; }
}

# A torn attempt is still spent when the next command reads the chip.
"$PROGRAM" chip init
echo 'boot cut halfway' | "$PROGRAM" chip replay - > report
expect "$(cat report)" 'boot cut halfway       power lost                   a=?11 b=111'
expect "$("$PROGRAM" chip tries a)" 2
expect "$("$PROGRAM" chip reset a)" 3

# An attempt whose answer can't be printed is spent all the same.
code=0
"$PROGRAM" chip attempt a > /dev/full 2> errors || code=$?
expect "$code" 3
expect "$("$PROGRAM" chip tries a)" 2

# Seventy boots race for the largest chip's 64 tries, and each try is given out once.
"$PROGRAM" large init --tries 32
for round in 1 2 3 4 5 6 7; do
  for racer in 1 2 3 4 5 6 7 8 9 10; do
    "$PROGRAM" large boot >> booted 2>> refusals &
  done
  wait
done
expect "$(grep -cx a booted)" 32
expect "$(grep -cx b booted)" 32
expect "$(grep -c 'neither slot has tries left' refusals)" 6

# Forty attempts race, half of them through a link to the chip, and each count is reported once.
"$PROGRAM" linked init --tries 32
ln -s linked link
for round in 1 2 3 4; do
  for racer in 1 2 3 4 5; do
    "$PROGRAM" linked attempt b >> counts 2>> errors &
    "$PROGRAM" link attempt b >> counts 2>> errors &
  done
  wait
done
expect "$(sort -n counts)" "$(seq 0 31)"
expect "$("$PROGRAM" linked tries a)" 32

# A long script.
awk 'BEGIN { for (i = 0; i < 50000; i++) print "reset a\nboot cut halfway\nboot\npick" }' > script
"$PROGRAM" chip replay script > report
expect "$(grep -c '' report)" 200000
expect "$(tail -n 1 report)" 'pick                   slot a                       a=001 b=111'

# Of two retirements that race, one is refused, so the device keeps a slot.
for round in 1 2 3 4 5; do
  "$PROGRAM" "pair$round" init
  "$PROGRAM" "pair$round" retire a >> retired 2>> kept &
  "$PROGRAM" "pair$round" retire b >> retired 2>> kept &
  wait
  "$PROGRAM" "pair$round" pick > picked
done
expect "$(grep -cx 0 retired)" 5
expect "$(grep -c 'only slot [ab] has tries left' kept)" 5

# A long run of updates, with every other switch torn.
"$PROGRAM" updated init --tries 32
awk 'BEGIN { for (i = 0; i < 20000; i++) print "retire b\nactivate b\nretire a\nactivate a cut halfway\nstatus" }' > script
"$PROGRAM" updated replay script > report
expect "$(grep -c 'active=a next=a a=32 b=32' report)" 20000
expect "$(grep -c ' active=b$' report)" 40000

# Ten weeks of health checks, with a boot each day, erase once a day.
"$PROGRAM" healthy init
awk 'BEGIN { for (i = 0; i < 70 * 1440; i++) print (i % 1440 ? "reset a" : "boot\nreset a") }' > script
"$PROGRAM" healthy replay script > report
expect "$(grep -c '3 tries left' report)" 70
expect "$(grep -c 'nothing to erase' report)" $((70 * 1439))
expect "$("$PROGRAM" healthy reset a)" 3
