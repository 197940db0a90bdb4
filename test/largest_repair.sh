#!/bin/sh
# Has the built program, $PROGRAM, repair reports of 9,999 players and 99 rounds, in which about
# half of the games are faulty or all of them are.
set -eu

# White always wins, and player 1 has a bye. The first argument says what's wrong with black's
# lines. The second is 1, or 0 for the same pairs in every round.
write_report() {
  awk -v fault="$1" -v turn="$2" 'BEGIN {
    half = 4999
    printf "001    1      %-75s", "Player 1"
    for (round = 0; round < 99; round++) printf "  0000 %s", fault == "names_one" ? "w 1" : "- Z"
    print ""
    for (seat = 0; seat < 2 * half; seat++) {
      printf "001 %4d      %-75s", seat + 2, "Player " (seat + 2)
      if (fault == "slipped" && seat >= half && seat % 2) printf "%10s", ""
      for (round = 0; round < 99; round++) {
        if (seat < half) {
          printf "  %04d w 1", 2 + half + (seat + turn * round) % half
        } else if (fault == "blanks" && round % 2) {
          printf "%10s", ""
        } else {
          opponent = fault == "names_one" ? 1 : 2 + (seat - turn * round) % half
          printf "  %04d b %s", opponent, fault == "blanks" ? " " : "0"
        }
      }
      print ""
    }
  }'
}

count() { grep -c "($1)\$" changes; }

write_report none 1 > sound.trf
write_report slipped 1 > faulty.trf
"$PROGRAM" repair faulty.trf 2> changes | cmp - sound.trf
test "$(count slipped)" -eq $((2500 * 100))

# No game can be filled in until the last of its pair's blank results has been.
write_report none 0 > sound.trf
write_report blanks 0 > faulty.trf
"$PROGRAM" repair faulty.trf 2> changes | cmp - sound.trf
test "$(count 'left off')" -eq $((4999 * 49))
test "$(count 'only repair')" -eq $((4999 * 50))

# Player 1 could have met any of black's lines, until all but one have been given their opponent.
write_report names_one 1 > faulty.trf
code=0
"$PROGRAM" repair faulty.trf --out out.trf 2> changes || code=$?
test $code -eq 1
test ! -e out.trf
test "$(count 'only repair')" -eq $((4999 * 99))
test "$(grep -c '^Round ' changes)" -eq 99
