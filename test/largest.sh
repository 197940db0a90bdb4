#!/bin/sh
# Runs the built program, $PROGRAM, on the most players and points that the columns can hold: 9,999
# players and 99 rounds.
set -eu

# Pairs everyone but player 1, who never comes. With "faulty", every line names player 2 instead.
# With "paired", only the first round has results.
write_report() {
  awk -v mode="$1" 'BEGIN {
    half = 4999
    for (seat = -1; seat < 2 * half; seat++) {
      printf "001 %4d      %-75s", seat + 2, "Player " (seat + 2)
      for (round = 0; round < 99 && seat >= 0; round++) {
        is_white = seat < half
        white = is_white ? seat : (seat - round) % half
        opponent = 2 + (is_white ? half + (seat + round) % half : white)
        result = substr(is_white ? "1=0" : "0=1", 1 + int(white * (round + 3) / 7) % 3, 1)
        if (mode == "paired" && round > 0) result = " "
        printf "  %04d %s %s", mode == "faulty" ? 2 : opponent, is_white ? "w" : "b", result
      }
      print ""
    }
  }'
}

write_report sound > sound.trf
"$PROGRAM" check sound.trf | grep -x '0 conflicts and 0 wrong totals in 9,999 players and 99 rounds.'

tiebreaks=DE,BH,BH-C1,BH-M1,SB,PS,WIN,WON,BPG
"$PROGRAM" standings sound.trf -t $tiebreaks > standings
test "$(wc -l < standings)" -eq 10000

# --round gives the standings of the report with its later columns cut off.
"$PROGRAM" standings sound.trf -t $tiebreaks --round 99 | cmp - standings
cut -c 1-$((89 + 10 * 50)) sound.trf | "$PROGRAM" standings - -t $tiebreaks > halfway
"$PROGRAM" standings sound.trf -t $tiebreaks --round 50 | cmp - halfway

write_report paired > paired.trf
cut -c 1-99 paired.trf | "$PROGRAM" standings - -t $tiebreaks > first
"$PROGRAM" standings paired.trf -t $tiebreaks --round 1 | cmp - first

"$PROGRAM" clean sound.trf -t $tiebreaks --remove-no-shows --out clean.trf
"$PROGRAM" check clean.trf | grep -x '0 conflicts and 0 wrong totals in 9,998 players and 99 rounds.'
"$PROGRAM" clean clean.trf -t $tiebreaks --remove-no-shows | cmp - clean.trf

# A link is another name for the report, so it's refused as the output.
ln -s sound.trf link.trf
code=0
"$PROGRAM" clean sound.trf --out link.trf || code=$?
test $code -eq 2
write_report sound | cmp - sound.trf

write_report faulty > faulty.trf
code=0
"$PROGRAM" check faulty.trf > conflicts || code=$?
test $code -eq 1
test "$(grep -c '^Round ' conflicts)" -eq $((9998 * 99))

# In each round, player 2 is given the first line that fits, and the other conflicts remain.
code=0
"$PROGRAM" repair faulty.trf 2> remaining || code=$?
test $code -eq 1
test "$(grep -c '(only repair)$' remaining)" -eq 99
test "$(grep -c '^Round ' remaining)" -eq $((9996 * 99))
