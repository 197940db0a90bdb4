#!/bin/sh
# Sends the output of the built program, $PROGRAM, to the report that it's given. The simulated
# machine in src/main.tests has no redirection.
set -eu

line() { printf '001 %4d      %-75s  %s\n' "$@"; }
{ line 1 Ann '0002 w 1'; line 2 Bob '0001 b 0'; } > sound
{ line 1 Ann '0002 w 1'; line 2 Bob '0001 b 1'; } > faulty
: > in.trf
ln -s in.trf soft.trf
ln in.trf hard.trf

fail() { echo "$1" >&2; exit 1; }

# Runs a shell line, which has to be refused and leave in.trf the same as the file $report.
expect_refused() {
  cat "$report" > in.trf
  code=0
  eval "\"\$PROGRAM\" $1" 2> errors || code=$?
  cmp -s in.trf "$report" || fail "$1: the $report report was changed"
  test $code -eq 2 || fail "$1: exited with $code"
  grep -q "can't be the report itself" errors || fail "$1: didn't say why"
}

for report in sound faulty; do
  for command in check standings clean repair; do
    for name in in.trf ./in.trf soft.trf hard.trf; do
      expect_refused "$command $name >> in.trf"
      expect_refused "$command in.trf >> $name"
    done

    expect_refused "$command in.trf 1<> in.trf"
    expect_refused "$command /dev/stdin < in.trf >> in.trf"
  done
done

report=sound
for command in clean repair; do
  expect_refused "$command in.trf --out /dev/stdout >> in.trf"

  # With --out, nothing goes to standard output, wherever that leads.
  "$PROGRAM" $command in.trf --out out.trf >> in.trf
  cmp in.trf sound
  "$PROGRAM" $command in.trf | cmp - out.trf
done

# Another file gets what a pipe does, even if it's a copy of the report.
for command in check standings clean repair; do
  cp sound copy.trf
  "$PROGRAM" $command in.trf >> copy.trf
  "$PROGRAM" $command in.trf | cat sound - | cmp - copy.trf
  test "$(wc -c < copy.trf)" -gt "$(wc -c < sound)"
  "$PROGRAM" $command in.trf > /dev/null
done

# A device, such as a terminal, can be both the input and the output.
"$PROGRAM" check /dev/null 2>&1 > /dev/null | grep -q 'there are no player lines'
