# Notes

## Rules that must always hold
1. A report is ranked or cleaned, or a corrected copy written, only if every played game is then on
   both players' lines, with opposite colors and compatible results. A report whose lines agree has
   no conflicts.
2. A suggested repair changes one field, settles its conflict, and spoils nothing that was right.
   This is about the rounds, so a repair may leave a points column to correct.
3. Scores are exact, in half points, and nobody ranks below a player with fewer points.
4. A bye or a forfeit never counts as a played game, and never turns into one. Filling a blank, or
   following a ruling, isn't turning one into a game.
5. Renumbering never changes who met whom, and nobody who played or scored is removed. It never
   adds a member to a team or changes its name, within the limit in README.md.
6. The director's own report is never overwritten, and no command's output is added to the report
   that it was given by name. README.md lists what this doesn't cover.
7. A report whose XXS line asks for other scoring is never passed, ranked or rewritten.
8. A corrected copy has no conflicts, obeys every ruling, and differs from the report only as
   listed. Without a ruling, `repair` changes no game or forfeit on which both lines agree, and no
   result that the director wrote is changed or lost.
9. No result or bye from after round N counts in the points or tiebreaks that `--round N` prints.
10. A player's line that's wrapped, joined to another line or mistyped in its code is refused, or
    keeps its player and all of its rounds. A sound report isn't refused because its title, dates,
    time control or teams look a little like rounds. README.md lists the exceptions to both.

## Other rules

### Reading a report
- A column is a character. A file that isn't UTF-8 is read a byte to a column, shown as Latin-1,
  and written back with the same bytes. Lines may end in LF, CR LF or CR.
- Letters in a color or a result may be in either case.
- A line ends at its last entry that isn't blank, and is blank in the later rounds.
- Text between fields, a malformed field or a repeated start number makes the report unreadable, as
  a damaged line does, and every such line is listed. So a UTF-8 file that was padded by bytes is
  refused, with the exception that README.md gives for a line whose columns have slipped.
- An XXS line is one whose first three characters are `XXS`, so one that's indented or in small
  letters isn't read for scoring. Like the points column, a value has at most four characters.

### `check` and `standings`
- 0-0 and ½-0 are conflicts, even if an arbiter awarded them as a penalty.
- A repair that makes a points column add up is listed first.
- A wrong points column fails `check`. `standings` and `clean` point it out, and use the results.
  The rank column isn't checked, since it depends on the tiebreaks.
- Only `--system` chooses the system, whatever the report's 092 line says.
- If round N hasn't been paired, `--round N` counts its byes in the points, and the tiebreaks stop
  at the last round that has been.
- N is written in digits alone, so `02` is round 2, and `+2` and `2.0` are refused. A wrong N is
  reported ahead of any conflict.

### `clean`
- `clean` writes players in start number order, recounts the 062 and 072 lines, and copies the other
  lines. Those between players move below them. It keeps the report's style of line ending, or uses
  LF if there's none, and writes no byte order mark.
- `clean` refuses a score of 100 or more, which the points column can't hold. It also refuses a
  report that mixes encodings, if a player's line would read differently once other lines are gone.
- A forfeit against a removed player keeps its result, as `0000 - +` or `0000 - -`. In a round robin
  it then counts as a free round, so removing a no-show can change `BH-C1` and `BH-M1`.
- `--remove-no-shows` closes any gaps in the start numbers, even if it removes nobody. It's refused
  if nobody would be left. If a number would change, it's also refused for a team member who isn't
  in the report, or for an unknown kind of line, such as XXP, that may hold start numbers.

### `repair`
- The report's rounds are those that `check` counts in it, before any line is moved.
- For "exactly one move", only the moves that are allowed count. A move may take a line's entries
  past one that stays. A player who names themselves, or a number that nobody has, isn't named back.
- `--set` may be given more than once, and there may be spaces around a ruling. An empty ruling is
  malformed, and one that's repeated gives its players a second entry.
- A ruling is about the round that an entry has been moved to. One that a line already follows isn't
  listed for that line, but still protects its entry.
- Whether another line reaches the round of a game that's left off goes by the report as repaired
  so far. So a ruling's entry counts, and one that has been made blank doesn't.
- An entry that two steps change is listed for each. If it ends up as it was, it keeps its bytes.
- A line that `repair` changes loses its trailing tabs as well as its spaces.
- If conflicts remain, `repair` prints all that `check` would say of the report as far as it was
  repaired, with the wrong totals. That may suggest changing an entry that a ruling set.
