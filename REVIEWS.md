# Reviews

## 2027-01-09, at c398154
Two bugs, both in reading a damaged report. Each loses only rounds that no other line confirms, such
as byes. None was found in `--round`, the tiebreaks or `repair`'s steps.

### What was tried
- 20,000 random events, against a model written for this review: `standings --round` with later
  pairings, all nine tiebreaks in both systems, the repairs that `check` suggests, and `repair`'s
  changes and copy, with and without a ruling. No answer differed.
- 16,000 reports with damaged bytes, mixed line endings, either encoding or a cut end, through all
  four commands. None panicked, and each corrected copy differed only in the lines that were listed.
- A line wrapped at every column, joined lines, mistyped codes, control characters in a name, a
  report twice over, odd values of `--round`, and the program piped into itself.
- Output to the report by hard links, symbolic links and `/dev/stdout`, which were all refused, and
  to a full device, a closed stream, a socket and a terminal.
- 9,998 players and 99 rounds, sound and with six patterns of faults. No run took over four seconds
  or 700 MB.

### Bugs
**1. A wrapped line loses a bye whose color is blank.** In examples/corrected.trf, write the last
round of #6 Novak as `0000   U`. That's accepted, and she has 1.0. Now wrap her line before it:

    001    6      Novak, Eva                        1655                             1.0       0002 w 0  0005 b 0
    0000   U

- Right answer: exit 2 with the line listed, as for `0000 - U`, or else she keeps the bye. README.md
  says that a wrapped line "is refused, or keeps its rounds", and NOTES.md has no exception for this.
- What it did: `standings` exits with 0 and gives her 0.0. The tiebreaks of #2 and #5, who met her,
  fall too. `clean` exits with 0, writes 0.0 over her correct 1.0, and moves `0000   U` below the
  players. The only warning blames her points column. With that column blank there's none, and
  `check` passes the report.

**2. A player vanishes without a word if their line begins as another known kind.** Add this late
entry to the end of examples/corrected.trf, after a last line `072 6` that has no line break, as
`cat late.txt >> report.trf` would:

    072 6001    8      Late, Lee                                                          1.5       0000 - H  0000 - H  0000 - H

- Right answer: exit 2 with the line listed, or else eight players, with Lee sixth on 1.5, as when
  the line break is there. A player and their points mustn't be lost unnoticed.
- What it did: `check` says "0 conflicts and 0 wrong totals in 7 players", and exits with 0. `clean`
  exits with 0 and writes just `072 6`, so no trace of Lee is left in the clean report.
- `check` also misses Lee after `XXR 5`, `XXC white1` or a team's line, and on a line of their own
  whose `001` is mistyped as `012` or `013`. README.md says that a line with a mistyped code "is
  refused, or keeps its rounds", and the exceptions in NOTES.md are only for unknown kinds of line.

### For the owner to decide
README.md or NOTES.md allows each of these. Each was tried, and could hurt a user.
- **Other scoring gets through unless it's on an XXS line.** With `162  W 3.0    D 1.0   L 0.0`,
  `clean` exits with 0 and turns a winner's 3.0 into 1.0 under that line, calling it a wrong total.
  `check` also passes `BBW  3.0`, and an XXS line that's indented or in small letters. Refuse these?
- **The count on the 062 line is never compared.** A report that says `062 8` and has seven players
  passes, and `clean` recounts it. A warning would catch bug 2, and a last line that was cut off.
- **A line that has slipped by a whole round is misread if its points are blank.** A late entry's
  `H` for round 2 became round 1's, and counted in `--round 1`, with no warning.
- **One result that's half entered stops `--round`.** With a round 3 result on just one line,
  `--round 2` is refused. This is the open question in NOTES.md.
- **`repair` writes no copy while the report has a pairing,** so it can't be used between rounds.
- **`repair` lists its guess as `only repair`.** Where two lines name a player and either would fit,
  the list doesn't say that it chose, so the director has no sign that a ruling is needed.
- **Removing a no-show from a round robin changes `BH-C1`, and not by the same for everyone.** In an
  event of four, 3.5, 4.0 and 4.5 became 2.0, 2.5 and 2.5.
- **Names in a Windows code page are garbled in `standings`.** `Šarić` in Windows-1250 is printed
  as `�ariæ`.
- **Standard error can still damage the report,** when it's sent there by `2>> in.trf`.

## 2027-01-09, at 1ebd013
A second review of the same code, where the first didn't look. Three more bugs, all in lines that
aren't taken for a player's. None was found in renumbering the players, `--out` or the command line.

### What was tried
- 4,000 random events through `clean --remove-no-shows`, against a model written for this review,
  with teams, gaps in the numbers, shuffled lines, both encodings and each line ending. No answer
  differed, and cleaning or repairing the clean report changed nothing.
- About 11,000 sound events, each given one of twelve kinds of typing slip. `repair`'s copy was
  compared with the true event, where the first review compared it with the documented steps.
- Comments and team lines of odd shapes, column rulers, other programs' kinds of line, UTF-16, a
  DOS code page, a DOS end-of-file mark, and Unicode line separators in names.
- `--out` to a pipe, a folder, a private file, a dangling link, `-` and `/dev/fd/3`. A report read
  from a pipe or `/dev/stdin`, a closed or full standard error, and repeated or joined options.
- 9,985 players and 99 rounds, with 2,496 teams, with 80,000 rulings, or with every line
  unreadable. No run took a second.

### Bugs
**1. A wrapped line isn't refused if the break comes before certain opponents, such as #120.**
`repair` then writes a copy without the byes that follow.

    001    1      Ames
    0120 w 1  0000 - H
    001  120      Bell                                                                         0001 b 0  0000 - U

- Right answer: exit 2 with line 2 listed, as when Bell is #119, or else Ames on 1.5. README.md says
  that a wrapped line "is refused, or keeps its rounds".
- What it did: `repair` fills in round 1 as `left off`, and exits with 0. `standings` on the copy
  exits with 0, and has Ames tied with Bell on 1.0. Neither mentions the bye. If Ames's points are
  filled in, the only warning blames that column.
- It happens for opponents 120-139, 220-229, 320-329 and so on, up to 1320-1329, so in any large
  open. It's close to the first review's bug 2, but needs no joined line or mistyped code.

**2. `--remove-no-shows` can turn the number in a team's name into a member.** Add this team to
examples/corrected.trf. Its name is two characters too long for its columns.

    013 Riverside Chess Club Junior Team 2    5    6    7

- Right answer: exit 1 with the line named, as for `Juniors Team 2`, or else the same name with
  members 4, 5 and 6. NOTES.md says that a team is refused if its "name ends in a digit that could
  be a member's number".
- What it did: `clean --remove-no-shows` exits with 0, and says nothing of the team. It loses the
  `2` from its name, and gains #2 Okafor on its first board:

      013 Riverside Chess Club Junior Team   2    4    5    6

- `Team 5` gains #4 instead, and `Team 4` just loses its number. It takes a name that fills its
  columns, or nearly, before the number.

**3. `clean` deletes the director's own comments if they begin with `### | `.** Add these lines to
examples/corrected.trf:

    ### Prizes paid
    ### | Place | Player | Amount |
    ### | 1 | Hale | 100 |
    ### Signed, the arbiter

- Right answer: all four are in the clean report. NOTES.md says that `clean` "replaces its own
  earlier standings, and copies the other lines", and no page reserves that prefix.
- What it did: `clean` exits with 0 and no message, and the table's two lines are gone. The report
  itself still has them.

### For the owner to decide
The first two follow `repair`'s steps as README.md gives them. Each change is listed, but it's wrong,
and the exit code is 0. A wrong total is the only warning, and there's none if the points are blank.
- **An entry that's typed twice becomes a game in a round that was never played.** In
  examples/corrected.trf, repeat the last entry of #3, `0001 b 0`. `repair` gives #1 a second win
  over #3, in round 4, as `left off`. She goes from 2.5 to 3.5, and everyone who played gets other
  tiebreaks. Should a round that only one line reaches be filled in?
- **An entry that's typed on the line above changes who met whom.** In the same report, move round 2
  of #5, `0006 w 1`, up to the line of #4, who never came. `repair` rewrites the correct line of #6
  to name #4, as `only repair`, so #4 gets the win of #5. Both points columns said otherwise. Should
  `repair` ask for a ruling when the player who loses the game has a blank in that round?
- **A second `--tiebreaks` replaces the first, without a word.** `-t DE -t BH` ranks by `BH` alone,
  though a second `--set` adds to the first.
