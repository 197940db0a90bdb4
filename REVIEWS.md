# Reviews

## 2027-01-09, at c398154
Two bugs, both in reading a damaged report. Each loses only rounds that no other line confirms, such
as byes. None was found in `--round`, the tiebreaks or `repair`'s steps.

### What was tried
- 20,000 random events, against a model written for this review: `standings --round` with later
  pairings, all nine tiebreaks in both systems, the repairs that `check` suggests, and `repair`'s
  changes and copy, with and without a ruling. No answer differed.
- 16,000 reports with damaged bytes, mixed line endings, either encoding or a cut end, through all
  four commands. None panicked, and each corrected copy differed only in the lines that were listed.
- A line wrapped at every column, joined lines, mistyped codes, control characters in a name, a
  report twice over, odd values of `--round`, and the program piped into itself.
- Output to the report by hard links, symbolic links and `/dev/stdout`, which were all refused, and
  to a full device, a closed stream, a socket and a terminal.
- 9,998 players and 99 rounds, sound and with six patterns of faults. No run took over four seconds
  or 700 MB.

### Bugs
**1. A wrapped line loses a bye whose color is blank.** In examples/corrected.trf, write the last
round of #6 Novak as `0000   U`. That's accepted, and she has 1.0. Now wrap her line before it:

    001    6      Novak, Eva                        1655                             1.0       0002 w 0  0005 b 0
    0000   U

- Right answer: exit 2 with the line listed, as for `0000 - U`, or else she keeps the bye. README.md
  says that a wrapped line "is refused, or keeps its rounds", and NOTES.md has no exception for this.
- What it did: `standings` exits with 0 and gives her 0.0. The tiebreaks of #2 and #5, who met her,
  fall too. `clean` exits with 0, writes 0.0 over her correct 1.0, and moves `0000   U` below the
  players. The only warning blames her points column. With that column blank there's none, and
  `check` passes the report.

**2. A player vanishes without a word if their line begins as another known kind.** Add this late
entry to the end of examples/corrected.trf, after a last line `072 6` that has no line break, as
`cat late.txt >> report.trf` would:

    072 6001    8      Late, Lee                                                          1.5       0000 - H  0000 - H  0000 - H

- Right answer: exit 2 with the line listed, or else eight players, with Lee sixth on 1.5, as when
  the line break is there. A player and their points mustn't be lost unnoticed.
- What it did: `check` says "0 conflicts and 0 wrong totals in 7 players", and exits with 0. `clean`
  exits with 0 and writes just `072 6`, so no trace of Lee is left in the clean report.
- `check` also misses Lee after `XXR 5`, `XXC white1` or a team's line, and on a line of their own
  whose `001` is mistyped as `012` or `013`. README.md says that a line with a mistyped code "is
  refused, or keeps its rounds", and the exceptions in NOTES.md are only for unknown kinds of line.

### For the owner to decide
README.md or NOTES.md allows each of these. Each was tried, and could hurt a user.
- **Other scoring gets through unless it's on an XXS line.** With `162  W 3.0    D 1.0   L 0.0`,
  `clean` exits with 0 and turns a winner's 3.0 into 1.0 under that line, calling it a wrong total.
  `check` also passes `BBW  3.0`, and an XXS line that's indented or in small letters. Refuse these?
- **The count on the 062 line is never compared.** A report that says `062 8` and has seven players
  passes, and `clean` recounts it. A warning would catch bug 2, and a last line that was cut off.
- **A line that has slipped by a whole round is misread if its points are blank.** A late entry's
  `H` for round 2 became round 1's, and counted in `--round 1`, with no warning.
- **One result that's half entered stops `--round`.** With a round 3 result on just one line,
  `--round 2` is refused. This is the open question in NOTES.md.
- **`repair` writes no copy while the report has a pairing,** so it can't be used between rounds.
- **`repair` lists its guess as `only repair`.** Where two lines name a player and either would fit,
  the list doesn't say that it chose, so the director has no sign that a ruling is needed.
- **Removing a no-show from a round robin changes `BH-C1`, and not by the same for everyone.** In an
  event of four, 3.5, 4.0 and 4.5 became 2.0, 2.5 and 2.5.
- **Names in a Windows code page are garbled in `standings`.** `Šarić` in Windows-1250 is printed
  as `�ariæ`.
- **Standard error can still damage the report,** when it's sent there by `2>> in.trf`.
