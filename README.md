# trfcheck

trfcheck is a command for the director of a chess tournament, who has to submit a report in FIDE's
fixed-column layout (TRF16). Each game is written on both players' lines, and hand corrections often
leave the two disagreeing. trfcheck finds those conflicts and helps you to settle them. It then
writes a clean report with the standings, and can leave out the players who never came.

It's proved that every conflict in the rounds that were read is found, that points add up exactly,
and that renumbering never changes who met whom. Reading the report, which changes `repair` makes
and most of the tiebreaks are only tested. The last three sections give the details.

## From a faulty report to a clean one
Run `stet build` in this folder, which writes the program to tmp/main. Then these commands work as
shown.

**1. Check the report.** `check` lists each conflict, with the changes to one field that would
settle it.

    $ tmp/main check examples/submitted.trf
    Round 1: #2 Okafor, Chidi names #6 Novak, Eva, who doesn't name them back
    Round 1: #6 Novak, Eva names #3 Müller, Jonas, who doesn't name them back
      line 4  #2 Okafor, Chidi  0006 b 1
      line 8  #6 Novak, Eva     0003 w 0
      line 5  #3 Müller, Jonas  0004 w +
      Repair: line 8, column 92: change the opponent of #6 to 0002

    Round 3: #5 Silva, Rui and #7 Tan, Mei don't have opposite colors
      line 7  #5 Silva, Rui  0007 b =
      line 9  #7 Tan, Mei    0005 b =
      Repair: line 7, column 117: change the color of #5 to w
          or: line 9, column 117: change the color of #7 to w

    2 conflicts and 0 wrong totals in 7 players and 3 rounds.

**2. Write a corrected copy.** `repair` can settle round 1 by itself, but only you can know who had
white in round 3. The scoresheet says that #7 had white against #5, and drew, so give that as a
*ruling*.

    $ tmp/main repair examples/submitted.trf --set 3:7-5:=/= --out tmp/repaired.trf
    trfcheck: round 3, #7 Tan, Mei: 0005 b = becomes 0005 w = (ruling)
    trfcheck: round 1, #6 Novak, Eva: 0003 w 0 becomes 0002 w 0 (only repair)

If conflicts remain, `repair` lists them and writes no copy. Run it again on the same report, with
rulings for those and all of your earlier ones.

**3. Clean the copy.** `clean` fills in the points and ranks, and adds the standings. Here it also
removes a player who never came, and renumbers the rest.

    $ tmp/main clean tmp/repaired.trf --remove-no-shows --out tmp/clean.trf
    trfcheck: removing #4 Brandt, Pia, who never came

The report to submit is now in tmp/clean.trf, and `standings` shows its final table.

    $ tmp/main standings tmp/clean.trf
    Rank  No.  Name           Points  BH-C1   BH    SB
       1    1  Hale, Ingrid      2.5    4.0  5.5  4.50
       2    3  Müller, Jonas     2.0    4.5  6.0  3.50
       3    2  Okafor, Chidi     2.0    3.5  5.5  3.25
       4    4  Silva, Rui        1.5    4.0  5.0  1.75
       5    6  Tan, Mei          1.5    3.5  5.0  2.25
       6    5  Novak, Eva        1.0    3.5  4.5  1.00

## The commands
- `check REPORT` lists each conflict, and each points column that doesn't add up.
- `repair REPORT [--set LIST] [--out FILE]` writes a corrected copy. It lists each change on
  standard error, followed by any conflicts that remain.
- `clean REPORT [--remove-no-shows] [--out FILE]` writes the report again, with its points and rank
  columns filled in, and the standings with their tiebreak scores as `###` comment lines. It takes
  every line that begins with `### | ` for its own earlier standings, and replaces it, so begin your
  own comments in another way.
- `standings REPORT [--round N]` prints the points, ranks and tiebreak scores.

`standings` and `clean` also take `--tiebreaks` and `--system`, as "Tiebreaks" describes. They
refuse a report that still has a conflict, except for the pairings that `--round` allows. Without
`--out`, `clean` and `repair` print the report. `check` and `standings` read standard input if the
file is `-`.

The exit code is 0 if all is well, 1 if the report needs correcting, 2 for a wrong command line or
a report that can't be read, and 3 if the output couldn't be written.

If standard output is the report itself, under any name or link, as in `clean in.trf >> in.trf`, a
command prints nothing there, says why and exits with 2. `--out` to another file still works.
But a single `>` empties the file before the program starts, standard error isn't covered, and
neither is a report that's read from `-`. `--help` runs no command, so its text goes wherever it's
sent.

## How `repair` settles conflicts
The copy is the report byte for byte, except that an entry that changed is written as `clean` writes
it, and its line loses any trailing spaces. Points and ranks stay as written, so wrong totals are
pointed out, and left for `clean`.

These are the steps, in order. An *agreed game* is a game or forfeit on which both lines agree, and
a *blank* has no opponent, color or result.
1. **Slipped.** For each line, by start number, take its entries from the first whose opponent
   doesn't name it back, to its end. They must name at least two opponents, and include no agreed
   game. If exactly one move to earlier or later rounds has all of those opponents name it back,
   it's made. A move may overwrite only blanks, and only blanks may leave the report's rounds.
   **A slipped line's byes may land in the wrong round,** since no other line confirms them. Those
   among the entries that move go with them, and those before stay. Check them in the list.
2. **Ruling.** `--set` takes rulings, separated by commas. No later step changes their entries.
   - `3:5-7:1/0` says that in round 3, #5 had white against #7, and won. The results may be any pair
     that two lines can agree on, such as `=/=`, `L/W` or `-/+`.
   - `2:6:H` gives #6 that result in round 2, with no opponent or color. It takes `F`, `U`, `H`,
     `Z`, `+` or `-`. Letters may be in either case.
   - One that's malformed, names a player or a round that the report doesn't have, or gives a player
     a second entry in a round is a wrong command line.
3. **Left off.** A names B, with `+` or with a played result and a color, and B's entry is blank. In
   that round, nobody names A, and nobody else names B. Then B gets the other side of the game,
   unless B's line names A in a conflict of another round. Some line other than A's has to have an
   entry that isn't blank, in that round or a later one. Otherwise the round may never have been
   played, so the conflict remains: delete the entry, or give a ruling.
4. **Only repair.** Where `check` would list just one repair, it's made, unless it changes an
   opponent to `0000`, or replaces a result that isn't blank. Where two lines both name a player and
   either would fit, the lower start number gets the game. **This is a guess,** which a ruling
   overrides.

Steps 3 and 4 are repeated, each time on the first conflict in `check`'s order that either applies
to, until there's none.

**An entry that's typed on the wrong player's line can lead `repair` to give the game to that
player.** A ruling overrides it.

## Standings between rounds
`standings REPORT --round N` prints the points and tiebreaks of an event that ended with round N. No
later result or bye counts, and every player is listed, even one who joined later.

    $ tmp/main standings examples/corrected.trf --round 2
    Rank  No.  Name           Points  BH-C1   BH    SB
       1    3  Müller, Jonas     2.0    2.0  3.0  3.00
       2    1  Hale, Ingrid      1.5    1.5  2.5  1.75
       3    2  Okafor, Chidi     1.5    1.5  1.5  0.75
       4    7  Tan, Mei          1.0    2.0  3.0  1.00
       5    5  Silva, Rui        1.0    1.5  1.5  0.00
       6    6  Novak, Eva        0.0    1.5  2.5  0.00
       7    4  Brandt, Pia       0.0    0.0  0.0  0.00

- The report may have pairings for later rounds, even where other games already have results. A
  *pairing* is two lines that name each other in a round, with opposite colors and no results yet.
  In round N or earlier, or without `--round`, it's a conflict. Any other conflict stops the
  standings, even one after round N, such as a result that's on one line only.
- A points column is still compared with all of its line's results.
- N is from 1 to the number of rounds that `check` counts. The other commands don't take `--round`.

## A player's line
| Columns | Field |
|-|-|
| 1-3 | `001` |
| 5-8 | start number |
| 10-79 | details, with the name in 15-47 and the rating in 49-52 |
| 81-84, 86-89 | points and rank, which may be blank |
| 92-95, 97, 99 | round 1's opponent (`0000` for none), color (`w`, `b` or `-`) and result |
| 102-105, 107, 109 | round 2's, and so on |

| Round | Results | What the two lines need |
|-|-|-|
| played game | `1` `=` `0`, or unrated `W` `D` `L` | opposite colors, and `1`/`0`, `=`/`=`, `W`/`L` or `D`/`D` |
| forfeit | `+` `-` | `+`/`-` or `-`/`-`, with opposite colors or none. It may instead have no opponent and no color |
| bye | `F` or `U` (1 point), `H` (½), `Z` or blank (0) | no opponent and no color |

## Damaged lines
A player's line that's wrapped, joined to another line or mistyped in its code makes the report
unreadable, with the line listed, or else keeps its player and all of its rounds. This section gives
the tests that find such a line, and the exceptions, where it can't be told from a sound one.

A line that begins with `###` is a comment, whatever it holds or is joined to it, and isn't tested.
So that's the way to leave a player's line out.

The known kinds of line are TRF16's (`001`, `013`, and `012` to `132` in steps of ten), `XXR`, `XXC`
and `XXS`. Titles and teams are free text, so only a line of an unknown kind is refused for one of
these looser signs:
- **Stray marks.** It has `001` and a space, with no letter or digit before them.
- **A loose round.** It has a number, a color and a result as three words in a row, in any columns,
  or it has nothing but colors and results.
- **A new player.** Columns 5-8 hold a start number that no player's line has, and columns 15-47
  hold a letter of any script.

A line of any kind is refused for one of these:
- **Joined.** A later `001` in it begins a player's line that's known by its start or by its rounds.
  Rounds don't help if it's joined to another player's line, and may then be read as that player's.
- **Mistyped.** It doesn't begin with `001`, but is known by its start or by its rounds once up to
  four characters are taken for its code. If more than four were typed, it can be missed.
- **Wrapped.** It's below the first player, and is known by its rounds once it's indented to fit
  their columns. Or it's there and has nothing but colors, results, zeros and players' start numbers
  of four digits, even if it would only have added blank rounds. A line that begins with `001` gets
  this test wherever it is, but only up to column 89, and only if column 15 is blank.

A line that's joined or mistyped can be missed if it's known in neither of these two ways:
- **Its start** needs a number that no other player has, a sex that's `m`, `w`, `f` or blank, and a
  name that begins in column 15 and has a letter. Its title has to be blank, or `GM`, `IM`, `FM`,
  `CM`, `g`, `m`, `f` or `c`, with or without a `W` in front. Letters may be in either case.
- **Its rounds** need to fit their columns, and include one that wouldn't be missed if it were
  wrapped.

The end of a wrapped line can be missed if:
- it has no round with a `w`, a `b` or a result other than `1` and `0`, as in `122 - 1`. If it has
  no rounds at all, the player stays, without the rest of their number, details or points.
- each such round names somebody who isn't in the report.
- its only such round is written `013 B` or `013 W` at its very start, as a team of that name is.
- it has a second mistake, so that it no longer fits the columns of a player's line.
- it begins with `001`, and reads as a player's line with a name in column 15.

In turn, a sound line is refused if it's laid out just like a damaged one. The title
`012 2027 W GM Norm` reads as a player's start, and below the first player, `012 B 1` can read as a
round against #12. Reword such a line, or begin it with `###`.

## Teams
A team's line has `013`, its name in columns 5-36, and its members in 37-40, 42-45 and so on.
Renumbering keeps the name, and adds no member. If a number would change, `--remove-no-shows` exits
with 1 and names the line where the name may have run into the members:
- A name that reaches column 35 needs every member in their own columns.
- A name that ends in a digit has to end before column 35, with the first member in columns 37-40.

The limit is a number at the end of a name that's too long. It's taken for a member if it ends in
column 40 and the rest are in their columns, or if columns 35 and 36 before it are both blank.

## Scoring
Only 1-½-0 scoring is supported. Each word after `XXS` on an XXS line has to be `CODE=VALUE`, with a
code in capitals and its value below, written in any way that the points column allows. Any other
word makes the report unreadable. No other kind of line is read for scoring.

| Value | Codes |
|-|-|
| 1 | `W`, `WW`, `BW`, `FW`, `FPB`, `PAB` |
| 0.5 | `D`, `WD`, `BD`, `HPB` |
| 0 | `L`, `WL`, `BL`, `FL`, `ZPB` |

## Tiebreaks
`--tiebreaks` takes a list in order, or `none`. The default is `BH-C1,BH,SB`, or `DE,WIN,SB` with
`--system round-robin`. Players who are still tied share a rank.

| Code | Score |
|-|-|
| `DE` | points against those who are tied so far, if they've all met, and otherwise 0 |
| `BH` | Buchholz: the sum of the opponents' scores |
| `BH-C1`, `BH-M1` | the same without the lowest, or without the lowest and the highest |
| `SB` | Sonneborn-Berger: each opponent's score times the points won from them |
| `PS` | the sum of the running scores after each round |
| `WIN` | rounds worth a full point, played or not |
| `WON`, `BPG` | played games that were won, and played games with black |

Tiebreaks go up to the last round that has been paired, in which someone has an opponent, a `U` or a
`+`. A bye that's entered for a later round already counts in its player's points and `WIN`, but not
in the scores that their opponents get from them. To leave it out, use `standings --round N`.

In a Swiss, unplayed rounds are treated in the manner of FIDE's 2024 rules. An *absence* is a `-`,
`H`, `Z` or blank.
- A bye or a forfeit counts against a stand-in with the player's own final score.
- In an opponent's score, a bye in a run of absences that lasts to the end counts as a draw.
- Cutting the lowest takes an absence, if the player has one.

In a round robin, a forfeit counts against its opponent, and a round with no opponent adds nothing
and is never the one that's cut.

## What's proved
The proofs are about the players and rounds as they were read. Reading the report and the command
line is only tested, so no rule below protects a player or a round that the reader misses. The
printed tables and messages, and the exit codes, are only tested too.
- **Conflicts.** A conflict is found exactly when some entry breaks the table of rounds above. Only
  rounds without one can be ranked, renumbered or written. In those, every played game is on both
  lines, with opposite colors, and hands out one point in all. `check` finds a report sound exactly
  when it has no conflict, and each points column is blank or adds up.
- **Suggested repairs.** Each changes one field, settles the entry that it's for, and spoils no entry
  that was right. It never parts two players who name each other. If another line names the player
  whose entry it changes or settles, that player isn't left without an opponent.
- **Corrections.** Without a ruling, `repair` changes no agreed game, and each result is still on
  its line: in its own round, or moved along with the rest of the line. Every ruling is obeyed. The
  corrected rounds differ from the report's by just the listed changes, each with its true old
  entry, and are only written if they have no conflict. The other side of a game that's left off is
  only worked out if another line has an entry in that round or a later one. Otherwise, which
  changes are made is only tested, and so is keeping the rest of the report as it was.
- **Ranks.** A player's points are the exact sum of their results, in half points. Every player is
  ranked once, and more points always means a better rank. On equal points, the first of the chosen
  tiebreaks that differs decides, and players share a rank exactly when they're level on them all.
  A rank is the player's position in the list, unless it's shared with the player above.
- **Tiebreaks.** `WIN`, `WON` and `BPG` are the counts in the table above, so a bye or a forfeit
  never adds to `WON` or `BPG`. The other six scores are only tested, and they include all three of
  a Swiss's defaults.
- **After a round.** `--round N` ranks every player on just what their line says up to round N. So no
  later result or bye can count, and a player's points are the sum of their first N results. Those
  rounds can be ranked exactly when the report has no conflict other than pairings after round N.
- **No-shows.** `--remove-no-shows` removes exactly the players who have only `-`, `Z` and blanks.
  The rest are numbered from 1 in their old order, and keep their points, though their tiebreaks can
  change. Every result stays, so a bye or a forfeit never becomes a game. Every played game keeps
  its two players and their colors, and the lines still agree. Renumbering teams is only tested.
- **Commands.** `standings`, `clean` and `repair` work on the players and rounds that they read,
  changed only by `--round`, `--remove-no-shows` or the corrections.
- **Your report.** `--out` is the only file that's written, and only after the system has said that
  it isn't the report. If the report was given by name, a command only prints after the system has
  said that standard output isn't that report, or isn't a regular file. "The commands" lists what
  this doesn't cover, such as standard error.

## What's checked on every run
Before `clean` writes anything, it reads its own output back. It stops with exit code 1 unless that
has the same players, with the same start numbers, details and rounds, and the right points. It's
proved that this check can't be skipped, but not that it passes. It uses the program's own reader,
and doesn't cover the rank column, the standings or the other lines.

`repair` reads its copy back too. Unless that has just the corrected players and rounds, it panics
and writes nothing, which no report is known to cause. This check can't be skipped either.

## What's only tested
These parts are tried on examples and on random reports, so a mistake could remain in a case that no
test reaches. A *model* is a slow, plain version of the rules that the tests compare answers with.
- **Reading and writing.** Reading the file, and the layout of what's written, are compared with
  examples and a model. The model's random tournaments have late entries, withdrawals and each way
  to write a forfeit. Tests check that a line whose columns have slipped is refused or keeps its
  rounds. The exception is a slip of exactly a whole round, which is only noticed by the line's
  points, written as in `2.0`.
- **Damaged lines.** Tests break random lines at every column, join them to other lines and give
  them other codes. They also check that titles, dates, time controls and teams that look like
  rounds are kept.
- **Scoring.** Tests check that an XXS line with another value for any code is refused, and that the
  usual values change no answer.
- **What `check` prints.** The grouping and wording of conflicts and repairs are tested. On random
  reports, each printed repair is typed in at its line and column, and the report is checked again.
  A search through every field tests that no repair is missed.
- **What `repair` changes.** Its changes, their order and their wording are compared with
  hand-worked cases and a model, on random faulty reports with random rulings. Tests also cover
  reading `--set`, and check that the copy keeps every other byte, in either encoding and with mixed
  line endings.
- **Six of the tiebreaks.** The scores for `DE`, `BH`, `BH-C1`, `BH-M1`, `SB` and `PS` are compared
  with hand-worked cases and a model, but haven't been compared with another program's. Tests check
  that, apart from `DE`, a bye for a later round changes nobody else's scores. `DE` is also tried as
  the first tiebreak, on random ties in which each player has met another but not all have met.
- **The tables for `--round`.** They're compared with the model after each round of random
  tournaments that have pairings. Tests also check which values of N are taken, and that totals are
  compared with the whole line.
- **Teams.** Tests renumber team lines, however they're padded or named.
- **The command line and its files.** Reading the command line and the exit codes are tested, and so
  are the examples on this page. Tests check that `--out` is written completely or not at all. They
  check that a link to the report is refused, as `--out` or as standard output, and that other files
  and pipes aren't.
- **Size.** A report of 9,999 players and 99 rounds takes under a second. With a conflict in every
  entry, `check` takes about two seconds and 600 MB, and `repair` about four seconds and 650 MB.
  Half a million changes take `repair` under four seconds.

The columns and the tiebreak rules were written from memory, and haven't been compared with FIDE's
documents.
