// Runs the real commands on random tournaments, with a random XXS line somewhere in the report.
import random
import server/scenarios { run_command }
import ./main as program
import ./sheets { lines_of, random_rows }

// The codes that 1-½-0 scoring gives 0, 1 and 2 half points.
const codes_by_worth: List<Str> = ["L WL BL FL ZPB", "D WD BD HPB", "W WW BW FW FPB PAB"]

// Ways that the points column can hold 0, 1, 2, 3 and 6 half points.
const spellings_by_worth: List<Str> = [
  "0 0.0 0.00 00", "0.5 0.50 00.5", "1 1.0 1.00 01 0001", "1.5", "3 3.0",
]

fn any_word(edit rng: random.Rng, text: Str) -> Text {
  words = text.words().list()
  words[rng.below(words.size)]
}

// Gives the code a value that's its usual one or isn't.
fn setting(edit rng: random.Rng, code: Str, usual: Int, is_usual: Bool) -> Text {
  worth = if is_usual {
    usual
  } else {
    (usual + 1 + rng.below(spellings_by_worth.size - 1)) % spellings_by_worth.size
  }

  "{code}={any_word(edit rng, spellings_by_worth[worth])}"
}

// Has every code, in any order. All but `changed` have their usual value.
fn scoring_line(edit rng: random.Rng, changed: Str?) -> Text {
  var words = List<Text>()
  for usual, codes in codes_by_worth {
    for code in codes.words() { words.push(setting(edit rng, code, usual, changed != code)) }
  }

  rng.shuffle(edit words)
  "XXS {words.join(" ")}\n"
}

test "no command accepts another value for any result" (seed: u64) with scenarios {
  var rng = random.new(seed)
  players = lines_of(random_rows(edit rng))
  scenarios.run(program.main, autostart: false, () => {
    for code in codes_by_worth.join(" ").words() {
      var lines = copy players
      lines.insert(rng.below(lines.size + 1), scoring_line(edit rng, changed: none))
      lines.insert(rng.below(lines.size + 1), scoring_line(edit rng, changed: code))
      scenarios.write_file("in.trf", lines.join(""))
      run = run_command("{any_word(edit rng, "check standings clean")} in.trf")
      expect run.exit_code == 2 and run.stdout == "" and run.stderr.contains("\"{code}=")
    }
  })
}

test "the usual values change no answer, however they're written" (seed: u64) with scenarios {
  var rng = random.new(seed)
  players = lines_of(random_rows(edit rng)).join("")
  line = scoring_line(edit rng, changed: none)
  scenarios.run(program.main, autostart: false, () => {
    scenarios.write_file("without.trf", players)
    scenarios.write_file("with.trf", line + players)
    expect run_command("check with.trf") == run_command("check without.trf")
    expect run_command("standings with.trf") == run_command("standings without.trf")
    expect run_command("clean with.trf").stdout == line + run_command("clean without.trf").stdout
  })
}
