// Moving the marks with --opens-with.
import server/scenarios { CommandResult, read_file, run_command, write_file }
import ../drum { isolated }
import ../main { encoded, examples_report, playing, wav_file, with_examples }
import ../sound { Sound }
import ../studio { Studio }

with scenarios

// Runs the command with these marks, and saves any chart as c.svg.
fn run_marked(recorded: Sound, marked: Str, options: Str) -> CommandResult {
  write_file("phrase.wav", encoded(recorded))
  write_file("marks.txt", marked)
  run_command("kit phrase.wav --marks marks.txt --chart c.svg {options}")
}

// Expects the report to be the same as without --opens-with up to the list's end, and then `rest`.
fn expect_opened_with_gin(recorded: Sound, marked: Str, rest: Str, options: Str = "") {
  (listed, _) = run_marked(recorded, marked, options).stdout.cut_text("Repetitions:")
  expect run_marked(recorded, marked, "--opens-with gin {options}")
    == CommandResult { stdout: listed + rest }
}

fn three_downbeats() -> Sound { playing([100ms, 620ms, 1120ms], [310ms, 830ms]) }

fn two_pickups() -> Sound { playing([100ms, 600ms], [500ms, 1s]) }

test "marks move onto the opening stroke, the last onto a final downbeat" {
  with_examples(() => {
    expect_opened_with_gin(
      three_downbeats(),
      "0.130\n0.580\n1.150\n",
      """
        Marks: 3 of 3 on gin

        Repetitions: 2, with 1 stroke outside them
          number  start (s)  length (s)  strokes
               1      0.100       0.520  2
               2      0.620       0.500  2

        Placement
          place (%)  after mark (ms)  spread (ms)  strength  played  stroke
                0.0                0            0        95     2/2  gin ×2
               41.2              210            6        59     2/2  Tàn ×2

        """,
    )

    drawn = read_file("c.svg")
    expect run_marked(three_downbeats(), "0.1\n0.62\n1.12\n", "").exit_code == 0
    expect read_file("c.svg") == drawn
  })
}

test "a mark that's right is counted, one passes a nearer stroke, and one is left" {
  with_examples(() => {
    expect_opened_with_gin(
      two_pickups(),
      "0.100\n0.530\n1.100\n",
      """
        Marks: 2 of 3 on gin
          Left at 1.100 s.

        Repetitions: 2, with 0 strokes outside them
          number  start (s)  length (s)  strokes
               1      0.100       0.500  2
               2      0.600       0.500  2

        Placement
          place (%)  after mark (ms)  spread (ms)  strength  played  stroke
                0.0                0            0       100     2/2  gin ×2
               80.0              400            0        65     2/2  Tàn ×2

        """,
    )
  })
}

test "a start moves by exactly 100 ms but not 101, and its end stays" {
  with_examples(() => {
    expect_opened_with_gin(
      playing([100ms, 800ms]),
      "0.200 0.500\n0.699 1.099\n",
      """
        Marks: 1 of 2 on gin
          Left at 0.699 s.

        Repetitions: 2, with 0 strokes outside them
          number  start (s)  length (s)  strokes
               1      0.100       0.400  1
               2      0.699       0.400  1

        Placement
          place (%)  after mark (ms)  spread (ms)  strength  played  stroke
                0.0                0            -        83     1/2  gin ×1
               25.3              101            -       100     1/2  gin ×1

        """,
    )
  })
}

test "marks pass over a dropped stroke, and move onto named and added ones" {
  with_examples(() => {
    write_file("fix.txt", "0.6 drop\n0.5 name gin\n1.08 add 50 gin\n")
    expect_opened_with_gin(
      two_pickups(),
      "0.100\n0.580\n1.100\n",
      """
        Marks: 3 of 3 on gin

        Repetitions: 2, with 1 stroke outside them
          number  start (s)  length (s)  strokes
               1      0.100       0.400  1
               2      0.500       0.580  2

        Placement
          place (%)  after mark (ms)  spread (ms)  strength  played  stroke
                0.0                0            0        83     2/2  gin ×2
               86.2              500            -        64     1/2  Tàn ×1

        """,
      "--corrections fix.txt",
    )
  })
}

test "a stroke at the very start draws no mark, and a tie goes to the earlier" {
  with_examples(() => {
    expect_opened_with_gin(
      playing([0s, 500ms, 660ms], [200ms]),
      "0.030\n0.580\n0.970\n",
      """
        Marks: 1 of 3 on gin
          Left at 0.030 s.
          Left at 0.970 s.

        Repetitions: 2, with 0 strokes outside them
          number  start (s)  length (s)  strokes
               1      0.030       0.470  2
               2      0.500       0.470  2

        Placement
          place (%)  after mark (ms)  spread (ms)  strength  played  stroke
               -3.2              -15           21        78     2/2  gin ×1, (uncertain) ×1
               35.1              165            7        81     2/2  Tàn ×1, gin ×1

        """,
    )
  })
}

test "two marks that would move onto one stroke stop the run, with no chart" {
  options = each("", "--corrections fix.txt")
  reason = "once the marks are moved, this repetition's start is no longer before its end"
  with_examples(() => {
    write_file("fix.txt", "0.31 drop\n")
    expect run_marked(three_downbeats(), "0.1\n0.57\n0.66\n1.12\n", "--opens-with gin {options}")
      == CommandResult {
        exit_code: 2,
        stdout: examples_report,
        stderr: "sabar: marks.txt: line 2: {reason}\n",
      }

    expect read_file("c.svg") is none
  })
}

test "the opening stroke's name has to fit exactly one type" {
  with_examples(() => {
    expect run_marked(three_downbeats(), "0.13\n0.58\n1.15\n", "--opens-with Gin")
      == CommandResult {
        exit_code: 2,
        stdout: examples_report,
        stderr: "sabar: --opens-with: expected the name of one of the stroke types\n",
      }

    write_file("kit/gin /a.wav", wav_file(isolated(:slap, 3)))
    expect run_marked(three_downbeats(), "0.13\n0.58\n1.15\n", "--opens-with gin")
      == CommandResult {
        exit_code: 2,
        stdout: examples_report + "      3      3  gin \n",
        stderr: "sabar: --opens-with: this name fits more than one stroke type\n",
      }

    expect read_file("c.svg") is none
  })
}

test "the opening stroke's name is shown as its folder spells it" {
  (folder, typed) = each(("pàx", "pa\u{300}x"), (" pa\u{300}x ", "pàx"), ("-pax", "-pax"))
  with_examples(() => {
    write_file("kit/{folder}/a.wav", wav_file(isolated(:slap, 3)))
    printed = run_marked(Studio {}.record(isolated(:slap, 1)), "0.13 0.5", "--opens-with {typed}")
    expect printed.stdout.contains("\n\nMarks: 1 of 1 on {folder}\n\n")
  })
}

test "marks are checked as she wrote them, even if moving would mend them" {
  with_examples(() => {
    expect run_marked(three_downbeats(), "0.1 0.6\n0.58 1\n", "--opens-with gin").stderr
      == "sabar: marks.txt: line 2: marks have to be in order, and repetitions can't overlap\n"
  })
}

test "--opens-with needs marks" {
  with_examples(() => {
    refused = run_command("kit phrase.wav --opens-with gin")
    expect refused.exit_code == 2 and refused.stdout == ""
    expect refused.stderr.contains("--opens-with needs --marks")
  })
}

test "a start can move to before the written end ahead of it" {
  with_examples(() => {
    expect_opened_with_gin(
      playing([100ms, 520ms], [300ms, 720ms]),
      "0.1 0.6\n0.6 1.02\n",
      """
        Marks: 2 of 2 on gin

        Repetitions: 2, with 0 strokes outside them
          number  start (s)  length (s)  strokes
               1      0.100       0.500  2
               2      0.520       0.500  2

        Placement
          place (%)  after mark (ms)  spread (ms)  strength  played  stroke
                0.0                0            0        95     2/2  gin ×2
               40.0              200            0        65     2/2  Tàn ×2

        """,
    )
  })
}
