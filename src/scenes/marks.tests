// Reading the marks, and the summary that they make.
import server/scenarios { CommandResult, run_command, write_file }
import ../main { examples_report, encoded, playing, wav_file, with_examples, write_practice }

with scenarios

test "placement is summarized, and marks leave the strokes as they were" {
  with_examples(() => {
    write_practice()
    expect run_command("kit phrase.wav --marks marks.txt") == CommandResult {
      stdout: run_command("kit phrase.wav").stdout + """

        Repetitions: 3, with 1 stroke outside them
          number  start (s)  length (s)  strokes
               1      0.600       1.000  2
               2      1.600       1.000  2
               3      2.600       1.000  2

        Placement
          place (%)  after mark (ms)  spread (ms)  strength  played  stroke
                0.0                0           10        93     3/3  gin ×3
               36.0              360           10        70     3/3  Tàn ×2, (uncertain) ×1

        """,
    }
  })
}

test "a mistake in the marks stops the run before labeling" {
  with_examples(() => {
    write_practice()
    write_file("marks.txt", "0.6\nsoon\n")
    expect run_command("kit phrase.wav --marks marks.txt") == CommandResult {
      exit_code: 2,
      stdout: examples_report,
      stderr: "sabar: marks.txt: line 2: expected a time, such as 4.25 or 1:04.25\n",
    }

    expect run_command("kit --marks marks.txt").exit_code == 2
  })
}

test "a time in a mark's label stops the run, and she's told how to write an end" {
  (written, line) = each(
    ("0.1 to 0.5\n0.6 to 1.0\n", 1),
    ("# my starts\n0.1 0.6 1.1\n", 2),
    ("0,1\n0,6 à 1,0s\n", 2),
  )

  with_examples(() => {
    write_practice()
    write_file("marks.txt", written)
    expect run_command("kit phrase.wav --marks marks.txt") == CommandResult {
      exit_code: 2,
      stdout: examples_report,
      stderr: "sabar: marks.txt: line {line}: its label seems to have a time in it. Write one mark "
        + "on each line, or a start and an end with only space between them, as in 4.25 6.5\n",
    }
  })
}

test "a silent recording's repetitions are listed, with no places" {
  with_examples(() => {
    write_file("phrase.wav", wav_file([]))
    write_file("marks.txt", "0.1\n0.4\n")
    expect run_command("kit phrase.wav --marks marks.txt") == CommandResult {
      stdout: examples_report + """

        No strokes were heard.

        Repetitions: 1, with 0 strokes outside them
          number  start (s)  length (s)  strokes
               1      0.100       0.300  0

        """,
    }
  })
}

test "strokes that land together have one place, and one in a pause has none" {
  with_examples(() => {
    write_file("phrase.wav", encoded(playing([100ms, 300ms, 750ms, 1050ms, 1.3s], [300ms, 1.3s])))
    write_file("marks.txt", "0.1\t0.6\tfirst\n\\\t100\t900\n0:01.1 0:01.6\n")
    expect run_command("kit phrase.wav --marks marks.txt") == CommandResult {
      stdout: examples_report + """

        Strokes: 5, with 2 uncertain
          time (s)  strength  stroke
             0.100        78  gin
             0.300        71  Tàn / gin (uncertain)
             0.750       100  gin
             1.050        91  gin
             1.300        72  Tàn / gin (uncertain)

        Repetitions: 2, with 1 stroke outside them
          number  start (s)  length (s)  strokes
               1      0.100       0.500  2
               2      1.100       0.500  2

        Placement
          place (%)  after mark (ms)  spread (ms)  strength  played  stroke
               -5.0              -25           35        85     2/2  gin ×2
               40.0              200            0        72     2/2  (uncertain) ×2

        """,
    }
  })
}
