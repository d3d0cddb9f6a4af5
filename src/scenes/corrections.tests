// Correcting the list with --corrections.
import server/scenarios { CommandResult, read_file, run_command, write_file }
import ../drum { isolated }
import ../main { encoded, examples_report, playing, wav_file, with_examples }
import ../sound { Sound }

with scenarios

// Runs the command on two repetitions of half a second, and saves any chart as c.svg.
fn correct(recorded: Sound, fixes: Str, marked: Str? = "0.1\n0.6\n1.1\n") -> CommandResult {
  write_file("phrase.wav", encoded(recorded))
  write_file("fix.txt", fixes)
  command = "kit phrase.wav --chart c.svg --corrections fix.txt"
  times = marked else return run_command(command)
  write_file("marks.txt", times)
  run_command("{command} --marks marks.txt")
}

test "a stroke at the very start and an uncertain one can be named" {
  with_examples(() => {
    recorded = playing([0s, 500ms, 700ms], [200ms, 700ms])
    expect correct(recorded, "0.712 name Tàn\n0 name gin\n", "0\n0.5\n1\n") == CommandResult {
      stdout: examples_report + """

        Corrections: 2 named, 0 added, 0 dropped

        Strokes: 4, with 0 uncertain
          time (s)  strength  stroke
             0.000        96  gin (named by hand)
             0.200        65  Tàn
             0.500       100  gin
             0.700        72  Tàn (named by hand)

        Repetitions: 2, with 0 strokes outside them
          number  start (s)  length (s)  strokes
               1      0.000       0.500  2
               2      0.500       0.500  2

        Placement
          place (%)  after mark (ms)  spread (ms)  strength  played  stroke
                0.0                0            0        98     2/2  gin ×2
               40.0              200            0        69     2/2  Tàn ×2

        """,
    }

    expect run_command("kit phrase.wav").stdout.contains("Strokes: 4, with 2 uncertain\n")
  })
}

test "a loud beep that's dropped sets no strength, and has no place or dot" {
  with_examples(() => {
    var recorded = playing([100ms, 600ms])
    drum.add_beep(edit recorded, 350ms, 0.8)
    expect correct(recorded, "0.350 drop\n") == CommandResult {
      stdout: examples_report + """

        Corrections: 0 named, 0 added, 1 dropped

        Strokes: 2, with 0 uncertain
          time (s)  strength  stroke
             0.100        96  gin
             0.350         -  (dropped by hand)
             0.600       100  gin

        Repetitions: 2, with 0 strokes outside them
          number  start (s)  length (s)  strokes
               1      0.100       0.500  1
               2      0.600       0.500  1

        Placement
          place (%)  after mark (ms)  spread (ms)  strength  played  stroke
                0.0                0            0        98     2/2  gin ×2

        """,
    }

    expect read_file("c.svg") is some(svg)
      and not svg.contains(">?<")
      and not svg.contains("square")
    expect run_command("kit phrase.wav").stdout.contains("0.350       100  (uncertain")
  })
}

test "the room stays the room after a dropped stroke, unless it's named" {
  with_examples(() => {
    var recorded = playing([100ms, 600ms])
    for time in [170ms, 670ms] { drum.add_beep(edit recorded, time) }
    expect correct(recorded, "0.1 drop\n0.67 name Tàn\n", marked: none) == CommandResult {
      stdout: examples_report + """

        Corrections: 1 named, 0 added, 1 dropped

        Strokes: 2, with 0 uncertain, and 1 sound taken for the room
          time (s)  strength  stroke
             0.100         -  (dropped by hand)
             0.170         -  (taken for the room)
             0.600       100  gin
             0.670        46  Tàn (named by hand)

        """,
    }
  })
}

test "added strokes are listed in order, and summarized and drawn if they're marked" {
  with_examples(() => {
    fixes = "# too soft to be heard\r\n0,81 add 31 Tàn\r\n\r\n0:00.02\tadd\t10\tgin\r\n"
    expect correct(playing([100ms, 600ms], [300ms]), fixes) == CommandResult {
      stdout: examples_report + """

        Corrections: 0 named, 2 added, 0 dropped

        Strokes: 5, with 0 uncertain
          time (s)  strength  stroke
             0.020        10  gin (added by hand)
             0.100        96  gin
             0.300        62  Tàn
             0.600       100  gin
             0.810        31  Tàn (added by hand)

        Repetitions: 2, with 1 stroke outside them
          number  start (s)  length (s)  strokes
               1      0.100       0.500  2
               2      0.600       0.500  2

        Placement
          place (%)  after mark (ms)  spread (ms)  strength  played  stroke
                0.0                0            0        98     2/2  gin ×2
               41.0              205            7        47     2/2  Tàn ×2

        """,
    }

    expect read_file("c.svg") is some(svg)
      and svg.split_text("Repetition 2").map(part => part.count("<rect x=")) == [0, 1]
  })
}

test "a named stroke can be given another name, which is shown as its folder's" {
  (folder, typed) = each(("pàx sec", "pa\u{300}x sec"), ("pa\u{300}x sec", "pàx sec"))
  with_examples(() => {
    write_file("kit/{folder}/a.wav", wav_file(isolated(:slap, 3)))
    expect correct(playing([600ms]), "0.6 name  {typed} \n", marked: none).stdout
      .ends_with("0.600       100  {folder} (named by hand)\n")
  })
}

test "a bad correction stops the run after the examples, and no chart is saved" {
  (fixes, reason) = each(
    ("0.1 drop\n0.325 drop\n", "2: no line of the uncorrected list is within 20 ms of this time"),
    ("# the stick\n\n0.3 name tàn\n", "3: expected the name of one of the stroke types"),
    (
      "0.305 name gin\n0.6 drop\n0.295 drop\n",
      "3: an earlier correction applies to the same line of the list",
    ),
    (
      "0.9 add 20 Tàn\n0.304 add 20 gin\n0.3 drop\n",
      "2: an added stroke has to be at least 5 ms from every other line of the list",
    ),
  )

  with_examples(() => {
    expect correct(playing([100ms, 600ms], [300ms]), fixes) == CommandResult {
      exit_code: 2,
      stdout: examples_report,
      stderr: "sabar: fix.txt: line {reason}\n",
    }

    expect read_file("c.svg") is none
  })
}

test "a silent recording has its corrections counted, and can be given a stroke" {
  with_examples(() => {
    expect correct(playing([]), "", marked: none).stdout
      == examples_report + "\nCorrections: 0 named, 0 added, 0 dropped\n\nNo strokes were heard.\n"
    expect correct(playing([]), "0 add 5 gin", marked: none).stdout
      .ends_with("0.000         5  gin (added by hand)\n")
  })
}

test "corrections need a recording, and a file that can be read" {
  with_examples(() => {
    refused = run_command("kit --corrections fix.txt")
    expect refused.exit_code == 2 and refused.stderr.contains("--corrections needs a RECORDING")

    write_file("phrase.wav", wav_file([]))
    expect run_command("kit phrase.wav --corrections fix.txt") == CommandResult {
      exit_code: 2,
      stdout: examples_report,
      stderr: "sabar: fix.txt: no such file or folder\n",
    }
  })
}
