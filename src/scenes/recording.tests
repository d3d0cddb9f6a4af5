// The list of a recording's strokes, and what its odd lines do to the summary.
import server/scenarios { CommandResult, read_file, run_command, write_file }
import ../drum { Hit, isolated }
import ../main { encoded, examples_report, playing, wav_file, with_examples }
import ../sound { Sound }
import ../studio { Studio }

with scenarios

fn two_gins(first: Duration) -> Sound { playing([first, 400ms]) }

const two_gins_report = examples_report + """

  Strokes: 2, with 0 uncertain
    time (s)  strength  stroke
       0.010        90  gin
       0.400       100  gin

  """

test "a recording's strokes are listed with their times and strengths" {
  with_examples(() => {
    write_file("phrase.wav", wav_file([
      Hit { time: 203ms, touch: :bass },
      Hit { time: 337ms, touch: :stick, force: 0.5 },
      Hit { time: 911ms, touch: :bass },
      Hit { time: 911ms, touch: :stick },
    ]))

    expect run_command("kit phrase.wav") == CommandResult {
      stdout: examples_report + """

        Strokes: 3, with 1 uncertain
          time (s)  strength  stroke
             0.203       100  gin
             0.337        34  Tàn
             0.911        77  Tàn / gin (uncertain)

        """,
    }
  })
}

test "a clipped recording lists just what was played" {
  hits = drum.loud_hands(0)
  with_examples(() => {
    write_file("phrase.wav", encoded(drum.overloaded(Studio { seed: 0 }.record(hits), 3.0)))
    expect run_command("kit phrase.wav").stdout.contains("Strokes: 12,")
  })
}

test "a clipped 16-bit recording has no more strokes once it's saved as floats" {
  clipped = drum.overloaded(Studio { seed: 0 }.record(drum.loud_hands(0)), 4.0)
  with_examples(() => {
    samples = clipped.samples.map(sample => min(sample, 32_767.0 / 32_768.0))
    write_file("phrase.wav", encoded(Sound { rate: clipped.rate, samples }))
    expect run_command("kit phrase.wav").stdout.contains("Strokes: 12,")
  })
}

test "a clock's ticks after the playing aren't listed, however many there are" {
  (played, count) = each((8, 30), (24, 80))
  gins = List.filled_by(played, i => Hit { time: 100ms + 300ms * i, touch: :bass })
  ticks = List.filled_by(count, i => Hit { time: 8s + 150ms * i, touch: :stick, force: 0.008 })
  with_examples(() => {
    write_file("phrase.wav", wav_file(gins + ticks, Studio { hiss: 0.000_01 }))
    printed = run_command("kit phrase.wav").stdout
    expect printed.contains("Strokes: {played}, with 0 uncertain\n")
    expect printed.count("  gin\n") == played + 1 and printed.count("Tàn") == 1
  })
}

test "a silent recording has no strokes" {
  with_examples(() => {
    write_file("phrase.wav", wav_file([]))
    expect run_command("kit phrase.wav")
      == CommandResult { stdout: examples_report + "\nNo strokes were heard.\n" }
  })
}

test "a sound of no type is the room just after a stroke, and uncertain later" {
  with_examples(() => {
    var recorded = Studio {}.record([100ms, 600ms].map(time => Hit { time, touch: :bass }))
    for time in [170ms, 900ms] { drum.add_beep(edit recorded, time) }
    write_file("phrase.wav", encoded(recorded))
    write_file("marks.txt", "0.1\n0.6\n1.1\n")
    expect run_command("kit phrase.wav --marks marks.txt") == CommandResult {
      stdout: examples_report + """

        Strokes: 3, with 1 uncertain, and 1 sound taken for the room
          time (s)  strength  stroke
             0.100        96  gin
             0.170         -  (taken for the room)
             0.600       100  gin
             0.900        15  (uncertain: matches no type)

        Repetitions: 2, with 0 strokes outside them
          number  start (s)  length (s)  strokes
               1      0.100       0.500  1
               2      0.600       0.500  2

        Placement
          place (%)  after mark (ms)  spread (ms)  strength  played  stroke
                0.0                0            0        98     2/2  gin ×2
               60.0              300            -        15     1/2  (uncertain) ×1

        """,
    }

    for options in ["--chart c.svg", "--chart c.svg --marks marks.txt"] {
      expect run_command("kit phrase.wav {options}").exit_code == 0
      expect read_file("c.svg") is some(svg)
        and svg.contains("at 0.900 s")
        and not svg.contains("at 0.170 s")
    }
  })
}

test "a stroke on the first sample is uncertain, in the list and at its place" {
  with_examples(() => {
    write_file("phrase.wav", encoded(two_gins(0s)))
    write_file("marks.txt", "0\n0.4\n0.8\n")
    expect run_command("kit phrase.wav --marks marks.txt") == CommandResult {
      stdout: examples_report + """

        Strokes: 2, with 1 uncertain
          time (s)  strength  stroke
             0.000        90  gin (uncertain: at the very start)
             0.400       100  gin

        Repetitions: 2, with 0 strokes outside them
          number  start (s)  length (s)  strokes
               1      0.000       0.400  1
               2      0.400       0.400  1

        Placement
          place (%)  after mark (ms)  spread (ms)  strength  played  stroke
                0.0                0            0        95     2/2  gin ×1, (uncertain) ×1

        """,
    }

    expect run_command("kit phrase.wav --chart c.svg").exit_code == 0
    expect read_file("c.svg") is some(svg)
      and svg.count("fill='white' stroke") == 1
      and svg.count(">?<") == 1
  })
}

test "a stroke 10 ms into the recording is named" {
  with_examples(() => {
    write_file("phrase.wav", encoded(two_gins(10ms)))
    expect run_command("kit phrase.wav") == CommandResult { stdout: two_gins_report }
  })
}

test "opposed microphones give the same report as one" {
  with_examples(() => {
    write_file("phrase.wav", encoded(two_gins(10ms), [1.0, -1.0]))
    expect run_command("kit phrase.wav") == CommandResult { stdout: two_gins_report }
    write_file("kit/gin/a.wav", encoded(Studio {}.record(isolated(:bass, 3)), [1.0, -1.0]))
    expect run_command("kit phrase.wav") == CommandResult { stdout: two_gins_report }
  })
}

test "a recording that isn't a WAV file stops the run after the examples" {
  with_examples(() => {
    write_file("take.wav", "ID3 is how an MP3 starts")
    expect run_command("kit take.wav") == CommandResult {
      exit_code: 2,
      stdout: examples_report,
      stderr: "sabar: take.wav: it isn't a WAV file\n",
    }
  })
}
