// Which examples are found, set aside and refused.
import server/scenarios { CommandResult, run_command, write_file }
import ../drum { Hit, isolated }
import ../main { encoded, examples_report, wav_file, with_examples }
import ../sound { Sound }
import ../studio { Studio }

with scenarios

fn open_stick(number: Int) -> Sound {
  drum.open_stick.struck_in(Studio { seed: u64(number), rate: 10_000 })
}

// Saves an example of the open stick stroke, rounded to 8 bits.
fn write_tan(number: Int, heard: Sound) {
  samples = heard.samples.map(sample => (128.0 * sample).round() / 128.0)
  write_file("kit/tan/{number}.wav", encoded(Sound { ..heard, samples }))
}

fn write_tans(reflected: fn(Sound) -> Sound) {
  for number in 1..=3 { write_tan(number, reflected(open_stick(number))) }
}

// Plays slaps at these times and then a tap that's about 30 dB fainter, three times over.
fn with_taps(strokes: [Duration]) -> Sound {
  Studio { hiss: 0.000_01 }.record([0ms, 900ms, 1800ms].flat_map(start => {
    tap = Hit { time: start + 700ms, touch: :stick, force: 0.03 }
    strokes.map(time => Hit { time: start + time, touch: :slap }) + [tap]
  }))
}

test "examples can be checked on their own" {
  with_examples(() => {
    write_file("kit/gin/._a.wav", "left by a Mac")
    expect run_command("kit") == CommandResult { stdout: examples_report }
  })
}

test "a recorder's constant offset isn't taken for noise" {
  with_examples(() => {
    write_file("kit/gin/a.wav", wav_file(isolated(:bass, 3), Studio { offset: 0.1 }))
    expect run_command("kit") == CommandResult { stdout: examples_report }
  })
}

test "a type with too few clean examples is refused before any labeling" {
  with_examples(() => {
    write_file("kit/pax/a.wav", wav_file(isolated(:slap, 3) + [Hit { time: 1.5s, touch: :slap }]))
    write_file("kit/pax/b.m4a", "")
    write_file("phrase.wav", wav_file(isolated(:bass, 1)))
    expect run_command("kit phrase.wav") == CommandResult {
      exit_code: 1,
      stdout: examples_report + """
              4      2  pax
          Set aside pax/a.wav at 1.300 s: another stroke comes within a quarter of a second.
          Set aside pax/a.wav at 1.500 s: another stroke comes within a quarter of a second.
          Skipped pax/b.m4a: it isn't a .wav file in a stroke's folder.

        """,
      stderr: "sabar: too few clean examples of pax: each type needs 3\n",
    }
  })
}

test "examples in a hall are each found once, and are clean" {
  with_examples(() => {
    for seed in 1..=3 {
      dry = Studio { seed: u64(seed), rate: 10_000 }.record([Hit { time: 20ms, touch: :slap }])
      write_file("kit/pax/{seed}.wav", encoded(drum.Hall { late: 40ms }.around(dry)))
    }

    expect run_command("kit") == CommandResult { stdout: examples_report + "      3      3  pax\n" }
  })
}

test "a second stroke that's as strong spoils an example, even after 50 ms" {
  with_examples(() => {
    write_file("kit/pax/a.wav", wav_file(isolated(:slap, 3) + [Hit { time: 150ms, touch: :slap }]))
    expect run_command("kit") == CommandResult {
      exit_code: 1,
      stdout: examples_report + """
              4      2  pax
          Set aside pax/a.wav at 0.100 s: another stroke comes within a quarter of a second.
          Set aside pax/a.wav at 0.150 s: another stroke comes within a quarter of a second.

        """,
      stderr: "sabar: too few clean examples of pax: each type needs 3\n",
    }
  })
}

test "a ringing stroke with a faint echo is found once, and is clean" {
  (delay, gain) = each((25ms, 0.3), (30ms, 0.2), (40ms, 0.35))
  with_examples(() => {
    write_tans(dry => drum.mixed(dry, dry, delay, gain))
    expect run_command("kit") == CommandResult { stdout: examples_report + "      3      3  tan\n" }
  })
}

test "a ringing stroke in a hall is found once, and is clean" {
  with_examples(() => {
    write_tans(dry => drum.Hall { late: 25ms, decibels: -6.0 }.around(dry))
    expect run_command("kit") == CommandResult { stdout: examples_report + "      3      3  tan\n" }
  })
}

test "a strong second stroke spoils a ringing example, with an echo or without" {
  (echo, delay, force, listed) = each((0.0, 30ms, 0.75, "0.050"), (0.3, 70ms, 1.0, "0.090"))
  with_examples(() => {
    write_tans(dry => drum.mixed(dry, dry, 25ms, echo))
    flam = drum.mixed(open_stick(3), open_stick(4), delay, force)
    write_tan(3, drum.mixed(flam, flam, 25ms, echo))
    expect run_command("kit") == CommandResult {
      exit_code: 1,
      stdout: examples_report + """
              4      2  tan
          Set aside tan/3.wav at 0.020 s: another stroke comes within a quarter of a second.
          Set aside tan/3.wav at {listed} s: another stroke comes within a quarter of a second.

        """,
      stderr: "sabar: too few clean examples of tan: each type needs 3\n",
    }
  })
}

test "one stroke that's copied into three files is refused" {
  with_examples(() => {
    for file in ["a", "b", "c"] {
      write_file("kit/pax/{file}.wav", wav_file(isolated(:slap, 1)))
    }

    expect run_command("kit") == CommandResult {
      exit_code: 1,
      stdout: examples_report + """
              3      1  pax
          Set aside pax/b.wav at 0.100 s: it's a copy of another example.
          Set aside pax/c.wav at 0.100 s: it's a copy of another example.

        """,
      stderr: "sabar: too few clean examples of pax: each type needs 3\n",
    }
  })
}

test "input that can't be read is named" {
  with_examples(() => {
    expect run_command("x")
      == CommandResult { exit_code: 2, stderr: "sabar: x: no such file or folder\n" }
    expect run_command("kit/gin").stderr.contains("there are no stroke types")
    write_file("kit/gin/b.wav", "ID3")
    expect run_command("kit")
      == CommandResult { exit_code: 2, stderr: "sabar: kit/gin/b.wav: it isn't a WAV file\n" }
  })
}

test "clipped examples are refused, even if they were turned down afterward" {
  clipped = drum.overloaded(Studio {}.record(isolated(:tone, 3)), 4.0)
  with_examples(() => {
    samples = clipped.samples.map(sample => 0.7 * sample)
    write_file("kit/pin/a.wav", encoded(Sound { rate: clipped.rate, samples }))
    refused = run_command("kit")
    expect refused.exit_code == 1 and refused.stdout.count("it's clipped") == 3
  })
}

test "the taps between clipped strokes aren't learned in their place" {
  with_examples(() => {
    write_file("kit/pax/a.wav", encoded(drum.overloaded(with_taps([100ms]), 2.0)))
    expect run_command("kit") == CommandResult {
      exit_code: 1,
      stdout: examples_report + """
              6      0  pax
          Set aside pax/a.wav at 0.100 s: it's clipped.
          Set aside pax/a.wav at 0.700 s: it's far fainter than another example in its file.
          Set aside pax/a.wav at 1.000 s: it's clipped.
          Set aside pax/a.wav at 1.600 s: it's far fainter than another example in its file.
          Set aside pax/a.wav at 1.900 s: it's clipped.
          Set aside pax/a.wav at 2.500 s: it's far fainter than another example in its file.

        """,
      stderr: "sabar: too few clean examples of pax: each type needs 3\n",
    }
  })
}

test "the taps between crowded strokes aren't learned in their place" {
  with_examples(() => {
    write_file("kit/pax/a.wav", encoded(with_taps([100ms, 250ms])))
    refused = run_command("kit")
    expect refused.exit_code == 1 and refused.stdout.contains("9      0  pax")
    expect refused.stdout.count("another stroke comes") == 6
    expect refused.stdout.count("far fainter") == 3
  })
}

test "one clipped stroke doesn't spoil three that are only somewhat softer" {
  softer = [700ms, 1300ms, 1900ms].map(time => Hit { time, touch: :slap, force: 0.2 })
  recorded = Studio {}.record([Hit { time: 100ms, touch: :slap }] + softer)
  with_examples(() => {
    write_file("kit/pax/a.wav", encoded(drum.overloaded(recorded, 2.0)))
    expect run_command("kit") == CommandResult {
      stdout: examples_report + """
              4      3  pax
          Set aside pax/a.wav at 0.100 s: it's clipped.

        """,
    }
  })
}

test "a copy, a stray and a cut-off example are set aside, and other files skipped or ignored" {
  original = wav_file(isolated(:bass, 1), Studio { seed: 2 })
  var cut = Studio { seed: 3 }.record(isolated(:bass, 1))
  cut.samples.truncate(cut.samples_in(150ms))
  with_examples(() => {
    for file in ["b", "c"] { write_file("kit/gin/{file}.wav", original) }
    write_file("kit/gin/d.wav", wav_file(isolated(:slap, 1)))
    write_file("kit/gin/e.wav", encoded(cut))
    for file in ["gin/f.m4a", "gin/._a.wav", "notes.txt"] { write_file("kit/{file}", "x") }
    expect run_command("kit") == CommandResult {
      stdout: """
        Examples
          found  clean  stroke
              3      3  Tàn
              7      4  gin
          Set aside gin/c.wav at 0.100 s: it's a copy of another example.
          Set aside gin/d.wav at 0.100 s: it doesn't sound like the other examples.
          Set aside gin/e.wav at 0.100 s: the file ends while it's still ringing.
          Skipped gin/f.m4a: it isn't a .wav file in a stroke's folder.
          Skipped notes.txt: it isn't a .wav file in a stroke's folder.

        """,
    }
  })
}

test "a folder that holds no stroke type is refused" {
  with_examples(() => {
    expect run_command("kit/gin") == CommandResult {
      exit_code: 1,
      stdout: """
        Examples
          found  clean  stroke
          Skipped a.wav: it isn't a .wav file in a stroke's folder.

        """,
      stderr: "sabar: there are no stroke types: give each one a folder of its own examples\n",
    }
  })
}
