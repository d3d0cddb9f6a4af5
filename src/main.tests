// These tests run the real main on a simulated machine.
import server/scenarios { CommandResult, read_file, read_file_bytes, run_command, write_file }
import ./drum { Hit, Studio, isolated }
import ./sound { Sound }

fn wav_file(hits: [Hit], studio: Studio = Studio {}) -> List<u8> { encoded(studio.record(hits)) }

// The file has a channel for each gain.
fn encoded(recorded: Sound, gains: [F32] = [1.0]) -> List<u8> {
  samples = recorded.samples.flat_map(sample => gains.map(gain => gain * sample))
  width = 4 * gains.size
  var file = concat(["RIFF", u32(36 + 4 * samples.size).le_bytes(), "WAVEfmt "])
  for field in [
    16,
    (gains.size << 16) + 3,
    recorded.rate,
    width * recorded.rate,
    (32 << 16) + width,
  ] {
    file.put_le32(u32(field))
  }

  file.extend("data")
  file.put_le32(u32(4 * samples.size))
  for sample in samples { file.put_le32(sample.bits()) }
  file
}

// Runs a test's commands on a machine that has examples of two strokes in kit/.
fn with_examples(scene: fn()) {
  gin = wav_file(isolated(:bass, 3))
  tan = wav_file(isolated(:stick, 3))
  scenarios.run(
    main,
    autostart: false,
    files: [("kit/gin/a.wav", gin), ("kit/Tàn/a.WAV", tan)],
    scene,
  )
}

const examples_report = """
  Examples
    found  clean  stroke
        3      3  Tàn
        3      3  gin

  """

test "examples can be checked on their own" with scenarios {
  with_examples(() => {
    write_file("kit/gin/._a.wav", "left by a Mac")
    expect run_command("kit") == CommandResult { stdout: examples_report }
  })
}

test "a recorder's constant offset isn't taken for noise" with scenarios {
  with_examples(() => {
    write_file("kit/gin/a.wav", wav_file(isolated(:bass, 3), Studio { offset: 0.1 }))
    expect run_command("kit") == CommandResult { stdout: examples_report }
  })
}

test "a type with too few clean examples is refused before any labeling" with scenarios {
  with_examples(() => {
    write_file("kit/pax/a.wav", wav_file(isolated(:slap, 3) + [Hit { time: 1.5s, touch: :slap }]))
    write_file("kit/pax/b.m4a", "")
    write_file("phrase.wav", wav_file(isolated(:bass, 1)))
    expect run_command("kit phrase.wav") == CommandResult {
      exit_code: 1,
      stdout: examples_report + """
              4      2  pax
          Set aside pax/a.wav at 1.300 s: another stroke comes within a quarter of a second.
          Set aside pax/a.wav at 1.500 s: another stroke comes within a quarter of a second.
          Skipped pax/b.m4a: it isn't a .wav file in a stroke's folder.

        """,
      stderr: "sabar: too few clean examples of pax: each type needs 3\n",
    }
  })
}

test "examples in a hall are each found once, and are clean" with scenarios {
  with_examples(() => {
    for seed in 1..=3 {
      dry = Studio { seed: u64(seed), rate: 10_000 }.record([Hit { time: 20ms, touch: :slap }])
      write_file("kit/pax/{seed}.wav", encoded(drum.Hall { late: 40ms }.around(dry)))
    }

    expect run_command("kit") == CommandResult { stdout: examples_report + "      3      3  pax\n" }
  })
}

test "a second stroke that's as strong spoils an example, even after 50 ms" with scenarios {
  with_examples(() => {
    write_file("kit/pax/a.wav", wav_file(isolated(:slap, 3) + [Hit { time: 150ms, touch: :slap }]))
    expect run_command("kit") == CommandResult {
      exit_code: 1,
      stdout: examples_report + """
              4      2  pax
          Set aside pax/a.wav at 0.100 s: another stroke comes within a quarter of a second.
          Set aside pax/a.wav at 0.150 s: another stroke comes within a quarter of a second.

        """,
      stderr: "sabar: too few clean examples of pax: each type needs 3\n",
    }
  })
}

fn open_stick(number: Int) -> Sound {
  Studio { seed: u64(number), rate: 10_000 }.strike(drum.open_stick)
}

// Saves an example of the open stick stroke, rounded to 8 bits.
fn write_tan(number: Int, heard: Sound) {
  samples = heard.samples.map(sample => (128.0 * sample).round() / 128.0)
  write_file("kit/tan/{number}.wav", encoded(Sound { ..heard, samples }))
}

fn write_tans(room: fn(Sound) -> Sound) {
  for number in 1..=3 { write_tan(number, room(open_stick(number))) }
}

test "a ringing stroke with a faint echo is found once, and is clean" with scenarios {
  (delay, gain) = each((25ms, 0.3), (30ms, 0.2), (40ms, 0.35))
  with_examples(() => {
    write_tans(dry => drum.mixed(dry, dry, delay, gain))
    expect run_command("kit") == CommandResult { stdout: examples_report + "      3      3  tan\n" }
  })
}

test "a ringing stroke in a hall is found once, and is clean" with scenarios {
  with_examples(() => {
    write_tans(dry => drum.Hall { late: 25ms, decibels: -6.0 }.around(dry))
    expect run_command("kit") == CommandResult { stdout: examples_report + "      3      3  tan\n" }
  })
}

test "a strong second stroke spoils a ringing example, with an echo or without" with scenarios {
  (echo, delay, force, listed) = each((0.0, 30ms, 0.75, "0.050"), (0.3, 70ms, 1.0, "0.090"))
  with_examples(() => {
    write_tans(dry => drum.mixed(dry, dry, 25ms, echo))
    flam = drum.mixed(open_stick(3), open_stick(4), delay, force)
    write_tan(3, drum.mixed(flam, flam, 25ms, echo))
    expect run_command("kit") == CommandResult {
      exit_code: 1,
      stdout: examples_report + """
              4      2  tan
          Set aside tan/3.wav at 0.020 s: another stroke comes within a quarter of a second.
          Set aside tan/3.wav at {listed} s: another stroke comes within a quarter of a second.

        """,
      stderr: "sabar: too few clean examples of tan: each type needs 3\n",
    }
  })
}

test "one stroke that's copied into three files is refused" with scenarios {
  with_examples(() => {
    for file in ["a", "b", "c"] {
      write_file("kit/pax/{file}.wav", wav_file(isolated(:slap, 1)))
    }

    expect run_command("kit") == CommandResult {
      exit_code: 1,
      stdout: examples_report + """
              3      1  pax
          Set aside pax/b.wav at 0.100 s: it's a copy of another example.
          Set aside pax/c.wav at 0.100 s: it's a copy of another example.

        """,
      stderr: "sabar: too few clean examples of pax: each type needs 3\n",
    }
  })
}

test "a name that a terminal would act on, or SVG can't hold, is refused" with scenarios {
  name = each("a\u{1b}b", "a\nb", "a\u{202e}b", "a\u{ffff}")
  with_examples(() => {
    write_file("kit/{name}/a.wav", "")
    refused = run_command("kit")
    expect refused.exit_code == 2 and refused.stderr.contains("can't be shown as written")
  })
}

test "input that can't be read is named" with scenarios {
  with_examples(() => {
    expect run_command("x")
      == CommandResult { exit_code: 2, stderr: "sabar: x: no such file or folder\n" }
    expect run_command("kit/gin").stderr.contains("there are no stroke types")
    write_file("kit/gin/b.wav", "ID3")
    expect run_command("kit")
      == CommandResult { exit_code: 2, stderr: "sabar: kit/gin/b.wav: it isn't a WAV file\n" }
  })
}

test "a recording's strokes are listed with their times and strengths" with scenarios {
  with_examples(() => {
    write_file("phrase.wav", wav_file([
      Hit { time: 203ms, touch: :bass },
      Hit { time: 337ms, touch: :stick, force: 0.5 },
      Hit { time: 911ms, touch: :bass },
      Hit { time: 911ms, touch: :stick },
    ]))

    expect run_command("kit phrase.wav") == CommandResult {
      stdout: examples_report + """

        Strokes: 3, with 1 uncertain
          time (s)  strength  stroke
             0.203       100  gin
             0.337        34  Tàn
             0.911        77  Tàn / gin (uncertain)

        """,
    }
  })
}

test "a clipped recording lists just what was played" with scenarios {
  hits = drum.loud_hands(0)
  with_examples(() => {
    write_file("phrase.wav", encoded(drum.overloaded(Studio { seed: 0 }.record(hits), 3.0)))
    expect run_command("kit phrase.wav").stdout.contains("Strokes: 12,")
  })
}

test "clipped examples are refused, even if they were turned down afterward" with scenarios {
  clipped = drum.overloaded(Studio {}.record(isolated(:tone, 3)), 4.0)
  with_examples(() => {
    samples = clipped.samples.map(sample => 0.7 * sample)
    write_file("kit/pin/a.wav", encoded(Sound { rate: clipped.rate, samples }))
    refused = run_command("kit")
    expect refused.exit_code == 1 and refused.stdout.count("it's clipped") == 3
  })
}

// Plays slaps at these times and then a tap that's about 30 dB fainter, three times over.
fn with_taps(strokes: [Duration]) -> Sound {
  Studio { hiss: 0.000_01 }.record([0ms, 900ms, 1800ms].flat_map(start => {
    tap = Hit { time: start + 700ms, touch: :stick, force: 0.03 }
    strokes.map(time => Hit { time: start + time, touch: :slap }) + [tap]
  }))
}

test "the taps between clipped strokes aren't learned in their place" with scenarios {
  with_examples(() => {
    write_file("kit/pax/a.wav", encoded(drum.overloaded(with_taps([100ms]), 2.0)))
    expect run_command("kit") == CommandResult {
      exit_code: 1,
      stdout: examples_report + """
              6      0  pax
          Set aside pax/a.wav at 0.100 s: it's clipped.
          Set aside pax/a.wav at 0.700 s: it's far fainter than another example in its file.
          Set aside pax/a.wav at 1.000 s: it's clipped.
          Set aside pax/a.wav at 1.600 s: it's far fainter than another example in its file.
          Set aside pax/a.wav at 1.900 s: it's clipped.
          Set aside pax/a.wav at 2.500 s: it's far fainter than another example in its file.

        """,
      stderr: "sabar: too few clean examples of pax: each type needs 3\n",
    }
  })
}

test "the taps between crowded strokes aren't learned in their place" with scenarios {
  with_examples(() => {
    write_file("kit/pax/a.wav", encoded(with_taps([100ms, 250ms])))
    refused = run_command("kit")
    expect refused.exit_code == 1 and refused.stdout.contains("9      0  pax")
    expect refused.stdout.count("another stroke comes") == 6
    expect refused.stdout.count("far fainter") == 3
  })
}

test "one clipped stroke doesn't spoil three that are only somewhat softer" with scenarios {
  softer = [700ms, 1300ms, 1900ms].map(time => Hit { time, touch: :slap, force: 0.2 })
  recorded = Studio {}.record([Hit { time: 100ms, touch: :slap }] + softer)
  with_examples(() => {
    write_file("kit/pax/a.wav", encoded(drum.overloaded(recorded, 2.0)))
    expect run_command("kit") == CommandResult {
      stdout: examples_report + """
              4      3  pax
          Set aside pax/a.wav at 0.100 s: it's clipped.

        """,
    }
  })
}

test "a clipped 16-bit recording has no more strokes once it's saved as floats" with scenarios {
  clipped = drum.overloaded(Studio { seed: 0 }.record(drum.loud_hands(0)), 4.0)
  with_examples(() => {
    samples = clipped.samples.map(sample => min(sample, 32_767.0 / 32_768.0))
    write_file("phrase.wav", encoded(Sound { rate: clipped.rate, samples }))
    expect run_command("kit phrase.wav").stdout.contains("Strokes: 12,")
  })
}

test "a clock's ticks after the playing aren't listed, however many there are" with scenarios {
  (played, count) = each((8, 30), (24, 80))
  gins = List.filled_by(played, i => Hit { time: 100ms + 300ms * i, touch: :bass })
  ticks = List.filled_by(count, i => Hit { time: 8s + 150ms * i, touch: :stick, force: 0.008 })
  with_examples(() => {
    write_file("phrase.wav", wav_file(gins + ticks, Studio { hiss: 0.000_01 }))
    printed = run_command("kit phrase.wav").stdout
    expect printed.contains("Strokes: {played}, with 0 uncertain\n")
    expect printed.count("  gin\n") == played + 1 and printed.count("Tàn") == 1
  })
}

test "a silent recording has no strokes" with scenarios {
  with_examples(() => {
    write_file("phrase.wav", wav_file([]))
    expect run_command("kit phrase.wav")
      == CommandResult { stdout: examples_report + "\nNo strokes were heard.\n" }
  })
}

// Each odd name comes with how it's written in XML.
const odd_names: List<(Text, Text)> = [
  ("GIN", "GIN"),
  (" Pax  ŋ ", " Pax  ŋ "),
  ("Ta\u{300}n", "Ta\u{300}n"),
  ("\u{200f}پَخ", "\u{200f}پَخ"),
  ("<a> & \"b\"", "&lt;a&gt; &amp; &quot;b&quot;"),
  (`{"x\n &amp;`, `{&quot;x\n &amp;amp;`),
  ("gin ×2, 🥁\u{a0}", "gin ×2, 🥁\u{a0}"),
]

test "her names come back exactly as written" with scenarios {
  (name, in_xml) = each(odd_names)
  with_examples(() => {
    write_file("kit/{name}/a.wav", wav_file(isolated(:slap, 3)))
    write_file("phrase.wav", wav_file(isolated(:slap, 1)))
    expect run_command("kit phrase.wav").stdout.ends_with("0.100       100  {name}\n")

    write_file("marks.txt", "0\n1\n")
    printed = run_command("kit phrase.wav --marks marks.txt --chart c.svg").stdout
    expect printed.contains("3      3  {name}\n") and printed.ends_with("1/1  {name} ×1\n")
    expect read_file("c.svg") is some(svg)
      and svg.count(">{in_xml}</text>") == 2
      and svg.contains("<title>{in_xml} at 0.100 s</title>")
  })
}

test "a refusal gives her name exactly as written" with scenarios {
  (name, _) = each(odd_names)
  with_examples(() => {
    write_file("kit/{name}/a.wav", wav_file([100ms, 300ms].map(time => Hit { time, touch: :slap })))
    refused = run_command("kit")
    expect refused.stdout.contains("Set aside {name}/a.wav at 0.100 s")
    expect refused.stderr == "sabar: too few clean examples of {name}: each type needs 3\n"
  })
}

// A count-in, and then three repetitions. The last one ends with both strokes at once.
fn write_practice() {
  gins = [600, 1590, 2610, 2970].map(ms => Hit { time: 1ms * ms, touch: :bass })
  tans = [100, 950, 1960, 2970].map(ms => Hit { time: 1ms * ms, touch: :stick })
  write_file("phrase.wav", wav_file(gins + tans))
  write_file("marks.txt", "0.6\n1.6\n2.6\n3.6\n")
}

test "placement is summarized, and marks leave the strokes as they were" with scenarios {
  with_examples(() => {
    write_practice()
    expect run_command("kit phrase.wav --marks marks.txt") == CommandResult {
      stdout: run_command("kit phrase.wav").stdout + """

        Repetitions: 3, with 1 stroke outside them
          number  start (s)  length (s)  strokes
               1      0.600       1.000  2
               2      1.600       1.000  2
               3      2.600       1.000  2

        Placement
          place (%)  after mark (ms)  spread (ms)  strength  played  stroke
                0.0                0           10        93     3/3  gin ×3
               36.0              360           10        70     3/3  Tàn ×2, (uncertain) ×1

        """,
    }
  })
}

test "a sound of no type is the room just after a stroke, and uncertain later" with scenarios {
  with_examples(() => {
    var recorded = Studio {}.record([100ms, 600ms].map(time => Hit { time, touch: :bass }))
    for time in [170ms, 900ms] { drum.add_beep(edit recorded, time) }
    write_file("phrase.wav", encoded(recorded))
    write_file("marks.txt", "0.1\n0.6\n1.1\n")
    expect run_command("kit phrase.wav --marks marks.txt") == CommandResult {
      stdout: examples_report + """

        Strokes: 3, with 1 uncertain, and 1 sound taken for the room
          time (s)  strength  stroke
             0.100        96  gin
             0.170         -  (taken for the room)
             0.600       100  gin
             0.900        15  (uncertain: matches no type)

        Repetitions: 2, with 0 strokes outside them
          number  start (s)  length (s)  strokes
               1      0.100       0.500  1
               2      0.600       0.500  2

        Placement
          place (%)  after mark (ms)  spread (ms)  strength  played  stroke
                0.0                0            0        98     2/2  gin ×2
               60.0              300            -        15     1/2  (uncertain) ×1

        """,
    }

    for options in ["--chart c.svg", "--chart c.svg --marks marks.txt"] {
      expect run_command("kit phrase.wav {options}").exit_code == 0
      expect read_file("c.svg") is some(svg)
        and svg.contains("at 0.900 s")
        and not svg.contains("at 0.170 s")
    }
  })
}

fn two_gins(first: Duration) -> Sound {
  Studio {}.record([first, 400ms].map(time => Hit { time, touch: :bass }))
}

test "a stroke on the first sample is uncertain, in the list and at its place" with scenarios {
  with_examples(() => {
    write_file("phrase.wav", encoded(two_gins(0s)))
    write_file("marks.txt", "0\n0.4\n0.8\n")
    expect run_command("kit phrase.wav --marks marks.txt") == CommandResult {
      stdout: examples_report + """

        Strokes: 2, with 1 uncertain
          time (s)  strength  stroke
             0.000        90  gin (uncertain: at the very start)
             0.400       100  gin

        Repetitions: 2, with 0 strokes outside them
          number  start (s)  length (s)  strokes
               1      0.000       0.400  1
               2      0.400       0.400  1

        Placement
          place (%)  after mark (ms)  spread (ms)  strength  played  stroke
                0.0                0            0        95     2/2  gin ×1, (uncertain) ×1

        """,
    }

    expect run_command("kit phrase.wav --chart c.svg").exit_code == 0
    expect read_file("c.svg") is some(svg)
      and svg.count("fill='white' stroke") == 1
      and svg.count(">?<") == 1
  })
}

const two_gins_report = examples_report + """

  Strokes: 2, with 0 uncertain
    time (s)  strength  stroke
       0.010        90  gin
       0.400       100  gin

  """

test "a stroke 10 ms into the recording is named" with scenarios {
  with_examples(() => {
    write_file("phrase.wav", encoded(two_gins(10ms)))
    expect run_command("kit phrase.wav") == CommandResult { stdout: two_gins_report }
  })
}

test "opposed microphones give the same report as one" with scenarios {
  with_examples(() => {
    write_file("phrase.wav", encoded(two_gins(10ms), [1.0, -1.0]))
    expect run_command("kit phrase.wav") == CommandResult { stdout: two_gins_report }
    write_file("kit/gin/a.wav", encoded(Studio {}.record(isolated(:bass, 3)), [1.0, -1.0]))
    expect run_command("kit phrase.wav") == CommandResult { stdout: two_gins_report }
  })
}

test "a mistake in the marks stops the run before labeling" with scenarios {
  with_examples(() => {
    write_practice()
    write_file("marks.txt", "0.6\nsoon\n")
    expect run_command("kit phrase.wav --marks marks.txt") == CommandResult {
      exit_code: 2,
      stdout: examples_report,
      stderr: "sabar: marks.txt: line 2: expected a time, such as 4.25 or 1:04.25\n",
    }

    expect run_command("kit --marks marks.txt").exit_code == 2
  })
}

test "a time in a mark's label stops the run, and she's told how to write an end" with scenarios {
  (written, line) = each(
    ("0.1 to 0.5\n0.6 to 1.0\n", 1),
    ("# my starts\n0.1 0.6 1.1\n", 2),
    ("0,1\n0,6 à 1,0s\n", 2),
  )

  with_examples(() => {
    write_practice()
    write_file("marks.txt", written)
    expect run_command("kit phrase.wav --marks marks.txt") == CommandResult {
      exit_code: 2,
      stdout: examples_report,
      stderr: "sabar: marks.txt: line {line}: its label seems to have a time in it. Write one mark "
        + "on each line, or a start and an end with only space between them, as in 4.25 6.5\n",
    }
  })
}

test "a chart is saved, and can be drawn again" with scenarios {
  with_examples(() => {
    write_practice()
    expect run_command("kit phrase.wav --chart c.svg").exit_code == 0
    expect read_file("c.svg") is some(unmarked) and unmarked.contains("gin at 1.590 s")
    expect run_command("kit phrase.wav --marks marks.txt --chart c.svg").exit_code == 0
    expect read_file("c.svg") is some(marked) and marked.contains("Repetition 3")
  })
}

test "a chart never replaces one of her own files" with scenarios {
  path = each("phrase.wav", "marks.txt", "kit/gin/a.wav")
  with_examples(() => {
    write_practice()
    before = read_file_bytes(path)
    refused = run_command("kit phrase.wav --chart {path}")
    expect refused.exit_code == 2 and refused.stderr.contains("it isn't an earlier chart")
    expect read_file_bytes(path) == before
  })
}

test "a recording's name can't break the chart" with scenarios {
  odd = each("\u{fffe}", "\u{ffff}", "\u{1}")
  with_examples(() => {
    write_file("a{odd}.wav", wav_file([]))
    expect run_command("kit a{odd}.wav --chart c.svg").exit_code == 0
    expect read_file("c.svg") is some(svg) and svg.contains(">a\u{fffd}.wav</text>")
  })
}

// Runs the command on two repetitions of half a second, and saves any chart as c.svg.
fn correct(recorded: Sound, fixes: Str, marked: Str? = "0.1\n0.6\n1.1\n") -> CommandResult {
  write_file("phrase.wav", encoded(recorded))
  write_file("fix.txt", fixes)
  command = "kit phrase.wav --chart c.svg --corrections fix.txt"
  times = marked else return run_command(command)
  write_file("marks.txt", times)
  run_command("{command} --marks marks.txt")
}

fn playing(gins: [Duration], tans: [Duration] = []) -> Sound {
  hands = gins.map(time => Hit { time, touch: :bass })
  Studio {}.record(hands + tans.map(time => Hit { time, touch: :stick }))
}

test "a stroke at the very start and an uncertain one can be named" with scenarios {
  with_examples(() => {
    recorded = playing([0s, 500ms, 700ms], [200ms, 700ms])
    expect correct(recorded, "0.712 name Tàn\n0 name gin\n", "0\n0.5\n1\n") == CommandResult {
      stdout: examples_report + """

        Corrections: 2 named, 0 added, 0 dropped

        Strokes: 4, with 0 uncertain
          time (s)  strength  stroke
             0.000        96  gin (named by hand)
             0.200        65  Tàn
             0.500       100  gin
             0.700        72  Tàn (named by hand)

        Repetitions: 2, with 0 strokes outside them
          number  start (s)  length (s)  strokes
               1      0.000       0.500  2
               2      0.500       0.500  2

        Placement
          place (%)  after mark (ms)  spread (ms)  strength  played  stroke
                0.0                0            0        98     2/2  gin ×2
               40.0              200            0        69     2/2  Tàn ×2

        """,
    }

    expect run_command("kit phrase.wav").stdout.contains("Strokes: 4, with 2 uncertain\n")
  })
}

test "a loud beep that's dropped sets no strength, and has no place or dot" with scenarios {
  with_examples(() => {
    var recorded = playing([100ms, 600ms])
    drum.add_beep(edit recorded, 350ms, 0.8)
    expect correct(recorded, "0.350 drop\n") == CommandResult {
      stdout: examples_report + """

        Corrections: 0 named, 0 added, 1 dropped

        Strokes: 2, with 0 uncertain
          time (s)  strength  stroke
             0.100        96  gin
             0.350         -  (dropped by hand)
             0.600       100  gin

        Repetitions: 2, with 0 strokes outside them
          number  start (s)  length (s)  strokes
               1      0.100       0.500  1
               2      0.600       0.500  1

        Placement
          place (%)  after mark (ms)  spread (ms)  strength  played  stroke
                0.0                0            0        98     2/2  gin ×2

        """,
    }

    expect read_file("c.svg") is some(svg)
      and not svg.contains(">?<")
      and not svg.contains("square")
    expect run_command("kit phrase.wav").stdout.contains("0.350       100  (uncertain")
  })
}

test "the room stays the room after a dropped stroke, unless it's named" with scenarios {
  with_examples(() => {
    var recorded = playing([100ms, 600ms])
    for time in [170ms, 670ms] { drum.add_beep(edit recorded, time) }
    expect correct(recorded, "0.1 drop\n0.67 name Tàn\n", marked: none) == CommandResult {
      stdout: examples_report + """

        Corrections: 1 named, 0 added, 1 dropped

        Strokes: 2, with 0 uncertain, and 1 sound taken for the room
          time (s)  strength  stroke
             0.100         -  (dropped by hand)
             0.170         -  (taken for the room)
             0.600       100  gin
             0.670        46  Tàn (named by hand)

        """,
    }
  })
}

test "added strokes are listed in order, and summarized and drawn if they're marked"
    with scenarios {
  with_examples(() => {
    fixes = "# too soft to be heard\r\n0,81 add 31 Tàn\r\n\r\n0:00.02\tadd\t10\tgin\r\n"
    expect correct(playing([100ms, 600ms], [300ms]), fixes) == CommandResult {
      stdout: examples_report + """

        Corrections: 0 named, 2 added, 0 dropped

        Strokes: 5, with 0 uncertain
          time (s)  strength  stroke
             0.020        10  gin (added by hand)
             0.100        96  gin
             0.300        62  Tàn
             0.600       100  gin
             0.810        31  Tàn (added by hand)

        Repetitions: 2, with 1 stroke outside them
          number  start (s)  length (s)  strokes
               1      0.100       0.500  2
               2      0.600       0.500  2

        Placement
          place (%)  after mark (ms)  spread (ms)  strength  played  stroke
                0.0                0            0        98     2/2  gin ×2
               41.0              205            7        47     2/2  Tàn ×2

        """,
    }

    expect read_file("c.svg") is some(svg)
      and svg.split_text("Repetition 2").map(part => part.count("<rect x=")) == [0, 1]
  })
}

test "a named stroke can be given another name, which is shown as its folder's" with scenarios {
  (folder, typed) = each(("pàx sec", "pa\u{300}x sec"), ("pa\u{300}x sec", "pàx sec"))
  with_examples(() => {
    write_file("kit/{folder}/a.wav", wav_file(isolated(:slap, 3)))
    expect correct(playing([600ms]), "0.6 name  {typed} \n", marked: none).stdout
      .ends_with("0.600       100  {folder} (named by hand)\n")
  })
}

test "a bad correction stops the run after the examples, and no chart is saved" with scenarios {
  (fixes, reason) = each(
    ("0.1 drop\n0.325 drop\n", "2: no line of the uncorrected list is within 20 ms of this time"),
    ("# the stick\n\n0.3 name tàn\n", "3: expected the name of one of the stroke types"),
    (
      "0.305 name gin\n0.6 drop\n0.295 drop\n",
      "3: an earlier correction applies to the same line of the list",
    ),
  )

  with_examples(() => {
    expect correct(playing([100ms, 600ms], [300ms]), fixes) == CommandResult {
      exit_code: 2,
      stdout: examples_report,
      stderr: "sabar: fix.txt: line {reason}\n",
    }

    expect read_file("c.svg") is none
  })
}

test "a silent recording has its corrections counted, and can be given a stroke" with scenarios {
  with_examples(() => {
    expect correct(playing([]), "", marked: none).stdout
      == examples_report + "\nCorrections: 0 named, 0 added, 0 dropped\n\nNo strokes were heard.\n"
    expect correct(playing([]), "0 add 5 gin", marked: none).stdout
      .ends_with("0.000         5  gin (added by hand)\n")
  })
}

test "corrections need a recording, and a file that can be read" with scenarios {
  with_examples(() => {
    refused = run_command("kit --corrections fix.txt")
    expect refused.exit_code == 2 and refused.stderr.contains("--corrections needs a RECORDING")

    write_file("phrase.wav", wav_file([]))
    expect run_command("kit phrase.wav --corrections fix.txt") == CommandResult {
      exit_code: 2,
      stdout: examples_report,
      stderr: "sabar: fix.txt: no such file or folder\n",
    }
  })
}

// Runs the command with these marks, and saves any chart as c.svg.
fn run_marked(recorded: Sound, marked: Str, options: Str) -> CommandResult {
  write_file("phrase.wav", encoded(recorded))
  write_file("marks.txt", marked)
  run_command("kit phrase.wav --marks marks.txt --chart c.svg {options}")
}

// Expects the report to be the same as without --opens-with up to the list's end, and then `rest`.
fn expect_opened_with_gin(recorded: Sound, marked: Str, rest: Str, options: Str = "") {
  (listed, _) = run_marked(recorded, marked, options).stdout.cut_text("Repetitions:")
  expect run_marked(recorded, marked, "--opens-with gin {options}")
    == CommandResult { stdout: listed + rest }
}

fn three_downbeats() -> Sound { playing([100ms, 620ms, 1120ms], [310ms, 830ms]) }

test "marks move onto the opening stroke, the last onto a final downbeat" with scenarios {
  with_examples(() => {
    expect_opened_with_gin(
      three_downbeats(),
      "0.130\n0.580\n1.150\n",
      """
        Marks: 3 of 3 on gin

        Repetitions: 2, with 1 stroke outside them
          number  start (s)  length (s)  strokes
               1      0.100       0.520  2
               2      0.620       0.500  2

        Placement
          place (%)  after mark (ms)  spread (ms)  strength  played  stroke
                0.0                0            0        95     2/2  gin ×2
               41.2              210            6        59     2/2  Tàn ×2

        """,
    )

    drawn = read_file("c.svg")
    expect run_marked(three_downbeats(), "0.1\n0.62\n1.12\n", "").exit_code == 0
    expect read_file("c.svg") == drawn
  })
}

fn two_pickups() -> Sound { playing([100ms, 600ms], [500ms, 1s]) }

test "a mark that's right is counted, one passes a nearer stroke, and one is left" with scenarios {
  with_examples(() => {
    expect_opened_with_gin(
      two_pickups(),
      "0.100\n0.530\n1.100\n",
      """
        Marks: 2 of 3 on gin
          Left at 1.100 s.

        Repetitions: 2, with 0 strokes outside them
          number  start (s)  length (s)  strokes
               1      0.100       0.500  2
               2      0.600       0.500  2

        Placement
          place (%)  after mark (ms)  spread (ms)  strength  played  stroke
                0.0                0            0       100     2/2  gin ×2
               80.0              400            0        65     2/2  Tàn ×2

        """,
    )
  })
}

test "a start moves by exactly 100 ms but not 101, and its end stays" with scenarios {
  with_examples(() => {
    expect_opened_with_gin(
      playing([100ms, 800ms]),
      "0.200 0.500\n0.699 1.099\n",
      """
        Marks: 1 of 2 on gin
          Left at 0.699 s.

        Repetitions: 2, with 0 strokes outside them
          number  start (s)  length (s)  strokes
               1      0.100       0.400  1
               2      0.699       0.400  1

        Placement
          place (%)  after mark (ms)  spread (ms)  strength  played  stroke
                0.0                0            -        83     1/2  gin ×1
               25.3              101            -       100     1/2  gin ×1

        """,
    )
  })
}

test "marks pass over a dropped stroke, and move onto named and added ones" with scenarios {
  with_examples(() => {
    write_file("fix.txt", "0.6 drop\n0.5 name gin\n1.08 add 50 gin\n")
    expect_opened_with_gin(
      two_pickups(),
      "0.100\n0.580\n1.100\n",
      """
        Marks: 3 of 3 on gin

        Repetitions: 2, with 1 stroke outside them
          number  start (s)  length (s)  strokes
               1      0.100       0.400  1
               2      0.500       0.580  2

        Placement
          place (%)  after mark (ms)  spread (ms)  strength  played  stroke
                0.0                0            0        83     2/2  gin ×2
               86.2              500            -        64     1/2  Tàn ×1

        """,
      "--corrections fix.txt",
    )
  })
}

test "a stroke at the very start draws no mark, and a tie goes to the earlier" with scenarios {
  with_examples(() => {
    expect_opened_with_gin(
      playing([0s, 500ms, 660ms], [200ms]),
      "0.030\n0.580\n0.970\n",
      """
        Marks: 1 of 3 on gin
          Left at 0.030 s.
          Left at 0.970 s.

        Repetitions: 2, with 0 strokes outside them
          number  start (s)  length (s)  strokes
               1      0.030       0.470  2
               2      0.500       0.470  2

        Placement
          place (%)  after mark (ms)  spread (ms)  strength  played  stroke
               -3.2              -15           21        78     2/2  gin ×1, (uncertain) ×1
               35.1              165            7        81     2/2  Tàn ×1, gin ×1

        """,
    )
  })
}

test "two marks that would move onto one stroke stop the run, with no chart" with scenarios {
  options = each("", "--corrections fix.txt")
  reason = "once the marks are moved, this repetition's start is no longer before its end"
  with_examples(() => {
    write_file("fix.txt", "0.31 drop\n")
    expect run_marked(three_downbeats(), "0.1\n0.57\n0.66\n1.12\n", "--opens-with gin {options}")
      == CommandResult {
        exit_code: 2,
        stdout: examples_report,
        stderr: "sabar: marks.txt: line 2: {reason}\n",
      }

    expect read_file("c.svg") is none
  })
}

test "the opening stroke's name has to fit exactly one type" with scenarios {
  with_examples(() => {
    expect run_marked(three_downbeats(), "0.13\n0.58\n1.15\n", "--opens-with Gin")
      == CommandResult {
        exit_code: 2,
        stdout: examples_report,
        stderr: "sabar: --opens-with: expected the name of one of the stroke types\n",
      }

    write_file("kit/gin /a.wav", wav_file(isolated(:slap, 3)))
    expect run_marked(three_downbeats(), "0.13\n0.58\n1.15\n", "--opens-with gin")
      == CommandResult {
        exit_code: 2,
        stdout: examples_report + "      3      3  gin \n",
        stderr: "sabar: --opens-with: this name fits more than one stroke type\n",
      }

    expect read_file("c.svg") is none
  })
}

test "the opening stroke's name is shown as its folder spells it" with scenarios {
  (folder, typed) = each(("pàx", "pa\u{300}x"), (" pa\u{300}x ", "pàx"), ("-pax", "-pax"))
  with_examples(() => {
    write_file("kit/{folder}/a.wav", wav_file(isolated(:slap, 3)))
    printed = run_marked(Studio {}.record(isolated(:slap, 1)), "0.13 0.5", "--opens-with {typed}")
    expect printed.stdout.contains("\n\nMarks: 1 of 1 on {folder}\n\n")
  })
}

test "marks are checked as she wrote them, even if moving would mend them" with scenarios {
  with_examples(() => {
    expect run_marked(three_downbeats(), "0.1 0.6\n0.58 1\n", "--opens-with gin").stderr
      == "sabar: marks.txt: line 2: marks have to be in order, and repetitions can't overlap\n"
  })
}

test "--opens-with needs marks" with scenarios {
  with_examples(() => {
    refused = run_command("kit phrase.wav --opens-with gin")
    expect refused.exit_code == 2 and refused.stdout == ""
    expect refused.stderr.contains("--opens-with needs --marks")
  })
}
