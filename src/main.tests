// These tests run the real main on a simulated machine.
import server/scenarios { CommandResult, run_command, write_file }
import ./drum { Hit, Studio, isolated }

fn wav_file(hits: [Hit], studio: Studio = Studio {}) -> List<u8> {
  samples = studio.record(hits).samples
  var file = concat(["RIFF", u32(36 + 4 * samples.size).le_bytes(), "WAVEfmt "])
  for field in [16, 0x0001_0003, studio.rate, 4 * studio.rate, 0x0020_0004] {
    file.put_le32(u32(field))
  }

  file.extend("data")
  file.put_le32(u32(4 * samples.size))
  for sample in samples { file.put_le32(sample.bits()) }
  file
}

// Runs a test's commands on a machine that has examples of two strokes in kit/.
fn with_examples(scene: fn()) {
  gin = wav_file(isolated(:bass, 3))
  tan = wav_file(isolated(:stick, 3))
  scenarios.run(
    main,
    autostart: false,
    files: [("kit/gin/a.wav", gin), ("kit/Tàn/a.WAV", tan)],
    scene,
  )
}

const examples_report = """
  Examples
    found  clean  stroke
        3      3  Tàn
        3      3  gin

  """

test "examples can be checked on their own" with scenarios {
  with_examples(() => {
    write_file("kit/gin/._a.wav", "left by a Mac")
    expect run_command("kit") == CommandResult { stdout: examples_report }
  })
}

test "a type with too few clean examples is refused, with the reasons" with scenarios {
  with_examples(() => {
    write_file("kit/pax/a.wav", wav_file(isolated(:slap, 3) + [Hit { time: 1.5s, touch: :slap }]))
    write_file("kit/pax/b.m4a", "")
    expect run_command("kit") == CommandResult {
      exit_code: 1,
      stdout: examples_report + """
              4      2  pax
          Set aside pax/a.wav at 1.300 s: another stroke comes within a quarter of a second.
          Set aside pax/a.wav at 1.500 s: another stroke comes within a quarter of a second.
          Skipped pax/b.m4a: it isn't a .wav file in a stroke's folder.

        """,
      stderr: "sabar: too few clean examples of pax: each type needs 3\n",
    }
  })
}

test "a name that a terminal would act on is refused, not altered" with scenarios {
  with_examples(() => {
    write_file("kit/a\u{1b}b/a.wav", "")
    refused = run_command("kit")
    expect refused.exit_code == 2 and refused.stderr.contains("can't be shown as written")
  })
}

test "input that can't be read is named" with scenarios {
  with_examples(() => {
    expect run_command("x")
      == CommandResult { exit_code: 2, stderr: "sabar: x: no such file or folder\n" }
    expect run_command("kit/gin").stderr.contains("there are no stroke types")
    write_file("kit/gin/b.wav", "ID3")
    expect run_command("kit")
      == CommandResult { exit_code: 2, stderr: "sabar: kit/gin/b.wav: it isn't a WAV file\n" }
  })
}
