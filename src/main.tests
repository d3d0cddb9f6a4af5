// Runs the real main on a simulated machine. The tests are in scenes/, with a file for each topic,
// and these are the helpers that several of them use.
import server/scenarios { write_file }
import ./drum { Hit, isolated }
import ./sound { Sound }
import ./studio { Studio }

// The file has a channel for each gain.
pub fn encoded(recorded: Sound, gains: [F32] = [1.0]) -> List<u8> {
  samples = recorded.samples.flat_map(sample => gains.map(gain => gain * sample))
  width = 4 * gains.size
  var file = concat(["RIFF", u32(36 + 4 * samples.size).le_bytes(), "WAVEfmt "])
  for field in [
    16,
    (gains.size << 16) + 3,
    recorded.rate,
    width * recorded.rate,
    (32 << 16) + width,
  ] {
    file.put_le32(u32(field))
  }

  file.extend("data")
  file.put_le32(u32(4 * samples.size))
  for sample in samples { file.put_le32(sample.bits()) }
  file
}

pub fn wav_file(hits: [Hit], studio: Studio = Studio {}) -> List<u8> {
  encoded(studio.record(hits))
}

pub fn playing(gins: [Duration], tans: [Duration] = []) -> Sound {
  hands = gins.map(time => Hit { time, touch: :bass })
  Studio {}.record(hands + tans.map(time => Hit { time, touch: :stick }))
}

// Runs a test's commands on a machine that has examples of two strokes in kit/.
pub fn with_examples(scene: fn()) {
  gin = wav_file(isolated(:bass, 3))
  tan = wav_file(isolated(:stick, 3))
  scenarios.run(
    main,
    autostart: false,
    files: [("kit/gin/a.wav", gin), ("kit/Tàn/a.WAV", tan)],
    scene,
  )
}

pub const examples_report = """
  Examples
    found  clean  stroke
        3      3  Tàn
        3      3  gin

  """

// A count-in, and then three repetitions. The last one ends with both strokes at once.
pub fn write_practice() {
  gins = [600, 1590, 2610, 2970].map(ms => Hit { time: 1ms * ms, touch: :bass })
  tans = [100, 950, 1960, 2970].map(ms => Hit { time: 1ms * ms, touch: :stick })
  write_file("phrase.wav", wav_file(gins + tans))
  write_file("marks.txt", "0.6\n1.6\n2.6\n3.6\n")
}
