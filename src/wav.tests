import random
import ./drum { Hit, Touch }
import ./studio { Studio }

fn chunk(name: Str, body: [u8]) -> List<u8> {
  concat([name, u32(body.size).le_bytes(), body, List.filled(body.size % 2, u8(0))])
}

fn format_fields(tag: u16, bits: u16, channels: u16 = 1, rate: u32 = 8000) -> List<u8> {
  var fields = List<u8>()
  fields.put_le16(tag)
  fields.put_le16(channels)
  fields.put_le32(rate)
  fields.put_le32(rate * channels * bits / 8)
  fields.put_le16(channels * bits / 8)
  fields.put_le16(bits)
  fields
}

// The file also has a chunk of an odd size, which a reader has to skip.
fn file_of(fields: [u8], samples: [u8]) -> List<u8> {
  chunk("RIFF", concat([
    "WAVE",
    chunk("fmt ", fields),
    chunk("LIST", "odd"),
    chunk("data", samples),
  ]))
}

test "every encoding gives the same level" {
  expect decode(file_of(format_fields(1, 8), [64, 160])).samples == [-0.5, 0.25]
  expect decode(file_of(format_fields(1, 16), [0, 0xc0, 0, 0x20])).samples == [-0.5, 0.25]
  expect decode(file_of(format_fields(1, 24), [0, 0, 0xc0])).samples == [-0.5]
  expect decode(file_of(format_fields(1, 32), [0, 0, 0, 0xc0])).samples == [-0.5]
  expect decode(file_of(format_fields(3, 32), F32(-0.5).bits().le_bytes())).samples == [-0.5]
  expect decode(file_of(format_fields(3, 64), F64(-0.5).bits().le_bytes())).samples == [-0.5]
}

test "a 16-bit sample is read exactly" (level: i16) {
  file = file_of(format_fields(1, 16), u16.wrap(level).le_bytes())
  expect decode(file).samples == [F32(level) / 32_768.0]
}

test "a 24-bit or 32-bit sample is read as exactly as it can be held" (level: i32) {
  bytes = u32.wrap(level).le_bytes()
  expect decode(file_of(format_fields(1, 24), bytes[1..])).samples
    == [F32(level >> 8) / 8_388_608.0]
  expect decode(file_of(format_fields(1, 32), bytes)).samples == [F32(level) / 2_147_483_648.0]
}

test "an extensible header names the real encoding" {
  fields = concat([format_fields(0xfffe, 16), [22, 0, 16, 0, 4, 0, 0, 0, 1, 0], [0; 14]])
  expect decode(file_of(fields, [0, 0x40])).samples == [0.5]
}

test "channels are averaged, and one at full scale is noticed" {
  stereo = decode(file_of(format_fields(1, 16, 2, 44_100), [0, 0x40, 0, 0, 0, 0x80, 0, 0]))
  expect stereo == Sound { rate: 44_100, samples: [0.25, -0.5], clipped: [1] }
}

fn decode_channels(channels: [List<Int>]) -> Sound {
  var samples = List<u8>()
  for at in 0..channels[0].size {
    for channel in channels { samples.put_le16(u16.wrap(channel[at])) }
  }

  decode(file_of(format_fields(1, 16, u16(channels.size)), samples))
}

// Returns the variance times the square of the size, which is a whole number.
fn exact_power(levels: [Int]) -> Int {
  levels.size * levels.sum(level => level * level) - levels.sum().pow(2)
}

type Gain = Int where -4 <= it <= 4
type Microphone { gain: Gain, is_late: Bool, offset: i8 }

test "channels are averaged unless that loses nine tenths of the loudest one's power" (
  played: [i8; 7],
  pair: [Microphone; 2],
  others: List<Microphone>,
) {
  channels = (pair[..] + others.first_items(3)).map(one => List.filled_by(7, at => {
    100 * Int(one.offset) + one.gain * played[if one.is_late { (at + 6) % 7 } else { at }]
  }))

  totals = List.filled_by(7, at => channels.sum(channel => channel[at]))
  loudest = channels.sorted_by(channel => -exact_power(channel))[0]
  is_lost = 10 * exact_power(totals) < channels.size.pow(2) * exact_power(loudest)
  (levels, count) = if is_lost { (loudest, 1) } else { (totals, channels.size) }
  expect decode_channels(channels).samples
    == levels.map(level => F32(F64(level) / 32_768.0 / F64(count)))
}

test "channels whose average has just a tenth of the power are still averaged" {
  loud: List<Int> = [300, -300, 100, -100]
  expect decode_channels([loud, [-100, 100, -100, 100]]) == decode_channels([[100, -100, 0, 0]])
  expect decode_channels([loud, [-102, 102, -100, 100]]) == decode_channels([loud])
}

test "a channel that's used alone has only its own clipping" {
  loud: List<Int> = [-30_000, 32_767, -30_000, 30_000]
  expect decode_channels([[32_767, -20_000, 20_000, -20_000], loud]) == decode_channels([loud])
}

test "a channel that's too loud to be sound is refused, even if another cancels it" {
  level = each(1e39, 1e300)
  samples = [0.0, 0.0, level, -level].flat_map(one => concat([one.bits().le_bytes()]))
  expect decode(file_of(format_fields(3, 64, 2), samples)) fails :damaged
}

test "a file that can't be read says why" {
  expect decode("ID3 and then an MP3") fails :not_wav
  expect decode(file_of(format_fields(2, 4), [0, 0])) fails :compressed
  expect decode(file_of(format_fields(1, 16, rate: 0), [0, 0])) fails :odd_rate
  expect decode(file_of(format_fields(1, 16, channels: 0), [0, 0])) fails :damaged
  expect decode(file_of(format_fields(3, 64), F64.nan().bits().le_bytes())) fails :damaged
}

test "a file that's cut anywhere is refused" {
  file = file_of(format_fields(1, 16), [1, 2, 3, 4])
  for size in 12..file.size { expect decode(file[..size]) fails :cut_short }
}

test "a damaged byte is refused, or leaves finite samples" (position: u8, byte: u8) {
  var file = file_of(format_fields(3, 32), [0, 0, 0x80, 0x3f, 0, 0, 0, 0])
  file[Int(position) % file.size] = byte
  decoded = decode(file) catch _ { return }
  expect decoded.samples.all(sample => sample.is_finite())
}

// Returns a file whose header counts only the first `counted` bytes of its samples.
fn miscounted(fields: [u8], samples: [u8], counted: Int) -> List<u8> {
  concat([file_of(fields, samples[..counted]), samples[counted..]])
}

test "a file whose recorder stopped before filling in its size is refused" {
  expect decode(miscounted(format_fields(1, 16), [1; 100], 0)) fails :damaged
}

test "sound is never left out, wherever the header says that it ends" (counted: u8, pitch: u8) {
  level = each(3.0, 300.0, 30_000.0)
  var samples = List<u8>()
  for i in 0..300 {
    sample = level * (0.01 * F64(Int(pitch) + 10) * F64(i)).sin()
    samples.put_le16(u16.wrap(sample.to_int() else panic("a tone is finite")))
  }

  fields = format_fields(1, 16)
  expect decode(file_of(fields, samples)).samples.size == 300
  expect decode(miscounted(fields, samples, 2 * Int(counted))) fails :damaged
}

test "tags and padding may follow the samples" (samples: List<u8>, tag: List<u8>) {
  file = file_of(format_fields(1, 8), samples)
  after = each(
    concat([chunk("LIST", tag), chunk("id3 ", tag)]),
    concat(["ID3\u{4}", tag]),
    concat(["TAG", tag]),
    List.filled(512, u8(0)),
    concat(["\r\n"]),
  )

  expect decode(concat([file, after])) == decode(file)
}

// What an editor has done to a recording. A second channel is from a microphone that didn't clip.
type Export { percent: Volume, is_dithered: Bool, is_stereo: Bool }
type Volume = Int where 10 <= it <= 99

fn Export.file(self, first: Sound, second: Sound) -> List<u8> {
  var rng = random.new(1), samples = List<u8>()
  channels = if @is_stereo { 2 } else { 1 }
  for at in 0..first.samples.size {
    for level in [first.sample(at), second.sample(at)][..channels] {
      dither = if @is_dithered { rng.float() - rng.float() } else { 0.0 }
      sample = (327.68 * F64(@percent) * level + dither).round()
      samples.put_le16(u16.wrap(sample.to_int() else panic("a drum is finite")))
    }
  }

  file_of(format_fields(1, 16, u16(channels), u32(first.rate)), samples)
}

test "clipping is found where it happened, however the file was saved" (
  export: Export,
  touch: Touch,
  seed: u64,
) {
  clean = Studio { seed }.record([Hit { time: 10ms, touch }])
  loud = drum.overloaded(clean, 3.0)
  found = Set.of(decode(export.file(loud, clean)).clipped)
  expect found.all(at => loud.sample(at).abs() > 0.99)

  // Fewer than eight samples at a limit can't be told from noise on a peak.
  for limit in [-1.0, 1.0] {
    held = loud.clipped.filter(at => loud.sample(at) == limit)
    if held.size >= 8 { expect held.all(at => found.has(at)) }
  }
}

fn clipping_when_rounded(studio: Studio, touch: Touch, bits: Int) -> List<Int> {
  steps = F32(F64(2).powi(bits - 1))
  var coarse = studio.record([Hit { time: 10ms, touch }])
  for edit sample in coarse.samples { sample = (steps * sample).round() / steps }
  decode(Export { percent: 70, is_dithered: false, is_stereo: false }.file(coarse, coarse)).clipped
}

test "a smooth peak isn't taken for clipping, however coarsely it's stored" (
  touch: Touch,
  seed: u64,
  bits: u8,
) {
  rate = [8000, 44_100, 96_000][Int(seed % 3)]
  expect clipping_when_rounded(Studio { seed, rate }, touch, 6 + Int(bits) % 11) == []
}

test "noise that holds a peak level for four samples isn't clipping" {
  studio = Studio { seed: 7_626_975_063_086_887_262, rate: 96_000 }
  expect clipping_when_rounded(studio, :tone, 12) == []
}
