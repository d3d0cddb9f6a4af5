import random
import ./clipping
import ./drum { Hit, OpenStroke, Touch, mixed, open_hand, open_stick }
import ./studio { Studio }

fn flaws(recorded: Sound) -> List<Flaw?> {
  review("gin", [Take { file: "a.wav", sound: recorded }]).examples.map(example => example.flaw)
}

test "isolated strokes are clean" {
  studio = Studio { seed: u64(each(0..5)) }
  expect flaws(studio.record(drum.isolated(each(Touch.all), 4))) == [none, none, none, none]
}

test "an example that starts on its stroke is clean" {
  expect flaws(Studio {}.record([Hit { time: 0s, touch: each(Touch.all) }])) == [none]
}

test "examples add up across files of different sample rates" {
  takes = [8000, 44_100, 48_000].map(rate => {
    Take { file: "{rate}.wav", sound: Studio { rate }.record(drum.isolated(:tone, 1)) }
  })

  expect review("pin", takes).clean_count() == 3
}

test "a silent file holds no examples" { expect flaws(Studio {}.record<Touch>([])) == [] }

test "a clipped stroke is set aside, but not one that just touches full scale" {
  var recorded = Studio {}.record(drum.isolated(:tone, 2))
  recorded.clipped = [1700, 1701, 1702, 1703, 11_300]
  expect flaws(recorded) == [:clipped, none]
}

test "strokes that are too close together are both set aside" {
  hits = [100ms, 300ms, 900ms].map(time => Hit { time, touch: :slap })
  expect flaws(Studio {}.record(hits)) == [:crowded, :crowded, none]
}

test "a stroke in noise, or in another's ring, is set aside" {
  expect flaws(Studio { hiss: 0.015 }.record(drum.isolated(:slap, 1))) == [:noisy]
  hits = [Hit { time: 100ms, touch: :bass }, Hit { time: 370ms, touch: :bass, force: 0.5 }]
  expect flaws(Studio {}.record(hits)) == [none, :noisy]
}

test "a short file is only set aside if its stroke was still ringing" {
  (touch, flaw) = each<(Touch, Flaw?)>((:bass, :cut_off), (:slap, none))
  var recorded = Studio {}.record(drum.isolated(touch, 1))
  recorded.samples.truncate(recorded.samples_in(250ms))
  expect flaws(recorded) == [flaw]
}

test "a stroke of another type is set aside" {
  hits = drum.isolated(:bass, 3) + [Hit { time: 2s, touch: each(:slap, :stick) }]
  expect flaws(Studio {}.record(hits)) == [none, none, none, :unlike_others]
}

test "a stroke's own echo neither spoils it nor counts as another" {
  hits = [Hit { time: 100ms, touch: :slap }, Hit { time: 180ms, touch: :slap, force: 0.1 }]
  expect flaws(Studio {}.record(hits)) == [none]
}

test "faint taps don't count as examples, even if they outnumber the strokes" {
  taps = [100ms, 500ms, 900ms].map(time => Hit { time, touch: :stick, force: 0.03 })
  hits = taps + [Hit { time: 1.5s, touch: :bass }]
  expect flaws(Studio { hiss: 0.00001 }.record(hits)) == [:faint, :faint, :faint, none]
}

type Mishap = nothing | clipping | crowding | cutting
type TapCount = Int where 1 <= it <= 12
type TapDecibels = Int where 30 <= it <= 45

test "whatever is wrong with a file's stroke, no tap is clean in its place" (
  touch: Touch,
  count: TapCount,
  decibels: TapDecibels,
  seed: u64,
) {
  // Each tap is the stroke itself, turned down, so that its level is exact.
  (mishap, struck) = (each(Mishap.all), 100ms + 400ms * count)
  one = Studio { seed, rate: 8000, hiss: 0.000_01 }.record([Hit { time: struck, touch }])
  var recorded = if mishap is :crowding { mixed(one, one, 150ms, 1.0) } else { one }
  for tap in 1..=count {
    recorded = mixed(recorded, one, -400ms * tap, power_ratio(-F64(decibels)).sqrt())
  }

  if mishap is :clipping {
    recorded = drum.overloaded(recorded, 2.0)
    clipping.repair(edit recorded)
  }

  if mishap is :cutting {
    recorded.samples.truncate(recorded.samples_in(struck + 40ms))
  }

  found = review("gin", [Take { file: "a.wav", sound: recorded }]).examples
  clean = found.filter(example => example.flaw is none)
  is_spoiled = mishap is :crowding | :cutting or recorded.clipped.size > 3
  expect clean.size == if is_spoiled { 0 } else { 1 }
  expect clean.all(example => (example.time - struck).abs() <= 2ms)
}

test "a faint tap that's already set aside keeps its reason" {
  taps = [100ms, 250ms].map(time => Hit { time, touch: :stick, force: 0.05 })
  hits = taps + [Hit { time: 1s, touch: :bass }]
  expect flaws(Studio { hiss: 0.00001 }.record(hits)) == [:crowded, :crowded, none]
}

test "a quarter of a second of a stroke is enough" {
  var recorded = Studio {}.record(drum.isolated(:bass, 1))
  recorded.samples.truncate(recorded.samples_in(349ms))
  expect flaws(recorded) == [none]
}

test "strokes in a room with echoes are clean" {
  heard = drum.with_echoes(Studio {}.record(drum.isolated(each(Touch.all), 4)), 0.2)
  expect flaws(heard) == [none, none, none, none]
}

test "any stroke in a hall is one clean example" (touch: Touch, seed: u64, hall_seed: u64) {
  (late, decibels) = each((25ms, -6.0), (40ms, -12.0))
  dry = Studio { seed, rate: 8000 }.record([Hit { time: 20ms, touch }])
  expect flaws(drum.Hall { late, decibels, seed: hall_seed }.around(dry)) == [none]
}

// Each later stroke is the first one again, at a delay and a gain, so that its strength is exact.
fn repeated(studio: Studio, touch: Touch, later: [(Duration, F64)]) -> Sound {
  one = studio.record([Hit { time: 100ms, touch }])
  var recorded = copy one
  for (delay, gain) in later { recorded = mixed(recorded, one, delay, gain) }
  recorded
}

// In steps this fine, a second stroke meets the first one's ring in every phase.
type GapMicros = Int where 30_000 <= it <= 78_000

test "a weak second stroke belongs to the first, and a strong one doesn't, whatever the ring does" (
  touch: Touch,
  seed: u64,
  gap: GapMicros,
) {
  expect flaws(repeated(Studio { seed }, touch, [(1us * gap, 0.3)])) == [none]

  // A stroke this soon after another can be missed altogether.
  flam = repeated(Studio { seed }, touch, [(1us * gap, each(0.7, 1.0))])
  if attacks.find(flam).attacks.size > 1 { expect flaws(flam) == [:crowded, :crowded] }
}

test "a sound belongs to a stroke only under 80 ms after it, and under half as strong" {
  studio = Studio { rate: each(8000, 44_100, 96_000) }
  expect flaws(repeated(studio, :slap, [(79ms, 0.47)])) == [none]
  expect flaws(repeated(studio, :slap, [(79ms, 0.53)])) == [:crowded, :crowded]
  expect flaws(repeated(studio, :slap, [(80ms, 0.47)])) == [:crowded, :crowded]
}

test "the 80 ms run from the stroke, whatever comes between" {
  expect flaws(repeated(Studio {}, :stick, [(35ms, 0.35), (70ms, 0.35)])) == [none]
  expect flaws(repeated(Studio {}, :stick, [(60ms, 0.35), (120ms, 0.35)])) == [:crowded, :crowded]
  expect flaws(repeated(Studio {}, :stick, [(35ms, 0.6), (70ms, 0.4)])) == [:crowded, :crowded]
}

type Sequel = echo | inverted_echo | new_stroke

// Returns a stroke with a second sound after it, whose strength is exactly `gain` of its own.
fn followed(studio: Studio, stroke: OpenStroke, sequel: Sequel, gap: Duration, gain: F64) -> Sound {
  first = stroke.struck_in(studio)
  match sequel {
    :echo => mixed(first, first, gap, gain)
    :inverted_echo => mixed(first, first, gap, -gain)
    :new_stroke =>
      mixed(first, stroke.struck_in(Studio { ..studio, seed: ~studio.seed }), gap, gain)
  }
}

type EarlyMicros = Int where 20_000 <= it <= 78_000
type FlamMicros = Int where 25_000 <= it <= 78_000
type WeakPercent = Int where 5 <= it <= 35
type StrongPercent = Int where 70 <= it <= 120

test "a sound that's clearly under half as strong belongs to an open stroke" (
  seed: u64,
  sequel: Sequel,
  gap: EarlyMicros,
  percent: WeakPercent,
) {
  stroke = each(open_stick, open_hand)
  expect flaws(followed(Studio { seed }, stroke, sequel, 1us * gap, F64(percent) / 100.0)) == [none]
}

test "a sound that's clearly over half as strong spoils an open stroke" (
  seed: u64,
  sequel: Sequel,
  gap: FlamMicros,
  percent: StrongPercent,
) {
  stroke = each(open_stick, open_hand)
  expect flaws(followed(Studio { seed }, stroke, sequel, 1us * gap, F64(percent) / 100.0))
    == [:crowded, :crowded]
}

test "a loud echo spoils an open stroke, even where the ring almost repeats itself" {
  heard = followed(Studio { seed: 0 }, open_stick, :echo, 25_594us, 0.7)
  expect flaws(heard) == [:crowded, :crowded]
}

// Draws a stroke of 3 to 40 notes, which rings for 30 to 300 ms, and glides by up to 5%.
fn any_stroke(edit rng: random.Rng) -> OpenStroke {
  var hertz = List<F64>()
  for _ in 0..3 + rng.below(38) { hertz.push(120.0 + 2000.0 * rng.float()) }
  OpenStroke { hertz, ring: 0.03 + 0.27 * rng.float(), glide: 0.05 * rng.float() }
}

// Strength is an estimate, so a few of these may go wrong, as README.md says.
test "however a stroke rings, at least 98% of the sounds after it are judged rightly" {
  set_time_limit(120s)
  (gain, expected) = each<(F64, List<Flaw?>)>((0.35, [none]), (0.7, [:crowded, :crowded]))
  var rng = random.new(1), wrong = 0
  for seed in 0..150 {
    (stroke, gap) = (any_stroke(edit rng), 1us * rng.between(25_000, 78_000))
    heard = followed(Studio { seed: u64(seed) }, stroke, Sequel.all[seed % 3], gap, gain)
    if flaws(heard) != expected { wrong += 1 }
  }

  expect wrong <= 3
}

test "a sound's strength is that of its whole attack, and not just of its crack" {
  (rate, gap) = (each(16_000, 44_100), each(25ms, 40ms, 70ms))
  first = open_stick.struck_in(Studio { rate })
  click = OpenStroke { hertz: [] }.struck_in(Studio { rate, seed: 2 })
  thud = open_hand.struck_in(Studio { rate, seed: 2 })
  expect flaws(mixed(first, click, gap, 0.35)) == [none]
  expect flaws(mixed(first, thud, gap, 0.7)) == [:crowded, :crowded]
}

test "a strong second stroke spoils an example, however soon after its echo it comes" {
  (first, second) = each((open_stick, open_hand), (open_stick, open_stick), (open_hand, open_hand))
  flam =
    mixed(first.struck_in(Studio {}), second.struck_in(Studio { seed: 2 }), 1ms * each(26..60), 0.8)
  expect flaws(mixed(flam, flam, 25ms, 0.3)) == [:crowded, :crowded]
}

test "a second stroke doesn't pass for a faint echo just because neither has a crack" {
  first = OpenStroke { ..open_stick, crack: 0.0 }.struck_in(Studio { rate: 44_100 })
  dull = OpenStroke { ..open_hand, crack: 0.0 }.struck_in(Studio { rate: 44_100, seed: 2 })
  expect flaws(mixed(first, dull, each(30ms, 50ms, 70ms), 0.7)) == [:crowded, :crowded]
}

fn flaws_across(sounds: [Sound]) -> List<Flaw?> {
  takes = sounds.map(recorded => Take { file: "a.wav", sound: recorded })
  review("gin", takes).examples.map(example => example.flaw)
}

type Edit = saved_again | quieter | trimmed | fewer_bits

fn Edit.applied_to(self, original: Sound) -> Sound {
  samples: List<F32> = match self {
    :saved_again => original.samples
    :quieter => original.samples.map(sample => 0.3 * sample)
    :trimmed => original.samples[777..7000]
    :fewer_bits => original.samples.map(sample => (32_768.0 * sample).round() / 32_768.0)
  }

  Sound { rate: original.rate, samples }
}

test "a stroke counts once, however its copies were edited" {
  original = Studio {}.record(drum.isolated(each(Touch.all), 1))
  edited = each(Edit.all).applied_to(original)
  expect flaws_across([original, edited, edited]) == [none, :copied, :copied]
}

test "a stroke that's pasted three times into one file counts once" {
  one = Studio {}.record(drum.isolated(each(Touch.all), 1))
  expect flaws(Sound { ..one, samples: one.samples + one.samples + one.samples })
    == [none, :copied, :copied]
}

test "strokes of equal force aren't taken for copies, even with no noise behind them" {
  touch = each(Touch.all)
  hits = List.filled_by(8, i => Hit { time: 100ms + 1s * i, touch })
  expect flaws(Studio { hiss: each(0.0, 0.0003) }.record(hits)).all(flaw => flaw is none)
}

test "copies of a stray stroke don't outvote the real examples" {
  stray = Studio {}.record(drum.isolated(:stick, 1))
  expect flaws_across([stray, stray, stray, stray, Studio {}.record(drum.isolated(:bass, 3))])
    == [:unlike_others, :copied, :copied, :copied, none, none, none]
}

test "hiss isn't an example, even if the file opens with digital silence" {
  hiss = Studio {}.record<Touch>([])
  expect flaws(Sound { ..hiss, samples: List.filled(2112, F32(0)) + hiss.samples }) == []
}
