import ./demo { Voice, demo_studio }
import ./drum { Hit, Touch }
import ./studio { HitOf, Studio }

// Expects one attack for each hit, within 2 ms of it, and no others.
pub fn expect_found<T>(recorded: Sound, played: [HitOf<T>]) {
  times = find(recorded).attacks.map(sample => recorded.time_of(sample))
  expect times.size == played.size
  for i, hit in played { expect (times[i] - hit.time).abs() <= 2ms }
}

test "each stroke of a free phrase is found once, within 2 ms" {
  seed = u64(each(0..20))
  hits = drum.free_phrase(seed, 12)
  expect_found(Studio { seed }.record(hits), hits)
}

test "a soft stroke is found in a loud one's ring" {
  loud = Hit { time: 100ms, touch: each(Touch.all) }
  hits = [loud, Hit { time: 211ms, touch: each(Touch.all), force: 0.25 }]
  expect_found(Studio {}.record(hits), hits)
}

test "a flam is two attacks" {
  hand = Hit { time: 100ms, touch: each(:bass, :tone, :slap) }
  hits = [hand, Hit { time: 130ms, touch: :stick }]
  expect_found(Studio {}.record(hits), hits)
}

test "a stroke on the very first sample is found" {
  hits = [Hit { time: 0s, touch: each(Touch.all) }]
  expect_found(Studio { hiss: each(0.0, 0.001) }.record(hits), hits)
}

test "the first stroke is found even if the sound never gets quiet" {
  (first, touch) = (each(0ms, 3ms, 6ms), each(Touch.all))
  hits = List.filled_by(8, i => Hit { time: first + 125ms * i, touch })
  var recorded = Studio { rate: each(8000, 44_100) }.record(hits)
  recorded.samples.truncate(recorded.samples_in(1s))
  expect_found(recorded, hits)
}

test "a soft first stroke is found before loud ones that never get quiet" {
  loud = List.filled_by(7, i => Hit { time: 125ms * (i + 1), touch: :tone })
  hits = [Hit { time: 0s, touch: each(:slap, :stick), force: 0.2 }] + loud
  var recorded = Studio {}.record(hits)
  recorded.samples.truncate(recorded.samples_in(1s))
  expect_found(recorded, hits)
}

test "a first stroke with no crack is found, with quiet after it or not" {
  count = each(1, 8)
  var recorded = Sound { rate: 16_000, samples: List.filled(16_000, F32(0)) }
  for stroke in 0..count {
    for i, edit sample in recorded.samples[2000 * stroke..] {
      sample += F32(0.2 * (-F64(i) / 2500.0).exp() * (0.04 * F64(i)).sin())
    }
  }

  expect find(recorded).attacks.first() is some(first) and first <= recorded.samples_in(2ms)
}

test "a recording that starts partway through a ring doesn't open with a stroke" {
  hits = [Hit { time: 0s, touch: each(:bass, :tone) }, Hit { time: 400ms, touch: :slap }]
  var recorded = Studio {}.record(hits)
  recorded.samples.remove_range(0, recorded.samples_in(100ms))
  expect_found(recorded, [Hit { time: 300ms, touch: :slap }])
}

test "a recording that starts with hum doesn't open with a stroke" {
  hits = drum.isolated(:slap, each(0, 2))
  phase = each(0.0, 1.0)
  var recorded = Studio {}.record(hits)
  for i, edit sample in recorded.samples { sample += F32(0.02 * (phase + 0.02 * F64(i)).sin()) }
  expect_found(recorded, hits)
}

test "silence and hiss hold no attacks" {
  recorded = Studio { hiss: each(0.0, 0.0001, 0.1), rate: each(8000, 44_100) }.record<Touch>([])
  expect find(recorded).attacks == []
  expect find(Sound { rate: 8000, samples: [] }).attacks == []
}

test "a ring that's cut off isn't an attack" {
  var recorded = Studio {}.record([Hit { time: 100ms, touch: :bass }])
  recorded.samples.truncate(3000 + 7 * each(0..12))
  expect find(recorded).attacks.size == 1
}

test "a long stretch of hiss holds no attacks" {
  hits = [Hit { time: 40s, touch: :slap }]
  expect_found(Studio { hiss: 0.01, rate: 24_000 }.record(hits), hits)
}

test "a room's echoes aren't attacks, and don't move any" {
  seed = u64(each(0..6))
  hits = drum.free_phrase(seed, 16)
  expect_found(drum.with_echoes(Studio { seed }.record(hits), each(0.08, 0.25)), hits)
}

test "a stroke that's as faint as an echo is still found, even in strict time" {
  hits = List.filled_by(10, i => {
    Hit { time: 100ms + 170ms * i, touch: :slap, force: if i % 2 == 0 { 1.0 } else { 0.08 } }
  })

  expect_found(drum.with_echoes(Studio {}.record(hits), each(0.0, 0.08)), hits)
}

test "a stroke that lands just behind an echo keeps its own time" {
  slaps = List.filled_by(4, i => Hit { time: 100ms + 400ms * i, touch: :slap })
  hits = slaps + [Hit { time: 1367ms + each(0ms, 4ms, 9ms), touch: :bass, force: 0.6 }]
  expect_found(drum.with_echoes(Studio {}.record(hits), 0.15), hits)
}

// This is far finer than a frame, so it would notice a time that's rounded to one.
test "a sharp stroke is placed within a quarter of a millisecond, wherever it falls" {
  rate = each(8000, 22_050, 44_100, 96_000)
  touch = each(Touch.slap, Touch.stick)
  hits = List.filled_by(6, i => Hit { time: 50ms + 130_417us * i, touch })
  attacks = find(Studio { rate }.record(hits)).attacks
  expect attacks.size == hits.size
  for i, hit in hits {
    expect (F64(attacks[i]) / F64(rate)).is_near(hit.time.float_seconds(), 0.000_25)
  }
}

test "cutting samples off the start moves every stroke by just that much" {
  whole = Studio {}.record(drum.free_phrase(3, 8))
  cut = each(1, 13, 27, 333)
  attacks = find(whole).attacks
  moved = find(Sound { ..whole, samples: whole.samples[cut..] }).attacks
  expect moved.size == attacks.size
  for i, attack in attacks {
    expect (moved[i] + cut - attack).abs() <= whole.samples_in(250us)
  }
}

// Silences the sound from this time on, as an editor or a noise gate does.
fn silence_from(edit recorded: Sound, time: Duration) {
  start = recorded.samples_in(time)
  recorded.samples[start..].fill(0.0)
}

test "a ring that's silenced partway through a recording isn't listed again" {
  hits = [Hit { time: 100ms, touch: :tone }]
  var recorded = Studio {}.record(hits)
  silence_from(edit recorded, 200ms)
  expect_found(recorded, hits)
}

// This is a time from 40 to 300 ms after a stroke at 100 ms.
fn time_in_ring(step: u16) -> Duration { 140ms + 4us * Int(step) }

test "wherever a ring is silenced, it's one attack" (touch: Touch, step: u16, seed: u64) {
  var recorded = Studio { seed }.record([Hit { time: 100ms, touch }])
  silence_from(edit recorded, time_in_ring(step))
  expect find(recorded).attacks.size == 1
}

test "a soft slap that stops a hand's ring dead is still found" (step: u16, seed: u64) {
  touch = each(Touch.bass, Touch.tone)
  slap = Hit { time: time_in_ring(step), touch: :slap, force: 0.25 }
  var ring = Studio { seed }.record([Hit { time: 100ms, touch }])
  silence_from(edit ring, slap.time)
  var recorded = Studio { seed }.record([slap])
  for at, edit sample in recorded.samples { sample += F32(ring.sample(at)) }
  expect find(recorded).attacks.size == 2
}

test "a ring that's silenced with only a faint click is one attack" {
  var recorded = Studio { seed: 2499 }.record([Hit { time: 100ms, touch: :tone }])
  silence_from(edit recorded, time_in_ring(8))
  expect find(recorded).attacks == [1600]
}

test "silence at the start only delays the strokes, whatever noise follows it" (
  silence: u16,
  touch: Touch,
  has_hum: Bool,
) {
  (first, hiss) = (each(0ms, 200ms), each(0.0, 0.003))
  hits = [Hit { time: first, touch }, Hit { time: 500ms, touch: :slap }]
  var recorded = Studio { hiss }.record(hits)
  if has_hum {
    for i, edit sample in recorded.samples { sample += F32(0.02 * (0.02 * F64(i)).cos()) }
  }

  recorded.samples = List.filled(silence, F32(0)) + recorded.samples
  expect_found(recorded, hits.map(hit => Hit { ..hit, time: hit.time + recorded.time_of(silence) }))
}

test "hum that cuts in after a few silent samples isn't a stroke" {
  samples = List.filled(10, F32(0)) + List.filled_by(8000, i => F32(0.02 * (0.02 * F64(i)).cos()))
  expect find(Sound { rate: 16_000, samples }).attacks == []
}

type RunGapMicros = Int where 55_000 <= it <= 100_000

// The middle of such a run is over a second from any pause, as it would be in a far longer one.
test "every stroke of a long, fast run is found" (
  has_gin: Bool,
  other: Voice,
  gap: RunGapMicros,
  seed: u64,
) {
  voices = [if has_gin { Voice.gin } else { Voice.pin }, other]
  beats = demo.run(voices, 1us * gap, 3s / (1us * gap))
  expect_found(demo_studio(seed).record(beats), beats)
}

// Every other stroke is a gin of this force, among pins and gins at full force.
fn run_with_soft_gins(gap: Duration, force: F64) -> List<HitOf<Voice>> {
  var beats = demo.run([Voice.pin, Voice.gin, Voice.gin, Voice.gin], gap, 40)
  for i in 1..beats.size by 2 { beats[i].force = force }
  beats
}

test "a softer gin is found even if it leaves the ring no louder" {
  beats = run_with_soft_gins(68ms, 0.4)
  expect_found(demo_studio(1).record(beats), beats)
}

// A softer one is sometimes missed, as README.md says.
type SofterPercent = Int where 50 <= it <= 100

// The gap sets the phase at which a stroke meets the ring, and so how much of it they cancel.
test "a gin is found however it meets a louder ring" (
  gap: RunGapMicros,
  percent: SofterPercent,
  seed: u64,
) {
  beats = run_with_soft_gins(1us * gap, F64(percent) / 100.0)
  expect_found(demo_studio(seed).record(beats), beats)
}

type StrokeCount = Int where 8 <= it <= 16
type TickCount = Int where 0 <= it <= 60
type GapSteps = Int where 2 <= it <= 6
type KnockCount = Int where 0 <= it <= 3

const quiet_hiss = 0.000_01

// A knock is about 40 dB above the strokes, and a tick is over 40 dB below them.
test "eight strokes are found among any number of ticks, or after three knocks" (
  voice: Voice,
  strokes: StrokeCount,
  ticks: TickCount,
  knocks: KnockCount,
  steps: GapSteps,
  seed: u64,
) {
  loud =
    List.filled_by(knocks, i => HitOf { time: 100ms + 300ms * i, touch: Voice.pax, force: 100.0 })
  played = loud + List.filled_by(strokes, i => HitOf { time: 1s + 44ms * steps * i, touch: voice })
  faint =
    List.filled_by(ticks, i => HitOf { time: 1066ms + 132ms * i, touch: Voice.tan, force: 0.007 })
  expect_found(demo_studio(seed, quiet_hiss).record(played + faint), played)
}

test "a ring's own beating doesn't pass for a tick's power" (gap: RunGapMicros, seed: u64) {
  played = demo.run([Voice.gin, Voice.pin], 2us * gap, 16)
  ticks = played.map(beat => HitOf { time: beat.time + 1us * gap, touch: Voice.tan, force: 0.01 })
  expect_found(demo_studio(seed, quiet_hiss).record(played + ticks), played)
}

test "eight gins are enough against ticks, even if their rings cancel each other" {
  played = demo.run([Voice.gin], 1ms * each(60..72), 8)
  ticks = List.filled_by(20, i => HitOf { time: 1.5s + 100ms * i, touch: Voice.tan, force: 0.01 })
  expect_found(demo_studio(1, quiet_hiss).record(played + ticks), played)
}
