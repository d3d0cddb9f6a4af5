import ./demo { Voice, demo_studio }
import ./drum { Hit, Touch, example_set }
import ./report
import ./studio { Studio, whole_kit }
import ./verdict { Judged }

// A bass stroke has little but the low modes, so while they still ring it may rightly be uncertain.
fn is_masked(hit: Hit, earlier: [Hit]) -> Bool {
  hit.touch == :bass
    and earlier.any(other => other.touch is :bass | :tone and hit.time - other.time < 200ms)
}

fn only_strokes(lines: [Line]) -> List<Stroke> {
  expect lines.all(line => line is :stroke(_))
  listing.strokes_in(lines)
}

fn expect_labeled(learned: Kit, studio: Studio, hits: [Hit]) {
  expect_played(label(learned, studio.record(hits)).lines, hits)
}

fn expect_played(lines: [Line], hits: [Hit]) {
  strokes = only_strokes(lines)
  expect strokes.size == hits.size
  for i, hit in hits {
    expect (strokes[i].time - hit.time).abs() <= 2ms
    expect strokes[i].verdict.names().first() == hit.touch.name
    if not is_masked(hit, hits[..i]) { expect strokes[i].verdict == :named(hit.touch.name) }
  }
}

test "each stroke of a free phrase gets its own name and time" {
  learned = whole_kit(Touch.all)
  for seed in 0..8 {
    expect_labeled(learned, Studio { seed: u64(seed) }, drum.free_phrase(u64(seed), 12))
  }
}

test "the recording needn't have the examples' sample rate" {
  expect_labeled(
    whole_kit(Touch.all),
    Studio { rate: each(11_025, 22_050) },
    drum.free_phrase(1, 8),
  )
}

test "in a room with echoes, each stroke is listed once under its own name" {
  learned = whole_kit(Touch.all)
  for seed in 0..3 {
    hits = drum.free_phrase(u64(seed), 12)
    heard = drum.with_echoes(Studio { seed: u64(seed) }.record(hits), 0.08)
    expect_played(label(learned, heard).lines, hits)
  }
}

test "both strokes of a flam are named" {
  hits = [Hit { time: 100ms, touch: :tone }, Hit { time: 130ms, touch: :stick }]
  expect_labeled(whole_kit(Touch.all), Studio {}, hits)
}

type FastGapMicros = Int where 55_000 <= it <= 125_000

// Hand strokes share their notes, and the gap sets the phase at which each meets the others' rings.
test "no stroke of a fast run is given a ring's name" (
  third: Voice,
  gap: FastGapMicros,
  seed: u64,
) {
  beats = demo.run([Voice.gin, Voice.pin, Voice.gin, third], 1us * gap, 24)
  strokes = only_strokes(label(whole_kit(Voice.all), demo_studio(seed).record(beats)).lines)
  expect strokes.size == beats.size
  for i, beat in beats {
    if strokes[i].verdict is :named(name) { expect name == beat.touch.name }
  }
}

test "strength follows how hard she played" {
  hits = [Hit { time: 100ms, touch: :tone }, Hit { time: 700ms, touch: :tone, force: 0.3 }]
  strokes = only_strokes(label(whole_kit(Touch.all), Studio {}.record(hits)).lines)
  expect strokes[0].strength == 100 and 22 <= strokes[1].strength <= 38
}

test "a sound that she has given two names is uncertain, and the others aren't" {
  touch = each(Touch.bass, Touch.tone, Touch.slap)
  learned = kit.learn([
    example_set("one", touch, 4, seed: 7),
    example_set("two", touch, 4, seed: 8),
    example_set("tan", :stick, 4),
  ])

  hits = drum.isolated(touch, 4) + [Hit { time: 2.5s, touch: :stick }]
  strokes = only_strokes(label(learned, Studio {}.record(hits)).lines)
  names = strokes.map(stroke => stroke.verdict.names().sorted().join(" "))
  expect names == ["one two", "one two", "one two", "one two", "tan"]
}

test "a stroke that's half one type and half another is uncertain" {
  hand = each(Touch.bass, Touch.tone, Touch.slap)
  hits = [Hit { time: 100ms, touch: hand }, Hit { time: 100ms, touch: :stick }]
  strokes = only_strokes(label(whole_kit(Touch.all), Studio {}.record(hits)).lines)
  expect strokes.size == 1
  expect Set.of(strokes[0].verdict.names()) == Set.of<Text>([hand.name, "stick"])
}

fn bass_only() -> Kit { kit.learn([example_set("gin", :bass, 3)]) }

test "a beep isn't given a name, even if there's only one to give" {
  var recording = Studio {}.record<Touch>([])
  for i in 2000..recording.samples.size { recording.samples[i] += F32(0.1 * (0.8 * F64(i)).sin()) }
  strokes = only_strokes(label(bass_only(), recording).lines)
  expect strokes.map(stroke => stroke.verdict) == [:unmatched]
}

type GapMs = Int where 30 <= it <= 130
type Sequel = soft_beep | loud_beep | reverberation

test "whatever follows a stroke, just the early sounds of no type are the room" (
  touch: Touch,
  seed: u64,
  gap: GapMs,
) {
  var recording = Studio { seed, rate: 8000 }.record([Hit { time: 100ms, touch }])
  match each(Sequel.all) {
    :soft_beep => drum.add_beep(edit recording, 100ms + 1ms * gap)
    :loud_beep => drum.add_beep(edit recording, 100ms + 1ms * gap, 0.8)
    :reverberation => recording = drum.Hall { late: 1ms * gap }.around(recording)
  }

  printed = report.of_strokes(label(kit.learn([example_set("gin", touch, 3)]), recording).lines)
  rows = printed.lines()[2..]
  var room_end = 0s
  for i, attack in attacks.find(recording).attacks {
    (time, is_matched) = (recording.time_of(attack), rows[i].contains("gin"))
    expect rows[i].ends_with("-  (taken for the room)") == (not is_matched and time < room_end)
    if is_matched { room_end = time + 80ms }
  }

  expect rows.any(row => row.contains(" 100 "))
}

test "any samples at all give strokes in order, inside the recording" (
  clicks: List<(u8, i32)>,
  is_faint: Bool,
) {
  var recording = Sound { rate: 8000, samples: List.filled(1021, F32(0)) }
  for (at, level) in clicks {
    recording.samples[4 * Int(at)] = F32(level) * (if is_faint { 1e-40 } else { 1e28 })
  }

  times = label(bass_only(), recording).lines.map(line => line.time())
  expect times.all(time => 0s <= time < recording.length())
  for i in 1..times.size { expect times[i - 1] < times[i] }
}

// Sounds come in steps of 10 ms, so that many are exactly 80 ms apart.
type Steps = Int where 1 <= it <= 9

fn heard_from(sounds: [(Steps, Judged, u8)]) -> List<Heard> {
  var heard = List<Heard>(), time = 0s
  for (steps, judged, level) in sounds {
    time += 10ms * steps
    heard.push(Heard { time, verdict: judged.verdict, amplitude: F64(level) })
  }

  heard
}

test "the room lasts for under 80 ms from the stroke, and only a stroke of some type starts it" {
  lines = lines_for(heard_from([
    (1, :unmatched, 1),
    (2, :unmatched, 1),
    (2, each(Judged.gin, Judged.at_start, Judged.uncertain), 1),
    (3, :unmatched, 1),
    (4, :unmatched, 1),
    (1, :unmatched, 1),
  ]))

  expect lines.map(line => line is :room(_)) == [false, false, false, true, true, false]
}

test "the strokes and their strengths are the same without the room" (
  sounds: List<(Steps, Judged, u8)>,
) {
  heard = heard_from(sounds)
  lines = lines_for(heard)
  dry = heard.filter(one => not lines.has(:room(one.time)))
  expect listing.strokes_in(lines) == only_strokes(lines_for(dry))
}
