import ./marks_file

fn stroke(ms: Int, name: Str = "gin") -> Stroke {
  Stroke { time: 1ms * ms, verdict: :named(name), strength: 50 }
}

fn marked(times: [Duration]) -> List<Repetition> {
  List.filled_by(times.size - 1, i => Repetition { start: times[i], end: times[i + 1] })
}

fn grouped(strokes: [Stroke], times: [Duration]) -> List<List<Int>> {
  find_places(strokes, marked(times)).map(place => place.strokes.map(one => one.stroke.time.ms()))
}

test "a place is the mean of what she played" {
  [place] = find_places([stroke(300), stroke(1310), stroke(2320)], marked([0s, 1s, 2s, 3s]))
    else panic("there should be one place")
  expect place.position().is_near(0.31, 1e-9) and place.seconds_after_mark().is_near(0.31, 1e-9)
  expect place.spread() is some(spread) and spread.is_near(0.01, 1e-9)
}

test "speeding up isn't mistaken for uneven playing" {
  [place] = find_places([stroke(1500), stroke(2750)], marked([0s, 2s, 3s]))
    else panic("there should be one place")
  expect place.position() == 0.75 and place.spread() == 0.0
}

test "a stroke just ahead of a mark opens the next repetition" {
  strokes = [500, 1010, 1980, 2990].map(ms => stroke(ms))
  expect grouped(strokes, [1s, 2s, 3s]) == [[1010, 1980]]
}

test "a dropped or added stroke doesn't shift the rest" {
  strokes = [0, 100, 200, 1000, 1200, 2000, 2050, 2100, 2200].map(ms => stroke(ms))
  expect grouped(strokes, [0s, 1s, 2s, 3s])
    == [[0, 1000, 2000], [2050], [100, 2100], [200, 1200, 2200]]
}

test "a flam keeps its two places when it comes late" {
  strokes = [stroke(500), stroke(530, "tan"), stroke(1535), stroke(1565, "tan")]
  expect grouped(strokes, [0s, 1s, 2s]) == [[500, 1535], [530, 1565]]
}

test "an uncertain stroke counts for timing, but under neither name" {
  unsure = Stroke { ..stroke(1500), verdict: :uncertain(["gin", "tan"]) }
  [place] =
    find_places([stroke(500), unsure], marked([0s, 1s, 2s])) else panic("there should be one place")
  expect place.name_counts == Map.of_pairs([("gin", 1)]) and place.uncertain_count() == 1
}

test "every marked stroke is in one place, unchanged" (times: List<u16>) {
  strokes = times.map(time => Int(time) * 37 % 2000).sorted().map(ms => stroke(ms, "{ms % 3}"))
  places = find_places(strokes, marked([200ms, 700ms, 1100ms, 1150ms, 1900ms]))
  placed = places.flat_map(place => place.strokes.map(one => one.stroke))
  expect placed.sorted_by(one => one.time) == strokes.filter(one => 140ms <= one.time < 1840ms)
  for place in places {
    expect Set.of(place.strokes.map(one => one.index)).size == place.strokes.size
  }
}

// The pause before a repetition, and its length, in steps of 20 ms. Strokes come on steps of 10 ms,
// so that many fall right on a boundary.
type Span { pause: Steps, length: Steps }
type Steps = Int where 0 <= it <= 20

test "with any marks and pauses, each stroke is in its own repetition once" (
  spans: List<Span>,
  times: List<u8>,
) {
  var repetitions = List<Repetition>(), end = 0s
  for span in spans {
    start = end + 20ms * span.pause
    end = start + 20ms * (span.length + 1)
    repetitions.push(Repetition { start, end })
  }

  strokes = Set.of(times).keys().sorted().map(time => stroke(10 * Int(time), "{time % 3}"))
  places = find_places(strokes, repetitions)
  for one in strokes {
    found = places.flat_map(place => place.strokes.filter(played => played.stroke == one))
    holder = repetitions.find_where(span => span.start <= one.time + 60ms < span.end)
    expect found.map(played => (played.index, played.repetition))
      == if holder is some(index) { [(index, repetitions[index])] } else { [] }
  }

  for i in 1..places.size { expect places[i - 1].position() <= places[i].position() }
}

test "strokes in a pause aren't summarized, and the pause doesn't shift what follows" {
  repetitions = marks_file.parse("1 2\n5 6", 1m).repetitions
  strokes = [1000, 1500, 1939, 1940, 2000, 3000, 4939, 4940, 5500].map(ms => stroke(ms))
  expect find_places(strokes, repetitions)
      .map(place => place.strokes.map(one => one.stroke.time.ms()))
    == [[1000, 4940], [1500, 5500], [1939], [1940]]
}

test "the last stroke before a pause is summarized, however close it is to the end mark" {
  strokes = [1000, 1970, 5000, 5970].map(ms => stroke(ms))
  places = find_places(strokes, marks_file.parse("1 2\n5 6", 1m).repetitions)
  expect places.map(place => place.strokes.size) == [2, 2]
}

test "every stroke between a start and an end that she wrote is summarized once" (
  first: Span,
  later: List<Span>,
  times: List<u8>,
) {
  var written = List<(Duration, Duration)>(), text = "", end = 0s
  for span in [first] + later {
    start = end + 20ms * span.pause
    end = start + 20ms * (span.length + 1)
    written.push((start, end))
    text.add("{start.float_seconds()} {end.float_seconds()}\n")
  }

  strokes = Set.of(times).keys().sorted().map(time => stroke(10 * Int(time)))
  placed =
    find_places(strokes, marks_file.parse(text, end).repetitions).flat_map(place => place.strokes)
  for one in strokes {
    count = placed.count(played => played.stroke == one)
    is_marked = written.any(((from, to)) => from <= one.time < to)
    is_early = written.any(((from, _)) => 0s < from - one.time <= 60ms)
    expect count == if is_marked or is_early { 1 } else { 0 }
  }
}

test "an uneven start doesn't split one stroke of the phrase into two places" {
  strokes = [455, 1545, 2480, 3520, 4490, 5510].map(ms => stroke(ms))
  expect grouped(strokes, [0s, 1s, 2s, 3s, 4s, 5s, 6s]) == [[455, 1545, 2480, 3520, 4490, 5510]]
}

test "a grace note that's played once doesn't draw the early strokes away from their place" {
  strokes = [465, 500, 1510, 2505, 3480, 4485, 5515].map(ms => stroke(ms))
  expect grouped(strokes, [0s, 1s, 2s, 3s, 4s, 5s, 6s, 7s]).map(place => place.size) == [1, 6]
}

type Lateness = Int where -30 <= it <= 30

test "each stroke of an uneven phrase has one place" (later: List<[Lateness; 3]>) {
  // The first two repetitions are too far apart to be paired with each other.
  passes: List<[Int; 3]> =
    [[-45, 45, 0], [45, -45, 0], [0, 0, 0]] + later.map(pass => [Int(pass[0]), pass[1], pass[2]])
  strokes = List.filled_by(3 * passes.size, i => {
    stroke(1000 * (i / 3) + 250 * (i % 3 + 1) + passes[i / 3][i % 3])
  })

  places = grouped(strokes, List.filled_by(passes.size + 1, i => 1s * i))
  expect places.map(place => place.size) == [passes.size; 3]
}
