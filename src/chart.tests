const two_names: List<Text> = ["gin", "<t&n>"]

fn drawing(strokes: [Stroke], repetitions: [Repetition] = []) -> Text {
  draw("phrase", two_names, strokes, repetitions, placement.find_places(strokes, repetitions))
    .text()
}

fn gin_at(time: Duration) -> Stroke { Stroke { time, verdict: :named("gin"), strength: 100 } }

// Returns the x of each circle, from the left of its staff.
fn circles(svg: Str) -> List<F64> {
  first_number = svg.split_text("x1='").list()[1].cut('\'').0
  left = first_number.to_float() else panic("a staff starts with a line")
  svg.split_text("cx='")
    .list()[1..]
    .filter_map(rest => rest.cut('\'').0.to_float())
    .map(x => (x - left).round_to(2))
}

test "a stroke is drawn at its own time, to the millisecond" {
  expect circles(drawing([1s, 1.001s, 9s].map(time => gin_at(time)))) == [240.0, 240.24, 240.0]
}

test "the average comes first, and then each repetition as it was played" {
  repetitions = [Repetition { start: 1s, end: 2s }, Repetition { start: 2s, end: 4s }]
  expect circles(drawing([gin_at(1.02s), gin_at(1.98s)], repetitions)) == [4.8, 19.2, -9.6]
}

test "an uncertain stroke is hollow, on each line that it might be on" {
  svg = drawing([Stroke { ..gin_at(1s), verdict: :uncertain(two_names) }])
  expect svg.count("fill='white' stroke") == 2 and svg.count(">?<") == 2
}

test "a name can't break the drawing" { expect drawing([gin_at(1s)]).contains(">&lt;t&amp;n&gt;<") }

test "repetitions with no strokes are drawn empty" {
  expect circles(drawing([], [Repetition { start: 1s, end: 2s }])) == []
}

test "a place is uncertain on average unless most of its strokes agree" {
  repetitions = [Repetition { start: 1s, end: 2s }, Repetition { start: 2s, end: 3s }]
  strokes = [gin_at(1s), Stroke { ..gin_at(2s), verdict: :uncertain(two_names) }]
  expect usual_verdict(placement.find_places(strokes, repetitions)[0]) == :uncertain(two_names)
}

test "a place isn't drawn as certain when its one name is in the minority" {
  repetitions = List.filled_by(3, i => Repetition { start: 1s * i, end: 1s * (i + 1) })
  unmatched = [1s, 2s].map(time => Stroke { ..gin_at(time), verdict: :unmatched })
  svg = drawing([gin_at(0s)] + unmatched, repetitions)
  average = svg.cut_text("Repetition 1").0
  expect average.count("fill='white' stroke") == 1 and average.count(">?<") == 1
}

const added_gin = Stroke { ..gin_at(1s), origin: :added_by_hand }

test "an added stroke is a square, centered where its circle would be" {
  expect drawing([gin_at(1s)]).contains("<circle cx='325' cy='20' r='9'")
  svg = drawing([added_gin])
  expect svg.contains(
    "(added by hand) at 1.000 s</title><rect x='317' y='12' width='16' height='16'"
  )
  expect circles(svg) == [] and svg.contains("A square")
}

test "an added stroke is like any other in the average" {
  svg = drawing([added_gin], [Repetition { start: 0s, end: 2s }])
  (average, some(own)) = svg.cut_text("Repetition 1") else panic("there's a repetition")
  expect circles(average) == [480.0] and not average.contains("<rect x=")
  expect own.count("<rect x=") == 1 and not own.contains("<circle") and not svg.contains(">?<")
}

test "the key has no square unless one is drawn" {
  named = Stroke { ..gin_at(2s), origin: :named_by_hand }
  svg = drawing([added_gin, named], [Repetition { start: 2s, end: 3s }])
  expect not svg.contains("square") and not svg.contains("<rect x=")
  expect svg.contains("<title>gin (named by hand) at 2.000 s</title><circle")
}
