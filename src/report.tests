// These tests compare the printed figures with ones that are worked out from what was played.
import ./marks_file
import ./percent { Percent }
import ./verdict { Judged }

type Jitter = Int where -15 <= it <= 15

type Played { late_ms: Jitter, strength: Percent, judged: Judged }

// One repetition of a phrase that has three places, any of which she may leave out.
type Pass { pause_ms: u8, slower: u8, strokes: [Played?; 3] }

fn Pass.length_ms(self) -> Int { 1000 + 4 * Int(@slower) }

fn Pass.after_mark_ms(self, place: Int, played: Played) -> Int {
  @length_ms() * place / 4 + played.late_ms
}

fn perform(passes: [Pass]) -> (List<Stroke>, List<Repetition>) {
  var strokes = List<Stroke>(), repetitions = List<Repetition>(), end = 1s
  for pass in passes {
    start = end + 1ms * Int(pass.pause_ms)
    end = start + 1ms * pass.length_ms()
    repetitions.push(Repetition { start, end })
    for place, slot in pass.strokes {
      played = slot else continue
      time = start + 1ms * pass.after_mark_ms(place, played)
      strokes.push(Stroke { time, verdict: played.judged.verdict, strength: played.strength })
    }
  }

  (strokes, repetitions)
}

fn rows_of(printed: Str) -> List<List<Text>> {
  printed.lines()[2..].map(line => line.words().map(word => "{word}"))
}

fn mean(numbers: [F64]) -> F64 {
  var total = 0.0
  for number in numbers { total += number }
  total / F64(numbers.size)
}

fn expect_rounded(printed: Str, exact: F64, unit: F64) {
  expect printed.to_float() is some(number) and (number - exact).abs() <= unit / 2.0 + 1e-9
}

fn expect_place(row: [Text], place: Int, played: [(Pass, Played)], repetition_count: Int) {
  offsets = played.map(((pass, one)) => F64(pass.after_mark_ms(place, one)))
  lengths = played.map(((pass, _)) => F64(pass.length_ms()))
  usual = mean(List.filled_by(played.size, i => offsets[i] / lengths[i]))
  expect_rounded(row[0], 100.0 * usual, 0.1)
  expect_rounded(row[1], mean(offsets), 1.0)
  if played.size == 1 {
    expect row[2] == "-"
  } else {
    squares = List.filled_by(played.size, i => (offsets[i] - usual * lengths[i]).powi(2))
    expect_rounded(row[2], (mean(squares) * F64(played.size) / F64(played.size - 1)).sqrt(), 1.0)
  }

  expect_rounded(row[3], mean(played.map(((_, one)) => F64(one.strength))), 1.0)
  expect row[4] == "{played.size}/{repetition_count}"

  var counts = Map<Text, Int>()
  for (_, one) in played {
    counts.increment(if one.judged is :gin | :tan { one.judged.name } else { "(uncertain)" })
  }

  expect row[5..].join(" ").split_text(", ").map(part => "{part}").sorted()
    == counts.map((name, count) => "{name} ×{count}").sorted()
}

test "each place's figures are those of the strokes that she played there" (passes: List<Pass>) {
  (strokes, repetitions) = perform(passes)
  rows = rows_of(of_places(placement.find_places(strokes, repetitions), repetitions.size))
  var row = 0
  for place in 0..3 {
    played = passes.filter_map(pass => pass.strokes[place].map(one => (pass, one)))
    if played.is_empty() { continue }
    expect_place(rows[row], place, played, passes.size)
    row += 1
  }

  expect rows.size == row
}

test "each repetition shows its own count, and a count-in is outside them" (passes: List<Pass>) {
  (strokes, repetitions) = perform(passes)
  count_in = Stroke { time: 0s, verdict: :unmatched, strength: 1 }
  printed = of_repetitions([count_in] + strokes, repetitions)
  expect printed.starts_with("Repetitions: {passes.size}, with 1 stroke outside them\n")
  expect rows_of(printed).map(row => row[3])
    == passes.map(pass => "{pass.strokes.count(slot => slot is not none)}")
}

test "a stroke's time is printed to the nearest millisecond" (micros: u32) {
  time = 1us * Int(micros)
  line = each<Line>(:stroke(Stroke { time, verdict: :unmatched, strength: 1 }), :room(time))
  printed = of_strokes([line])
  expect_rounded(rows_of(printed)[0][0], F64(micros) / 1e6, 0.001)
}

test "any name is printed unchanged, in the list and at its place" (name: Text, other: Text) {
  strokes = [
    Stroke { time: 0s, verdict: :named(name), strength: 1 },
    Stroke { time: 1s, verdict: :uncertain([name, other]), strength: 1 },
  ]

  expect of_strokes(strokes.map(stroke => Line.stroke(stroke)))
    .ends_with("0.000         1  {name}\n     1.000         1  {name} / {other} (uncertain)\n")
  places = placement.find_places(strokes, [Repetition { start: 0s, end: 1s }])
  expect of_places(places, 1).ends_with("1/1  {name} ×1\n")
}

test "the heading counts the room apart from the strokes, and only if there is any" {
  (room, ending) = each(
    (0, ""),
    (1, ", and 1 sound taken for the room"),
    (2, ", and 2 sounds taken for the room"),
    (1000, ", and 1000 sounds taken for the room"),
  )

  gin = Stroke { time: 1s, verdict: :named("gin"), strength: 100 }
  lines = [Line.stroke(gin)] + List.filled_by(room, i => Line.room(1.03s + 1us * i))
  expect of_strokes(lines).starts_with("Strokes: 1, with 0 uncertain{ending}\n")
}

test "a corrected line says so in the list, and counts under its plain name" {
  gin = Stroke { time: 0s, verdict: :named("gin"), strength: 100, origin: :named_by_hand }
  lines: List<Line> = [
    :stroke(gin),
    :dropped(0.5s),
    :stroke(Stroke { ..gin, time: 1s, strength: 40, origin: :added_by_hand }),
    :dropped(1.5s),
  ]

  expect of_corrections(lines) + of_strokes(lines) == """
    Corrections: 1 named, 1 added, 2 dropped
    Strokes: 2, with 0 uncertain
      time (s)  strength  stroke
         0.000       100  gin (named by hand)
         0.500         -  (dropped by hand)
         1.000        40  gin (added by hand)
         1.500         -  (dropped by hand)

    """

  places =
    placement.find_places(listing.strokes_in(lines), marks_file.parse("0\n1\n2", 2s).repetitions)
  expect rows_of(of_places(places, 2)) == [["0.0", "0", "0", "70", "2/2", "gin", "×2"]]
}

test "a list with only a dropped line is still printed" {
  expect of_strokes([:dropped(1s)]).starts_with("Strokes: 0, with 0 uncertain\n")
}
