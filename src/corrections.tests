import ./verdict { Judged }

const her_names: List<Text> = ["gin", "tàn", "pa\u{300}x sec", " 2 # ŋ\u{a0}"]

fn changes(text: Str, names: [Text] = her_names) -> List<Change> {
  parse(text, names, 2m).map(correction => correction.change)
}

test "times, blank lines, comments and line endings are as in marks" {
  lines = ["\u{feff}# take 2", "0.682 name tàn", " \t", "1:04.25\tdrop ", " 2,31  add 40 gin", " #"]
  expect parse(lines.join(each("\n", "\r\n", "\r")), her_names, 2m) == [
    Correction { line: 2, time: 682ms, change: :name("tàn") },
    Correction { line: 4, time: 64.25s, change: :drop },
    Correction { line: 5, time: 2.31s, change: :add(40, "gin") },
  ]

  expect changes("") == []
}

test "a name is the rest of the line, and comes back as its folder spells it" {
  (typed, index) = each(("ta\u{300}n", 1), ("\u{a0} pàx sec\t\u{a0}", 2), ("2 # ŋ", 3))
  name = her_names[index]
  expect changes("1 name {typed}\n2 add 7 {typed}") == [:name(name), :add(7, name)]
}

test "a name has to fit exactly one type" {
  start = each("1 name", "1 add 7")
  typed = each("", "Gin", "gi", "tan", "pàx", "pàx  sec", "gin # soft", "ｇin")
  expect changes("{start} {typed}") fails BadCorrection { line: 1, mistake: :unknown_name }
  expect changes("{start} tàn", ["tàn", each("ta\u{300}n", "tàn ")]) fails BadCorrection {
    line: 1,
    mistake: :ambiguous_name,
  }

  expect changes("1 name Gin", ["gin", "Gin"]) == [:name("Gin")]
}

test "a line that isn't a correction is refused, and never skipped" {
  for line in ["drop", "-1 drop", "1:60 drop", "1drop", `\ 1 drop`] {
    expect changes("\n{line}") fails BadCorrection { line: 2, mistake: :not_a_time }
  }

  for line in ["1", "1 gin", "1 Drop", "1 drop gin", "1 drop 2 drop", "1 namegin", "1 2 drop"] {
    expect changes("\n{line}") fails BadCorrection { line: 2, mistake: :not_a_change }
  }
}

test "an added stroke's strength is a whole number from 1 to 100" {
  expect changes("1 add 1 gin\n2 add 100 gin") == [:add(1, "gin"), :add(100, "gin")]
  strength = each("", "0", "101", "-5", "+5", "40.0", "40%", "99999999999999999999999")
  expect changes("1 add {strength} gin") fails BadCorrection { line: 1, mistake: :not_a_strength }
}

test "only an added stroke's time has to be before the recording's end" {
  expect changes("119.999999 add 9 gin\n120.01 drop") == [:add(9, "gin"), :drop]
  expect changes("120 add 9 gin") fails BadCorrection { line: 1, mistake: :after_recording }
}

test "any text is read or refused" (before: Text, after: Text) {
  start = each("", "6 ", "6 name ", "6 add ")
  found = changes("{before}\n5 drop\n{start}{after}") catch _ { return }
  expect found.has(:drop)
}

// Returns an uncorrected list of strokes, given their times and amplitudes.
fn gins(sounds: [(Duration, F64)]) -> Labeled {
  lines =
    sounds.map(((time, _)) => Line.stroke(Stroke { time, verdict: :named("gin"), strength: 0 }))
  amplitudes = sounds.map(((_, amplitude)) => amplitude)
  Labeled { lines: listing.scaled(lines, amplitudes), amplitudes }
}

const three_gins = gins([(1s, 1000.0), (1.03s, 14.0), (2s, 7.0)])

fn corrected_by(text: Str) -> List<Line> { apply(parse(text, her_names, 2m), three_gins) }

test "the nearest line within 20 ms is corrected, or the earlier on a tie, and keeps its time" {
  (typed, time) = each(("0.98", 1s), ("1.015", 1s), ("1.015001", 1.03s), ("2.02", 2s))
  expect corrected_by("{typed} drop").filter(line => line is :dropped(_)) == [:dropped(time)]
}

test "a line that's farther, or was added, can't be corrected" {
  time = each("0.979999", "2.020001", "3")
  change = each("drop", "name gin")
  expect corrected_by("3 add 9 gin\n{time} {change}") fails BadCorrection {
    line: 2,
    mistake: :no_line,
  }
}

test "an added stroke is 5 ms from every line, even an added or a dropped one" {
  expect corrected_by("1.005 add 9 gin\n1.01 add 9 gin\n0.995 add 9 gin").size == 6
  time = each("0.995001", "2.004999", "3.004999")
  expect corrected_by("3 add 9 gin\n{time} add 9 gin\n2 drop") fails BadCorrection {
    line: 2,
    mistake: :too_close,
  }
}

test "a line can't be corrected twice, even in the same way" {
  expect corrected_by(
    "2.01 drop\n1 drop\n{each("2.01 drop", "1.99 name gin")}"
  ) fails BadCorrection { line: 3, mistake: :same_line }
}

test "strengths are scaled from the amplitudes, and an added one is left out of that" {
  lines = corrected_by("1 drop\n2 name tàn\n3 add 100 gin\n4 add 3 gin")
  expect listing.strokes_in(lines).map(stroke => stroke.strength) == [100, 50, 100, 3]
}

// Times come in steps of 2.5 ms, so that many are tied, or are exactly 5 or 20 ms apart.
const step = 2500us

type Gap = Int where 1 <= it <= 20
type Offset = Int where -9 <= it <= 9
type Verb = name | drop | add

// A sound that has no verdict is taken for the room.
fn labeled_from(sounds: [(Gap, Judged?, u8)]) -> Labeled {
  var lines = List<Line>(), time = 0s
  for (gap, judged, _) in sounds {
    lines.push(match judged {
      some(one) => :stroke(Stroke { time, verdict: one.verdict, strength: 0 })
      none => :room(time)
    })

    time += step * gap
  }

  amplitudes = sounds.map(((_, _, level)) => F64(level) + 1.0)
  Labeled { lines: listing.scaled(lines, amplitudes), amplitudes }
}

// This and the next two functions are a slow model, of README.md's "Correcting a take".
fn means(correction: Correction, line: Line, lines: [Line]) -> Bool {
  distance = (line.time() - correction.time).abs()
  correction.change is not :add(_, _) and distance <= 20ms and lines.all(other => {
    (distance, line.time()) <= ((other.time() - correction.time).abs(), other.time())
  })
}

fn are_allowed(corrections: [Correction], lines: [Line]) -> Bool {
  added = corrections.filter(one => one.change is :add(_, _))
  times = lines.map(line => line.time()) + added.map(one => one.time)
  meant = lines.count(line => corrections.any(one => means(one, line, lines)))
  meant + added.size == corrections.size
    and added.all(one => times.count(time => (time - one.time).abs() < 5ms) == 1)
}

fn expect_corrected(lines: [Line], corrections: [Correction], labeled: Labeled) {
  rulings = labeled.lines.map(line => {
    corrections.filter(one => means(one, line, labeled.lines)).map(one => one.change)
  })

  var strongest = 0.0, expected = List<Line>()
  for i, line in labeled.lines {
    if rulings[i] is [:name(_)] or (rulings[i] == [] and line is :stroke(_)) {
      strongest = max(strongest, labeled.amplitudes[i])
    }
  }

  for i, line in labeled.lines {
    time = line.time()
    share = (100.0 * labeled.amplitudes[i] / strongest).round().to_int(0, 100)
    expected.push(match (rulings[i], line, share) {
      ([:drop], _, _) => :dropped(time)
      ([:name(name)], _, some(strength)) =>
        :stroke(Stroke { time, verdict: :named(name), strength, origin: :named_by_hand })
      ([], :stroke(stroke), some(strength)) => :stroke(Stroke { ..stroke, strength })
      else => :room(time)
    })
  }

  for one in corrections {
    :add(strength, name) = one.change else continue
    added = Stroke { time: one.time, verdict: :named(name), strength, origin: :added_by_hand }
    expected.insert(expected.count(line => line.time() < one.time), :stroke(added))
  }

  expect lines == expected
}

test "corrections are refused or carried out as the model says, in any order" (
  sounds: List<(Gap, Judged?, u8)>,
  wishes: List<(u8, Offset, Verb)>,
) {
  labeled = labeled_from(sounds)
  expect apply([], labeled) == labeled.lines

  var accepted = List<Correction>()
  for line, (pick, offset, verb) in wishes {
    near = labeled.lines.get(Int(pick) % (sounds.size + 1))?.time() else 0s
    change: Change = match verb {
      :name => :name("tàn")
      :drop => :drop
      :add => :add(40, "gin")
    }

    tried = accepted + [Correction { line, time: (near + step * offset).abs(), change }]
    if are_allowed(tried, labeled.lines) {
      accepted = tried
    } else {
      expect apply(tried, labeled) fails BadCorrection { line: refused, .. } and refused == line
    }
  }

  expect_corrected(apply(accepted, labeled), accepted, labeled)
  expect apply(accepted.reversed(), labeled) == apply(accepted, labeled)
}
