const her_names: List<Text> = ["gin", "tàn", "pa\u{300}x sec", " 2 # ŋ\u{a0}"]

fn changes(text: Str, names: [Text] = her_names) -> List<Change> {
  parse(text, names, 2m).map(correction => correction.change)
}

test "times, blank lines, comments and line endings are as in marks" {
  lines = ["\u{feff}# take 2", "0.682 name tàn", " \t", "1:04.25\tdrop ", " 2,31  add 40 gin", " #"]
  expect parse(lines.join(each("\n", "\r\n", "\r")), her_names, 2m) == [
    Correction { line: 2, time: 682ms, change: :name("tàn") },
    Correction { line: 4, time: 64.25s, change: :drop },
    Correction { line: 5, time: 2.31s, change: :add(40, "gin") },
  ]

  expect changes("") == []
}

test "a name is the rest of the line, and comes back as its folder spells it" {
  (typed, index) = each(("ta\u{300}n", 1), ("\u{a0} pàx sec\t\u{a0}", 2), ("2 # ŋ", 3))
  name = her_names[index]
  expect changes("1 name {typed}\n2 add 7 {typed}") == [:name(name), :add(7, name)]
}

test "a name has to fit exactly one type" {
  start = each("1 name", "1 add 7")
  typed = each("", "Gin", "gi", "tan", "pàx", "pàx  sec", "gin # soft", "ｇin")
  expect changes("{start} {typed}") fails BadCorrection { line: 1, mistake: :unknown_name }
  expect changes("{start} tàn", ["tàn", each("ta\u{300}n", "tàn ")]) fails BadCorrection {
    line: 1,
    mistake: :ambiguous_name,
  }

  expect changes("1 name Gin", ["gin", "Gin"]) == [:name("Gin")]
}

test "a line that isn't a correction is refused, and never skipped" {
  for line in ["drop", "-1 drop", "1:60 drop", "1drop", `\ 1 drop`] {
    expect changes("\n{line}") fails BadCorrection { line: 2, mistake: :not_a_time }
  }

  for line in ["1", "1 gin", "1 Drop", "1 drop gin", "1 drop 2 drop", "1 namegin", "1 2 drop"] {
    expect changes("\n{line}") fails BadCorrection { line: 2, mistake: :not_a_change }
  }
}

test "an added stroke's strength is a whole number from 1 to 100" {
  expect changes("1 add 1 gin\n2 add 100 gin") == [:add(1, "gin"), :add(100, "gin")]
  strength = each("", "0", "101", "-5", "+5", "40.0", "40%", "99999999999999999999999")
  expect changes("1 add {strength} gin") fails BadCorrection { line: 1, mistake: :not_a_strength }
}

test "only an added stroke's time has to be before the recording's end" {
  expect changes("119.999999 add 9 gin\n120.01 drop") == [:add(9, "gin"), :drop]
  expect changes("120 add 9 gin") fails BadCorrection { line: 1, mistake: :after_recording }
}

test "any text is read or refused" (before: Text, after: Text) {
  start = each("", "6 ", "6 name ", "6 add ")
  found = changes("{before}\n5 drop\n{start}{after}") catch _ { return }
  expect found.has(:drop)
}
