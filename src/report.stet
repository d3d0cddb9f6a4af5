// The text that the command prints.
import printf
import unicode
import ./examples { ExampleSet }
import ./kit
import ./labeling { Stroke }
import ./verdict { Verdict }

pub fn seconds(time: Duration) -> Text { time.float_seconds().to_fixed(3) }

type Row { figures: List<Text>, names: Text }

// Names end each line and bypass the formatter, which would trim them and drop direction marks.
fn tabulate(header: Row, body: [Row]) -> Text {
  rows = [header] + body
  alignments = List.filled(header.figures.size, unicode.Align.right)
  aligned = unicode.format_table(rows.map(row => row.figures), alignments)
  var text = ""
  for i, line in aligned.lines() { text.add("  {line}  {rows[i].names}\n") }
  text
}

pub fn of_examples(sets: [ExampleSet], skipped: [Text]) -> Text {
  var text = "Examples\n"
    + tabulate(Row { figures: ["found", "clean"], names: "stroke" }, sets.map(set => Row {
      figures: ["{set.examples.size}", "{set.clean_count()}"],
      names: set.name,
    }))

  for set in sets {
    for example in set.examples {
      flaw = example.flaw else continue
      file = printf.replace_control_chars(example.file)
      text.add("  Set aside {set.name}/{file} at {seconds(example.time)} s: {flaw.message}.\n")
    }
  }

  for file in skipped {
    shown = printf.replace_control_chars(file)
    text.add("  Skipped {shown}: it isn't a .wav file in a stroke's folder.\n")
  }

  text
}

pub fn of_refusal(refusal: kit.Refusal) -> Text {
  match refusal {
    :no_types => "there are no stroke types: give each one a folder of its own examples"
    :too_few_examples(names) =>
      "too few clean examples of {names.join(", ")}: each type needs {kit.min_clean_examples}"
  }
}

pub fn describe(verdict: Verdict) -> Text {
  claim if verdict is :named(name) { result == name }

  match verdict {
    :named(name) => name
    :uncertain(names) => "{names.join(" / ")} (uncertain)"
    :unmatched => "(uncertain: matches no type)"
  }
}

pub fn of_strokes(strokes: [Stroke]) -> Text {
  if strokes.is_empty() { return "No strokes were heard.\n" }

  uncertain = strokes.count(stroke => stroke.verdict is not :named(_))
  "Strokes: {strokes.size}, with {uncertain} uncertain\n"
    + tabulate(
      Row { figures: ["time (s)", "strength"], names: "stroke" },
      strokes.map(stroke => Row {
        figures: [seconds(stroke.time), "{stroke.strength}"],
        names: describe(stroke.verdict),
      }),
    )
}
