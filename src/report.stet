// The text that the command prints.
import printf
import unicode
import ./examples { ExampleSet }
import ./kit
import ./listing { Line, Stroke }
import ./marks { Repetition }
import ./opening
import ./placement { Place }
import ./verdict { Verdict }

pub fn seconds(time: Duration) -> Text { time.float_seconds().to_fixed(3) }

type Row { figures: List<Text>, last: Text }

// Names go in the last column, which bypasses the formatter, since that would drop direction marks.
fn tabulate(header: Row, body: [Row]) -> Text {
  rows = [header] + body
  alignments = List.filled(header.figures.size, unicode.Align.right)
  aligned = unicode.format_table(rows.map(row => row.figures), alignments)
  var text = ""
  for i, line in aligned.lines() { text.add("  {line}  {rows[i].last}\n") }
  text
}

pub fn of_examples(sets: [ExampleSet], skipped: [Text]) -> Text {
  var text = "Examples\n"
    + tabulate(Row { figures: ["found", "clean"], last: "stroke" }, sets.map(set => Row {
      figures: ["{set.examples.size}", "{set.clean_count()}"],
      last: set.name,
    }))

  for set in sets {
    for example in set.examples {
      flaw = example.flaw else continue
      file = printf.replace_control_chars(example.file)
      text.add("  Set aside {set.name}/{file} at {seconds(example.time)} s: {flaw.message}.\n")
    }
  }

  for file in skipped {
    shown = printf.replace_control_chars(file)
    text.add("  Skipped {shown}: it isn't a .wav file in a stroke's folder.\n")
  }

  text
}

pub fn of_refusal(refusal: kit.Refusal) -> Text {
  match refusal {
    :no_types => "there are no stroke types: give each one a folder of its own examples"
    :too_few_examples(names) =>
      "too few clean examples of {names.join(", ")}: each type needs {kit.min_clean_examples}"
  }
}

fn describe_verdict(verdict: Verdict) -> Text {
  claim if verdict is :named(name) { result == name }

  match verdict {
    :named(name) => name
    :at_start(name) => "{name} (uncertain: at the very start)"
    :uncertain(names) => "{names.join(" / ")} (uncertain)"
    :unmatched => "(uncertain: matches no type)"
  }
}

pub fn describe(stroke: Stroke) -> Text {
  claim if stroke.origin == :labeled and stroke.verdict is :named(name) { result == name }

  words = describe_verdict(stroke.verdict)
  match stroke.origin {
    :labeled => words
    :named_by_hand => "{words} (named by hand)"
    :added_by_hand => "{words} (added by hand)"
  }
}

fn line_row(line: Line) -> Row {
  time = seconds(line.time())
  match line {
    :stroke(stroke) => Row { figures: [time, "{stroke.strength}"], last: describe(stroke) }
    :room(_) => Row { figures: [time, "-"], last: "(taken for the room)" }
    :dropped(_) => Row { figures: [time, "-"], last: "(dropped by hand)" }
  }
}

fn room_count(lines: [Line]) -> Int { lines.count(line => line is :room(_)) }

fn dropped_count(lines: [Line]) -> Int { lines.count(line => line is :dropped(_)) }

pub fn of_corrections(lines: [Line]) -> Text {
  named = lines.count(line => line.has_origin(:named_by_hand))
  added = lines.count(line => line.has_origin(:added_by_hand))
  "Corrections: {named} named, {added} added, {dropped_count(lines)} dropped\n"
}

pub fn of_strokes(lines: [Line]) -> Text {
  if lines.is_empty() { return "No strokes were heard.\n" }

  strokes = listing.strokes_in(lines)
  uncertain = strokes.count(stroke => stroke.verdict is not :named(_))
  var heading = "Strokes: {strokes.size}, with {uncertain} uncertain"
  room = room_count(lines)
  noun = if room == 1 { "sound" } else { "sounds" }
  if room > 0 { heading += ", and {room} {noun} taken for the room" }

  "{heading}\n" + tabulate(
    Row { figures: ["time (s)", "strength"], last: "stroke" },
    lines.map(line => line_row(line)),
  )
}

pub fn of_marks(moved: opening.Moved) -> Text {
  total = moved.marks.size
  var text = "Marks: {total - moved.left.size} of {total} on {moved.name}\n"
  for time in moved.left { text.add("  Left at {seconds(time)} s.\n") }
  text
}

fn outside_count(strokes: [Stroke], repetitions: [Repetition]) -> Int {
  strokes.count(stroke => not repetitions.any(one => marks.belongs_to(stroke.time, one)))
}

// The lines at the places, outside the repetitions, taken for the room and dropped add up to the
// whole list.
pub proof fn each_line_is_counted_once(lines: [Line], repetitions: [Repetition]) {
  require marks.share_no_stroke(repetitions)

  spec strokes = listing.strokes_in(lines)
  claim if placement.find_places(strokes, repetitions) returns places {
    placement.total_counted(places)
        + outside_count(strokes, repetitions)
        + room_count(lines)
        + dropped_count(lines)
      == lines.size
  }

  prove strokes.size + room_count(lines) + dropped_count(lines) == lines.size
  placement.repetitions_share_out_the_strokes(strokes, repetitions)
}

pub fn of_repetitions(strokes: [Stroke], repetitions: [Repetition]) -> Text {
  var rows = List<Row>()
  for index, repetition in repetitions {
    count = strokes.count(stroke => marks.belongs_to(stroke.time, repetition))
    rows.push(Row {
      figures: ["{index + 1}", seconds(repetition.start), seconds(repetition.length())],
      last: "{count}",
    })
  }

  outside = outside_count(strokes, repetitions)
  "Repetitions: {repetitions.size}, with {outside.with_noun("stroke", "strokes")} outside them\n"
    + tabulate(Row { figures: ["number", "start (s)", "length (s)"], last: "strokes" }, rows)
}

// Adding 0 turns a negative zero into a plain one.
pub fn rounded(number: F64, places: Int) -> Text {
  (number.round_to(places) + 0.0).to_fixed(places)
}

pub fn milliseconds(in_seconds: F64) -> Text { rounded(1000.0 * in_seconds, 0) }

// Lists what was played at a place, commonest first.
fn tally(place: Place) -> Text {
  entries = place.name_counts.entry_list().sorted_by(entry => -entry.value)
  var parts = entries.map(entry => "{entry.key} ×{entry.value}")
  if place.uncertain_count() > 0 { parts.push("(uncertain) ×{place.uncertain_count()}") }
  parts.join(", ")
}

fn place_row(place: Place, repetition_count: Int) -> Row {
  figures: List<Text> = [
    rounded(100.0 * place.position(), 1),
    milliseconds(place.seconds_after_mark()),
    place.spread().map(spread => milliseconds(spread)) else "-",
    rounded(place.strength(), 0),
    "{place.strokes.size}/{repetition_count}",
  ]

  Row { figures, last: tally(place) }
}

pub fn of_places(places: [Place], repetition_count: Int) -> Text {
  figures: List<Text> = ["place (%)", "after mark (ms)", "spread (ms)", "strength", "played"]
  "Placement\n" + tabulate(
    Row { figures, last: "stroke" },
    places.map(place => place_row(place, repetition_count)),
  )
}
