// Reads the corrections that she makes to the list, and carries them out.
import unicode
import ./labeling { Labeled, Line, Stroke }
import ./marks
import ./verdict { Percent }

// A line can be named or dropped from this far away.
const reach = 20ms

// An added stroke is at least this far from every other line.
const min_gap = 5ms

// A name is spelled as its folder is.
pub type Change = name(Text) | drop | add(strength: Percent, name: Text)

// `line` is its line number in her file.
pub data Correction { line: Int, time: Duration, change: Change }

pub table Mistake | message: Str {
  not_a_time      | marks.Mistake.not_a_time.message
  not_a_change    | "expected name NAME, drop, or add STRENGTH NAME after the time"
  not_a_strength  | "expected a strength, which is a whole number from 1 to 100"
  unknown_name    | "expected the name of one of the stroke types"
  ambiguous_name  | "this name fits more than one stroke type"
  after_recording | "an added stroke has to come before the recording's end"
  no_line         | "no line of the uncorrected list is within 20 ms of this time"
  same_line       | "an earlier correction applies to the same line of the list"
  too_close       | "an added stroke has to be at least 5 ms from every other line of the list"
}

pub data BadCorrection { line: Int, mistake: Mistake }

// Returns the first word, and the rest.
fn first_word(text: Str) -> (Str, Str) {
  unicode.split_prefix_where(unicode.trim(text), c => not c.is_space())
}

// A folder's name may have space around it too. Case matters, so this isn't `unicode.name_key`.
fn spelling(name: Str) -> Text { unicode.nfc(unicode.trim(name)) }

fn find_name(line: Int, typed: Str, names: [Text]) -> Text {
  match names.filter(name => spelling(name) == spelling(typed)) {
    [] => fail BadCorrection { line, mistake: :unknown_name }
    [only] => only
    else => fail BadCorrection { line, mistake: :ambiguous_name }
  }
}

fn parse_strength(text: Str) -> Percent? {
  number = try text.to_u64()
  if number == 0 { none } else { Percent.of(number) }
}

fn parse_change(line: Int, text: Str, names: [Text]) -> Change {
  match first_word(text) {
    ("name", name) => :name(find_name(line, name, names))
    ("drop", "") => :drop
    ("add", rest) => {
      (digits, name) = first_word(rest)
      strength = parse_strength(digits) else fail BadCorrection { line, mistake: :not_a_strength }
      :add(strength, find_name(line, name, names))
    }
    else => fail BadCorrection { line, mistake: :not_a_change }
  }
}

pub fn parse(text: Str, names: [Text], recording_length: Duration) -> List<Correction> {
  var corrections = List<Correction>()
  for (line, written) in marks.numbered_lines(text) {
    (first, rest) = first_word(written)
    time = marks.parse_time(first) else fail BadCorrection { line, mistake: :not_a_time }
    change = parse_change(line, rest, names)
    if change is :add(_, _) and time >= recording_length {
      fail BadCorrection { line, mistake: :after_recording }
    }

    corrections.push(Correction { line, time, change })
  }

  corrections
}

// Returns the index of the line that a name or a drop at this time applies to.
fn target(lines: [Line], time: Duration) -> Int? {
  nearest = try lines.find_min_by(line => (line.time() - time).abs())
  if (lines[nearest].time() - time).abs() <= reach { nearest } else { none }
}

// A named stroke has no strength until the list is scaled.
fn Change.line_at(self, time: Duration) -> Line {
  match self {
    :name(name) =>
      :stroke(Stroke { time, verdict: :named(name), strength: 0, origin: :named_by_hand })
    :drop => :dropped(time)
    :add(strength, name) =>
      :stroke(Stroke { time, verdict: :named(name), strength, origin: :added_by_hand })
  }
}

fn has_gap_at(lines: [Line], time: Duration) -> Bool {
  lines.all(line => (line.time() - time).abs() >= min_gap)
}

pub fn apply(corrections: [Correction], labeled: Labeled) -> List<Line> {
  var heard = copy labeled.lines, added = List<Line>(), corrected = Set<Int>()
  for correction in corrections {
    Correction { line, time, change } = correction
    if change is :add(_, _) {
      if not (has_gap_at(labeled.lines, time) and has_gap_at(added, time)) {
        fail BadCorrection { line, mistake: :too_close }
      }

      added.push(change.line_at(time))
    } else {
      at = target(labeled.lines, time) else fail BadCorrection { line, mistake: :no_line }
      if corrected.has(at) { fail BadCorrection { line, mistake: :same_line } }
      corrected.add(at)
      heard[at] = change.line_at(heard[at].time())
    }
  }

  (labeling.scaled(heard, labeled.amplitudes) + added).sorted_by(line => line.time())
}
