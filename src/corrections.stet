// Reads the corrections that she makes to the list, and carries them out.
import unicode
import ./listing { Labeled, Line, Stroke }
import ./percent { Percent }
import ./typed_lines
import ./typed_name

// A line can be named or dropped from this far away.
const reach = 20ms

// An added stroke is at least this far from every other line.
const min_gap = 5ms

// A name is spelled as its folder is.
pub type Change = name(Text) | drop | add(strength: Percent, name: Text)

// `line` is its line number in her file.
pub data Correction { line: Int, time: Duration, change: Change }

pub table Mistake | message: Str {
  not_a_time      | typed_lines.expected_a_time
  not_a_change    | "expected name NAME, drop, or add STRENGTH NAME after the time"
  not_a_strength  | "expected a strength, which is a whole number from 1 to 100"
  unknown_name    | typed_name.Mistake.unknown.message
  ambiguous_name  | typed_name.Mistake.ambiguous.message
  after_recording | "an added stroke has to come before the recording's end"
  no_line         | "no line of the uncorrected list is within 20 ms of this time"
  same_line       | "an earlier correction applies to the same line of the list"
  too_close       | "an added stroke has to be at least 5 ms from every other line of the list"
}

pub data BadCorrection { line: Int, mistake: Mistake }

// Returns the first word, and the rest.
fn first_word(text: Str) -> (Str, Str) {
  unicode.split_prefix_where(unicode.trim(text), c => not c.is_space())
}

fn parse_name(text: Str, names: [Text]) -> Text {
  typed_name.find(text, names) catch mistake {
    match mistake {
      :unknown => fail Mistake.unknown_name
      :ambiguous => fail Mistake.ambiguous_name
    }
  }
}

fn parse_strength(text: Str) -> Percent? {
  number = try text.to_u64()
  if number == 0 { none } else { Percent.of(number) }
}

fn parse_change(text: Str, names: [Text]) -> Change {
  match first_word(text) {
    ("name", name) => :name(parse_name(name, names))
    ("drop", "") => :drop
    ("add", rest) => {
      (digits, name) = first_word(rest)
      strength = parse_strength(digits) else fail Mistake.not_a_strength
      :add(strength, parse_name(name, names))
    }
    else => fail Mistake.not_a_change
  }
}

pub fn parse(text: Str, names: [Text], recording_length: Duration) -> List<Correction> {
  var corrections = List<Correction>()
  for (line, written) in typed_lines.numbered_lines(text) {
    (first, rest) = first_word(written)
    time = typed_lines.parse_time(first) else fail BadCorrection { line, mistake: :not_a_time }
    change = parse_change(rest, names) catch mistake { fail BadCorrection { line, mistake } }
    if change is :add(_, _) and time >= recording_length {
      fail BadCorrection { line, mistake: :after_recording }
    }

    corrections.push(Correction { line, time, change })
  }

  corrections
}

// The line at this index is the nearest, or the earlier on a tie, and is at most 20 ms away.
spec fn is_target(lines: [Line], time: Duration, at: Int) -> Bool {
  line = lines.get(at) else return false
  distance = (line.time() - time).abs()
  distance <= 20ms and every i, other in lines {
    if i < at {
      distance < (other.time() - time).abs()
    } else {
      distance <= (other.time() - time).abs()
    }
  }
}

// Returns the index of the line that a name or a drop at this time applies to.
fn target(lines: [Line], time: Duration) -> Int? {
  claim every at in 0..lines.size { (result == at) == is_target(lines, time, at) }

  nearest = try lines.find_min_by(line => (line.time() - time).abs())
  if (lines[nearest].time() - time).abs() <= reach { nearest } else { none }
}

// A named stroke has no strength until the list is scaled.
fn Change.line_at(self, time: Duration) -> Line {
  match self {
    :name(name) =>
      :stroke(Stroke { time, verdict: :named(name), strength: 0, origin: :named_by_hand })
    :drop => :dropped(time)
    :add(strength, name) =>
      :stroke(Stroke { time, verdict: :named(name), strength, origin: :added_by_hand })
  }
}

fn has_gap_at(lines: [Line], time: Duration) -> Bool {
  lines.all(line => (line.time() - time).abs() >= min_gap)
}

spec fn shows(line: Line, change: Change) -> Bool {
  :stroke(stroke) = line else return line is :dropped(_) and change is :drop
  match change {
    :name(name) => stroke.origin == :named_by_hand and stroke.verdict == :named(name)
    :drop => false
    :add(strength, name) => stroke.origin == :added_by_hand
      and stroke.verdict == :named(name)
      and stroke.strength == strength
  }
}

spec fn applies_to(correction: Correction, lines: [Line], at: Int) -> Bool {
  correction.change is not :add(_, _) and is_target(lines, correction.time, at)
}

spec fn are_apart(added: [Line], heard: [Line]) -> Bool {
  every i, line in added {
    (every other in heard { other.time() != line.time() })
      and every earlier in 0..i { added[earlier].time() != line.time() }
  }
}

fn merged(heard: [Line], added: [Line]) -> List<Line> {
  proved require listing.is_in_order(heard) and are_apart(added, heard)
  claim result.size == heard.size + added.size
  claim every line in heard { result.has(line) }
  claim every line in added { result.has(line) }
  claim listing.is_in_order(result)

  (heard + added).sorted_by(line => line.time())
}

pub fn apply(corrections: [Correction], labeled: Labeled) -> List<Line> {
  proved require listing.is_in_order(labeled.lines)

  // A line that she hasn't corrected changes in nothing but its strength.
  claim if succeeds {
    every at, was in labeled.lines {
      (any one in corrections { applies_to(one, labeled.lines, at) })
        or any line in result { listing.is_same_but_for_strength(line, was) }
    }
  }

  // A name or a drop is shown at the time of the line that it applies to, and an added stroke at
  // exactly her time.
  claim if succeeds {
    every one in corrections {
      if one.change is :add(_, _) {
        any line in result { shows(line, one.change) and line.time() == one.time }
      } else {
        any at, was in labeled.lines {
          applies_to(one, labeled.lines, at)
            and any line in result { shows(line, one.change) and line.time() == was.time() }
        }
      }
    }
  }

  // Only an added stroke makes a new line. The lines are in order, and no two share a time.
  claim if succeeds {
    result.size == labeled.lines.size + corrections.count(one => one.change is :add(_, _))
  }

  claim if succeeds { listing.is_in_order(result) }

  var heard = copy labeled.lines, added = List<Line>(), corrected = Set<Int>()
  for done, correction in corrections {
    invariant every at, was in labeled.lines { heard[at].time() == was.time() }
    invariant every at, was in labeled.lines {
      heard[at] == was or any one in corrections { applies_to(one, labeled.lines, at) }
    }

    invariant every one in corrections[..done] {
      if one.change is :add(_, _) {
        any line in added { shows(line, one.change) and line.time() == one.time }
      } else {
        any at in 0..heard.size {
          applies_to(one, labeled.lines, at) and corrected.has(at) and shows(heard[at], one.change)
        }
      }
    }

    invariant are_apart(added, labeled.lines)

    Correction { line, time, change } = correction
    if change is :add(_, _) {
      if not (has_gap_at(labeled.lines, time) and has_gap_at(added, time)) {
        fail BadCorrection { line, mistake: :too_close }
      }

      added.push(change.line_at(time))
    } else {
      at = target(labeled.lines, time) else fail BadCorrection { line, mistake: :no_line }
      if corrected.has(at) { fail BadCorrection { line, mistake: :same_line } }
      corrected.add(at)
      heard[at] = change.line_at(heard[at].time())
    }
  }

  merged(listing.scaled(heard, labeled.amplitudes), added)
}
