// Reads the corrections that she makes to the list.
import unicode
import ./marks
import ./verdict { Percent }

// A name is spelled as its folder is.
pub type Change = name(Text) | drop | add(strength: Percent, name: Text)

// `line` is its line number in her file.
pub data Correction { line: Int, time: Duration, change: Change }

pub table Mistake | message: Str {
  not_a_time      | marks.Mistake.not_a_time.message
  not_a_change    | "expected name NAME, drop, or add STRENGTH NAME after the time"
  not_a_strength  | "expected a strength, which is a whole number from 1 to 100"
  unknown_name    | "expected the name of one of the stroke types"
  ambiguous_name  | "this name fits more than one stroke type"
  after_recording | "an added stroke has to come before the recording's end"
}

pub data BadCorrection { line: Int, mistake: Mistake }

// Returns the first word, and the rest.
fn first_word(text: Str) -> (Str, Str) {
  unicode.split_prefix_where(unicode.trim(text), c => not c.is_space())
}

// A folder's name may have space around it too. Case matters, so this isn't `unicode.name_key`.
fn spelling(name: Str) -> Text { unicode.nfc(unicode.trim(name)) }

fn find_name(line: Int, typed: Str, names: [Text]) -> Text {
  match names.filter(name => spelling(name) == spelling(typed)) {
    [] => fail BadCorrection { line, mistake: :unknown_name }
    [only] => only
    else => fail BadCorrection { line, mistake: :ambiguous_name }
  }
}

fn parse_strength(text: Str) -> Percent? {
  number = try text.to_u64()
  if number == 0 { none } else { Percent.of(number) }
}

fn parse_change(line: Int, text: Str, names: [Text]) -> Change {
  match first_word(text) {
    ("name", name) => :name(find_name(line, name, names))
    ("drop", "") => :drop
    ("add", rest) => {
      (digits, name) = first_word(rest)
      strength = parse_strength(digits) else fail BadCorrection { line, mistake: :not_a_strength }
      :add(strength, find_name(line, name, names))
    }
    else => fail BadCorrection { line, mistake: :not_a_change }
  }
}

pub fn parse(text: Str, names: [Text], recording_length: Duration) -> List<Correction> {
  var corrections = List<Correction>()
  for (line, written) in marks.numbered_lines(text) {
    (first, rest) = first_word(written)
    time = marks.parse_time(first) else fail BadCorrection { line, mistake: :not_a_time }
    change = parse_change(line, rest, names)
    if change is :add(_, _) and time >= recording_length {
      fail BadCorrection { line, mistake: :after_recording }
    }

    corrections.push(Correction { line, time, change })
  }

  corrections
}
