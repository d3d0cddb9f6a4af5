// Reads the teacher's files.
import io
import ./clipping
import ./corrections
import ./examples { ExampleSet, Take }
import ./listing { Labeled, Line, Stroke }
import ./marks { Mark }
import ./marks_file
import ./opening
import ./sound { Sound }
import ./typed_name
import ./wav

pub data BadInput { message: Text }

pub fn read_sound(path: Path) -> Sound {
  var decoded = wav.decode(io.read(path)) catch wav.Problem(problem) {
    fail BadInput { message: "{path.text()}: {problem.message}" }
  }

  clipping.repair(edit decoded)
  decoded.remove_offset()
  decoded
}

fn bad_line(path: Path, line: Int, reason: Str) -> BadInput {
  BadInput { message: "{path.text()}: line {line}: {reason}" }
}

pub fn read_marks(path: Path, recording_length: Duration) -> marks_file.Written {
  claim if succeeds {
    marks.share_no_stroke(result.repetitions) and marks.follow_each_other(result.marks, overlap: 0s)
  }

  marks_file.parse(io.read_text(path), recording_length) catch marks_file.BadMark(bad) {
    fail bad_line(path, bad.line, bad.mistake.message)
  }
}

// Returns the name that she gave to --opens-with, as its folder spells it.
pub fn opening_name(typed: Str, names: [Text]) -> Text {
  typed_name.find(typed, names) catch mistake {
    fail BadInput { message: "--opens-with: {mistake.message}" }
  }
}

// Moves the marks that were read from `path`.
pub fn moved_marks(path: Path, written: [Mark], strokes: [Stroke], name: Str) -> opening.Moved {
  proved require marks.follow_each_other(written, overlap: 0s)

  opening.move_marks(written, strokes, name) catch opening.NoLength(bad) {
    fail bad_line(path, bad.line, opening.no_length_message)
  }
}

// Returns the list as it's corrected by the file at `path`.
pub fn corrected(
  path: Path,
  labeled: Labeled,
  names: [Text],
  recording_length: Duration,
) -> List<Line> {
  proved require listing.is_in_order(labeled.lines)
  claim before corrections.apply(wanted, uncorrected) {
    corrections.parse returned wanted and identical(uncorrected, labeled)
  }

  claim if succeeds { corrections.apply returned result }

  text = io.read_text(path)
  corrections.apply(
    corrections.parse(text, names, recording_length),
    labeled,
  ) catch corrections.BadCorrection(bad) {
    fail bad_line(path, bad.line, bad.mistake.message)
  }
}

// Returns false if the name holds a control character, bytes that aren't UTF-8, or a character that
// SVG forbids. The invisible direction marks that come with Arabic script are harmless.
fn can_be_shown(name: Str) -> Bool {
  if name.chars.any(c => c is '\u{fffe}' | '\u{ffff}') { return false }
  name.chars.all(c => not c.is_unsafe_to_print() or c is '\u{200e}' | '\u{200f}' | '\u{61c}')
}

// Operating systems leave hidden files and folders among a person's own.
fn visible_names(folder: Path) -> List<Text> {
  io.list_names(folder).filter(name => not name.starts_with("."))
}

fn is_wav(file: Str) -> Bool { file.lower_ascii().ends_with(".wav") }

// `skipped` has the files that weren't read, since they aren't WAV files in a stroke's folder.
pub data ExampleFolder { sets: List<ExampleSet> = [], skipped: List<Text> = [] }

// Each folder inside `folder` is a stroke type, and its name is the stroke's.
pub fn read_examples(folder: Path) -> ExampleFolder {
  claim if succeeds {
    every set in result.sets { examples.has_no_copies(set.examples) }
  }

  var found = ExampleFolder {}
  for name in visible_names(folder) {
    if io.stat("{folder}/{name}")?.kind != :folder {
      found.skipped.push(name)
      continue
    }

    if not can_be_shown(name) {
      fail BadInput { message: "the name {name} can't be shown as written" }
    }

    var takes = List<Take>()
    for file in visible_names("{folder}/{name}") {
      if is_wav(file) {
        takes.push(Take { file, sound: read_sound("{folder}/{name}/{file}") })
      } else {
        found.skipped.push("{name}/{file}")
      }
    }

    found.sets.push(examples.review(name, takes))
  }

  found
}
