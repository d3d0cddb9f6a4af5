import cli
import io
import printf
import system
import ./chart
import ./chart_file
import ./inputs
import ./kit
import ./labeling
import ./listing
import ./marks
import ./marks_file
import ./opening
import ./placement
import ./report

// Learns a drummer's strokes from examples, and marks them in a recording.
data Options {
  examples: cli.File,  // a folder that holds, for each stroke, a folder of WAV files with its name
  recording: cli.File?,  // the WAV file to label. Without it, only the examples are checked
  marks: cli.File?,  // a text file of the times at which repetitions start, and the last one ends
  opens_with: cli.AnyText?,  // move each mark onto the nearest stroke of this type, within 100 ms
  chart: cli.File?,  // where to save a timing chart, as SVG
  corrections: cli.File?,  // a text file of the lines to name, drop or add in the list
}
  where recording is not none or (marks is none and chart is none),
    "--marks and --chart need a RECORDING",
    recording is not none or corrections is none, "--corrections needs a RECORDING",
    marks is not none or opens_with is none, "--opens-with needs --marks"

Options is cli.Cli {
  examples as "EXAMPLES", recording as "RECORDING", opens_with as "--opens-with NAME"
}

// Her files are only ever read. Saving the chart is the one way that any file is changed.
claim never uses files except [files.read, chart_file.save]

// The chart is for sharing, so its title leaves out her folders.
fn file_name(path: Str) -> Str { path.cut_last('/').1 else path }

fn run(options: Options) {
  // Labeling never begins unless every type was accepted.
  claim before kit.learn(judged) {
    inputs.read_examples returned inputs.ExampleFolder { sets: judged, .. }
  }

  claim before labeling.label(accepted, _) { kit.learn returned accepted }

  // What's listed, summarized and drawn is the strokes as they were labeled, with her corrections
  // if she gave any, whatever her marks say.
  claim before inputs.corrected(_, uncorrected, _, _) { labeling.label returned uncorrected }
  claim before report.of_strokes(listed) {
    if options.corrections is none {
      labeling.label returned listing.Labeled { lines: listed, .. }
    } else {
      inputs.corrected returned listed
    }
  }

  claim before listing.strokes_in(listed) {
    if options.corrections is none {
      labeling.label returned listing.Labeled { lines: listed, .. }
    } else {
      inputs.corrected returned listed
    }
  }

  // Her own marks are moved onto the listed strokes, and only if she asks for that.
  claim if options.opens_with is none { opening.move_marks never called }
  claim before opening.move_marks(tapped, candidates, chosen) {
    inputs.read_marks returned marks_file.Written { marks: tapped, .. }
      and listing.strokes_in returned candidates
      and inputs.opening_name returned chosen
  }

  // The places, the repetitions and the chart then all use the moved marks.
  claim before placement.find_places(_, marked) {
    if options.opens_with is not none {
      opening.move_marks returned opening.Moved { repetitions: marked, .. }
    }
  }

  claim before report.of_repetitions(_, marked) { placement.find_places(_, marked) returned _ }
  claim before chart.draw(_, _, _, marked, _) { placement.find_places(_, marked) returned _ }

  claim before report.of_repetitions(counted, _) { listing.strokes_in returned counted }
  claim before placement.find_places(placed, marked) {
    listing.strokes_in returned placed and marks.share_no_stroke(marked)
  }

  claim before report.of_places(summarized, _) { placement.find_places returned summarized }
  claim before chart.draw(_, _, drawn, _, averaged) {
    listing.strokes_in returned drawn and placement.find_places returned averaged
  }

  found = inputs.read_examples(options.examples.path())
  io.write_stdout(report.of_examples(found.sets, found.skipped))
  learned = kit.learn(found.sets)

  recording_file = options.recording else return
  recording = inputs.read_sound(recording_file.path())
  written = if options.marks is some(file) {
    inputs.read_marks(file.path(), recording.length())
  } else {
    marks_file.Written {}
  }

  names = learned.types.map(stroke_type => stroke_type.name)
  opening_name = options.opens_with.map(typed => inputs.opening_name(typed.text(), names))
  labeled = labeling.label(learned, recording)
  lines = if options.corrections is some(file) {
    inputs.corrected(file.path(), labeled, names, recording.length())
  } else {
    labeled.lines
  }

  strokes = listing.strokes_in(lines)
  moved = if options.marks is some(file) and opening_name is some(name) {
    inputs.moved_marks(file.path(), written.marks, strokes, name)
  } else {
    none
  }

  if options.corrections is not none { io.write_stdout("\n" + report.of_corrections(lines)) }
  io.write_stdout("\n" + report.of_strokes(lines))
  if moved is some(outcome) { io.write_stdout("\n" + report.of_marks(outcome)) }

  repetitions = moved?.repetitions else written.repetitions
  places = placement.find_places(strokes, repetitions)
  if not repetitions.is_empty() {
    io.write_stdout("\n" + report.of_repetitions(strokes, repetitions))
  }

  if not places.is_empty() {
    io.write_stdout("\n" + report.of_places(places, repetitions.size))
  }

  if options.chart is some(file) {
    title = printf.replace_control_chars(file_name(recording_file.text()))
    chart_file.save(file.path(), chart.draw(title, names, strokes, repetitions, places).xml())
  }
}

fn complain(message: Str) -> u8 { io.report(2, "sabar: {system.unquoted_line(message)}") }

// A log line would escape the direction marks in her names, which were checked as they were read.
fn refuse(refusal: kit.Refusal) -> u8 {
  _ = Stderr.write("sabar: {report.of_refusal(refusal)}\n")
  1
}

fn main() -> u8 {
  options = cli.read<Options>("sabar") catch e { return cli.report(e) }
  run(options) catch failure {
    return match failure {
      kit.Refusal(refusal) => refuse(refusal)
      inputs.BadInput(input) => complain(input.message)
      io.Error(e) => complain("{e.unquoted()}")
    }
  }

  0
}
