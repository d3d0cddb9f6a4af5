import cli
import io
import system
import ./inputs
import ./kit
import ./report

// Learns a drummer's strokes from examples, and marks them in a recording.
data Options {
  examples: cli.File,  // a folder that holds, for each stroke, a folder of WAV files with its name
}

Options is cli.Cli { examples as "EXAMPLES" }

fn run(options: Options) {
  found = inputs.read_examples(options.examples.path())
  io.write_stdout(report.of_examples(found.sets, found.skipped))
  _ = kit.learn(found.sets)
}

fn complain(exit_code: u8, message: Str) -> u8 {
  io.report(exit_code, "sabar: {system.unquoted_line(message)}")
}

fn main() -> u8 {
  options = cli.read<Options>("sabar") catch e { return cli.report(e) }
  run(options) catch failure {
    return match failure {
      kit.Refusal(refusal) => complain(1, report.of_refusal(refusal))
      inputs.BadInput(input) => complain(2, input.message)
      io.Error(e) => complain(2, "{e.unquoted()}")
    }
  }

  0
}
