// Finds the strokes in the teacher's example files, and sorts the clean ones from the rest.
import math
import ./aftersound
import ./attacks
import ./shape { Shape }
import ./sound { Sound }
import ./spectrum { Analyzer, power_ratio }

// A clean stroke peaks this far above the sound before it, and above where its file cuts it off.
const clearance = power_ratio(20.0)

// A file that has been normalized touches full scale without being clipped.
const max_clipped_samples = 3

const loudest_echo = power_ratio(-15.0)
const faintest = power_ratio(-25.0)
const min_likeness = 0.65

pub table Flaw  | message: Str {
  clipped       | "it's clipped"
  crowded       | "another stroke comes within a quarter of a second"
  noisy         | "there's too much noise or ringing just before it"
  cut_off       | "the file ends while it's still ringing"
  faint         | "it's far fainter than another example in its file"
  copied        | "it's a copy of another example"
  unlike_others | "it doesn't sound like the other examples"
}

// One file of examples, which may hold any number of strokes.
pub data Take { file: Text, sound: Sound }

pub data Example { file: Text, time: Duration, shape: Shape, flaw: Flaw? }

// All the examples that were found for one of her names.
pub data ExampleSet { name: Text, examples: List<Example> }

pub fn ExampleSet.clean_count(self) -> Int { @examples.count(example => example.flaw is none) }

pub fn clean_shapes(examples: [Example]) -> List<Shape> {
  examples.filter(example => example.flaw is none).map(example => example.shape)
}

fn flaw_of(analyzer: Analyzer, all_attacks: [Int], attack: Int, peak_power: F64) -> Flaw? {
  recorded = analyzer.sound
  length = recorded.samples_in(shape.length)
  reach = recorded.samples_in(shape.frame_reach + 2ms)
  end = recorded.samples.size
  if recorded.clipped.count(at => attack <= at < attack + length) > max_clipped_samples {
    return :clipped
  }

  if all_attacks.any(other => 0 < (other - attack).abs() < length) { return :crowded }

  quiet = peak_power / clearance
  if math.sum(analyzer.spectrum_at(attack - reach)) > quiet { return :noisy }
  if end + reach < attack + length and math.sum(analyzer.spectrum_at(end - reach)) > quiet {
    return :cut_off
  }

  none
}

// Returns the attacks that aren't just the room's answer to an earlier one, each with its shape.
fn without_aftersounds(analyzer: Analyzer, all_attacks: [Int]) -> List<(Int, Shape)> {
  var strokes = List<(Int, Shape)>()
  for i, attack in all_attacks {
    next = all_attacks.get(i + 1) else analyzer.sound.samples.size
    if strokes.any(((stroke, _)) => aftersound.is_part_of(analyzer.sound, attack, next, stroke)) {
      continue
    }

    measured = shape.measure(analyzer, attack)
    is_echo = strokes.last() is some((earlier_attack, earlier))
      and attack - earlier_attack < analyzer.sound.samples_in(shape.length)
      and measured.peak_power() < loudest_echo * earlier.peak_power()
    if not is_echo { strokes.push((attack, measured)) }
  }

  strokes
}

// Taps and creaks between her strokes could otherwise be learned instead, if they outnumber them or
// the strokes are all set aside.
fn flag_faint(edit examples: [Example]) {
  loudest = examples.map(example => example.shape.peak_power()).max_by(power => power) else return
  for edit example in examples {
    if example.flaw is none and example.shape.peak_power() < faintest * loudest {
      example.flaw = :faint
    }
  }
}

fn examples_in(source: Take) -> List<Example> {
  found = attacks.find(source.sound)
  analyzer = shape.analyzer_for(found.dry else source.sound, spectrum.band_count(source.sound.rate))
  strokes = without_aftersounds(analyzer, found.attacks)
  all_attacks = strokes.map(((attack, _)) => attack)
  var examples = strokes.map(((attack, measured)) => {
    flaw = flaw_of(analyzer, all_attacks, attack, measured.peak_power())
    Example { file: source.file, time: source.sound.time_of(attack), shape: measured, flaw }
  })

  flag_faint(edit examples)
  examples
}

// No stroke is among the clean examples twice.
pub spec fn has_no_copies(examples: [Example]) -> Bool {
  every later in 0..examples.size {
    every earlier in 0..later {
      if examples[earlier].flaw is none and examples[later].flaw is none {
        examples[later].shape != examples[earlier].shape
      }
    }
  }
}

// One stroke says nothing of how her strokes vary, however many files it's saved in.
fn flag_copies(edit examples: [Example]) {
  claim has_no_copies(examples)

  for later in 0..examples.size {
    if examples[later].flaw is not none { continue }
    is_copy = examples[..later].any(earlier => {
      earlier.flaw is none and examples[later].shape.is_copy_of(earlier.shape)
    })

    if is_copy { examples[later].flaw = :copied }
  }
}

// A cough, or a stroke in the wrong folder, would otherwise be learned as part of the type.
fn flag_strays(edit examples: [Example]) {
  claim if has_no_copies(old examples) { has_no_copies(examples) }

  clean = clean_shapes(examples)
  typical = clean.max_by(one => math.sum_of(clean, other => one.likeness(other))) else return
  for edit example in examples {
    if example.flaw is none and example.shape.likeness(typical) < min_likeness {
      example.flaw = :unlike_others
    }
  }
}

pub fn review(name: Str, takes: [Take]) -> ExampleSet {
  claim result.name == name
  claim has_no_copies(result.examples)

  var examples = takes.flat_map(source => examples_in(source))
  flag_copies(edit examples)
  flag_strays(edit examples)
  ExampleSet { name, examples }
}
