// Nonnegative matrix factorization, V ≈ W H, where each column of V is the power in a patch of
// bands and frames. `learn_part` finds a column of W, and `mix` finds a column of H for a known W.
//
// Both minimize the beta divergence with beta = 1/2. Powers add when sounds overlap, and this beta
// gives a stroke's faint upper bands a say beside its loud low ones, as least squares wouldn't.
import math

pub type Column = List<F64>

const learning_rounds = 10
const mixing_rounds = 40

// Power this far below a column's mean (50 dB) is treated as silence.
const silence = 1e-5

// Returns how far `model` is from `observed`, which is 0 if they're equal.
fn divergence(observed: [F64], model: [F64]) -> F64 {
  math.sum_of_pairs(observed, model, (v, m) => 2.0 * (v.sqrt() - m.sqrt()).powi(2) / m.sqrt())
}

// Returns a power to add to every cell, since the divergence isn't defined at 0.
fn floor_of(column: [F64]) -> F64 {
  require math.sum(column) > 0.0

  silence * math.sum(column) / F64(column.size)
}

fn raised(column: [F64], floor: F64) -> Column { column.map(power => power + floor) }

// Returns the multiple of `part` that diverges least from `observed`.
fn best_gain(part: [F64], observed: [F64]) -> F64 {
  math.sum_of_pairs(observed, part, (v, w) => v / w.sqrt()) / math.sum_of(part, w => w.sqrt())
}

// Returns the one part that best explains every column as a multiple of it. It adds up to 1. Loud
// and soft columns count alike, and none may be silent.
pub fn learn_part(columns: [Column]) -> Column {
  require not columns.is_empty()

  observed = columns.map(column => normalized(raised(column, floor_of(column))))
  rows = List.filled_by(columns[0].size, cell => observed.map(column => column[cell]))
  var part = List.filled(rows.size, 1.0)
  for _ in 0..learning_rounds {
    gains = observed.map(column => best_gain(part, column))
    part = rows.map(row => best_gain(gains, row))
  }

  normalized(part)
}

pub fn normalized(column: [F64]) -> Column {
  total = math.sum(column)
  column.map(power => power / total)
}

simd fn weighted_sum(parts: [Column], gains: [F64], floor: F64, edit out: [F64]) {
  out.fill(floor)
  for k, part in parts {
    gain = gains[k]
    for cell in 0..out.size { out[cell] += gain * part[cell] }
  }
}

// `gains` has one for each part, and `misfit` is the divergence that remains.
pub data Mixture { gains: List<F64>, misfit: F64 }

// Explains `column`, which may not be silent, as a nonnegative mixture of `parts`.
pub simd fn mix(parts: [Column], column: [F64], rounds: Int = mixing_rounds) -> Mixture {
  floor = floor_of(column)
  observed = raised(column, floor)

  // Every part starts with the same share of the power, so none is favored by its position.
  share = math.sum(column) / F64(parts.size)
  var gains = parts.map(part => if math.sum(part) > 0.0 { share / math.sum(part) } else { 0.0 })
  var model = List.filled(column.size, 0.0)
  var upward = List.filled(column.size, 0.0), downward = List.filled(column.size, 0.0)
  for _ in 0..rounds {
    weighted_sum(parts, gains, floor, edit model)
    for cell in 0..model.size {
      weight = 1.0 / model[cell].sqrt()
      downward[cell] = weight
      upward[cell] = observed[cell] * weight * weight * weight
    }

    // A gain is only ever multiplied by a positive ratio, so it can't go negative.
    for k, part in parts {
      if gains[k] > 0.0 {
        gains[k] *= math.dot(part, upward) / math.dot(part, downward)
      }
    }
  }

  weighted_sum(parts, gains, floor, edit model)
  Mixture { gains, misfit: divergence(observed, model) }
}
