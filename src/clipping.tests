import ./attacks
import ./drum { loud_hands }
import ./studio { Studio }

fn found_in(sound: Sound) -> List<Int> { find(sound.samples.size, at => sound.sample(at)).sorted() }

test "a clipped ring isn't an attack, even if the recording was turned down afterward" {
  (seed, peak, is_turned_down) = (u64(each(0..6)), each(F32(2), F32(3)), each(false, true))
  hits = loud_hands(seed)
  var recorded = drum.overloaded(Studio { seed }.record(hits), peak)
  if is_turned_down {
    recorded = Sound { rate: recorded.rate, samples: recorded.samples.map(sample => 0.7 * sample) }
    recorded.clipped = found_in(recorded)
  }

  repair(edit recorded)
  attacks.expect_found(recorded, hits)
}

test "a clipped tone gets its peaks back" {
  tone = List.filled_by(1000, i => F32(1.3 * (0.04 * F64(i)).sin()))
  var recorded = drum.overloaded(Sound { rate: 16_000, samples: tone }, 1.3)
  repair(edit recorded)
  for at in 0..950 { expect (recorded.samples[at] - tone[at]).abs() < 0.04 }
}

test "a recording that isn't clipped is left alone" {
  clean = Studio {}.record(loud_hands(1))
  var repaired = Sound { ..clean, clipped: found_in(clean) }
  repair(edit repaired)
  expect repaired == clean
}

test "only clipped samples change, and they stay finite" (levels: List<i8>, is_huge: Bool) {
  scale = if is_huge { F32.max_value() / 256.0 } else { F32(0.5) }
  samples = levels.map(level => scale * F32(level.clamp(-2, 2)))
  var repaired = Sound { rate: 8000, samples }
  for at, sample in samples {
    is_extreme = samples.all(other => other <= sample) or samples.all(other => other >= sample)
    if is_extreme { repaired.clipped.push(at) }
  }

  repair(edit repaired)
  for at, sample in samples {
    expect repaired.samples[at].is_finite()
    expect repaired.clipped.has(at) or repaired.samples[at] == sample
  }
}
