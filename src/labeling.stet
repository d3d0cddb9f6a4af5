// Turns a recording into a list of strokes. Her marks never reach this module.
import parallel
import ./attacks
import ./kit { Kit }
import ./separation { Evidence }
import ./shape
import ./sound { Sound }
import ./spectrum
import ./verdict { Match, Percent, Verdict }

// `strength` is the stroke's amplitude, as a percentage of the strongest stroke's.
pub data Stroke { time: Duration, verdict: Verdict, strength: Percent }

fn percent(part: F64, whole: F64) -> Percent {
  if part == 0.0 { return 0 }
  (100.0 * part / whole).round().to_int(0, 100) else panic("a part is between 0 and its whole")
}

fn largest(amounts: [F64]) -> F64 {
  var most = 0.0
  for amount in amounts { most = max(most, amount) }
  most
}

spec fn uses_her_names(judged: Verdict, learned: Kit) -> Bool {
  every name in judged.names() {
    any stroke_type in learned.types { stroke_type.name == name }
  }
}

fn verdict_on(learned: Kit, evidence: Evidence) -> Verdict {
  claim uses_her_names(result, learned)

  // Only `judge` gives names, and it's shown every type.
  claim if result is not :unmatched { verdict.judge returned result }
  claim before verdict.judge(matches) {
    matches.size == learned.types.size
      and every k, one in matches { one.name == learned.types[k].name }
  }

  least_misfit = evidence.closest().misfit
  if 100.0 * least_misfit >= F64(verdict.close_fit) * evidence.misfit_of_no_stroke {
    return :unmatched
  }

  largest_share = largest(evidence.by_type.map(one => one.share))
  verdict.judge(List.filled_by(learned.types.size, k => Match {
    name: learned.types[k].name,
    fit: percent(least_misfit, evidence.by_type[k].misfit),
    share: percent(evidence.by_type[k].share, largest_share),
  }))
}

fn weigh_all(learned: Kit, recording: Sound, times: [Duration]) -> List<Evidence> {
  var bands = spectrum.band_count(recording.rate)
  for stroke_type in learned.types { bands = min(bands, stroke_type.shape.bands()) }
  analyzer = shape.analyzer_for(recording, bands)
  parallel.filled_by(times.size, index => separation.weigh(learned, analyzer, times, index))
}

pub fn label(learned: Kit, recording: Sound) -> List<Stroke> {
  // There's one stroke for each attack, at the time of the attack's own sample.
  claim result.size == attacks.find(recording).attacks.size
  claim every i in 0..result.size {
    sound.is_time_of(result[i].time, attacks.find(recording).attacks[i], recording.rate)
  }

  // No two strokes share a time, and they're in order.
  claim every i in 1..result.size { result[i - 1].time < result[i].time }

  claim every stroke in result { uses_her_names(stroke.verdict, learned) }

  found = attacks.find(recording)
  times = found.attacks.map(attack => recording.time_of(attack))
  evidence = weigh_all(learned, found.dry else recording, times)
  strongest = largest(evidence.map(one => one.closest().amplitude))
  List.filled_by(times.size, i => Stroke {
    time: times[i],
    verdict: verdict_on(learned, evidence[i]),
    strength: percent(evidence[i].closest().amplitude, strongest),
  })
}
