// Turns a recording into a list of strokes. Her marks never reach this module.
import parallel
import ./attacks
import ./kit { Kit }
import ./listing { Labeled, Line, Stroke }
import ./percent
import ./separation { Evidence }
import ./shape
import ./sound { Sound }
import ./spectrum
import ./verdict { Match, Verdict }

// A sound that matches no type is taken for the room, if it's this soon after one that does.
const reflection_time = 80ms

fn largest(amounts: [F64]) -> F64 {
  var most = 0.0
  for amount in amounts { most = max(most, amount) }
  most
}

spec fn uses_her_names(judged: Verdict, learned: Kit) -> Bool {
  every name in judged.names() {
    any stroke_type in learned.types { stroke_type.name == name }
  }
}

fn verdict_on(learned: Kit, evidence: Evidence) -> Verdict {
  claim uses_her_names(result, learned)

  // Only `judge` gives names, and it's shown every type.
  claim if result is not :unmatched { verdict.judge returned result }
  claim before verdict.judge(matches) {
    matches.size == learned.types.size
      and every k, one in matches { one.name == learned.types[k].name }
  }

  least_misfit = evidence.closest().misfit
  if 100.0 * least_misfit >= F64(verdict.close_fit) * evidence.misfit_of_no_stroke {
    return :unmatched
  }

  largest_share = largest(evidence.by_type.map(one => one.share))
  verdict.judge(List.filled_by(learned.types.size, k => Match {
    name: learned.types[k].name,
    fit: percent.of(least_misfit, evidence.by_type[k].misfit),
    share: percent.of(evidence.by_type[k].share, largest_share),
    is_largest_without_rings: evidence.largest_without_rings == k,
  }))
}

fn weigh_all(learned: Kit, recording: Sound, times: [Duration]) -> List<Evidence> {
  var bands = spectrum.band_count(recording.rate)
  for stroke_type in learned.types { bands = min(bands, stroke_type.shape.bands()) }
  analyzer = shape.analyzer_for(recording, bands)
  parallel.filled_by(times.size, index => separation.weigh(learned, analyzer, times, index))
}

// What was heard at one attack.
type Heard { time: Duration, verdict: Verdict, amplitude: F64 }

spec fn are_in_order(heard: [Heard]) -> Bool {
  every later in 0..heard.size {
    every earlier in 0..later { heard[earlier].time < heard[later].time }
  }
}

fn is_room(heard: [Heard], index: Int) -> Bool {
  if heard[index].verdict is not :unmatched { return false }
  for earlier in reverse 0..index {
    if heard[index].time - heard[earlier].time >= reflection_time { break }
    if heard[earlier].verdict is not :unmatched { return true }
  }

  false
}

fn lines_for(heard: [Heard]) -> List<Line> {
  proved require are_in_order(heard)

  // Each sound keeps its time, and its verdict too unless it matches no type.
  claim result.size == heard.size
  claim every i, one in heard {
    result[i].time() == one.time
      and one.verdict == if result[i] is :stroke(stroke) { stroke.verdict } else { :unmatched }
  }

  // One that matches no type is the room exactly when it's less than 80 ms after one that does.
  claim every i, one in heard {
    if one.verdict is :unmatched {
      (result[i] is :room(_)) == any other in heard {
        other.verdict is not :unmatched and 0s < one.time - other.time < 80ms
      }
    }
  }

  unscaled = List.filled_by(heard.size, i => {
    Heard { time, verdict, .. } = heard[i]
    if is_room(heard, i) { return Line.room(time) }
    :stroke(Stroke { time, verdict, strength: 0 })
  })

  listing.scaled(unscaled, heard.map(one => one.amplitude))
}

pub fn label(learned: Kit, recording: Sound) -> Labeled {
  // There's one line for each attack, at the time of the attack's own sample.
  claim result.lines.size == attacks.find(recording).attacks.size
  claim every i in 0..result.lines.size {
    sound.is_time_of(result.lines[i].time(), attacks.find(recording).attacks[i], recording.rate)
  }

  // No two lines share a time, and they're in order.
  claim listing.is_in_order(result.lines)

  claim every line in result.lines {
    if line is :stroke(stroke) { uses_her_names(stroke.verdict, learned) }
  }

  // Nothing in the first 2 ms is named outright.
  claim every line in result.lines {
    if line is :stroke(stroke) and stroke.verdict is :named(_) { stroke.time >= 2ms }
  }

  // Nothing else takes a sound for the room.
  claim lines_for returned result.lines

  found = attacks.find(recording)
  times = found.attacks.map(attack => recording.time_of(attack))
  evidence = weigh_all(learned, found.dry else recording, times)
  heard = List.filled_by(times.size, i => Heard {
    time: times[i],
    verdict: verdict_on(learned, evidence[i]).heard_at(times[i]),
    amplitude: evidence[i].closest().amplitude,
  })

  Labeled { lines: lines_for(heard), amplitudes: heard.map(one => one.amplitude) }
}
