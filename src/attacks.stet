// Finds the samples at which something is struck. It knows nothing of tempo, marks or stroke types.
import ./echoes
import ./edges
import ./faintness
import ./frames { frames_of }
import ./rises { peaks_of, rises_in }
import ./sound { Sound }

// Each attack is a sample of the sound, and comes after the one before.
pub spec fn are_in_order(attacks: [Int], sound: Sound) -> Bool {
  every i in 0..attacks.size {
    0 <= attacks[i] < sound.samples.size and (i == 0 or attacks[i - 1] < attacks[i])
  }
}

fn scan(sound: Sound) -> List<Int> {
  claim are_in_order(result, sound)

  frames = frames_of(sound) else return []
  rises = rises_in(frames)
  peaks = faintness.loud_enough(peaks_of(rises), frames, rises)
  var found = List<Int>()
  for i, at in peaks {
    invariant are_in_order(found, sound)
    invariant every sample in found { i > 0 and sample < frames.search_end(peaks[i - 1]) }

    if edges.is_false_start(frames, peaks, at) or edges.stops_at(frames, at) { continue }
    if frames.attack_sample(at) is some(sample) {
      found.push(max(sample, 0))  // The search reaches back into the silence before the sound.
    }
  }

  found
}

// `attacks` has the first sample of each, in order. If the room has echoes, `dry` is the sound
// without them.
pub data Found { attacks: List<Int>, dry: Sound? = none }

pub fn find(sound: Sound) -> Found {
  claim are_in_order(result.attacks, sound)

  heard = scan(sound)
  measured = echoes.measure(sound, heard)
  if measured.is_empty() { return Found { attacks: heard } }

  // Canceling an echo that isn't there would add one.
  dry = echoes.cancel(sound, measured)
  attacks = scan(dry)
  if attacks.size <= heard.size { Found { attacks, dry } } else { Found { attacks: heard } }
}
