// Decides whether a sound just after an example is part of it. An attack's strength is the
// amplitude of its start, without the ring beneath it.
import math
import ./change_point
import ./ring { Ring, ring_length }
import ./sound { Sound }

// A sound this soon after a stroke is part of it, if its attack is under half as strong.
const reflection_time = 80ms

const attack_length = 10ms

// What's left of a ring is sampled for this long, just before an attack.
const lead_in = 3ms

const crack_filter_order = 64

// A crack with this much correlation to the stroke's is probably its echo.
const min_echo_likeness = 0.9

// This share of what's left over just before an attack may be left over in it too. With more, a
// dull second stroke passes for a weak one, and with less, a rough ring passes for a stroke.
const ring_allowance = 0.3

// A stroke is unlikely to land just on an echo, so more is allowed there.
const echo_allowance = 1.0

// A search for a hidden stroke gives a rough ring many chances to pass for one.
const search_allowance = 0.8
const search_step = 2ms

// The sound from `start` on with its notes filtered out, which leaves each attack's crack.
type Cracks { sound: read Sound, start: Int, signal: List<F64> }

fn Cracks.new(sound: Sound, stroke: Int) -> Cracks {
  (start, end) = (stroke - sound.samples_in(lead_in), stroke + sound.samples_in(ring_length))
  filter = change_point.canceling_filter(sound.excerpt(stroke, end), crack_filter_order)
  Cracks { sound, start, signal: change_point.surprises(sound, filter, start, end) }
}

fn Cracks.window(self, at: Int, length: Duration) -> [F64] {
  @signal[at - @start..][..@sound.samples_in(length)]
}

// Returns how much more power there is in the `length` from this sample than just before it.
fn Cracks.rise(self, at: Int, length: Duration) -> F64 {
  (before, after) = (@window(at - @sound.samples_in(lead_in), lead_in), @window(at, length))
  math.dot(after, after) / F64(after.size) - math.dot(before, before) / F64(before.size)
}

fn Cracks.strength(self, at: Int) -> F64 { max(@rise(at, attack_length), 0.0).sqrt() }

// In a loud ring, an attack can be found several milliseconds before its crack.
fn Cracks.onset_of(self, attack: Int) -> Int {
  rises = List.filled_by(@sound.samples_in(attack_length), i => @rise(attack + i, lead_in))
  attack + (rises.find_max_by(rise => rise) else panic("an attack has samples"))
}

fn Cracks.is_echo(self, onset: Int, stroke: Int) -> Bool {
  (first, reach) = (@window(stroke, attack_length), @sound.samples_in(lead_in))
  for at in onset - reach..onset + reach {
    later = @window(at, attack_length)
    perfect = (math.dot(first, first) * math.dot(later, later)).sqrt()
    if math.dot(first, later).abs() > min_echo_likeness * perfect { return true }
  }

  false
}

// The example, as a later sound is measured against it.
type Reference { start: Int, strength: F64, ring: Ring, cracks: Cracks }

fn Reference.outweighs_crack(self, at: Int) -> Bool {
  @cracks.strength(at) < @cracks.strength(@start) / 2.0
}

// Returns whether the sound from this sample on is under half as strong as the stroke.
fn Reference.outweighs(self, at: Int, allowance: F64) -> Bool {
  leftover = @ring.leftover(at, attack_length)
  if leftover < @strength / 2.0 { return true }

  // A ring that glides or has very many notes leaves some of itself over. So a sound whose crack is
  // weak is still weak if the ring could account for the excess.
  if not @outweighs_crack(at) { return false }
  ring_error = @ring.leftover(at - @ring.sound.samples_in(lead_in), lead_in)
  leftover - allowance * ring_error < @strength / 2.0
}

// Returns whether an attack comes soon enough after a stroke, and is under half as strong. `next`
// is the attack after it, or the sound's end.
pub fn is_part_of(sound: Sound, attack: Int, next: Int, stroke: Int) -> Bool {
  if sound.time_of(attack - stroke) >= reflection_time { return false }
  cracks = Cracks(sound, stroke)
  onset = cracks.onset_of(attack)
  ringing = Ring(sound, stroke, onset)
  strength = ringing.leftover(stroke, attack_length)
  reference = Reference { start: stroke, strength, ring: ringing, cracks }

  // Some of a loud echo is learned as part of the ring, and subtracted with it. Its crack isn't.
  is_echo = reference.cracks.is_echo(onset, stroke)
  if is_echo and not reference.outweighs_crack(onset) { return false }
  allowance = if is_echo { echo_allowance } else { ring_allowance }
  if not reference.outweighs(onset, allowance) { return false }

  // A second stroke that's close behind a reflection isn't found as an attack of its own.
  end = min(next - sound.samples_in(attack_length), stroke + sound.samples_in(reflection_time))
  for at in attack..end by sound.samples_in(search_step) {
    is_judged = (at - onset).abs() <= sound.samples_in(lead_in)
    if not is_judged and not reference.outweighs(at, search_allowance) { return false }
  }

  true
}
