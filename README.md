# Sabar Stroke Separator

`sabar` learns your hand and stick sounds from examples, and marks them in a practice recording. It
lists each stroke's time and strength, summarizes their placement across the repetitions that you
mark, and draws a timing chart to share. Times are never snapped to a grid.

## Try it

    stet build -o sabar
    python3 test/demo.py demo
    ./sabar demo/examples demo/phrase.wav --marks demo/marks.txt --chart demo/chart.svg

The second line makes a synthetic session. Open demo/chart.svg in a browser. The report includes:

    Strokes: 24, with 0 uncertain
      time (s)  strength  stroke
         0.498       100  gin
         0.682        27  tàn
         0.797        47  pax
         …

    Placement
      place (%)  after mark (ms)  spread (ms)  strength  played  stroke
           -0.3               -4            7        94     4/4  gin ×4
           14.3              179            3        28     4/4  tàn ×4
           22.9              286            7        47     4/4  pax ×4
           …

## Your own playing

**Examples.** Make a folder for each stroke, under your own name for it, and put WAV files in it, as
in `examples/gin/take.wav`. A file may hold one stroke or many. Let each die away before the next,
and use the same drum, room and microphone as for the phrase. Every type needs three clean examples,
and copies of one stroke count once. Leave out the recording, as in `./sabar demo/examples`, to see
which were set aside and why.

**The recording.** Leave a moment before the first stroke. Nothing in the first 2 ms is named
outright, since the ring of a stroke from before the recording began can look just the same.

**Marks** are optional. Write the time at which each repetition starts on a line of its own, as `4.25`
or `1:04.25`, and then the time at which the last one ends. If you pause between repetitions, write
a start and an end on each line, as `4.25 6.5`. Audacity's exported labels work as they are.
Placement is measured from your marks, so a mark that's off shows up as spread. To avoid that, use
[`--opens-with`](#moving-your-marks-onto-the-opening-stroke).

| In the report | It means |
|-|-|
| strength | The stroke's amplitude without what rings under it. The strongest heard stroke is 100. |
| `pin / gin (uncertain)` | These types match about equally. The closest is first. |
| `gin (uncertain: at the very start)` | It matches this type, but it's in the first 2 ms, so it may be only a ring. |
| `(uncertain: matches no type)` | Something was heard, but it's like none of your examples. |
| `(taken for the room)` | It's like none of your examples, and comes less than 80 ms after a stroke that matches one or more. It has no strength, and isn't counted as a stroke, summarized or drawn. |
| place | How far through the repetition the stroke falls, on average. |
| spread | The standard deviation of its timing, after allowing for each repetition's length. |
| played | How many repetitions have a stroke there. |

The exit code is 1 if the examples are refused, and 2 if an option or a file can't be used.

## Moving your marks onto the opening stroke

Marks that you tap while listening are a little off. Name the stroke that opens the phrase, and
they're moved onto it:

    ./sabar demo/examples demo/phrase.wav --marks demo/marks.txt --opens-with gin

The list of strokes stays the same. The repetitions, the places and the chart use the moved marks,
and the report says how many are on that stroke, and which were left:

    Marks: 4 of 5 on gin
      Left at 5.503 s.

Each start, and the closing mark if there is one, moves to the nearest stroke of that type, or the
earlier on a tie. If that's over 100 ms away, the mark is left. The stroke must have the name
outright or by hand, after your corrections, and the name is matched as in corrections.

An end that you wrote on the same line as its start stays where it is. If the next start moves to
before that end, the strokes that they'd share are counted only in the later repetition.

The run stops if the name doesn't fit exactly one type, or if a repetition's start would no longer
be before its end, as when two marks in a row move onto one stroke. No list is printed, and no chart
is saved.

## Correcting a take

Read the list, write what's wrong with it in a text file, and run the command again with
`--corrections`. To try that on the demo, save this as demo/fix.txt:

    # Times are written as in marks, and the lines can be in any order.
    0.682 name pin
    0.8 drop
    0.95 add 40 pax

Then run:

    ./sabar demo/examples demo/phrase.wav --marks demo/marks.txt --chart demo/chart.svg \
      --corrections demo/fix.txt

The report now has:

    Corrections: 1 named, 1 added, 1 dropped

    Strokes: 24, with 0 uncertain
      time (s)  strength  stroke
         0.498       100  gin
         0.682        27  pin (named by hand)
         0.797         -  (dropped by hand)
         0.950        40  pax (added by hand)
         …

| Write | To |
|-|-|
| `TIME name NAME` | Make a line a stroke of that type, even if it was uncertain, in the first 2 ms, or taken for the room. It keeps its measured amplitude. |
| `TIME drop` | Leave a line out of the counts, the summary and the chart. |
| `TIME add STRENGTH NAME` | List a missed stroke at exactly that time, with a whole strength from 1 to 100. It must be before the recording's end, and at least 5 ms from every other line, even an added or dropped one. It's a square on its own staff of the chart. |

`name` and `drop` apply to the nearest line of the uncorrected list, or the earlier on a tie. It must
be at most 20 ms away, and it keeps its own time. A name is the rest of the line, and must fit exactly
one of your folders. Its case matters, but not the space around it or how its accents are encoded.

Named and added strokes count like any others. The heard strokes are scaled again, so that the
strongest one after your corrections is 100. Nothing else is judged again, so the room after a
dropped stroke is still the room.

A line that breaks these rules, or corrects a listed line a second time, stops the run with its line
number and the reason. No list is printed, and no chart is saved.

## How it works

Each type's spectrum, as it unfolds over a quarter of a second, is learned by a nonnegative matrix
factorization of its examples. A file's channels are averaged, unless that leaves less than a tenth
of the loudest one's power, as with two microphones of opposite polarity. Then that channel is used
alone. Clipped peaks are rounded off, a room's distinct echoes are canceled, and attacks are found
in the waveform. The sound around each one is then factorized into the learned shapes: a new stroke,
its neighbors, and the rings of earlier strokes. An hour of playing takes about 15 seconds on four
cores, and 1 GB of memory, or 1.7 GB if it has echoes.

## What's proved and what's tested

Each proof covers the runs that finish. That the program never crashes is only tested.

| About | Proved | Only tested |
|-|-|-|
| Times | Each attack that's found becomes one line of the list, at its own sample's time to the microsecond. Lines are in order, and no two share a time. The list is given them all, changed only by your corrections, and the summary and the chart all but the room's and the dropped ones, whatever your marks say. | That an attack is found where you played, and nowhere else. Printing and drawing its time. |
| Names | Learning and labeling pass your names on unchanged. | Reading them, and writing them in the report, a refusal and the chart. |
| Uncertain strokes | Given the types' scores, a stroke that matches any type is uncertain between types exactly when two or more come close to the best, and gets one name only if no other type fits as well. Labeling names nothing in the first 2 ms outright. A place counts under each name just the strokes that were given it outright or by hand, and its average gets one name only if most of its strokes have it. | The scores, whether a sound matches any type, that each stroke gets its own verdict, and how a verdict is printed and drawn. |
| The room | Given which sounds match a type, one that does is never taken for the room. Before your corrections, one that doesn't is taken for it exactly when it's less than 80 ms after one that does. The counts at the places, outside the repetitions, for the room and for dropped lines add up to the list's lines. | Whether a sound matches a type, that the room never sets the strength of 100, and printing those counts. |
| Corrections | Unless the run is refused, every correction that was read is in the list: a name or a drop at the time of the nearest line within 20 ms, and an added stroke with your own time and strength. Every heard line keeps its time, and one that you didn't correct changes in nothing but its strength. Only an added stroke makes a new line. | Reading the file, and matching a name to its folder. Which corrections are refused, including the 5 ms rule, and that good ones aren't. Scaling the strengths, and how corrections are printed and drawn. |
| Examples | They're refused exactly when there's no type, or a type has fewer than three that were judged clean, and then labeling never begins. No two of a type's clean examples have identical spectra. | Judging an example, which includes noticing clipping, its own reflections, or a copy that was trimmed or turned down. Finding every type's folder. |
| Moving marks | A mark moves only onto a listed stroke of the type that you gave, and never by more than 100 ms. Unless the run is refused, it goes to the nearest such stroke, or the earlier on a tie, and is among those left exactly when there's none. A written end stays. The repetitions, the places and the chart are given the moved marks, and the list is given the same lines as without the option. | Matching the name to its folder. Which runs are refused, and that good ones aren't. Counting and printing the marks. |
| The summary | The repetitions that you write never overlap, and no stroke is in two, even after marks are moved. A repetition has the strokes from 60 ms before its start. Each but the last keeps them up to its end, or to 60 ms before the next starts if that's sooner. Each of those strokes is in exactly one place, no other stroke is in any, and no place has two from one repetition. | Reading your marks, whether the last repetition keeps its final 60 ms, which place a stroke joins, and the printed figures. Those are compared with ones that are worked out separately, on generated playing with pauses. |
| Your files | Saving the chart is the only way that a file is changed, and it follows a check that it replaces nothing but an SVG or an empty file. | That check. The limit to the `--chart` file is enforced at run time. |

Everything else is only tested, including the factorization, the strengths, and that a ring, an echo
or a clipped peak isn't listed as a stroke.

**All of the test audio is synthetic: the program hasn't heard a real sabar.** In the tests, times
are right to within 2 ms, and a sharp stroke's to within a quarter of one. These limits are known:
- A soft stroke can be missed in noise, in a very live room, or within about 50 ms of a louder one.
  If it's a tenth as strong, that can be 200 ms. A dull one that's barely above the noise can be
  listed several milliseconds off, and so can one that comes just after a recording opens in a ring.
- Some of a room's reflections still get through as strokes: those that match one of your types, come
  80 ms or more after the stroke, or follow a stroke that matches no type. In synthetic halls there
  were usually none, and at worst 12 on 150 strokes.
- A real stroke less than 80 ms after another can be taken for the room, if you gave no examples of
  it, or the first one's ring keeps it from matching them. It's then only in the list.
- Extra strokes can also be listed after an echo that's loud or muffled, when there are both echoes
  and clipping, with peaks of more than about five times full scale, or in an 8-bit file. Most are
  marked uncertain, but they do count in the summary.
- Among examples, a sound less than 80 ms after a stroke, and under half as strong, is part of that
  stroke, even if you played it. One that's close to half, which is over 35% and under 70%, can go
  either way. A later or stronger reflection can still get a good example set aside, so put the
  microphone close to the drum.
- That strength is an estimate, so it's sometimes wrong outside those limits too. After a ring that
  glides or has dozens of notes, up to 6% of faint reflections spoiled their example, and up to a
  third of faint clicks. After one that's mostly noise, it was about 10% and over half. Of strong
  second strokes, up to 2% passed as weak, mostly dull ones near 70%. It was up to 8% after a noisy
  ring, or if neither stroke had any crack. One that's very dull, is in a noisy ring, or comes
  within about 25 ms may not be found at all.
- A recording that starts partway through a stroke or its ring can list that stroke at time 0, as
  uncertain. It can still be named if it's listed 2 ms or more in, as after silence that was added.
- Clipping may not be noticed if the file was resampled or compressed afterward.
- Microphones of opposite polarity are still averaged if a tenth of the power is left, as when one
  is much quieter. That can thin the sound.
