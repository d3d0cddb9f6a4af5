# Sabar Stroke Separator

`sabar` learns your hand and stick sounds from examples, and marks them in a practice recording. It
lists each stroke's time and strength, summarizes their placement across the repetitions that you
mark, and draws a timing chart to share. Times are never snapped to a grid.

## Try it

    stet build -o sabar
    python3 test/demo.py demo
    ./sabar demo/examples demo/phrase.wav --marks demo/marks.txt --chart demo/chart.svg

The second line makes a synthetic session. Open demo/chart.svg in a browser. The report includes:

    Strokes: 24, with 0 uncertain
      time (s)  strength  stroke
         0.498       100  gin
         0.682        27  tàn
         0.797        47  pax
         …

    Placement
      place (%)  after mark (ms)  spread (ms)  strength  played  stroke
           -0.3               -4            7        94     4/4  gin ×4
           14.3              179            3        28     4/4  tàn ×4
           22.9              286            7        47     4/4  pax ×4
           …

## Your own playing

**Examples.** Make a folder for each stroke, under your own name for it, and put WAV files in it, as
in `examples/gin/take.wav`. A file may hold one stroke or many. Let each die away before the next,
and use the same drum, room and microphone as for the phrase. Every type needs three clean examples.
Leave out the recording, as in `./sabar demo/examples`, to see which were set aside and why.

**Marks** are optional. Write the time at which each repetition starts on a line of its own, as `4.25`
or `1:04.25`, and then the time at which the last one ends. If you pause between repetitions, write
a start and an end on each line. Audacity's exported labels work as they are. Placement is measured
from your marks, so a mark that's off shows up as spread. To avoid that, copy each repetition's first
time from the list of strokes.

| In the report | It means |
|-|-|
| strength | The stroke's amplitude without what rings under it. The recording's strongest is 100. |
| `pin / gin (uncertain)` | These types match about equally. The closest is first. |
| `(uncertain: matches no type)` | Something was heard, but it's like none of your examples. |
| place | How far through the repetition the stroke falls, on average. |
| spread | The standard deviation of its timing, after allowing for each repetition's length. |
| played | How many repetitions have a stroke there. |

The exit code is 1 if the examples are refused, and 2 if an option or a file can't be used.

## How it works

Each type's spectrum, as it unfolds over a quarter of a second, is learned by a nonnegative matrix
factorization of its examples. Attacks are found in the waveform. The sound around each one is then
factorized into the learned shapes: a new stroke, its neighbors, and the rings of earlier strokes.
An hour of playing takes about 15 seconds on four cores, and 1 GB of memory.

## What's proved and what's tested

Proved:
- The examples are refused exactly when there's no type, or a type has fewer than three that were
  judged clean, and then labeling never begins. Judging an example is only tested.
- Each attack that's found becomes one stroke, at the time of its own sample. Finding attacks, and
  turning a sample into a time, are only tested.
- Learning and labeling pass your names on unchanged. Reading and printing them is only tested.
- Given the types' scores, a stroke is uncertain between types exactly when two or more come close to
  the best, and gets one name only if no other type fits as well. The scores are only tested.
- A place counts under each name just the strokes that were given it outright.
- Repetitions never overlap, no time belongs to two of them, and none is lost at a mark between two.
  That each stroke then lands in exactly one place is only tested.
- The chart is saved only after a check that it replaces nothing but an SVG or an empty file. That
  check is only tested. That no other file is written is enforced at run time.

Everything else is only tested, including the factorization, the strengths and the drawing.
**All of the test audio is synthetic: the program hasn't heard a real sabar.** In the tests, times
are right to within 2 ms. A soft stroke in noise, or within about 30 ms of a louder one, can be missed.
