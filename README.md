# Sabar Stroke Separator

`sabar` is a command for a drummer who wants timing charts of her own playing to share with students.
You give it a few examples of each hand and stick stroke, under your own names, and a recording of a
phrase. It lists each stroke's time, strength and name, summarizes their placement across the
repetitions that you mark, and draws the chart. Times are never snapped to a grid.

**The program hasn't heard a real sabar yet.** All of its tests use synthetic drums, so check the list
against your ear, and read the [limits](#limits).

## Try it

You need Stet, and Python 3 to make the demo. Run these commands in the project's folder:

    stet build -o sabar
    python3 test/demo.py demo
    ./sabar demo/examples demo/phrase.wav --marks demo/marks.txt --chart demo/chart.svg

The first builds the program, the second makes a synthetic session in demo/, and the third labels it.
Open demo/chart.svg in a browser to see the chart. The printed report includes these lines:

    Strokes: 24, with 0 uncertain
      time (s)  strength  stroke
         0.498       100  gin
         0.682        27  tàn
         0.797        47  pax
         …

    Placement
      place (%)  after mark (ms)  spread (ms)  strength  played  stroke
           -0.3               -4            7        94     4/4  gin ×4
           14.3              179            3        28     4/4  tàn ×4
           22.9              286            7        47     4/4  pax ×4
           …

## Your own playing

**Examples.** Make a folder for each stroke, under your own name for it, and put WAV files in it, as
in `examples/gin/take.wav`. A file may hold one stroke or many. Let each die away before the next,
and use the same drum, room and microphone as for the phrase. Every type needs three clean examples,
and copies of one stroke count once. A sound that's 25 dB fainter than the loudest in its file, even a
clipped one, doesn't count. Leave out the recording, as in `./sabar demo/examples`, to see which were
set aside and why.

**The recording.** Leave a moment before the first stroke. Nothing in the first 2 ms is named
outright, since the ring of a stroke from before the recording began can look just the same.

**Marks** are optional. Write the time at which each repetition starts on a line of its own, as `4.25`
or `1:04.25`, and then the time at which the last one ends. Such single marks are best if you play
without pauses. If you pause between repetitions, write a start and an end on each line, as
`4.25 6.5`. Audacity's exported labels work as they are. Placement is measured from your marks, so a
mark that's off shows up as spread. To avoid that, use
[`--opens-with`](#moving-your-marks-onto-the-opening-stroke).

Anything after a line's times is a label. A label that seems to have a time in it, as in `0.5 to 1.8`
or `0.5 1.5 2.5`, stops the run, unless that time comes after a `#` or `(`, or the line has just
Audacity's two tabs. Whole numbers are still labels, as in `0.5 take 2`, so the 2 in `0.5 to 2` is
ignored with no warning.

| In the report | It means |
|-|-|
| strength | The stroke's amplitude without what rings under it. The strongest heard stroke is 100. |
| `pin / gin (uncertain)` | These types match about equally. The closest is first. |
| `gin (uncertain: at the very start)` | It matches this type, but it's in the first 2 ms, so it may be only a ring. |
| `(uncertain: matches no type)` | Something was heard, but it's like none of your examples. |
| `(taken for the room)` | It's like none of your examples, and comes less than 80 ms after a stroke that matches one or more. It has no strength, and isn't counted as a stroke, summarized or drawn. |
| place | How far through the repetition the stroke falls, on average. |
| spread | The standard deviation of its timing, after allowing for each repetition's length. |
| played | How many repetitions have a stroke there. |

The exit code is 1 if the examples are refused, and 2 if an option or a file can't be used.

## Moving your marks onto the opening stroke

Marks that you tap while listening are a little off. Name the stroke that opens the phrase, and
they're moved onto it:

    ./sabar demo/examples demo/phrase.wav --marks demo/marks.txt --opens-with gin

The list of strokes stays the same. The repetitions, the places and the chart use the moved marks,
and the report says how many are on that stroke, and which were left:

    Marks: 4 of 5 on gin
      Left at 5.503 s.

Each start, and the closing mark if there is one, moves to the nearest stroke of that type, or the
earlier on a tie. If that's over 100 ms away, the mark is left. The stroke must have the name
outright or by hand, after your corrections, and the name is matched as in corrections.

An end that you wrote on the same line as its start stays where it is. If the next start moves to
before that end, the strokes that they'd share are counted only in the later repetition. An end stays
even if it touches the next start, and still carries your tapping's error into the spread. So if you
play without pauses, use single marks.

The run stops if the name doesn't fit exactly one type, or if a repetition's start would no longer
be before its end, as when two marks in a row move onto one stroke. No list is printed, and no chart
is saved.

## Correcting a take

Read the list, write what's wrong with it in a text file, and run the command again with
`--corrections`. To try that on the demo, save this as demo/fix.txt:

    # Times are written as in marks, and the lines can be in any order.
    0.682 name pin
    0.8 drop
    0.95 add 40 pax

Then run:

    ./sabar demo/examples demo/phrase.wav --marks demo/marks.txt --chart demo/chart.svg \
      --corrections demo/fix.txt

The report now has:

    Corrections: 1 named, 1 added, 1 dropped

    Strokes: 24, with 0 uncertain
      time (s)  strength  stroke
         0.498       100  gin
         0.682        27  pin (named by hand)
         0.797         -  (dropped by hand)
         0.950        40  pax (added by hand)
         …

| Write | To |
|-|-|
| `TIME name NAME` | Make a line a stroke of that type, even if it was uncertain, in the first 2 ms, or taken for the room. It keeps its measured amplitude. |
| `TIME drop` | Leave a line out of the counts, the summary and the chart. |
| `TIME add STRENGTH NAME` | List a missed stroke at exactly that time, with a whole strength from 1 to 100. It must be before the recording's end, and at least 5 ms from every other line, even an added or dropped one. It's a square on its own staff of the chart. |

`name` and `drop` apply to the nearest line of the uncorrected list, or the earlier on a tie. It must
be at most 20 ms away, and it keeps its own time. A name is the rest of the line, and must fit exactly
one of your folders. Its case matters, but not the space around it or how its accents are encoded.

Named and added strokes count like any others. The heard strokes are scaled again, so that the
strongest one after your corrections is 100. Nothing else is judged again, so the room after a
dropped stroke is still the room.

A line that breaks these rules, or corrects a listed line a second time, stops the run with its line
number and the reason. No list is printed, and no chart is saved.

## Limits

In the tests, times are right to within 2 ms, and a sharp stroke's to within a quarter of one. Each
group below starts with the limits that you're most likely to meet.

### When you record examples
- A room's reflection can get a good example set aside, if it comes 80 ms or more after the stroke or
  is about half as strong or more. Put the microphone close to the drum, and record a few more
  examples than you need.
- A sound less than 80 ms after a stroke, and under half as strong, is part of that stroke, even if
  you played it. So play examples without grace notes. One that's close to half, which is over 35%
  and under 70%, can go either way.
- If you give only one type, your other strokes can get its name outright. Give examples of every
  stroke that you play.
- An example that's cut off passes as clean if silence follows it. If it's cut very short, that
  type's strokes come out uncertain. Don't trim the rings.
- Clipping may not be noticed if the file was resampled or compressed afterward, so use the
  recorder's own files.
- The strength of a sound just after an example is an estimate, so it's sometimes misjudged outside
  35 to 70% too. After a ring that glides or has dozens of notes, up to 6% of faint reflections
  spoiled their example, and up to a third of faint clicks. After one that's mostly noise, it was
  about 10% and over half. Of strong second strokes, up to 2% passed as weak, mostly dull ones near
  70%. It was up to 8% after a noisy ring, or if neither stroke had any crack. One that's very dull,
  is in a noisy ring, or comes within about 25 ms may not be found at all.

### When you play softly or fast
Where a stroke is missed or misnamed, you can [add or name it by hand](#correcting-a-take).
- A soft stroke can be missed in noise, in a very live room, or within about 50 ms of a louder one.
  If it's a tenth as strong, that can be 200 ms. A hand stroke that's a twentieth as strong as your
  firm ones can be missed in a ring even 450 ms later. On the demo's drum, 5 of 30 such gins were
  lost, and none at a tenth.
- The sound can't always settle a hand stroke that's less than 125 ms after another. In runs of gin
  and pin, up to a third of the strokes were uncertain. None had the wrong name outright, but a
  ring that glides or is mostly noise is harder to subtract, and could still lend its name.
- Strength is rough under a ring of the same type, so don't read much into small differences there.
  A gin of 78 read from 65 to 100 when it came about 100 ms after another.
- A flam that's tighter than 25 ms can be one uncertain stroke.
- A real stroke less than 80 ms after another can be taken for the room, if you gave no examples of
  it, or the first one's ring keeps it from matching them. It's then only in the list, until you name
  it. In a run that's 40 ms apart, some strokes are taken for the room.
- In even runs from 55 ms apart, every stroke had its line, however long the run, though 2 in 20,000
  were taken for the room. But a hand stroke that's under half as strong as the rest is sometimes
  missed. So are many, and more in a long run than a short one, if the hiss is within about 30 dB of
  your strokes.
- A dull stroke that's barely above the noise can be listed several milliseconds off.

### When you record the phrase
Where a line isn't a stroke, you can [drop it](#correcting-a-take).
- Other sounds can be listed as strokes. A metronome's beeps can get your names outright, so listen
  to it on headphones. A mains buzz can add many uncertain lines, which count in the summary. A hard
  noise gate, a fast limiter or dropouts add lines too, and a few may be named, so turn off the
  recorder's gate and limiter.
- Some of a room's reflections still get through as strokes: those that match one of your types, come
  80 ms or more after the stroke, or follow a stroke that matches no type. In synthetic halls there
  were usually none, and at worst 12 on 150 strokes. It helps to put the microphone close to the drum.
- Extra strokes can also be listed after an echo that's loud or muffled, when there are both echoes
  and clipping, with peaks of more than about five times full scale, or in an 8-bit file. Most are
  marked uncertain, but they do count in the summary. Record with 16 bits or more, and low enough
  that nothing clips.
- A recording that starts partway through a stroke or its ring can list that stroke at time 0, as
  uncertain. It can still be named if it's listed 2 ms or more in, as after silence that was added.
  A dull stroke that comes just after such a start can be listed several milliseconds off. Start the
  recorder before you play.
- A sound that's 35 dB below your firm strokes isn't listed. They're taken to be the recording's six
  loudest sounds, or its loudest third if that's fewer. With eight strokes or more, that leaves out
  any number of ticks, and three loud knocks hide nothing. With fewer, loud knocks may hide your
  strokes, and with under six, ticks may be listed. Knocks hide whatever is 35 dB below them if there
  are six, or if they're about a third of all the sounds, so trim off any bumps of the microphone.
- More types take much longer. An hour with twelve types and 34,800 strokes took two minutes.
- Microphones of opposite polarity are still averaged if a tenth of the power is left, as when one
  is much quieter. That can thin the sound, so save just one of the channels.
- In a loud ring, about one tick in ten thousand is still listed, and a tick in the few milliseconds
  before a stroke can give the stroke its time.
- A ring whose notes all beat in step can be listed again, or get a good example set aside.

### When you mark repetitions and save the chart
- A last repetition that you break off is stretched to the whole phrase, so its strokes join the
  wrong places. End your marks before it.
- A closing mark can be any time after the recording ends, so a slip such as `433` for `4.33` makes
  one very long repetition, with no warning. Check the lengths in the report.
- A phrase's last stroke can be split between two places, if it's about 60 ms before the next mark.
  Steadier marks make that less likely, so try `--opens-with`.
- If you leave out strokes in the first repetitions, neighbors that are under 80 ms apart can be
  mixed at one place, which adds to its spread. Start your marks at a whole repetition.
- `--chart` replaces any file that starts with `<svg`, even your own drawing, or a chart that you've
  added notes to. Keep those under another name.

## What's proved and what's tested

The compiler proves some rules for every input, while a test tries only some inputs. The proofs cover
what the program works out, in the runs that finish. For every rule below, these jobs are only tested:
- Reading your files, and matching a name that you typed to its folder.
- Printing the report and its counts, and drawing the chart.
- Which marks and corrections are refused, and that good ones aren't.
- That the program never crashes.

| About | Proved | Only tested |
|-|-|-|
| Times | Each sound that's found gets one line of the list, at the time where it was found, to the microsecond. Lines are in order, and no two share a time. Only your corrections change the list, and your marks never do. The summary and the chart start from that list, without the room's lines and the dropped ones. | That a sound is found where you played, and nowhere else. |
| Names | Learning and labeling pass your names on unchanged. | |
| Uncertain strokes | A stroke that matches any type is uncertain between types exactly when two or more are contenders. A contender scores at or near the best, or is the largest once the rings are subtracted. It gets one name only if no other type fits as well. Nothing in the first 2 ms is named outright, except by hand. A place counts under each name just the strokes that have it outright or by hand. The chart's average gives a place one name only if most of its strokes have it. | The scores, which type is the largest, and that each stroke is judged by its own measurements. Whether a sound matches any type. Which types an uncertain stroke lists, and their order. |
| The room | Before your corrections, a sound is taken for the room exactly when it matches no type, and is less than 80 ms after one that does. | Whether a sound matches a type. That the room never sets the strength of 100. |
| Corrections | Every correction is in the list, unless the run is refused. A name or a drop applies to the nearest line within 20 ms, and an added stroke has your own time and strength. Every heard line keeps its time, and one that you didn't correct changes in nothing but its strength. Only an added stroke makes a new line. | That an added stroke is at least 5 ms from every other line. Scaling the strengths. |
| Examples | They're refused exactly when there's no type, or a type has fewer than three that were judged clean. Labeling then never begins. No two of a type's clean examples have identical spectra. | Judging an example, which includes noticing clipping, a faint tap, its own reflections, or a copy that was trimmed or turned down. Finding every type's folder. |
| Moving marks | A mark moves only onto a listed stroke of the type that you gave, and never by more than 100 ms. It goes to the nearest one, or the earlier on a tie. It counts as left exactly when none is that close. An end that you wrote beside its start stays. The repetitions, the places and the chart are given the moved marks, and the list stays the same. | |
| Repetitions | They never overlap unless marks are moved, and even then no stroke is in two. A repetition has the strokes from 60 ms before its start. It keeps them up to its end, or to 60 ms before the next starts if that's sooner, but the last may lose its final 60 ms. | Without `--opens-with`, that the summary and the chart get just the repetitions that you marked. When the last one loses its final 60 ms. |
| The summary | Each stroke of a repetition is in exactly one place, and no other stroke is in any. No place has two from one repetition. The lines at the places, outside the repetitions, taken for the room and dropped add up to the whole list. | Which place a stroke joins, and each place's figures, such as its spread. |
| Your files | Saving the chart is the only way that a file is changed, and the file that it would replace is checked first. | That the check lets only an SVG or an empty file be replaced. The limit to the `--chart` file is enforced at run time. |

Everything else is only tested, including the factorization, the strengths, and that a ring, an echo
or a clipped peak isn't listed as a stroke.

## How it works

Each type's spectrum, as it unfolds over a quarter of a second, is learned by a nonnegative matrix
factorization of its examples. A file's channels are averaged, unless that leaves less than a tenth
of the loudest one's power, as with two microphones of opposite polarity. Then that channel is used
alone. Clipped peaks are rounded off, a room's distinct echoes are canceled, and attacks are found
in the waveform. The sound around each one is then factorized into the learned shapes: a new stroke,
its neighbors, and the rings of earlier strokes. In fast playing, the rings are also subtracted from
the waveform, and a stroke is uncertain if that points to another type. An hour of playing takes
about 15 seconds on four cores, and 1 GB of memory, or 1.7 GB if it has echoes.

## Working on the program

`stet test` runs the tests, `stet test --scripts` also tries the built program, and `stet prove`
proves the claims. NOTES.md has the rules that must always hold, and the finer ones that aren't here.

| For | Look in src/ at |
|-|-|
| The command and its files | main, inputs, wav, clipping and chart_file |
| Finding attacks | attacks, which uses frames, noise, rises, faintness, edges and echoes |
| Learning from the examples | examples, aftersound, shape and kit |
| Naming the strokes | labeling, separation, nmf and verdict |
| The list and its corrections | listing and corrections |
| Marks | marks_file, which reads them, marks, which makes repetitions, and opening, which moves them |
| The summary and the chart | placement, report and chart |

Each module's tests are beside it, and the whole command's are in src/scenes/. They play the two
synthetic drums of drum.tests and demo.tests, through studio.tests. The scripts in test/ share the
code in test/helpers/.

Every threshold was set on synthetic drums, and stays until there's a real recording. Once there is,
try `misfit_allowance` in src/separation.stet first, since it trades wrong names for uncertain ones.
