# Notes

## Rules that must always hold
1. A stroke is listed at the time I played it. Nothing moves it toward a grid, and my marks never change the list, even with `--opens-with`.
2. My names come back exactly as I wrote them.
3. A stroke that matches two types about equally is marked uncertain, and is never counted as either, unless I correct its line.
4. If any type has fewer than three clean examples, I'm told which and why, and nothing is labeled.
5. A stroke that's still ringing doesn't hide the next one, lend it its name, or get listed twice, in a long run as in a short one.
6. With marks, each line of the list, heard or added, is counted exactly once: at one place, outside the repetitions, as the room, or as dropped. The summary invents no stroke.
7. My recordings are never changed.
8. A sound that matches any of my types is never taken for the room. One that matches none is the room exactly when it comes less than 80 ms after a stroke that matches one or more, whatever comes between them. It keeps its own time in the list, but is in no count of strokes, no place and no chart, and never sets the strength of 100.
9. Whatever is listed in the first 2 ms of the recording that's labeled, counting any digital silence, is counted and drawn as uncertain, unless I named or added it by hand.
10. However an example rings, a sound less than 80 ms after it is part of it if its attack is clearly under half as strong, so it isn't counted and doesn't spoil it. A second stroke that's clearly over half as strong spoils it, and is set aside at a reflection's time if it's hidden behind one. An attack's strength is the amplitude of its first 10 ms, without the ring beneath it. In doubt, the program leans toward setting the example aside.
11. Every correction is carried out and shown in the list, or else the run is refused. It never moves a heard line, and changes nothing about any other line but the scale of its strength.
12. A mark moves only onto a stroke of the type that I gave, and never by more than 100 ms.
13. Faint sounds never stand in for my strokes, as examples or in the list, however many there are.
14. A line of marks that seems to have a time in its label is refused, and never half read.

Rules 5, 10 and 13 stand within README.md's limits.

## Other rules

### Audio files
- Audio is WAV, with integer or floating-point samples, from 8 to 768 kHz. Files needn't share a rate. A damaged or truncated file stops the run, and so does one with more sound than its header counts.
- The channels' powers are compared without any steady offset, in examples as in the recording. If one channel is used alone and several are equally loud, it's the first of them.

### Finding strokes, in examples and in the recording
- A file may start on a stroke. Noise that it starts with isn't one, even after digital silence.
- The click of a ring that's cut off isn't listed, if the sound drops by 20 dB there.
- A sound that's 35 dB below all of its file's firm strokes isn't found as an example either. It's measured without what rings beneath it. Where the firm strokes are the loudest third, that's rounded, and is at least one.
- An echo isn't listed. It's a copy of a stroke's waveform that comes at the same delay, from 12 to 200 ms, after most of a file's sharp strokes, and after at least three. It has at most 35% of the amplitude, and less after 43 ms, down to 7.5%.
- A type is a single attack, so a flam is listed as two strokes and isn't a clean example, apart from rules 8 and 10. A hand and the stick that land together are one stroke, which is uncertain if they're about as strong.

### Examples
- An example is set aside if it's clipped, is within 250 ms of another stroke, peaks less than 20 dB above the sound before it, is cut off in its first quarter second while still ringing, is 25 dB fainter than another in its own file, is a copy of an earlier clean example of its type, or is unlike the type's other examples. The first of these reasons is given. Levels aren't compared across files, which may be recorded differently.
- A sound that follows an example within 250 ms, and is 15 dB fainter, is taken for its echo and not for another stroke.
- An example is clipped if more than three of its samples, in any channel that's used, are at full scale, or are cut off flat at that channel's own highest or lowest level. So turning it down afterward doesn't make it clean, as long as its file has eight samples that are cut off at that level.
- A copy is the same recorded stroke, even if it's been trimmed, turned up or down, or saved again with 16 bits. A copy with much more noise, as one in 8 bits has, may pass for another stroke.
- Hidden files and folders are ignored, so a name can't start with a dot. Other files that aren't `.wav` files in a stroke's folder are reported as skipped. A link that leads out of the examples' folder stops the run.
- A name that has a control character or one that SVG forbids, or isn't UTF-8, is refused and not altered.

### The list
- Two types match about equally if the second fits at least 80% as well as the best, or has at least 60% of the largest amplitude when all the types are mixed. Less than 120 ms after another sound, so does the type that's largest once the rings are subtracted. That can make a stroke uncertain, but never names one.
- A clipped recording is labeled, so a clipped stroke's strength is an estimate.
- The heading counts the sounds that were taken for the room only if there are any.

### Marks
- Marks may have decimal commas and `#` comment lines. After a single time, a number is its end unless a letter, `#` or `(` comes first, and anything but space between the two, as in `1 - 2`, is refused. The last repetition may end after the recording does.
- A label seems to have a time if it has a point, comma or colon between two digits. A line is Audacity's if it has a start, an end and a label, parted by the line's only two tabs. A tab at either end of the line counts, but spaces beside the times don't matter.
- A line whose two times are equal, as Audacity writes a point label, is a single mark with no end, so `--opens-with` moves all of it.
- When the marks are single times, a stroke in the 60 ms before the closing one is taken for a final downbeat, and is outside the repetitions. It does count if she writes a start and an end on the last line.
- A repetition gives up its strokes from 60 ms before the next one's moved start, even if its own written end is later. So if two starts move onto one stroke, and the first has a written end after that stroke, the first has no strokes and isn't refused.
- The name for `--opens-with` is checked after the marks are read, and before labeling and corrections. Of several repetitions that moving would leave with no length, the first is given.

### Corrections
- A correction's 20 ms and 5 ms, like a mark's 100 ms, are measured from a line's own time, to the microsecond, and not from the rounded one that's printed.
- A name is refused if it fits two folders that differ only in the space around them or in how their accents are encoded, even if it's spelled just as one of them is.
- `name`, `drop` and `add` are in lower case, a strength is only digits, and nothing may follow `drop`. Audacity's lines that start with a backslash are skipped only in marks.
- A stroke that's added too close to a heard line is refused at its own line, wherever that heard line is named or dropped.
- Of several mistakes, the first line that's wrong in itself is given. If there's none, it's the first that doesn't fit the list or clashes with an earlier one.

### The summary and the chart
- Strokes outside the marks are listed, but not summarized or charted. Without marks, each staff is four seconds.
- A stroke can join a place that's less than 80 ms away, and prefers one with its own name, and one that's usually played. Neighboring places that are that close on average become one, unless a repetition has both. An uncertain stroke counts toward a place's timing.
- The chart's average shows the places that were played in at least half of the repetitions. It has no squares, even at a place where every stroke was added.
