# Notes

## Open questions
- There was no recording of a real sabar. Every threshold was set on synthetic drums, and should be tried on her playing, above all `misfit_allowance` in src/separation.stet, which trades wrong names for uncertain ones.
- By level alone, three knocks and a few strokes look just like three strokes and a few ticks. The ticket asks the rule for firm strokes to work from eight strokes, so with fewer, three knocks that are 35 dB louder can still hide them, as before. Is that acceptable? The alternative lists clicks in short takes, and lets them spoil single examples.

## Rules that must always hold
1. A stroke is listed at the time I played it. Nothing moves it toward a grid or toward my marks.
2. My names come back exactly as I wrote them.
3. A stroke that matches two types about equally is marked uncertain, and is never counted as either, unless I correct its line.
4. If any type has fewer than three clean examples, I'm told which and why, and nothing is labeled.
5. A stroke that's still ringing doesn't hide the next one, lend it its name, or get listed twice, in a long run as in a short one.
6. The summary counts each stroke of a repetition once, heard or added, and invents none.
7. My recordings are never changed.
8. With marks, each line of the list is counted exactly once: at one place, outside the repetitions, as the room, or as dropped.
9. A sound that matches any of my types is never taken for the room.
10. Nothing in a recording's first 2 ms is counted under one of my names, unless I named or added it by hand.
11. However an example rings, a sound less than 80 ms after it, and clearly under half as strong, isn't counted and doesn't spoil it.
12. A second stroke that's clearly over half as strong still spoils an example.
13. A correction never moves a heard line, and changes nothing about any other line but the scale of its strength.
14. Every correction is carried out and shown in the list, or else the run is refused.
15. A mark moves only onto a stroke of the type that I gave, and never by more than 100 ms.
16. The list of strokes is the same with `--opens-with` as without it.
17. Faint sounds never stand in for my strokes, as examples or in the list, however many there are.
18. A line of marks that seems to have a time in its label is refused, and never half read.

Rules 5, 11, 12 and 17 stand within README.md's limits. Where 11 and 12 pull against each other, the program leans toward setting the example aside.

## Other rules
- Audio is WAV, with integer or floating-point samples, from 8 to 768 kHz. Files needn't share a rate. A damaged or truncated file stops the run, and so does one with more sound than its header counts.
- A file's channels are averaged, unless that leaves less than a tenth of the loudest one's power, leaving aside any steady offset. Then that channel is used alone, or the first such on a tie. This goes for examples too.
- An example is set aside if it's clipped, is within 250 ms of another stroke, peaks less than 20 dB above the sound before it, is cut off in its first quarter second while still ringing, is 25 dB fainter than another in its file (clean or not), is a copy of an earlier clean example of its type, or is unlike the type's other examples. The first of these reasons is given.
- An example that's far fainter than those in her other files still counts, since files may be recorded at different levels.
- A copy is the same recorded stroke, even if it's been trimmed, turned up or down, or saved again with 16 bits. The first one counts. A copy with much more noise, as one in 8 bits has, may pass for another stroke.
- Among examples, a sound less than 80 ms after a stroke belongs to that stroke if its attack is under half as strong. It isn't counted as found, and doesn't spoil the example. An attack's strength is the amplitude of its first 10 ms, without the ring beneath it. One that's over 35% and under 70% may go either way.
- If a second stroke is hidden behind an example's reflection, it's set aside at the reflection's time.
- A sound that follows an example within 250 ms, and is 15 dB fainter, is taken for its echo and doesn't spoil it.
- Hidden files and folders among the examples are ignored, so a name can't start with a dot. Other files that aren't `.wav` files in a stroke's folder are reported as skipped. A link that leads out of the examples' folder stops the run.
- A name that has a control character or one that SVG forbids, or isn't UTF-8, is refused and not altered.
- Two types match about equally if the second fits at least 80% as well as the best, or has at least 60% of the largest amplitude when all the types are mixed. Less than 120 ms after another sound, so does the type that's largest once the rings are subtracted. That can make a stroke uncertain, but never names one.
- A type is a single attack, so a flam is listed as two strokes and isn't a clean example. The exceptions are a second stroke that's taken for the room, or that's weak enough to belong to an example. A hand and the stick that land together are one stroke, which is uncertain if they're about as strong.
- A sound that's 35 dB below all of a file's firm strokes isn't listed, or found as an example. They're its six loudest sounds, or the loudest third (rounded, and at least one) if that's fewer. A sound is measured without what rings beneath it.
- A recording may start on a stroke. Noise that it starts with isn't one, even after digital silence.
- Whatever is listed less than 2 ms into a recording is never named outright, since it may be a ring. Where it would have been, it reads `gin (uncertain: at the very start)`, and is counted and drawn as uncertain. Digital silence counts toward the 2 ms. An example that starts on its stroke is still clean.
- The click of a ring that's cut off isn't listed, if the sound drops by 20 dB there.
- An echo isn't listed. It's a copy of a stroke's waveform that comes at the same delay, from 12 to 200 ms, after most of a file's sharp strokes, and after at least three. It has at most 35% of the amplitude, and less after 43 ms, down to 7.5%.
- A sound that matches no type, and comes less than 80 ms after a stroke that matches one or more, is taken for the room, whatever comes between them. It's listed at its own time, but is in no count of strokes, no place and no chart, and never sets the strength of 100. The list's heading counts such sounds only if there are any. Any other sound that matches no type is an uncertain stroke.
- An example is clipped if more than three of its samples, in any channel that's used, are at full scale, or are cut off flat at that channel's own highest or lowest level. So turning it down afterward doesn't make it clean, as long as its file has eight samples that are cut off at that level.
- A clipped recording is labeled, with its peaks rounded off, so a clipped stroke's strength is an estimate.
- A stroke up to 60 ms ahead of a repetition's start belongs to that repetition. Before a pause, a repetition keeps its strokes up to its end. Strokes outside the marks are listed, but not summarized or charted.
- When the marks are single times, a stroke in the 60 ms before the closing one is taken for a final downbeat, and is outside the repetitions. It does count if she writes a start and an end on the last line.
- A stroke can join a place that's less than 80 ms away, and prefers one with its own name, and one that's usually played. Neighboring places that are that close on average become one, unless a repetition has both. An uncertain stroke counts toward a place's timing.
- Marks are a text file of times. They may have decimal commas, labels and `#` comment lines. After a single time, a number is its end unless a letter, `#` or `(` comes first, and anything but space between the two, as in `1 - 2`, is refused. The last repetition may end after the recording does.
- A label seems to have a time if it has a point, comma or colon between two digits, before any `#` or `(`. That's allowed only on a line as Audacity writes it: a start, an end and a label, parted by the line's only two tabs. A tab at either end of the line counts, but spaces beside the times don't matter.
- A mark's 100 ms is measured from a stroke's own time, to the microsecond. A line whose two times are equal, as Audacity writes a point label, is a single mark with no end, so all of it moves.
- A repetition gives up its strokes from 60 ms before the next one's moved start, even if its own written end is later. So if two starts move onto one stroke, and the first has a written end after that stroke, the first has no strokes and isn't refused.
- The name for `--opens-with` is checked after the marks are read, and before labeling and corrections. Of several repetitions that moving would leave with no length, the first is given.
- The chart's average shows the places that were played in at least half of the repetitions, and names one only if most of its strokes agree. Without marks, each staff is four seconds.
- A correction's 20 ms and 5 ms are measured from a line's own time, to the microsecond, and not from the rounded one that's printed.
- A correction's name is refused if it fits two folders that differ only in the space around them or in how their accents are encoded, even if it's spelled just as one of them is.
- `name`, `drop` and `add` are in lower case, a strength is only digits, and nothing may follow `drop`. Audacity's lines that start with a backslash are skipped only in marks.
- A stroke that's added too close to a heard line is refused at its own line, wherever that heard line is named or dropped.
- Of several mistakes in the corrections, the first line that's wrong in itself is given. If there's none, it's the first that doesn't fit the list or clashes with an earlier one.
- The chart's average has no squares, even at a place where every stroke was added.
- `--chart` replaces only an empty file, or one that starts with `<svg`.
