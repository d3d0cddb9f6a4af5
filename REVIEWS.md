# Reviews

## 2027-01-08, at 982fdd7

Two bugs, both in fast playing. None was found in `--opens-with`.

### What was tried
- 800 random sets of marks and added strokes, with `--opens-with`, against a separate model. They
  were on a 10 ms grid, for ties and the 60 and 100 ms edges. All agreed, including the refusals.
- An hour with 17,400 strokes, moved marks and a chart. Its summary was right, and took 17 s.
- Twenty odd names, odd and huge marks, and files that were cut short, linked, piped or in UTF-16.
- Examples that were copied, trimmed, resampled, empty or in the wrong folder, and one type under
  two names.
- Flams, rolls and fast runs with known answers. Hum, offsets, spaced microphones and joined takes.
  Summaries of uneven playing, with dropped and stray strokes.

### Bugs
To repeat them, make the demo as in README.md, and save this as demo/run.py. It plays the demo's own
strokes in turn, evenly and with one force, in no room and with only the demo's faint hiss.

    import pathlib, random, sys
    sys.path.insert(0, "test")
    import demo
    seed, gap, count, *names = sys.argv[1:]
    rng = random.Random(int(seed))
    hits = [(0.5 + i * float(gap), demo.render(names[i % len(names)], rng), 0.7)
            for i in range(int(count))]
    demo.record(pathlib.Path("demo/run.wav"), hits, rng)

**1. A long, fast run of hand and stick loses its loudest strokes, with no warning.**

    python3 demo/run.py 1 0.06 200 gin tàn
    ./sabar demo/examples demo/run.wav

- Right: 200 strokes, 60 ms apart. SPEC.md lists strokes "even where one stroke rings under the
  next", and NOTES.md's rule 5 says that a ring doesn't hide the next one. README.md's limit is for
  a soft stroke within about 50 ms of a louder one, but each gin is twice as strong as the tàn
  before it.
- Seen: `Strokes: 167, with 6 uncertain`. Of the 100 gins, 33 have no line at all, such as those at
  3.380, 4.100 and 4.220 s.
- With a gap of 0.055, 81 gins are lost. With marks every 0.44 s from 0.5 s, the summary then has
  them played in only 4 to 6 of 25 repetitions, and the chart's average has none. Seeds 2 and 3 are
  as bad. Nothing is lost from just 16 strokes at 0.055, or from 200 at 0.065.

**2. A gin just after a pin is sometimes named pin outright.**

    python3 demo/run.py 3 0.084 200 gin pin
    ./sabar demo/examples demo/run.wav

- Right: gin at 3.020 and 3.356 s, or at worst uncertain. Rule 5 says that a ringing stroke doesn't
  lend the next its name, and README.md gives no such limit.
- Seen: `3.020  65  pin` and `3.356  28  pin`, with no sign of doubt.
- It's rare. Of seeds 1 to 10, three had one or two such gins at this gap, and nine had one to three
  at 0.068. Another 16 to 30% of the strokes in those runs were uncertain.

### For the owner to decide
Each of these was seen, and README.md or NOTES.md allows it.
- **With regions, `--opens-with` removes only part of the tapping's spread**, since a written end
  stays. Over 100 repetitions, with taps up to 30 ms off, the last place's spread went from 16 ms to
  8 with single marks, but only to 15 with regions that touch. README.md recommends the option
  without saying so. This bears on NOTES.md's open question about moving that end.
- **A phrase's last stroke can be split between two places**, if it's about 60 ms before the next
  mark. With strokes 75 ms apart and unmoved taps up to 30 ms off, it was played 10/30 at -4.2% and
  19/30 at 93.3%.
- **A word between a start and an end hides the end.** The lines `0.5 to 1.8` and `3.05 to 4.33` make
  one repetition, from 0.5 to 3.05, with no warning. So do `0.5 à 1.8` and `0.5 s 1.8 s`.
- **A closing mark can be any time after the recording ends.** `433` for `4.33` made a repetition of
  430 s in the demo, which was averaged with the others.
- **`--chart` replaces any file that starts with `<svg`**, even her own drawing or a chart that she
  has added notes to.
- **A tight flam can be one stroke.** A gin 20 ms after a tàn was sometimes merged into
  `tàn / gin (uncertain)`. At 25 ms they were always two. In a run of gin and tàn 40 ms apart, 9 of
  40 strokes were taken for the room.
- **A mains buzz is listed as strokes.** A 50 Hz sawtooth, at about 1% of the drum's peak, added 136
  lines of no type to 24 strokes. They're uncertain, but such lines count in the summary.
- **With only one type, other strokes can get its name outright.** Given only gin's examples, four
  of the demo phrase's twenty other strokes were named gin.
