# Reviews

## 2027-01-08, at 982fdd7

Two bugs, both in fast playing. None was found in `--opens-with`.

### What was tried
- 800 random sets of marks and added strokes, with `--opens-with`, against a separate model. They
  were on a 10 ms grid, for ties and the 60 and 100 ms edges. All agreed, including the refusals.
- An hour with 17,400 strokes, moved marks and a chart. Its summary was right, and took 17 s.
- Twenty odd names, odd and huge marks, and files that were cut short, linked, piped or in UTF-16.
- Examples that were copied, trimmed, resampled, empty or in the wrong folder, and one type under
  two names.
- Flams, rolls and fast runs with known answers. Hum, offsets, spaced microphones and joined takes.
  Summaries of uneven playing, with dropped and stray strokes.

### Bugs
To repeat them, make the demo as in README.md, and save this as demo/run.py. It plays the demo's own
strokes in turn, evenly and with one force, in no room and with only the demo's faint hiss.

    import pathlib, random, sys
    sys.path.insert(0, "test")
    import demo
    seed, gap, count, *names = sys.argv[1:]
    rng = random.Random(int(seed))
    hits = [(0.5 + i * float(gap), demo.render(names[i % len(names)], rng), 0.7)
            for i in range(int(count))]
    demo.record(pathlib.Path("demo/run.wav"), hits, rng)

**1. A long, fast run of hand and stick loses its loudest strokes, with no warning.**

    python3 demo/run.py 1 0.06 200 gin tàn
    ./sabar demo/examples demo/run.wav

- Right: 200 strokes, 60 ms apart. SPEC.md lists strokes "even where one stroke rings under the
  next", and NOTES.md's rule 5 says that a ring doesn't hide the next one. README.md's limit is for
  a soft stroke within about 50 ms of a louder one, but each gin is twice as strong as the tàn
  before it.
- Seen: `Strokes: 167, with 6 uncertain`. Of the 100 gins, 33 have no line at all, such as those at
  3.380, 4.100 and 4.220 s.
- With a gap of 0.055, 81 gins are lost. With marks every 0.44 s from 0.5 s, the summary then has
  them played in only 4 to 6 of 25 repetitions, and the chart's average has none. Seeds 2 and 3 are
  as bad. Nothing is lost from just 16 strokes at 0.055, or from 200 at 0.065.

**2. A gin just after a pin is sometimes named pin outright.**

    python3 demo/run.py 3 0.084 200 gin pin
    ./sabar demo/examples demo/run.wav

- Right: gin at 3.020 and 3.356 s, or at worst uncertain. Rule 5 says that a ringing stroke doesn't
  lend the next its name, and README.md gives no such limit.
- Seen: `3.020  65  pin` and `3.356  28  pin`, with no sign of doubt.
- It's rare. Of seeds 1 to 10, three had one or two such gins at this gap, and nine had one to three
  at 0.068. Another 16 to 30% of the strokes in those runs were uncertain.

### For the owner to decide
Each of these was seen, and README.md or NOTES.md allows it.
- **With regions, `--opens-with` removes only part of the tapping's spread**, since a written end
  stays. Over 100 repetitions, with taps up to 30 ms off, the last place's spread went from 16 ms to
  8 with single marks, but only to 15 with regions that touch. README.md recommends the option
  without saying so. This bears on NOTES.md's open question about moving that end.
- **A phrase's last stroke can be split between two places**, if it's about 60 ms before the next
  mark. With strokes 75 ms apart and unmoved taps up to 30 ms off, it was played 10/30 at -4.2% and
  19/30 at 93.3%.
- **A word between a start and an end hides the end.** The lines `0.5 to 1.8` and `3.05 to 4.33` make
  one repetition, from 0.5 to 3.05, with no warning. So do `0.5 à 1.8` and `0.5 s 1.8 s`.
- **A closing mark can be any time after the recording ends.** `433` for `4.33` made a repetition of
  430 s in the demo, which was averaged with the others.
- **`--chart` replaces any file that starts with `<svg`**, even her own drawing or a chart that she
  has added notes to.
- **A tight flam can be one stroke.** A gin 20 ms after a tàn was sometimes merged into
  `tàn / gin (uncertain)`. At 25 ms they were always two. In a run of gin and tàn 40 ms apart, 9 of
  40 strokes were taken for the room.
- **A mains buzz is listed as strokes.** A 50 Hz sawtooth, at about 1% of the drum's peak, added 136
  lines of no type to 24 strokes. They're uncertain, but such lines count in the summary.
- **With only one type, other strokes can get its name outright.** Given only gin's examples, four
  of the demo phrase's twenty other strokes were named gin.

## 2027-01-08, again, at 2d68747

Two more bugs, both with faint sounds between the strokes. The code hasn't changed since the review
above, so its two are still open.

### What was tried
All of the audio was synthetic.
- Recordings from 8 to 768 kHz, at extreme levels, filtered, saturated, gated, limited, faded in,
  retuned, or cut just after a stroke. Stereo with a dead, noisy, clipped or inverted channel.
- Random and repeated strokes from 80 to 300 ms apart, and their strengths under a ring at many
  phases. Rings that are long, glide or beat. Ticks, count-ins and a type with no examples.
- Examples that were clipped, crowded, gated, or cut at either end, with and without faint taps
  between them. One type with 400 examples, and an hour with twelve types.
- 200 random phrases against their known places, with flams, dropped strokes and a drifting tempo.
- Charts saved to links, folders and devices, and odd file names as their titles. Empty, silent and
  one-sample recordings.

### Bugs
To repeat them, make the demo as in README.md, save this as demo/faint.py, and run
`python3 demo/faint.py`. A very soft tàn stands for a tap or a tick.

    import array, random, sys, wave
    sys.path.insert(0, "test")
    import demo
    rng = random.Random(1)
    def save(path, hits, gain):
        mix = [rng.gauss(0, 0.0003) for _ in range(int(hits[-1][0] + 2) * demo.RATE)]
        for time, name, force in hits:
            for at, level in enumerate(demo.render(name, rng), round(time * demo.RATE)):
                mix[at] += force * level
        with wave.open(path, "wb") as file:
            file.setparams((1, 2, demo.RATE, 0, "NONE", ""))
            file.writeframes(array.array("h", (max(-32768, min(32767, round(gain * x))) for x in mix)))
    takes = [hit for i in range(4) for hit in [(0.3 + 2 * i, "gin", 1), (1.7 + 2 * i, "tàn", 0.03)]]
    save("demo/fine.wav", takes, 9000)
    save("demo/hot.wav", takes, 32000)
    phrase = [(0.5 + 1.2 * (i + at), name, force) for i in range(4) for at, name, force in demo.PHRASE]
    for count in 60, 80:
        save(f"demo/ticks{count}.wav", phrase + [(7 + i, "tàn", 0.005) for i in range(count)], 9000)

**1. If a file's real strokes are all set aside, its faint taps are learned in their place, and the
type isn't refused.** hot.wav has four gins that are recorded too loud, each followed by a tap
that's over 30 dB fainter.

    cp -r demo/examples demo/kit
    cp demo/hot.wav demo/kit/gin/take.wav
    ./sabar demo/kit demo/phrase.wav

- Right: gin has no clean example, so the exit code is 1 and nothing is labeled, by SPEC.md and
  rule 4. NOTES.md sets aside an example that's "25 dB fainter than another in its file". In
  fine.wav, which is the same playing recorded lower, these taps are set aside for just that.
- Seen: the gins are set aside as clipped, but gin has `8` found and `4` clean, and the exit code is
  0. In the phrase, every gin is `(uncertain: matches no type)`, and every tàn is uncertain between
  tàn and gin.
- Taps were also accepted when the real strokes were set aside for being 150 ms apart.

**2. Very faint sounds are listed and named outright, once there are enough of them.** Each file has
24 strokes, and then a tick every second, as when the recorder is left running near a clock. The
ticks are over 40 dB below even the softest stroke.

    ./sabar demo/examples demo/ticks60.wav
    ./sabar demo/examples demo/ticks80.wav

- Right: 24 strokes in both. NOTES.md says that "a sound that's 35 dB below the recording's firm
  strokes isn't listed", and README.md gives no such limit.
- Seen: 24 with 60 ticks, but `Strokes: 104, with 0 uncertain` with 80. Every tick has a line, such
  as `7.000  0  tàn`.
- It reaches the summary. With ticks during the playing too, a slow phrase had its six places. With
  90 more seconds of ticks after the closing mark, it had ten, and the four new ones read `tàn ×4`,
  played 4/4.

### For the owner to decide
Each of these was seen. Either the documents leave it open, or the input may not be realistic.
- **A metronome's beeps get her names outright**, and not "matches no type". In a count-in, beeps of
  880 and 1000 Hz were pax, 2000 Hz was tàn, and 440 Hz was pin.
- **A last repetition that she breaks off is stretched to the whole phrase.** With five whole ones
  and a marked half, its strokes joined the wrong places, as in `pax ×5, tàn ×1`, and two spreads
  rose to 16 and 18 ms, where the others were 4 to 7.
- **Strokes that she leaves out at first can skew a place.** With tàn and pin exactly 70 ms apart, no
  tàn in the first repetition and no pin in the second, one place was `tàn ×9, pin ×1`, with a spread
  of 22 ms. The playing had none.
- **An example that's cut off passes as clean if silence follows it.** Gins that were cut at 60 ms
  were refused, but accepted with half a second of digital silence added. The phrase was still
  labeled rightly. Cut at 30 ms, they left every gin in it uncertain.
- **Strength is rough under a ring of the same type.** One and the same gin was 78 alone, and from 65
  to 100 when it came about 100 ms after another.
- **A ring whose notes all beat in step can be listed again**, against rule 5. At 10 beats a second,
  120 strokes had 4 to 15 extra lines, and with longer rings good examples were set aside. That
  hardly happened when each note beat at its own rate.
- **A hard noise gate, a fast limiter or dropouts add lines**, from 7 to 28 on 60 strokes, and up to
  three of them were named outright. README.md's limits don't mention these.
- **More types take much longer.** An hour with twelve types and 34,800 strokes took two minutes, with
  its chart. README.md gives about 15 seconds for an hour.
