# Reviews

## 2027-01-08, after the volume control

**No bug found.** Every answer that I saw follows SPEC.md, README.md and NOTES.md. Some could still mislead an engineer, and are listed below.

### What I tried
All of it ran in built programs that import the package from outside.
- README.md's example and demo/releases.stet print what it says.
- 30,000 random blocks, with settings, profiles, curves, glides and volumes often at the ends of their ranges, on silence, DC, square waves, noise and tones. There was no panic or NaN, no sample passed the ceiling, and a trial always had a compressor's sound and reading.
- 600 random reaction times, against a real compressor's trace: 599 were equal to the microsecond, and one was refused. Also every band at seven rates, and very unequal attacks and releases.
- The response from 150 to 6600 Hz at eight rates, the hum after silence and DC, two minutes of noise, and pulsing tones.
- Reports of known tones and noise, with one argument changed at a time.
- A three-hour trial (its report took 0.1 s), a compressor past 2^31 samples, and the slowest reaction (0.8 s).

### For the owner to decide
Worst first. Unless one says otherwise, the settings are those of the tickets' cases, and the figures are band 7's.

1. **A flat gain can still show a ratio far from 1, and the volume alone can cause it.** A frame's level *out* counts as 0 when it is below 0 dB, as NOTES.md says, and the frame stays in the range. It is the mirror of the 0.78 that the last ticket settled. Should such a frame keep its true level, or be a pause?
   - Case 8 of that ticket with a flat gain of -10 dB: band 8's range is 10.3 in and 2.0 out, a ratio of 5.22. At +10 dB it is 1.00.
   - The same, with the volume at -20 and the report restarted once it has arrived: band 7's range is 10.0 in and 5.0 out, a ratio of 2.00.
   - At 48 kHz with a flat gain of 0, white noise as the speech, at 35 dB for 2 s and 55 dB for 2 s: every ratio is 1.00 at a volume of 0, but band 0's is 1.57 at -20.
2. **Near discomfort, matching two speeds by volume changes what is being compared.** README.md recommends that match, and NOTES.md's first open question is the cause. In demo/releases.stet with discomfort at 90 dB and the 50 ms release, a volume of +6 raises the speech by only 2.1 dB. The whole sound's SNR out falls from 11.8 to 8.1 dB, and the ratio rises from 1.73 to 2.43. No reading or report says that a band was held.
3. **At high rates, a program that does nothing seems to improve the whole sound's SNR.** Noise above the top band counts in, but never comes out. With a flat gain of 0, speech of 1544 Hz at 65 dB and white noise at 60 dB, the SNR is 5.0 dB in. It is 5.7 out at 16 kHz, 10.3 at 48 kHz and 16.4 at 192 kHz. Nothing warns of this.
4. **The sound can be well past discomfort, and the volume takes it further.** With a threshold of 40 dB, discomfort at 90 and suggested curves, a steady 100 dB tone at 1544 Hz comes out at 92 dB, and at 100 dB with the volume at +20. A tone that jumps from 40 to 85 dB peaks at 101 dB, or 106 with a 50 ms attack. NOTES.md names both gaps, but its figures are for a volume of 0.
5. **A volume that is set before the first block skews the report, unless that is restarted.** It has to travel from 0, and the loudest frame sets a short report's range. Case 8 with the volume at -20 shows a ratio of 0.68 for its flat gain.
6. **A release of 0 can measure a hundred times slower than one of 1 ms.** At 48 kHz, 2:1 and an attack of 1 s, the release times are 772 ms and 7 ms. With an attack of 100 ms they are 86 and 7. The trace agrees: as the tone steps down, the level dips to 38 dB, and climbs back to 55 at the attack's speed. README.md says only that reaction times agree with the time constants.
7. **The volume can mute a band,** as NOTES.md says. A flat -60 dB at a volume of -15 gives -78.3 dB, and with a noise cut of 10 dB the reading is minus infinity, which would spoil an average of a trace.

## 2027-01-08, a second look

**One bug.** The settings are those of the tickets' cases, with no noise cut, unless a line says otherwise. Levels out are RMS, once the gains have settled.

### The bug: a loud tone can come out quieter than a faint one
- **Input:** a listener with a threshold of 70 dB and discomfort at 90 in every band, their `suggested_program()`, and a steady 912 Hz sine.
- **Right answer:** the curve's, to within a few decibels, and never much less for a louder tone. The package's own curve rises all the way. README.md and NOTES.md warn that a tone can come out louder than its curve says, but never that it can drop out, and tests/sound.tests expects that "no frequency falls in a notch".
- **What it did:** the 100 dB tone is 16 dB short, and quieter than the 40 dB one.

  | Level in | 40 | 60 | 80 | 90 | 100 |
  |-|-|-|-|-|-|
  | The curve asks for | 78 | 82 | 86 | 88 | 90 |
  | Level out | 78.2 | 85.9 | 85.4 | 83.1 | **73.6** |

- **Nothing warns of it.** The limiter is idle, band 4's reading implies 89 dB, and a trial reports 89 dB out for each of bands 4 and 5. Only its figure for the whole sound shows the 73.6.
- **How far it goes:** at 100 dB, nine stretches from 714 to 3601 Hz, each at a band's edge, are more than 6 dB short. They are 5% of the frequencies tried. A tone of 1024 Hz comes out at 97.7 dB, which is 24 dB above 912 Hz. It is much the same at 44.1 and 48 kHz, and at other speeds. With a threshold of 90 and discomfort at 110, 912 Hz gives 105.9 dB for 60 in, and 87.9 for 105 in. I didn't see it with README.md's own listener. The 2:1 curve shows it with discomfort at 80 dB (547 Hz at 100 dB gives 67.5), but not at 90.

### What I tried
All of it ran in built programs that import the package from outside.
- Fine sweeps of frequency at several levels, with suggested programs for mild to profound and sloping losses, and with steps of gain between bands.
- Sawtooth and square buzzes, synthetic vowels and white noise, at five speeds, against each band's RMS level and noise cut.
- Silence after sound in a trial, at full scales of 110 to 140 dB.
- These were all as they should be: sixteen trials in tasks, a copy made in mid-step, a program change at every block, the start of a 24-hour glide, a curve of 141 points, extreme trace intervals, an hour in one block, NaNs given to `of`, and attempts to write to read-only fields. Plain, development and AVX2 builds gave one checksum. Builds for ARM and Wasm compile, but I didn't run them.

### For the owner to decide
Worst first.

1. **A steady buzz can be measured 30 dB too low, by an amount that depends on the speed.** NOTES.md calls a band's level its peak level, but it sinks between a buzz's pulses. That mixes a change of gain into a comparison of speeds. With 2:1 and a 100 Hz sawtooth at 95 dB, band 12's RMS level is 69.4 dB:

   | Attack and release | 1 and 50 ms | 5 and 50 ms | 500 and 500 ms |
   |-|-|-|-|
   | Its reading's level | 70.0 | 62.2 | 39.3 |
   | Its gain | 14.7 | 18.6 | 30.0 |
   | Its level out, with discomfort at 80 dB | 77.6 | 85.8 | 93.6 |

   So one band alone can stay past discomfort on a steady sound, which is neither of the two gaps that NOTES.md names. A synthetic 100 Hz vowel is measured up to 13 dB low at the slowest of those speeds, but not at the other two.
2. **Next to a band with much more gain, a tone doesn't get its own curve's gain,** even at its band's center, where README.md says that it does. With thresholds of 20 dB in bands 0 to 7 and 70 above them, discomfort at 100 and suggested curves, 1544 Hz at 60 dB should come out at 68 dB. It comes out at 79.7, while band 7 reads a gain of 8.0. Flat gains that step up by 20, 30 and 40 dB give the band below 2.5, 8.3 and 17.3 dB too much. Should this be a fourth limit?
3. **At a full scale of 140 dB, silence can still count in a range.** The filters' hum can then be just above 0 dB, so its frames aren't pauses. With 2:1, silent noise, and speech of 1220 Hz at 60 dB for 2 s and 70 dB for 2 s, band 10's range in is 1.8 dB after 1 s of silence, and 27.8 after 5 s. It happened for 2 of 190 tones, both in bands far from the tone, and for none at 130 or 135 dB.
