# Reviews

## 2027-01-08, after the volume control

**No bug found.** Every answer that I saw follows SPEC.md, README.md and NOTES.md. Some could still mislead an engineer, and are listed below.

### What I tried
All of it ran in built programs that import the package from outside.
- README.md's example and demo/releases.stet print what it says.
- 30,000 random blocks, with settings, profiles, curves, glides and volumes often at the ends of their ranges, on silence, DC, square waves, noise and tones. There was no panic or NaN, no sample passed the ceiling, and a trial always had a compressor's sound and reading.
- 600 random reaction times, against a real compressor's trace: 599 were equal to the microsecond, and one was refused. Also every band at seven rates, and very unequal attacks and releases.
- The response from 150 to 6600 Hz at eight rates, the hum after silence and DC, two minutes of noise, and pulsing tones.
- Reports of known tones and noise, with one argument changed at a time.
- A three-hour trial (its report took 0.1 s), a compressor past 2^31 samples, and the slowest reaction (0.8 s).

### For the owner to decide
Worst first. Unless one says otherwise, the settings are those of the tickets' cases, and the figures are band 7's.

1. **A flat gain can still show a ratio far from 1, and the volume alone can cause it.** A frame's level *out* counts as 0 when it is below 0 dB, as NOTES.md says, and the frame stays in the range. It is the mirror of the 0.78 that the last ticket settled. Should such a frame keep its true level, or be a pause?
   - Case 8 of that ticket with a flat gain of -10 dB: band 8's range is 10.3 in and 2.0 out, a ratio of 5.22. At +10 dB it is 1.00.
   - The same, with the volume at -20 and the report restarted once it has arrived: band 7's range is 10.0 in and 5.0 out, a ratio of 2.00.
   - At 48 kHz with a flat gain of 0, white noise as the speech, at 35 dB for 2 s and 55 dB for 2 s: every ratio is 1.00 at a volume of 0, but band 0's is 1.57 at -20.
2. **Near discomfort, matching two speeds by volume changes what is being compared.** README.md recommends that match, and NOTES.md's first open question is the cause. In demo/releases.stet with discomfort at 90 dB and the 50 ms release, a volume of +6 raises the speech by only 2.1 dB. The whole sound's SNR out falls from 11.8 to 8.1 dB, and the ratio rises from 1.73 to 2.43. No reading or report says that a band was held.
3. **At high rates, a program that does nothing seems to improve the whole sound's SNR.** Noise above the top band counts in, but never comes out. With a flat gain of 0, speech of 1544 Hz at 65 dB and white noise at 60 dB, the SNR is 5.0 dB in. It is 5.7 out at 16 kHz, 10.3 at 48 kHz and 16.4 at 192 kHz. Nothing warns of this.
4. **The sound can be well past discomfort, and the volume takes it further.** With a threshold of 40 dB, discomfort at 90 and suggested curves, a steady 100 dB tone at 1544 Hz comes out at 92 dB, and at 100 dB with the volume at +20. A tone that jumps from 40 to 85 dB peaks at 101 dB, or 106 with a 50 ms attack. NOTES.md names both gaps, but its figures are for a volume of 0.
5. **A volume that is set before the first block skews the report, unless that is restarted.** It has to travel from 0, and the loudest frame sets a short report's range. Case 8 with the volume at -20 shows a ratio of 0.68 for its flat gain.
6. **A release of 0 can measure a hundred times slower than one of 1 ms.** At 48 kHz, 2:1 and an attack of 1 s, the release times are 772 ms and 7 ms. With an attack of 100 ms they are 86 and 7. The trace agrees: as the tone steps down, the level dips to 38 dB, and climbs back to 55 at the attack's speed. README.md says only that reaction times agree with the time constants.
7. **The volume can mute a band,** as NOTES.md says. A flat -60 dB at a volume of -15 gives -78.3 dB, and with a noise cut of 10 dB the reading is minus infinity, which would spoil an average of a trace.
