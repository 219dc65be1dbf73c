# Notes

A *step* is 8 samples. README.md explains the other terms.

## Rules that must always hold
1. No sample that I hear is beyond the ceiling, whatever the sound, even while the program changes.
2. However I cut the audio into blocks, I get the plain version's sound, sample for sample, and a trial gives exactly the same parts and report.
3. A band is turned down as noise only after it has stayed steady for the time that I set.
4. A band gets the gain that its curve gives for its level, plus my volume, up to 80 dB in all, so quiet speech is lifted. But it never gets a gain that takes that level past my discomfort, whatever the volume. It may get a little less at the corner where that cap begins.
5. Changing programs never makes the gain jump, even if I change again halfway through. At any steady level and volume, the glide never takes the gain above the higher of its two ends.
6. The traces and reaction times that I read are those of the gain that was really applied.
7. A trial's sound is exactly a compressor's for the sum, and its two parts add up to that sound at every sample.
8. The volume only moves toward the value that I last set, at 100 dB a second, and stops exactly there.
9. If all bands share a curve and a discomfort level, and as the level rises the gain never rises and the output never falls, then no steady tone from 150 to 6600 Hz comes out more than 4 dB under the capped curve. That is with no noise cut, the limiter idle, a gain of at least -72 dB, and a sound that the samples can hold.
10. A pause never counts in a band's ranges, in or out. A frame is a pause if every sample of its speech is 0, if its speech level in is 0 dB or is more than 40 dB under the band's loudest frame, or if the band was muted wherever it had any speech. A muted frame can still be the loudest, but a silent one can't.

## Other rules
Levels:
- Levels, gains, glides and the volume move once in each step, counted from the first sample. A gain reaches its new value in a straight line over the next step. Steady times and glide times are rounded up to whole steps, and a glide time of 0 takes one.
- A band's level follows its peaks over the last half cycle or cycle of its lowest frequency, calibrated for a sine. Below 0 dB SPL it counts as 0.
- A much louder band *masks* the others, which would otherwise amplify their faint leaks of its sound until those cancelled it. A band's level follows the highest of its own peak and every other band's, less 16 dB for the next band and 6 dB more for each band beyond. A reading gives this level, which is the one that the gain is for.
- Masking goes by the other bands' own peaks, and not by their levels. So a masked band still moves at its own attack and release, whatever the others' are.
- A level doesn't count the peaks between samples. So that of a steady tone near a quarter of the sample rate wavers by up to 3 dB, as for 4 kHz at 16 kHz, or band 14's center at 22.05 kHz. That band's reaction times there can be far from those at other rates, or be refused.
- A band hears a tone that is off its center as quieter. So with 2:1 compression a tone can come out up to about 3 dB louder than the curve says.

Gains:
- A profile caps the curves and the volume at discomfort, and can suggest curves. It does nothing else.
- A capped curve is kept for each whole decibel of level, with straight lines between. So within the one decibel where the cap begins, the gain can be under both the curve and the cap: by up to 0.25 dB, plus a quarter of what the curve rises in that decibel.
- A steady 100 dB tone can come out 5 dB past a discomfort level of 90 dB with suggested curves, and 7 dB past it with a flat 40 dB of gain, since its bands add up.
- Very low gains are coarse, and are rounded down. A gain's last bit is 0.05 dB at -40 dB, and 0.5 dB at -60 dB. Under -72 dB a tone can come out 9 dB short. A gain of -80 dB comes out as -84 dB, and below that a band is muted.
- After a sound has stopped, rounding can keep the filters humming at about a hundredth of the input's last bit. At 16 kHz, where it is worst, a gain of 60 dB brings that out as samples of about 10.
- The limiter turns a sample down only if that sample or a recent peak is above the ceiling. It reacts at once, adds no delay, and recovers with a time constant of 20 ms.

Noise:
- A band is steady while its own level, unmasked and averaged over 40 ms, stays near its noise estimate. So a very short click doesn't restart the wait. Silence counts as steady, and so do a tone that pulses by 20 dB sixteen times a second, and one that swells by 4 dB a second.
- After a band strays, it settles for 80 ms before the wait begins.
- Once a band is noise, its estimate follows its level with a time constant of 1 s. So noise that changes slowly stays turned down.
- Noise in the narrow, low bands now and then flutters past the tolerance, and that band then waits again. Speech that is barely above the noise can count as steady. A smaller tolerance trades one for the other.
- A noise cut is the program's, but at most 20 dB for each second that the band has been noise. When a band stops being noise, its cut lifts at 1000 dB a second.

The volume:
- It never jumps, even if it is set before the first block. If it is set again on the way, it sets out from where it has got to.
- It is added to the capped gain, so a curve of 40 dB that is capped at 20 gives 14 at a volume of -6. The sum is held to 80 dB and to discomfort, and a noise cut comes off after that. While a band is held, the volume itself goes on moving. Nothing stops the sum going under a curve's lowest gain of -60 dB.
- It belongs to no program. A program change keeps it, neither disturbs the other's timing, and a moving volume isn't a glide.
- It changes no band's level, noise estimate or wait.
- A reading gives the volume as of the last whole step, which the gains reach at the end of the next.

Glides:
- A program change keeps each band's level, noise estimate and wait. It blends gains and cuts evenly in dB, from what one program would give to what the other would, each with the volume and its limits. While a cut is still fading in, the gain may be lower.
- A change during a glide sets out from the gain reached. That is exact for each band's level and the volume at that moment, and so it is for any level if the volume is 0 or less. Otherwise, within a decibel of the band's level or of one where a limit begins, it can be out by about as much as a capped curve's corner.
- If the volume moves after such a change, the gain that the glide set out from moves with it, up to the limits. While the volume is above 0, that gain stays at least what it would be at 0. The earlier programs are no longer kept apart, so until the glide ends, a raised volume can give noise more than either of them would.
- A glide blends attack and release evenly as rates. In a 500 ms glide from a 5 s release to one of 0, a gain that was being held down can rise by 18 dB in the first 20 ms.

Reaction times:
- They are measured on the band's gain, before the limiter, at a volume of 0 and with its noise reduction off. A time ends when the gain stays within 3 dB (attack) or 4 dB (release) of where it settles. If another half second of the tone would take the gain outside that margin, the measurement fails.

A trial:
- Each part is its input, to within rounding, through the band filters and the gains that the sum got at that sample, with the volume, noise cuts, glides and the limiter. An input that has always been silent has a part of zeros.
- At each sample the smaller part is rounded to the nearest whole number, and the larger is the rest of the sound. So the larger also carries the filters' rounding, which a high gain brings out. If they are equal in size, the speech is the one that is rounded.
- A block is refused for its lengths first, or else at the first sum that doesn't fit, and the failure gives those lengths or that index.
- The report covers everything since the trial was made or the report was restarted, however long. Neither restarting nor reading it affects the sound.
- Its levels are RMS levels in dB SPL, calibrated for a sine. Below 0, or with no samples, a level is 0. An SNR is absent if either of its levels is 0.
- The whole sound's levels are those of the inputs and the parts. A band's are taken after its filter (in), and after its gain and the limiter (out), before any rounding to whole numbers.
- For a band's ranges, the report's span is cut from its first sample into *frames* of an eighth of the sample rate, rounded down. An unfinished frame is ignored, and a frame's level out keeps its true value below 0 dB.
- A range is the 99th percentile less the 30th, with in and out ranked separately, or 0 with no frames. The pth percentile of n frames is the kth quietest, where k is p × n / 100, rounded up. The ratio is range in over range out, and is absent if either is under 1 dB.
