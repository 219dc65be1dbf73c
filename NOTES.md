# Notes

## Open questions
- **Is there one ceiling, or one for each program?** SPEC.md says "the ceiling", so there is one. It is set when a compressor is made, and no program can move it.
- **What is "steady"?** SPEC.md doesn't say. Here a band is steady while its averaged level stays near its noise estimate. By that measure a held note and silence are steady too, and get turned down.
- **What does a hearing profile do, when the caller also gives the gain curves?** Here it caps them at the listener's discomfort level, and it can suggest curves to start from.

## Rules that must always hold
1. No sample that I hear is beyond the ceiling, whatever the sound, even while the program changes.
2. I get the plain version's sound, sample for sample, however I cut the audio into blocks.
3. A band is turned down as noise only after it has stayed steady for the time that I set.
4. A band gets the gain that its curve gives for its level, so quiet speech is lifted.
5. Changing programs never makes the gain jump, even if I change again halfway through.
6. The traces and reaction times that I read are those of the gain that was really applied.
