attack 1ms, release 10ms: Tally { checksum: 12419413143617323743, readings: 180000, noisy_readings: 37553, limited: 6172 }
attack 1ms, release 50ms: Tally { checksum: 8002587595750016457, readings: 0, noisy_readings: 0, limited: 0 }
attack 1ms, release 150ms: Tally { checksum: 12332848479560316553, readings: 0, noisy_readings: 0, limited: 0 }
attack 1ms, release 500ms: Tally { checksum: 1691353849457329106, readings: 180000, noisy_readings: 37553, limited: 5695 }
attack 5ms, release 10ms: Tally { checksum: 1321428884239392328, readings: 0, noisy_readings: 0, limited: 0 }
attack 5ms, release 50ms: Tally { checksum: 9879412957206326493, readings: 180000, noisy_readings: 37553, limited: 6240 }
attack 5ms, release 150ms: Tally { checksum: 4160070845822753253, readings: 0, noisy_readings: 0, limited: 0 }
attack 5ms, release 500ms: Tally { checksum: 12007210272982443378, readings: 0, noisy_readings: 0, limited: 0 }
attack 20ms, release 10ms: Tally { checksum: 1779910391613931410, readings: 0, noisy_readings: 0, limited: 0 }
attack 20ms, release 50ms: Tally { checksum: 10521073155715321498, readings: 0, noisy_readings: 0, limited: 0 }
attack 20ms, release 150ms: Tally { checksum: 7670385824504484822, readings: 180000, noisy_readings: 37553, limited: 6795 }
attack 20ms, release 500ms: Tally { checksum: 5726417458736577308, readings: 0, noisy_readings: 0, limited: 0 }
