attack 1ms, release 10ms: Tally { checksum: 7344252100672701480, readings: 180000, noisy_readings: 37553, limited: 6172 }
attack 1ms, release 50ms: Tally { checksum: 1150579226398269147, readings: 0, noisy_readings: 0, limited: 0 }
attack 1ms, release 150ms: Tally { checksum: 7608999270258228076, readings: 0, noisy_readings: 0, limited: 0 }
attack 1ms, release 500ms: Tally { checksum: 4269601376238982870, readings: 180000, noisy_readings: 37553, limited: 5695 }
attack 5ms, release 10ms: Tally { checksum: 622561017920825868, readings: 0, noisy_readings: 0, limited: 0 }
attack 5ms, release 50ms: Tally { checksum: 4124894130879979608, readings: 180000, noisy_readings: 37553, limited: 6240 }
attack 5ms, release 150ms: Tally { checksum: 1448777794516234188, readings: 0, noisy_readings: 0, limited: 0 }
attack 5ms, release 500ms: Tally { checksum: 18203291422609375497, readings: 0, noisy_readings: 0, limited: 0 }
attack 20ms, release 10ms: Tally { checksum: 62308965720465212, readings: 0, noisy_readings: 0, limited: 0 }
attack 20ms, release 50ms: Tally { checksum: 978274342132512419, readings: 0, noisy_readings: 0, limited: 0 }
attack 20ms, release 150ms: Tally { checksum: 835160054547840291, readings: 180000, noisy_readings: 37553, limited: 6795 }
attack 20ms, release 500ms: Tally { checksum: 17891436519526703864, readings: 0, noisy_readings: 0, limited: 0 }
