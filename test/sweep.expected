attack 1ms, release 10ms: Tally { checksum: 1488803238469992802, readings: 180000, noisy_readings: 37553, limited: 6117 }
attack 1ms, release 50ms: Tally { checksum: 13506985569030220701, readings: 0, noisy_readings: 0, limited: 0 }
attack 1ms, release 150ms: Tally { checksum: 6476746638924784866, readings: 0, noisy_readings: 0, limited: 0 }
attack 1ms, release 500ms: Tally { checksum: 4362199392540532261, readings: 180000, noisy_readings: 37553, limited: 5695 }
attack 5ms, release 10ms: Tally { checksum: 12302966978522429939, readings: 0, noisy_readings: 0, limited: 0 }
attack 5ms, release 50ms: Tally { checksum: 3940296501770995558, readings: 180000, noisy_readings: 37553, limited: 6178 }
attack 5ms, release 150ms: Tally { checksum: 12372179631562817430, readings: 0, noisy_readings: 0, limited: 0 }
attack 5ms, release 500ms: Tally { checksum: 85010468519972258, readings: 0, noisy_readings: 0, limited: 0 }
attack 20ms, release 10ms: Tally { checksum: 187365101600790007, readings: 0, noisy_readings: 0, limited: 0 }
attack 20ms, release 50ms: Tally { checksum: 16039679883124044159, readings: 0, noisy_readings: 0, limited: 0 }
attack 20ms, release 150ms: Tally { checksum: 463494918279686755, readings: 180000, noisy_readings: 37553, limited: 6683 }
attack 20ms, release 500ms: Tally { checksum: 2006851964737606679, readings: 0, noisy_readings: 0, limited: 0 }
