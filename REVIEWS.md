# Reviews

## 2027-01-07, at f515377
I ran the real main in simulated time, through partial reports, outages, lost and late meters, passing noise, the end of the day, stops, kills, changes to the site file and a clock that's set back. That found four bugs.

I also ran the built program against the pretend mine, with seven values of `TZ`, odd machine names, misspelled and repeated keys, a byte-order mark, a table and a state that were cut short, extreme levels, a linked or moved folder, and 300 machines at 60 households. That found no more.

Unless it says otherwise, each case uses the demo's site and table. The keeper starts at 22:00:00, it's calm, machines obey in 3 seconds, and the meters hear the table's figures and the background.

### Bugs
**1. A machine that's left out of the reports is stopped again for nothing, after its release.**
- Input: Ridge Farm has a `passing_db` of 43, and the wind is west until 22:03. From 22:01 the fleet system reports every machine but Dozer 1, and takes every request. The dozer is stopped at 22:01:10, and released at 22:05:00. Cars then read 60 dB for ten seconds from 22:08:00, and for five from 22:12:00.
- Right: no hold after 22:05. The cars are set aside, and with every machine at full speed Ridge Farm hears 32.2 dB against a limit of 35. Rule 4 says that none is stood down for nothing, and README.md says that passing noise stands nothing down. With full reports, or with none at all, the cars stop nothing.
- Seen: "Dozer 1 was asked to stop, for Ridge Farm." at 22:08:05 and at 22:12:05, and each stop stands for two minutes. With no cars and no `passing_db`, a meter that answers 503 from 22:08 to 22:13 stops it from 22:08:25 until 22:13:00.

**2. An operator is blamed five seconds after the fleet system takes a hold that it had lost.**
- Input: the wind is west, Dozer 1's `slow_db` is blank in that wind, and machines obey in 20 seconds. It's stopped from 22:00. The fleet system answers 503 from 22:05:00, and forgets the hold at 22:05:02, so the dozer starts again. It comes back in the middle of the round at 22:06:00: it gives no report, but takes the repeated stop with a 204.
- Right: no blame, since the dozer stops 20 seconds after that, within its 30. Its time "runs from when the fleet system takes the request, however late that is" (NOTES.md, and rule 8). If the fleet system is back in time for that round's report, there's no blame.
- Seen: the record has "22:06:05 Dozer 1 has NOT complied with the request to stop. It's at full speed."

**3. A restart just after a quarter hour loses its late readings, and turns OVER into within.**
- Input: Ridge Farm's meter answers 503 from 22:10:00 until 22:15:20, and then has all its readings. They're 42 dB from 22:11 to 22:14. The keeper gets SIGTERM at 22:15:07, and is started again at 22:15:10.
- Right: "OVER the limit. Average 36.5 dB, limit 35.0 dB, 143% of the allowance." NOTES.md says that missing seconds are asked for until a minute after their period ends, and that a later run still asks for them. That's the entry with no restart, and with SIGKILL in place of SIGTERM.
- Seen: "estimated to be within the limit. Average 32.2 dB, limit 35.0 dB, 53% of the allowance, with 305 of 900 seconds estimated."

**4. A keeper that's started on the quarter hour stops machines for noise from 15 hours before.**
- Input: the day is from 07:00 to 22:00, and Ridge Farm has a `day_limit_db` of 50. Birds make its meter read 42 dB from 07:00 to 08:00. The keeper runs from 07:00 to 07:05, and holds nothing. It's started again at 22:00:00, as a timer would start it. The meter is working, and has read 32.2 dB since 08:00.
- Right: nothing is sent (rule 4). The background is what the meter heard in the minute up to its latest reading. If the keeper is started at 22:00:02, nothing is sent.
- Seen: "heading for 41.6 dB", and Dozer 1 and Truck 7 are stopped from 22:00:00 until 22:02:00. The built program stopped them too, after a gap of one whole quarter hour, though not after a shorter one.

### For the owner to decide
README.md or NOTES.md names or allows each of these. I tried them, and each could hurt.

*For a household*
- **The night's first quarter hour can be lost though every machine obeys.** Ridge Farm has a `day_limit_db` of 55, the dozer is 52 dB there at full speed, and machines obey in 25 seconds. That quarter hour is OVER, at 148%. So it is if the dozer had been held, and is released in the day's last round. It's then not held again until 20 seconds into the night.
- **A restart can excuse a quarter hour in its last seconds.** The meter reads 38 dB from 22:00, which is 200% of the night's allowance. With `day_to` moved to 22:15 and a restart at 22:14:55, the entry is "within the limit" of 40 dB, and doesn't say that the limit was changed.
- **A meter's address that's corrected partway through keeps the wrong meter's readings.** The wrong one reads 25 dB until a restart at 22:10, and the right one has 37 dB throughout. The entry is "within the limit. Average 32.7 dB", as if all were measured, and nothing is held until 22:15.
- **Setting the clock back can leave a household unprotected for nearly a quarter hour.** It's set back 15 minutes at 22:15:32, as a west wind rises. Nothing is sent until it shows 22:15:00 again, and the quarter hour that came again gets no second entry.
- **A minute of any noise can be set aside, even the mine's.** With a `passing_db` of 43, 60 seconds at 70 dB is "estimated to be within the limit", at 32.2 dB. All noise averaged 58.2 dB.
- **If the `--out` folder is moved away, nothing is recorded until someone makes it again.** The keeper says so once. If it's stopped first, it exits with 1, and the entries that were waiting are lost.

*For the mine*
- **A meter that dies just after a noise keeps the mine stopped for as long as it's dead.** A car reads 50 dB for five seconds at 22:05, and the meter dies at 22:05:20. Both machines were still stopped at 22:46. Noise that was within the day's limit does the same from 22:00, if the meter died by day.
- **A `background_db` within 1 dB of `limit_db` is accepted, but then no release can fit.** With 34.1 against 35, a minute's west wind stops both machines. They were still stopped at 22:46, though at 15 dB each they fit the target.
- **A meter whose readings all come 35 seconds late counts as lost,** so nothing that it hears is released. The record says that it "has stopped giving readings", beside verdicts with all 900 seconds measured.
- **By day, seconds that are within the limit can use up the 60.** With a `passing_db` of 43 and a `day_limit_db` of 45, 55 seconds at 44 dB make a later car of ten seconds at 66 dB count. Both machines are stopped, and the verdict is OVER.
