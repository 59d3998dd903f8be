# Reviews
Two of the bugs below are still open: the first review's bug 2, and the second's bug 5. The rest have been fixed.

## 2027-01-07, at f515377
I ran the real main in simulated time, through partial reports, outages, lost and late meters, passing noise, the end of the day, stops, kills, changes to the site file and a clock that's set back. That found four bugs.

I also ran the built program against the pretend mine, with seven values of `TZ`, odd machine names, misspelled and repeated keys, a byte-order mark, a table and a state that were cut short, extreme levels, a linked or moved folder, and 300 machines at 60 households. That found no more.

Unless it says otherwise, each case uses the demo's site and table. The keeper starts at 22:00:00, it's calm, machines obey in 3 seconds, and the meters hear the table's figures and the background.

### Bugs
**1. A machine that's left out of the reports is stopped again for nothing, after its release.**
- Input: Ridge Farm has a `passing_db` of 43, and the wind is west until 22:03. From 22:01 the fleet system reports every machine but Dozer 1, and takes every request. The dozer is stopped at 22:01:10, and released at 22:05:00. Cars then read 60 dB for ten seconds from 22:08:00, and for five from 22:12:00.
- Right: no hold after 22:05. The cars are set aside, and with every machine at full speed Ridge Farm hears 32.2 dB against a limit of 35. Rule 4 says that none is stood down for nothing, and README.md says that passing noise stands nothing down. With full reports, or with none at all, the cars stop nothing.
- Seen: "Dozer 1 was asked to stop, for Ridge Farm." at 22:08:05 and at 22:12:05, and each stop stands for two minutes. With no cars and no `passing_db`, a meter that answers 503 from 22:08 to 22:13 stops it from 22:08:25 until 22:13:00.

**2. An operator is blamed five seconds after the fleet system takes a hold that it had lost.**
- Input: the wind is west, Dozer 1's `slow_db` is blank in that wind, and machines obey in 20 seconds. It's stopped from 22:00. The fleet system answers 503 from 22:05:00, and forgets the hold at 22:05:02, so the dozer starts again. It comes back in the middle of the round at 22:06:00: it gives no report, but takes the repeated stop with a 204.
- Right: no blame, since the dozer stops 20 seconds after that, within its 30. Its time "runs from when the fleet system takes the request, however late that is" (NOTES.md, and rule 8). If the fleet system is back in time for that round's report, there's no blame.
- Seen: the record has "22:06:05 Dozer 1 has NOT complied with the request to stop. It's at full speed."

**3. A restart just after a quarter hour loses its late readings, and turns OVER into within.**
- Input: Ridge Farm's meter answers 503 from 22:10:00 until 22:15:20, and then has all its readings. They're 42 dB from 22:11 to 22:14. The keeper gets SIGTERM at 22:15:07, and is started again at 22:15:10.
- Right: "OVER the limit. Average 36.5 dB, limit 35.0 dB, 143% of the allowance." NOTES.md says that missing seconds are asked for until a minute after their period ends, and that a later run still asks for them. That's the entry with no restart, and with SIGKILL in place of SIGTERM.
- Seen: "estimated to be within the limit. Average 32.2 dB, limit 35.0 dB, 53% of the allowance, with 305 of 900 seconds estimated."

**4. A keeper that's started on the quarter hour stops machines for noise from 15 hours before.**
- Input: the day is from 07:00 to 22:00, and Ridge Farm has a `day_limit_db` of 50. Birds make its meter read 42 dB from 07:00 to 08:00. The keeper runs from 07:00 to 07:05, and holds nothing. It's started again at 22:00:00, as a timer would start it. The meter is working, and has read 32.2 dB since 08:00.
- Right: nothing is sent (rule 4). The background is what the meter heard in the minute up to its latest reading. If the keeper is started at 22:00:02, nothing is sent.
- Seen: "heading for 41.6 dB", and Dozer 1 and Truck 7 are stopped from 22:00:00 until 22:02:00. The built program stopped them too, after a gap of one whole quarter hour, though not after a shorter one.

### For the owner to decide
README.md or NOTES.md names or allows each of these. I tried them, and each could hurt.

*For a household*
- **The night's first quarter hour can be lost though every machine obeys.** Ridge Farm has a `day_limit_db` of 55, the dozer is 52 dB there at full speed, and machines obey in 25 seconds. That quarter hour is OVER, at 148%. So it is if the dozer had been held, and is released in the day's last round. It's then not held again until 20 seconds into the night.
- **A restart can excuse a quarter hour in its last seconds.** The meter reads 38 dB from 22:00, which is 200% of the night's allowance. With `day_to` moved to 22:15 and a restart at 22:14:55, the entry is "within the limit" of 40 dB, and doesn't say that the limit was changed.
- **A meter's address that's corrected partway through keeps the wrong meter's readings.** The wrong one reads 25 dB until a restart at 22:10, and the right one has 37 dB throughout. The entry is "within the limit. Average 32.7 dB", as if all were measured, and nothing is held until 22:15.
- **Setting the clock back can leave a household unprotected for nearly a quarter hour.** It's set back 15 minutes at 22:15:32, as a west wind rises. Nothing is sent until it shows 22:15:00 again, and the quarter hour that came again gets no second entry.
- **A minute of any noise can be set aside, even the mine's.** With a `passing_db` of 43, 60 seconds at 70 dB is "estimated to be within the limit", at 32.2 dB. All noise averaged 58.2 dB.
- **If the `--out` folder is moved away, nothing is recorded until someone makes it again.** The keeper says so once. If it's stopped first, it exits with 1, and the entries that were waiting are lost.

*For the mine*
- **A meter that dies just after a noise keeps the mine stopped for as long as it's dead.** A car reads 50 dB for five seconds at 22:05, and the meter dies at 22:05:20. Both machines were still stopped at 22:46. Noise that was within the day's limit does the same from 22:00, if the meter died by day.
- **A `background_db` within 1 dB of `limit_db` is accepted, but then no release can fit.** With 34.1 against 35, a minute's west wind stops both machines. They were still stopped at 22:46, though at 15 dB each they fit the target.
- **A meter whose readings all come 35 seconds late counts as lost,** so nothing that it hears is released. The record says that it "has stopped giving readings", beside verdicts with all 900 seconds measured.
- **By day, seconds that are within the limit can use up the 60.** With a `passing_db` of 43 and a `day_limit_db` of 45, 55 seconds at 44 dB make a later car of ten seconds at 66 dB count. Both machines are stopped, and the verdict is OVER.

## 2027-01-07, at de8f2ed
This second review looked where the first didn't, and found five more bugs. The code hasn't changed, so the first one's four are still open.

I ran the real main in simulated time, with a loud background during outages, slow meters with holes in their readings, starts partway through a quarter hour, a corrected table, refused requests, lagging reports, parked and deaf machines, and a repeated hour.

I ran the built program with six forms of RFC 3339, addresses with keys and trailing slashes, odd JSON, gzip, redirects, odd tokens, `nohup`, and mistakes in the table's header and cells. I also tried a night's file that was edited or linked, and killed and restarted a run of 300 machines at 60 households, with a 6 MB state. Of those, only the `NaN` in bug 2 went wrong.

Unless it says otherwise, each case uses the demo's site and table. The keeper starts at 22:00:00, it's calm, machines obey in 3 seconds, and the meters hear the table's figures and the background.

### Bugs
**1. A stopped machine that isn't being reported is released though there's no room for it.**
- Input: frogs make the background at Ridge Farm 33.8 dB all night, and the wind is west until 22:01. Dozer 1 and Truck 7 are both stopped by 22:01:10. From 22:02 the fleet system gives no reports, but takes requests.
- Right: no release to full speed (SPEC.md, and rule 5). The meter reads 33.8 dB with both stopped, and the dozer's 30 dB makes that 35.3, against a limit of 35. With reports, both stay stopped.
- Seen: the dozer is released to full speed at 22:03:00, and the truck at 22:03:05. If the fleet system also refuses requests from 22:03:02, the entry is "OVER the limit. Average 35.1 dB, limit 35.0 dB, 104% of the allowance.", where it would have been at 79%.
- Both are released too if an ordinary outage from 22:02 ends in the middle of the round at 22:06:00. So is the dozer if the reports leave out only it.

**2. One missing second can blind the keeper to a working meter for the rest of the quarter hour.**
- Input: the meters are on a slow link, and take 10 ms for each reading that they're asked for. Ridge Farm's reads 0 dB for the one second at 22:00:30, and 42 dB from 22:10 to 22:13.
- Right: that second is missing, and the rest count. A round's five new readings take 50 ms. Without that second's 0, both machines are stopped at 22:10:20, and the entry is "OVER the limit", at 137%.
- Seen: "22:07:39 The meter at Ridge Farm has stopped giving readings.", until 22:15:09. Nothing is stood down, and the entry is "estimated to be within the limit", at 53%, "with 476 of 900 seconds estimated".
- On the built program, a fast meter that wrote one second's `db` as `NaN` lost every later second of the quarter hour too. That isn't strictly JSON, but Python writes it. With 48 dB for one of the last two minutes, the entry was "estimated to be within", at 35%, and nothing was sent. With `null` in its place, it was OVER, at 163%.

**3. Seconds from before a start are estimated from the last run's background, however old. That can give a false OVER.**
- Input: the day is from 07:00 to 22:00, and Ridge Farm has a `day_limit_db` of 55. Birds make its meter read 52 dB from 07:00 to 08:00. The keeper runs from 07:00 to 07:05, and is started again at 22:03:00. The meter reads 32.2 dB all evening, but 0 dB for the 20 seconds from 22:01:00.
- Right: nothing is sent, and the entry is "estimated to be within the limit", at 32.2 dB and 53%. A missing second "keeps the background from when it passed" (NOTES.md). That's what happens with no morning run, or with a start at 22:00:30.
- Seen: "121% of the allowance used" at 22:03:00, and both machines are stopped until 22:15. The entry is "estimated to be OVER the limit. Average 36.0 dB, limit 35.0 dB, 128% of the allowance, with 20 of 900 seconds estimated."
- It's the same if those 20 seconds are a car at 60 dB that a `passing_db` of 43 sets aside. This resembles the first review's bug 4, but here the keeper has three minutes of fresh readings, and the record is wrong too.

**4. A stop is released after 65 seconds, over and over.**
- Input: as in bug 1, but from 22:02 the fleet system reports every machine but Dozer 1.
- Right: "A request stands for at least two minutes", and a hold that's sent again after a release "is a new request" (NOTES.md).
- Seen: the dozer "was asked to stop" at 22:03:10, and released at 22:04:15. Each of its next four stops lasts 65 seconds too, so its operator is told to start and stop six times in about six minutes.

**5. A quarter hour that comes again isn't recorded again if it reads the same.**
- Input: the clock is set back an hour at 23:02, and the keeper runs until it shows 23:02 again. The noise is steady.
- Right: four more entries, since "a quarter hour that comes again is recorded again, with a line that says why" (NOTES.md).
- Seen: only 22:00 has a second entry, and nothing mentions the 45 minutes after it. If Ridge Farm reads 0.3 dB more the second time, all four are there, though only the first has that line.

### For the owner to decide
README.md or NOTES.md names or allows each of these. I tried them, and each could hurt.

*For a household*
- **One failed call at a restart settles the last run's quarter hour.** The keeper is stopped at 22:05, the meter reads 42 dB from 22:08 to 22:11, and the next run starts at 22:20. The entry is OVER, at 143%. If the meter answers 503 for just that run's first three seconds, as it might after a power cut, it's "estimated to be within", at 53%.
- **A parked machine isn't held, even when there's no room for it.** In a west wind, 57 dB for five seconds at 22:00:30 stops Truck 7, but the parked dozer is sent nothing. It sets off at 22:10, and obeys its stop in 25 seconds. The entry is OVER, at 103%, against 98% if it stays parked.
- **A machine that goes on ignoring a stop is blamed in one entry only.** The next one is OVER, at 166%, and says of the dozer only "Held at … Dozer 1 (asked to stop)". A liaison could take the noise for someone else's.

*For the mine*
- **With `mine_only`, a meter that gives a `mine_db` of 0 for a silent mine keeps it stopped.** Once both machines are stopped, crickets at 40 dB count in full. Both were still stopped at 22:46, and two quarter hours in which neither ran were OVER, at 317%.
- **Correcting the table counts a machine twice.** Creek House has a limit of 35.5 and hears 33.8 dB. Its row for the crusher is corrected from 25 to 33, with a restart at 22:02. The crusher is stopped for two minutes, though the noise hasn't changed.
- **Requests that are refused while reports go on aren't decided afresh.** There's one gust from the west at 22:00:00, and requests are refused until 22:01:58. Both machines are then stopped, though slowing the dozer is enough even in that wind.
- **A stop in a quarter hour's last round stands for two minutes of the next.** 56 dB for three seconds at 22:14:50 stops both machines until 22:16:55. That spares two seconds of a quarter hour that ends within its limit, at 95%.
