# Notes

## Rules that must always hold
They're in a neighbor's words, and comments in the code refer to them by number.

1. My average is taken over sound energy, so a short loud spell isn't hidden by a long quiet one. Passing noise that's set aside is the one exception.
2. No second counts as silence, even if my meter missed it. One that my meter read counts at no less than its level, unless it's one of at most 60 in its quarter hour that are set aside.
3. Each reading counts once, in exactly one quarter hour.
4. While I'm heading over my limit, the machines that I can hear are stood down, starting with the most relief per unit of lost production. None is stood down for nothing, whether or not it's reported, so a request that was planned in an outage isn't sent if the reports that follow show it to be needless. But if the fleet system takes requests and doesn't report, protecting me comes first while my own meter shows me heading over, or is lost.
5. A machine is released only when every household that hears it stays within its limit, whether or not it's reported.
6. A machine that doesn't do as it's asked isn't counted on, and the record says so. But it never says that a machine has NOT complied before the fleet system has had the request for the whole time to comply.
7. The liaison's record has each quarter hour that the keeper watched exactly once, even after a crash.
8. An outage never lifts a hold that the fleet system has, or delays a needed request past the first round in which it's back.
9. The record never says that a machine was asked, or is held, unless that request was sent or the fleet system reported it.
10. Each quarter hour has one limit for my household, and its entry gives that one, whenever it's written. Once it has ended, no change to the site file alters or removes my verdict for it.
11. If I have `mine_only` or `passing_db`, the record shows every second that was set aside, and the average of all that my meter heard.
12. Stopping the keeper loses no reading that killing it would have kept.
13. A gap in my meter's earlier readings never hides its new ones.

## Other rules
**Measuring**
- With `mine_only`, every projection, request, release, status line and verdict goes by the mine's level.
- A second that's set aside is left out of the background and the last five readings. But it isn't asked for again, and it shows that the meter isn't lost.
- Like any level, `passing_db` is at most 140.
- Quarter hours follow the clock, and include their first instant but not their last.
- A second that's reported twice keeps the louder `db` as well as the louder level. It has a reading of the mine alone only if that's the level that's kept. One whose `db` is 0 or less, above 140 or unreadable is missing.
- A missing second counts as the table's figure plus the background, or as the period's measured average if that's louder. It keeps the background from when it passed, even if a setting is changed later in its quarter hour.
- The background is what the meter heard beyond the table's figure, in the minute up to its latest reading that isn't set aside, and never less than `background_db`. It stays as it is while the meter is lost, unless the household's settings change.
- In a quarter hour that an earlier run didn't watch, that run's background stands in only until the meter gives a newer reading that counts. The seconds that had it then get the new background. After a break of 15 minutes or more, or a run without the household, it isn't used there at all. Nor does a reading that comes 15 minutes late set the background.
- Missing seconds are asked for again until a minute after their period ends. A reading that comes later isn't counted. But if a meter then gives some of them and fails other calls, as a slow one does after a restart, the entry waits another round.
- A round's five new seconds are asked for first, with up to six calls to a meter at once. None begins after two seconds, and those that it hasn't time for take turns in later rounds.
- A bare `NaN` or `Infinity` is unreadable, and costs only its own figure.
- A wind below 0.5 m/s is calm. Each machine counts at its loudest in the winds of the last two minutes, or in any wind if there were none.
- A device has four seconds to answer. A meter with no reading for 30 seconds is lost.

**Standing down and releasing**
- A table that overstates the noise costs production, whatever the meter says. A short loud noise is projected too, as background.
- Relief is the energy spared, added over the households that are above their targets.
- "Fewest" means the best ratio first, and then each request that the others have made needless is dropped. There's no search for the smallest possible set.
- Once a household's allowance is gone, all that it hears is stopped until the next period.
- A machine has its whole time to comply, however late the fleet system takes the request. A hold that's sent again after a release that may have arrived is a new request.
- If the fleet system goes on reporting for the time to comply without taking a request, the record says that it was NOT taken, and others make up for it. That wait is counted in whole seconds.
- The time to comply is exact. A machine is blamed, and made up for, on the first report that's asked for once all of it has passed, so with 30 seconds that's usually after 35. With no report, it "could NOT be checked".
- A machine that complies and then starts again is no longer counted on from that moment, and the record says so. So is one whose time is running when the clock is set back. Neither has "NOT complied" until it has had its time.
- Setting the clock forward doesn't use up a machine's time to comply, unless the keeper is restarted meanwhile. All other times go by the clock.
- A machine that ignores a request to slow may be asked to stop, and others make up for one that ignores that.
- Once an unreported machine's release has been taken, any later hold is a new one.
- A request that's decided afresh after a gap in the reports is treated as though it had never been made. If it was sent, and is then dropped or changed, the record says that it was withdrawn, and that isn't a release.
- If the fleet system once had such a request, the record says that it "no longer has" it, and it can lapse without a release's checks. The record says the same of a hold that's lost between two reports, if the machine has sped up. If it's then sent again, the machine "was asked" again.
- A round whose reports have no machine in the site file is an outage. A hold that's sent in an outage is never milder than one that may have arrived.
- If all of a meter's last 30 seconds are set aside, its last five readings are the five before those. Its forecast is used only if the open quarter hours have no reading that counts.
- A request stands for at least two minutes, unless it's withdrawn.
- A release has to fit half a decibel below the target.
- A release has to fit both if the unreported machines are at full speed, and if they've obeyed every hold that was sent, so that what the meter hears is background. One that's released while it's unreported may take five minutes to start, so until then, or a minute after it's reported, its noise may be counted twice.
- A released machine's room is kept for five minutes. After that, one that's parked counts as parked until it moves. Room is also kept for a release that no report has shown yet, and for a held machine whose hold the fleet system doesn't have.
- A machine that's taken out of the site file while it's held is sent nothing. The run that finds it gone says so in both the output and the record. "Held at" and "Still held" don't list it, even in the last run's entry.

**The record**
- A night's file runs from noon to noon, and is named for the date on which it begins.
- An entry's heading, and the times of its passing noise, go by the offset at which its quarter hour begins, in the zone of the run that writes it. "Held at" goes by the local clock, so as summer time ends, the entry for "02:45 to 03:00" says "Held at … 02:01".
- A machine "was asked" when the request is first sent, whether or not that call succeeds. If the keeper is killed during the call, the record has it only once it's reported or sent again.
- With no reports, a request is said to be for the households that are heading over at their own meters.
- A release is recorded when a report shows it. If the machine isn't being reported, or the keeper is stopped first, it's enough that the fleet system answered that it took it.
- "Held at" and "Still held" give each machine's last hold that was sent or reported, unless it has since been released, withdrawn or lost.
- The first round with no report of any of the site's machines gets a line, and so does the next with one. A restart repeats neither.
- A period with missing seconds is "estimated" to be within or over, unless its measured seconds alone are over. With no readings it's "NOT MEASURED. The meter gave no readings.", and with only ones that are set aside, "NOT MEASURED. Every reading was set aside."
- The period in which the keeper is stopped is recorded by its next run. One that has ended with no seconds missing is written at the stop. Periods in which it never ran get one line that says so.
- An entry goes by the households, limits and settings of the last run that watched any of its quarter hour, for all its seconds. A state.json from before households were saved takes the next run's, without their settings or their day's limits. Planning always goes by the present run's.
- A later run still asks for that quarter hour's missing seconds, unless the household is gone or its meter has another address, which makes it another meter. The rest are estimated from the household's last forecast before the stop, if it had one.
- If the clock is set back, a quarter hour that comes again is recorded again, with a line that says why. README.md has a known bug in that.
- While the disk fails, the keeper goes on protecting the households, and writes the waiting entries when it can.
- A file has five seconds to be written. After that the disk is left alone for a minute, so one that hangs delays one round a minute.
- Output and log lines that nobody reads are dropped.
- A damaged state.json stops the keeper from starting. Without that file it starts afresh, and takes over the fleet system's holds.
