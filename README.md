# Night Noise Budget Keeper
A mine has promised its neighbors a limit on their average noise in each quarter hour. Every five seconds, this worker polls the sound meters, the wind and the fleet at once, and projects each household's quarter hour. It asks machines to slow or stop, starting with the most relief per unit of lost production. It checks that they did, releases them when there's room, and writes a record for the community liaison.

## Try it
Build it with `stet build`. Then start the pretend mine, and run the keeper until you press Ctrl-C:

    python3 demo/mine.py &
    FLEET_URL=http://127.0.0.1:8350/fleet tmp/main --site demo/site.json --table demo/table.csv --out tmp/records

The pretend wind has been blowing for a while, so late in a quarter hour Ridge Farm's allowance is already gone, and its machines wait for the next one.

The keeper prints each event, and each household's allowance once a minute. A minute after each quarter hour, it adds an entry to `night-of-DATE.txt` in the `--out` folder:

    2027-03-01 22:00 to 22:15 (UTC+1300)
      Ridge: within the limit. Average 33.1 dB, limit 35.0 dB, 65% of the allowance.
      22:00:00 dozer was asked to run slowly, for Ridge.
      22:00:05 dozer complied, and is running slowly.
      Held at 2027-03-01 22:16: dozer (asked to run slowly).

If the fleet system drops out, the keeper goes on planning as though the machines were at full speed. When it's back, each request that it doesn't have is decided afresh. The record gives the outage and what was sent, and which of those requests were withdrawn or lost. It says nothing of what was only planned.

Times are local, and `TZ` chooses the zone. The folder also has `state.json`, from which a restart carries on. **Stopping the keeper releases nothing.** It lists the machines that are still held. An entry whose missing seconds it was still asking for is left to the next run. If you take one of those out of the site file, the next run says so once, and it must be released by hand.

It exits with 0 when it's stopped, with 2 for a mistake in its options or files, and with 1 if it can't use the folder.

## What you supply
**The site file** is like [demo/site.json](demo/site.json).

| Field | Meaning |
|-|-|
| `limit_db` | A household's promised average |
| `day_limit_db` | An optional limit that takes its place by day, from `limit_db` up to 140. It needs the day's hours |
| `background_db` | Its level on a quiet night with the mine idle |
| `mine_only` | Whether only the mine's noise counts there, false by default. It needs a meter that gives `mine_db` |
| `passing_db` | An optional level that the mine shouldn't be able to reach there. Louder seconds are set aside as passing noise |
| `production`, `slow_production` | A machine's output at full speed and when slowed (0 by default), as whole numbers in any one unit |
| `day_from`, `day_to` | The day's hours for the whole site, such as `"07:00"` and `"22:00"`. Give both or neither, each on a quarter hour from 00:00 to 23:45, with `day_from` the earlier |
| `margin_db` | How far below the limits to aim, 0.5 by default |
| `comply_seconds` | How long a machine has to respond once the fleet system has taken a request, 30 by default and at most 900 |

**The table** is like [demo/table.csv](demo/table.csv). A row gives one machine's level at one household. `wind` is `calm` or where it comes from (`n`, `ne` … `nw`), and a blank is for every wind with no row of its own. Leave `slow_db` blank for a machine that can only stop. A household doesn't hear a machine that has no row for it. A machine or a household with no row at all is refused.

**The devices** speak JSON over HTTP, below the addresses that you give. Times are RFC 3339.

| Device | Call | Answer |
|-|-|-|
| Meter | `GET /levels?from=…&to=…` | `{"readings": [{"at": …, "db": 33.4}]}`, with one for each second from `from` up to `to`. `at` is when the second began. A reading may also have `mine_db`, the level of the mine alone |
| Weather station | `GET /wind` | `{"at": …, "from_degrees": 265, "meters_per_second": 3}` |
| Fleet | `GET /machines` | `{"machines": [{"name": "Dozer 1", "mode": "full", "asked": "slow"}]}` |
| Fleet | `PUT /machines/NAME/request` with `{"mode": "slow"}` | Any 2xx |

A mode is `full`, `slow` or `stopped`. `mode` is what the machine is doing, and `asked` is the last request that the fleet system took from the keeper. It mustn't show a hold that was made for another reason, or the keeper would release it. If `FLEET_TOKEN` is set, it's sent as a bearer token, and the fleet's address has to be https or on this machine.

[NOTES.md](NOTES.md) has the finer rules.

## Day and night
A quarter hour is in the day if it begins at or after `day_from` and before `day_to`, in local time. A household with a `day_limit_db` then has that for its limit, with the same margin, and its status lines and verdict give it. Otherwise its limit is `limit_db`.

The keeper goes by the present quarter hour alone. With the hours above, nothing is stood down for the night before 22:00, and the night's holds are released in the usual way from 07:00. `passing_db` isn't checked against the day's limit, so it may be below it.

## Crickets and cars
All that a meter hears counts, unless its household has one or both of these settings.

With **`mine_only`**, a second's level is its `mine_db`. If that's absent, unreadable, 0 or less, or above `db`, it's `db`.

With **`passing_db`**, a second whose level is above it is set aside, and estimated as a missing one is. Up to 60 may be set aside in a quarter hour. With a 61st, they all count in full. Nothing that the household hears is released while its latest reading is set aside. `passing_db` must be at least 5 dB above both `limit_db` and the most that the table allows there, which is the background and every machine at full speed, each in its loudest wind.

With either setting, the verdict is followed by those of these lines that apply:

    Ridge Farm: all noise averaged 41.1 dB, over 900 of 900 seconds.
    Ridge Farm: 10 of 900 seconds had no reading of the mine alone.
    Ridge Farm: passing noise was set aside from 22:03:20 to 22:03:30, at up to 60.0 dB.

## Limits
### Known bugs
- **A machine can be blamed early after a lost hold.** Repeating a hold doesn't start its time to comply again. So if the fleet system loses a hold in an outage, and takes it again before any report shows the loss, the record can say "NOT complied" five seconds later.
- **A repeated quarter hour may get no second entry.** After the clock is set back, a quarter hour that comes again isn't recorded again if its entry would read just the same.

### What can cost a household
- **The night's first quarter hour can be OVER though every machine obeys.** Nothing is stood down for it until it begins, and a release in the day's last seconds has only to fit the day's limit. A loud machine can use the whole allowance in its time to comply.
- **A restart can change a running quarter hour's limit.** Its entry goes by the site file and `TZ` of the last run that watched any of it, and doesn't say that the limit changed.
- `passing_db` goes by loudness alone, so **up to a minute of the mine's own noise can be set aside too.** It's left out of the verdict and stands nothing down, though the record shows when it was and how loud.
- The keeper assumes that a request can't take effect after a report that doesn't show it. If a release does, its room may have gone to a second machine, and both run until the next report.
- If the clock and the meters are set back within a quarter hour, the keeper doesn't ask again for the seconds that are repeated. It goes by their first readings until the clock catches up, and can miss new noise for that long.
- A parked machine isn't held until it sets off, even if there's no room for it.
- If a meter's address is corrected partway through a quarter hour, the wrong meter's readings still count in it.
- If a run starts after the last run's entry was due, and a meter fails in its first round, that entry is written at once with the missing seconds estimated.
- A machine that goes on ignoring a stop is blamed in one entry only. Later entries just list it as held.
- If the `--out` folder is moved away, nothing is recorded until it's made again. If the keeper is stopped first, the waiting entries are lost.

### What can cost the mine
Each of the first four can keep machines stopped all night.
- **While a meter is dead, nothing that its household hears is released.** If it dies just after a noise, even one that the day's limit allowed, the keeper goes on planning for that noise until the meter is back.
- **A meter whose readings all come over 30 seconds late counts as dead,** though its verdicts have every second.
- **With `mine_only`, a `mine_db` of 0 counts as no reading of the mine.** If a meter gives that once the mine is silent, the crickets count in full, and the verdict can be OVER with nothing running.
- **A `background_db` within 1 dB of `limit_db` leaves no room for any release,** at the usual `margin_db`. The keeper accepts it all the same.
- By day, seconds that are above `passing_db` but within the day's limit use up the 60 that may be set aside, so a later car can count in full.
- After a restart that raises a machine's level in the table, its noise is briefly counted twice, which can stop it for two minutes.
- A request that the fleet system refuses while it goes on reporting isn't decided afresh, so it may be more than is needed by the time it's taken.
- A stop in a quarter hour's last seconds still stands for two minutes.

## How sure it is
The claims about a whole round are on `Keeper.step` in [src/keeper.stet](src/keeper.stet). They hold from any state and for any poll, and go by the readings, the table and the fleet system's reports. They don't say that those are true.

Each rule is proved for one round, or one calculation. It's only tested that the keeper runs its rounds on time, sends all that they decide, and puts the right figures into the record, including after a restart.

A household's *target* is its limit less `margin_db`. The *plan* is what the keeper wants of each machine, which in an outage can be more than it sends.

**Proved**

*Measuring*
- A period's measured total is the sum of the energy of its seconds that count.
- A second that's missing or set aside never counts as silence. Its estimate is at least the average of the measured seconds, and at least the table's figure for the machines as the keeper then saw them. The real noise may have been louder.
- Each reading in a poll goes to its own second of its own period, if that period is open and the second has passed, and changes no other. A repeated second counts once, and keeps the louder level and the louder `db`.
- A second that the meter read counts at its level, unless it's one of at most 60 in its period that are above `passing_db`. With neither setting, each counts at its `db`.
- The calls that are worked out for a meter cover every missing second. None is for more than a minute, or mixes the last five seconds with older ones.
- A stop closes no period that lacks a reading from a meter that's still in the site file.
- A period is closed only when it has ended, and becomes one entry. The entry is saved in `state.json` first, and is kept until it's in the record. Unless the disk hangs, one night's file holds up no other.
- The verdict "within the limit" needs all 900 seconds measured, and "OVER" is given whenever the measured seconds alone break the limit.

*Day and night*
- A household has one limit throughout a quarter hour, unless a restart changes the site file or `TZ` during it. It's the day's just when the household has one and the quarter hour begins in the day's hours. The targets and limits below are those of the round's own quarter hour.
- A round keeps those limits with its quarter hour for the entry, and changes no other quarter hour's.

*Standing down and releasing*
- A projection is the energy so far, plus the background and the table's figures in the worst of the recent winds. The background is never less than `background_db`.
- After a round, a household is heading over its target only if every machine that it hears is counted as stopped, or the plan is to stop it.
- The keeper plans a new hold only if a household that hears the machine would be over its target without it. It's a stop only if slowing isn't enough, or is in the plan already.
- A release that's noted as taken ends the hold in the plan, if the next round doesn't report the machine. One that the reports leave out is sent a hold that the fleet system may not have only if a household that hears it would be over its target without it.
- The planner's best step has the most relief per unit of lost production of all that could be asked of any machine.
- A machine is released only if every household that hears it has a working meter whose latest reading isn't set aside, and is projected to stay within its present limit, both in this quarter hour and in a whole one at the same rate. That allows for the round's other releases, and for any earlier one until that machine's next report.
- The releases that a round chooses also fit the meter's last minute, with the unreported machines as quiet as the keeper reckons they may have been. That reckoning is only tested.
- With the figures that it's given, the planner keeps no machine waiting that meets the conditions for a release.

*Compliance and outages*
- A machine is counted on to obey during its time to comply, unless it has obeyed already or the clock was set back. It may be counted on for as long again before that, while the fleet system hasn't taken the request. Otherwise it counts as it was last seen, and at full speed once that was 15 seconds ago.
- The time to comply starts when the fleet system answers that it took a new hold, or at the first report that shows it. A call that fails doesn't start it. Repeating a hold doesn't start it again, so a machine can be blamed early if the fleet system lost its hold and no report showed that.
- A round says "NOT complied" only if a report that was asked for after all of that time shows the machine not obeying. It does say so on such a report of the hold in the plan, unless the machine is blamed already.
- When a machine is reported after 15 seconds with no report, or has a request that was planned since its last one, the plan starts again from what the fleet system has.
- Only a safe release eases the hold that a report shows, or with no report, one that the keeper still wants and that may have arrived. A hold that the fleet system doesn't show is sent in every round that has reports, unless the machine is released, or is left out of them and nobody needs it held.
- In a round with no reports, a new hold goes only to a machine that's heard by a household that's heading over at its meter's last five readings that count, or at its forecast if the meter is lost or has none.
- The fleet system is sent nothing but what a round decided.

*The record*
- Planning a request never writes "was asked", and never makes a machine count as held in the record. A round notes a request as sent only after its call has been made, and as taken only if that call succeeded. A new hold that's noted as sent gets one line, and a repeat none.
- The runs of passing noise that are worked out for an entry have every second that's set aside, and no other. The total for all noise has every second's `db`.

**Only tested**
- The conversion from decibels, reading the table, naming the wind, and working out the background from a meter's last minute.
- Reading `mine_db`, refusing a `passing_db` that's too low, and that a release goes ahead once the noise has passed.
- Reading and checking the day's hours and `day_limit_db`, and local time and the headings as the clocks change. On drawn nights with outages and kills, a day's limit gives the requests and the record that changing `limit_db` on the quarter hour would, and the hours alone change nothing.
- That an entry goes by the last run's settings. Its lines after the verdict are compared with a plain version, on drawn crickets and cars with late and repeated readings. Making the noise that doesn't count louder changes no request or status line, and with neither setting, `mine_db` changes nothing.
- That the plan takes the best step each time, and then drops the costliest needless request. It's compared with a plain version.
- That a hold is lifted once the meters show room, and that in a round with no reports the mildest hold that will do is sent.
- How the rounds join up, through the worker's clock, a report's age and a restart. Drawn nights at drawn mines mix outages with kills, lost meters, partial reports and lost answers, and cross a quarter hour. Each round's blame, requests and lines about machines and outages, and each entry with its list of holds, are judged by what really happened. They run on the keeper alone and on the real main. None has a request that takes effect after the next report.
- That releases keep the real noise within the target on drawn nights with a loud background, and that a released machine isn't held again for nothing, through kills and lost answers.
- That on a slow link with holes, `NaN`s and outages, new readings count in their own round, and older ones by the deadline.
- That an earlier run's background gives way to newer readings, and that a later run gets the seconds that a stop left to it.
- That neither slow devices nor setting the clock get a machine blamed early, and that the record tells a request that never arrived from one that the fleet system has lost.
- That a quarter hour's verdicts outlast changes to the site file and the table, and that a held machine that's taken out is mentioned once.
- The calls to the devices, the record's wording and its other lines, and that it has each period once through kills, power cuts and a failing disk.
- That the keeper carries on when the disk hangs, or nobody reads its output. A disk that hangs just as a file is renamed can still hold it up.
- The built program is run against the pretend mine, with up to 300 machines and 60 households.

**Checked as it runs**
- The site file, the table and `state.json` are checked as they're read. Nothing proves that the keeper can't panic: an overflow or a bad index would end it, and release nothing.

Nothing can promise that a limit is met, since machines may refuse and other noise may count too. The record says when one wasn't.
