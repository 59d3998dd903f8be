# Night Noise Budget Keeper
A mine has promised its neighbors a limit on their average noise in each quarter hour. The keeper is a program that runs through the night and holds the mine to that promise, while losing little production.

Every five seconds it reads each household's sound meter, the weather station, and the fleet system, which reports on the machines and passes requests to them. From those and a table of how loud each machine is, it works out where each household's quarter hour is heading. If one is heading over its limit, the keeper asks machines to slow or stop, starting with those that give the most relief for the least lost production. It checks that they obey, releases them when there's room, and writes a record for the community liaison.

## Try it
You need Stet and Python 3.10 or later. These commands build the keeper, start a pretend mine that lasts half an hour, and run the keeper until you press Ctrl-C:

    stet build
    python3 demo/mine.py &
    sleep 1
    FLEET_URL=http://127.0.0.1:8350/fleet tmp/main --site demo/site.json --table demo/table.csv --out tmp/records

The keeper prints each event, and once a minute, how much of its allowance each household has used. A run that was started at 01:01:45 began like this:

    01:01:45 The keeper started.
    01:01:45 Dozer 1 was asked to run slowly, for Ridge Farm.
    01:01:45 Ridge Farm: 24% of the allowance used, heading for 34.1 dB, limit 35.0 dB.
    01:01:45 Creek House: 5% of the allowance used, heading for 33.6 dB, limit 38.0 dB.
    01:01:50 Dozer 1 complied, and is running slowly.

A minute after each quarter hour ends, the keeper adds an entry to `night-of-DATE.txt` in the `--out` folder. That run wrote this one:

    2027-01-08 01:00 to 01:15 (UTC+0000)
      Ridge Farm: within the limit. Average 33.3 dB, limit 35.0 dB, 67% of the allowance.
      Creek House: within the limit. Average 33.8 dB, limit 38.0 dB, 38% of the allowance.
      01:01:45 The keeper started.
      01:01:45 Dozer 1 was asked to run slowly, for Ridge Farm.
      01:01:50 Dozer 1 complied, and is running slowly.
      01:04:51 Dozer 1 was released, and may run at full speed.

Your times and figures will depend on when you start. The pretend wind has been carrying the noise to Ridge Farm for a while, and drops after a minute. So if you start later in a quarter hour, more of the allowance is gone, and Dozer 1 and Truck 7 may be stopped until the next one.

## Words used here
| Word | Meaning |
|-|-|
| Allowance | The sound energy that a household's limit allows in one quarter hour |
| Target | The level that the keeper aims to stay within, which is the limit less `margin_db` |
| Background | Whatever a meter hears beyond the table's figures for the machines |
| Round | One turn of reading the devices, deciding and sending requests |
| Hold | A request to slow or stop, which stands until the machine is released |
| Plan | What the keeper wants of each machine, which can be more than it has sent |
| Report | What the fleet system says that a machine is doing, and was last asked to do |
| Outage | A time when the fleet system reports none of the machines |

## Running it
Give the keeper the site file with `--site`, the table with `--table`, and a folder for its record with `--out`. Set `FLEET_URL` to the fleet system's address. Times are local, and `TZ` chooses the zone.

SIGINT, SIGTERM or SIGHUP stops it. **Stopping the keeper releases nothing,** so it lists the machines that are still held. If you then take one of them out of the site file, the next run says so once, and it must be released by hand.

The folder also has `state.json`, from which a restart carries on. If the keeper is stopped while it's still asking for an entry's missing seconds, the next run writes that entry.

In an outage, the keeper goes on planning as though the machines were at full speed. When the fleet system is back, each request that it doesn't have is decided afresh. The record gives the outage, what was sent, and which of those requests were withdrawn or lost. It says nothing of what was only planned.

The keeper exits with 0 when it's stopped, with 2 for a mistake in its options, variables or files, and with 1 if it can't use the folder.

## What you supply
**The site file** is like [demo/site.json](demo/site.json).

| Field | Meaning |
|-|-|
| `limit_db` | A household's promised average |
| `day_limit_db` | An optional limit that takes its place by day, from `limit_db` up to 140. It needs the day's hours |
| `background_db` | Its level on a quiet night with the mine idle |
| `mine_only` | Whether only the mine's noise counts there, false by default. It needs a meter that gives `mine_db` |
| `passing_db` | An optional level that the mine shouldn't be able to reach there. Louder seconds are set aside as passing noise |
| `production`, `slow_production` | A machine's output at full speed and when slowed (0 by default), as whole numbers in any one unit |
| `day_from`, `day_to` | The day's hours for the whole site, such as `"07:00"` and `"22:00"`. Give both or neither, each on a quarter hour from 00:00 to 23:45, with `day_from` the earlier |
| `margin_db` | How far below the limits to aim, 0.5 by default |
| `comply_seconds` | How long a machine has to respond once the fleet system has taken a request, 30 by default and at most 900 |

**The table** is like [demo/table.csv](demo/table.csv). A row gives one machine's level at one household. `wind` is `calm` or where it comes from (`n`, `ne` … `nw`), and a blank is for every wind with no row of its own. Leave `slow_db` blank for a machine that can only stop. A household doesn't hear a machine that has no row for it. A machine or a household with no row at all is refused.

**The devices** speak JSON over HTTP, below the addresses that you give. Times are RFC 3339.

| Device | Call | Answer |
|-|-|-|
| Meter | `GET /levels?from=…&to=…` | `{"readings": [{"at": …, "db": 33.4}]}`, with one for each second from `from` up to `to`. `at` is when the second began. A reading may also have `mine_db`, the level of the mine alone |
| Weather station | `GET /wind` | `{"at": …, "from_degrees": 265, "meters_per_second": 3}` |
| Fleet | `GET /machines` | `{"machines": [{"name": "Dozer 1", "mode": "full", "asked": "slow"}]}` |
| Fleet | `PUT /machines/NAME/request` with `{"mode": "slow"}` | Any 2xx |

A mode is `full`, `slow` or `stopped`. `mode` is what the machine is doing, and `asked` is the last request that the fleet system took from the keeper. It mustn't show a hold that was made for another reason, or the keeper would release it. If `FLEET_TOKEN` is set, it's sent as a bearer token, and the fleet's address has to be https or on this machine.

[NOTES.md](NOTES.md) has the finer rules.

## Day and night
A quarter hour is in the day if it begins at or after `day_from` and before `day_to`, in local time. A household with a `day_limit_db` then has that for its limit, with the same margin, and its status lines and verdict give it. Otherwise its limit is `limit_db`, at whatever hour the keeper runs.

The keeper goes by the present quarter hour alone. With the hours above, nothing is stood down for the night before 22:00, and the night's holds are released in the usual way from 07:00. `passing_db` isn't checked against the day's limit, so it may be below it.

## Crickets and cars
All that a meter hears counts, unless its household has one or both of these settings.

With **`mine_only`**, a second's level is its `mine_db`. If that's absent, unreadable, 0 or less, or above `db`, it's `db`.

With **`passing_db`**, a second whose level is above it is set aside, and estimated as a missing one is. Up to 60 may be set aside in a quarter hour. With a 61st, they all count in full from that round on. Nothing that the household hears is released while its latest reading is set aside. `passing_db` must be at least 5 dB above both `limit_db` and the most that the table allows there, which is the background and every machine at full speed, each in its loudest wind.

With either setting, the verdict is followed by those of these lines that apply:

    Ridge Farm: all noise averaged 41.1 dB, over 900 of 900 seconds.
    Ridge Farm: 10 of 900 seconds had no reading of the mine alone.
    Ridge Farm: passing noise was set aside from 22:03:20 to 22:03:30, at up to 60.0 dB.

## Limits
### Known bugs
- **A machine can be blamed early after a lost hold.** Repeating a hold doesn't start its time to comply again. So if the fleet system loses a hold in an outage, and takes it again before any report shows the loss, the record can say "NOT complied" five seconds later.
- **A repeated quarter hour may get no second entry.** After the clock is set back, a quarter hour that comes again isn't recorded again if its entry would read just the same.

### What can cost a household
- **The night's first quarter hour can be OVER though every machine obeys.** Nothing is stood down for it until it begins, and a release in the day's last seconds has only to fit the day's limit. A loud machine can use the whole allowance in its time to comply.
- **A restart can change a running quarter hour's limit.** Its entry goes by the site file and `TZ` of the last run that watched any of it, and doesn't say that the limit changed.
- `passing_db` goes by loudness alone, so **up to a minute of the mine's own noise can be set aside too.** It's left out of the verdict and stands nothing down, though the record shows when it was and how loud.
- The keeper assumes that a request can't take effect after a report that doesn't show it. If a release does, its room may have gone to a second machine, and both run until the next report.
- If the clock and the meters are set back within a quarter hour, the keeper doesn't ask again for the seconds that are repeated. It goes by their first readings until the clock catches up, and can miss new noise for that long.
- A parked machine isn't held until it sets off, even if there's no room for it.
- If a meter's address is corrected partway through a quarter hour, the wrong meter's readings still count in it.
- If a run starts after the last run's entry was due, and a meter fails in its first round, that entry is written at once with the missing seconds estimated.
- A machine that goes on ignoring a stop is blamed in one entry only. Later entries just list it as held.
- If the `--out` folder is moved away, nothing is recorded until it's made again. If the keeper is stopped first, the waiting entries are lost.

### What can cost the mine
Each of the first four can keep machines stopped all night.
- **While a meter is dead, nothing that its household hears is released.** If it dies just after a noise, even one that the day's limit allowed, the keeper goes on planning for that noise until the meter is back.
- **A meter whose readings all come over 30 seconds late counts as dead,** though its verdicts have every second.
- **With `mine_only`, a `mine_db` of 0 counts as no reading of the mine.** If a meter gives that once the mine is silent, the crickets count in full, and the verdict can be OVER with nothing running.
- **A `background_db` within 1 dB of `limit_db` leaves no room for any release,** at the usual `margin_db`. The keeper accepts it all the same.
- By day, seconds that are above `passing_db` but within the day's limit use up the 60 that may be set aside, so a later car can count in full.
- After a restart that raises a machine's level in the table, its noise is briefly counted twice, which can stop it for two minutes.
- A request that the fleet system refuses while it goes on reporting isn't decided afresh, so it may be more than is needed by the time it's taken.
- A stop in a quarter hour's last seconds still stands for two minutes.

## How sure it is
Some rules are proved, which means that Stet has checked them for every possible input. The rest are only tested, on chosen and on random nights. `stet prove --thorough` checks the proofs, and `stet test --thorough --scripts` runs the tests.

Each proof is about one round or one calculation, and trusts the meters, the table and the reports. How the rounds add up to a night is only tested. Nothing can promise that a limit is met, since machines may refuse and other noise may count too. The record says when one wasn't.

### What's proved
**Measuring**
- A quarter hour's noise is added up as sound energy.
- Each reading counts in its own second of its own quarter hour, so long as that second has passed and the entry hasn't been made yet. A second that's reported twice counts once, at the louder level.
- A second that the meter read counts in full, unless it's one of at most 60 in its quarter hour that are above `passing_db`. With neither `mine_only` nor `passing_db`, all that the meter heard counts.
- A second that's missing or set aside never counts as silence. It's estimated at no less than the average of the measured seconds, and no less than the table gives for the machines as they were last seen. The real noise may have been louder.
- The calls that the keeper works out for a meter cover every missing second. No call is for more than a minute, and the newest five seconds never share one with older seconds.

**Day and night**
- A household has one limit throughout a quarter hour, unless a restart changes the site file or `TZ` during it. That's the day's limit exactly when the household has one and the quarter hour begins in the day.
- A round saves those limits with its own quarter hour, and never changes another's.

**Slowing and stopping machines**
- The keeper predicts a quarter hour from the noise so far, the background, and the table's figures in the worst of the recent winds. It never takes the background to be less than `background_db`.
- If a household is still heading over its target after a round, every machine that it hears is counted as stopped, or the plan is to stop it.
- A new hold is planned only if a household that hears the machine would be over its target without it. It's a stop only if slowing isn't enough, or is in the plan already.
- When the keeper picks its next request, no other would give more relief for the production that's lost.

**Releasing machines**
- A machine is released only if every household that hears it is predicted to stay within its limit, both in this quarter hour and in a whole one at the same level. That allows for the round's other releases, and for earlier ones that no report has shown yet.
- Each of those households must also have a working meter, whose latest reading isn't set aside.
- A release still fits if the unreported machines have been as quiet as the keeper thinks possible, so that more of what the meter heard is background. How it works out their quietest is only tested.
- Given the keeper's predictions, no machine that meets the conditions for a release is kept waiting.

**Checking that machines obey**
- The keeper counts on a machine to obey during its time to comply, unless it has already obeyed or the clock was set back. The fleet system may have as long again to take the request. After that the machine counts as it was last seen, or as at full speed once that was 15 seconds ago.
- The time to comply starts when the fleet system answers that it took a new hold, or at the first report that shows it. A call that fails doesn't start it.
- A machine has "NOT complied" only if a report that was asked for after all of that time shows it not obeying. If such a report shows the planned hold, the keeper does say so, unless it has already.

**When reports are missing**
- When a machine is reported again after 15 seconds or more, or has a request that was planned since its last report, its plan starts again from what the fleet system has.
- Only a safe release can ease a hold that a report shows. With no report, the same goes for a hold that the keeper still wants and that may have arrived.
- Outside an outage, a hold that the fleet system doesn't show is sent again in every round, unless the machine is released. The exception is a machine that the reports leave out. A hold that may never have arrived goes to that one only while a household that hears it would be over its target without it.
- In an outage, a new hold is sent only for a household that's heading over at its meter's last five readings that count. If the meter is lost or has none, the prediction stands in for them.
- If the fleet system has said that it took a release, and the next round doesn't report the machine, the plan no longer has that hold.
- The fleet system is sent nothing but what a round decided.

**The record**
- An entry's verdict is "within the limit" only if all 900 seconds were measured. It's "OVER" whenever the measured seconds alone break the limit.
- A quarter hour is closed only after it has ended, and becomes one entry. That's saved in `state.json` first, and kept until it's in the record. Unless the disk hangs, a night's file that can't be written holds up no other.
- Stopping the keeper never closes a quarter hour that lacks a reading from a meter that's still in the site file.
- A request that's only planned is never recorded as asked or held. It's noted as sent only after its call was made, and as taken only if that call succeeded. A new hold that's sent gets one line, and a repeat gets none.
- The passing noise that's worked out for an entry has every second that was set aside, and no other. Its total for all noise has everything that the meter heard.

### What's only tested
- The keeper runs its rounds on time, sends all that they decide, and puts the right figures and words into the record.
- It reads the site file, the table and the devices' answers correctly, and refuses mistakes in the files.
- It converts decibels, names the wind, works out the background, and keeps to local time as the clocks change.
- It takes the best request each time, and then drops the costliest needless one. The tests compare that with a simpler version.
- It lifts a hold once the meters show room and any passing noise is over. In an outage, it sends the mildest hold that will do.
- The rules hold through whole nights. The tests make up mines and nights with outages, kills, lost meters, partial reports and lost answers, and judge each request, blame and entry by what really happened. No such night has a request that takes effect after the next report.
- Releases keep the real noise within the target when the background is loud, and a released machine isn't held again for nothing.
- Neither slow devices nor setting the clock get a machine blamed early. The record tells a request that never arrived from one that the fleet system has lost.
- Noise that doesn't count changes no request or status line, however loud it is. With neither `mine_only` nor `passing_db`, `mine_db` changes nothing.
- A day's limit does just what changing `limit_db` on the quarter hour would, and the day's hours alone change nothing.
- With a slow meter that has holes in its readings, new readings count at once, and older ones in time for the entry.
- After a restart, the keeper fetches the seconds that were left to it, and newer readings replace the last run's background.
- An entry goes by the settings of the last run that watched it, whatever the files say later. A held machine that's taken out of them is mentioned once.
- The record has each quarter hour once, through kills, power cuts and a failing disk.
- The keeper carries on when the disk hangs, or nobody reads its output. A disk that hangs just as a file is renamed can still hold it up.
- The built program works against the pretend mine, with up to 300 machines and 60 households.

### What's checked as it runs
The site file, the table and `state.json` are checked as they're read. Nothing proves that the keeper can't crash. An overflow or a bad index would end it, and release nothing.

## Finding your way in the code
Start with `Worker.round` in [src/worker.stet](src/worker.stet), which calls the devices, and `Keeper.step` in [src/keeper.stet](src/keeper.stet), which decides a round and has the claims about it. Each file begins by saying what it's for. The tests are the `.tests` files in src/, and their shared helpers are in [src/testing/](src/testing).
