# Night Noise Budget Keeper
A mine has promised its neighbors a limit on their average noise in each quarter hour. Every five seconds, this worker polls the sound meters, the wind and the fleet at once, and projects each household's quarter hour. It asks machines to slow or stop, starting with the most relief per unit of lost production. It checks that they did, releases them when there's room, and writes a record for the community liaison.

## Try it
Build it with `stet build`. Then start the pretend mine, and run the keeper until you press Ctrl-C:

    python3 demo/mine.py &
    FLEET_URL=http://127.0.0.1:8350/fleet tmp/main --site demo/site.json --table demo/table.csv --out tmp/records

The pretend wind has been blowing for a while, so late in a quarter hour Ridge Farm's allowance is already gone, and its machines wait for the next one.

The keeper prints each event, and each household's allowance once a minute. A minute after each quarter hour, it adds an entry to `night-of-DATE.txt` in the `--out` folder:

    2027-03-01 22:00 to 22:15 (UTC+1300)
      Ridge: within the limit. Average 33.1 dB, limit 35.0 dB, 65% of the allowance.
      22:00:00 dozer was asked to run slowly, for Ridge.
      22:00:05 dozer complied, and is running slowly.
      Held at 2027-03-01 22:16: dozer (asked to run slowly).

If the fleet system drops out, the keeper goes on planning as though the machines were at full speed. When it's back, each request that it doesn't have is decided afresh, and the record says which were withdrawn.

Times are local, and `TZ` chooses the zone. The folder also has `state.json`, from which a restart carries on. **Stopping the keeper releases nothing.** It lists the machines that are still held.

It exits with 0 when it's stopped, with 2 for a mistake in its options or files, and with 1 if it can't use the folder.

## What you supply
**The site file** is like [demo/site.json](demo/site.json).

| Field | Meaning |
|-|-|
| `limit_db` | A household's promised average |
| `background_db` | Its level on a quiet night with the mine idle |
| `production`, `slow_production` | A machine's output at full speed and when slowed (0 by default), as whole numbers in any one unit |
| `margin_db` | How far below the limits to aim, 0.5 by default |
| `comply_seconds` | How long a machine has to respond once the fleet system has taken a request, 30 by default and at most 900 |

**The table** is like [demo/table.csv](demo/table.csv). A row gives one machine's level at one household. `wind` is `calm` or where it comes from (`n`, `ne` … `nw`), and a blank is for every wind with no row of its own. Leave `slow_db` blank for a machine that can only stop. A household doesn't hear a machine that has no row for it.

**The devices** speak JSON over HTTP, below the addresses that you give. Times are RFC 3339.

| Device | Call | Answer |
|-|-|-|
| Meter | `GET /levels?from=…&to=…` | `{"readings": [{"at": …, "db": 33.4}]}`, with one for each second from `from` up to `to`. `at` is when the second began |
| Weather station | `GET /wind` | `{"at": …, "from_degrees": 265, "meters_per_second": 3}` |
| Fleet | `GET /machines` | `{"machines": [{"name": "Dozer 1", "mode": "full", "asked": "slow"}]}` |
| Fleet | `PUT /machines/NAME/request` with `{"mode": "slow"}` | Any 2xx |

A mode is `full`, `slow` or `stopped`. `mode` is what the machine is doing, and `asked` is the last request that the fleet system took from the keeper. It mustn't show a hold that was made for another reason, or the keeper would release it. If `FLEET_TOKEN` is set, it's sent as a bearer token, and the fleet's address has to be https or on this machine.

[NOTES.md](NOTES.md) has the finer rules.

## How sure it is
**Proved**
- A period's measured total is the sum of its seconds' energy. A missing second never counts as silence, and a gap never lowers the average.
- Open periods never overlap. A period takes only the readings that fall in it, and a repeated second counts once.
- After a stand-down is planned, a household is left over its target only if every machine that it hears is counted as stopped or has already been asked to stop. No single new request could be dropped or eased without leaving a household that hears the difference over its target.
- Of the steps that are considered, the one with the most relief per unit of lost production is taken.
- With all of a round's releases made, every household that hears a released machine has a working meter and a projection within its limit. No machine that meets the conditions for a release is kept waiting.
- A machine whose time to comply is up counts as it was last seen, and not as it was asked. That an old report stops counting is only tested.
- A machine is judged not to have complied only on a report from a whole time to comply after the request was taken. Dating that from the fleet system's answer is only tested, and so is that a machine at fault is blamed.
- A request is taken back only if the fleet system's report doesn't show it, and never to less than the hold that it shows. One that it doesn't show after 15 seconds with no report, or that was planned since the last report, is always taken back, unless the report shows the keeper's own release.
- The verdict "within the limit" needs all 900 seconds measured, and "OVER" is given whenever the measured seconds alone break the limit.

**Only tested**
- The proofs of planning take each household's figures as given. Working those out from the readings, the wind and the table is only tested, against a simulated mine that judges by what a household really heard. So are listing the steps and their relief, and the conversion from decibels.
- Through outages of the fleet system, and spells when it only fails to report, it takes just the requests that are needed, each by the first report. This is tested on drawn nights at the demo's mine.
- The calls to the devices, the record's wording, and that it has each period once through kills, power cuts and a failing disk.
- The built program is run against the pretend mine, with up to 300 machines and 60 households.

Nothing can promise that a limit is met, since machines may refuse and other noise counts too. The record says when one wasn't.
