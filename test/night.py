#!/usr/bin/env python3
# Runs the built program against the demo's pretend mine, over real sockets and in real time: first
# the demo's own site, then one that's larger than any real mine, and then with nobody reading.
import contextlib
import datetime
import json
import os
import pathlib
import pty
import resource
import subprocess
import sys
import termios
import time

DEMO = pathlib.Path(__file__).resolve().parent.parent / "demo"
sys.dont_write_bytecode = True
sys.path.insert(0, str(DEMO))
from mine import Mine

PORT = int(os.environ["PORT"])


def start_keeper(port, folder, **streams):
    return subprocess.Popen(
        [os.environ["PROGRAM"], "--site", folder / "site.json", "--table", folder / "table.csv", "--out", folder / "records"],
        env={**os.environ, "FLEET_URL": f"http://127.0.0.1:{port}/fleet", "TZ": "UTC"},
        **streams,
    )


def run_until(port, folder, is_done):
    """Runs the keeper until is_done(its output), and then stops it and returns that output."""
    output = folder / "output"
    with output.open("w") as file:
        keeper = start_keeper(port, folder, stdout=file)
    try:
        deadline = time.monotonic() + 60
        while not is_done(output.read_text()):
            assert keeper.poll() is None and time.monotonic() < deadline, output.read_text()
            time.sleep(0.1)
        keeper.terminate()
        assert keeper.wait(15) == 0
    finally:
        keeper.kill()
    return output.read_text()


def start_mine(port, name, site, table):
    folder = pathlib.Path(name)
    folder.mkdir()
    (folder / "site.json").write_text(site.replace(":8350", f":{port}"))
    (folder / "table.csv").write_text(table)
    return Mine(port, folder / "site.json", folder / "table.csv"), folder


def demo_site():
    # Without this row, Creek House hears the same level whatever the dozer does.
    table = (DEMO / "table.csv").read_text().replace("Dozer 1,Creek House,,22,16\n", "")
    mine, folder = start_mine(PORT, "demo", (DEMO / "site.json").read_text(), table)
    run_until(PORT, folder, lambda output: "Dozer 1 complied" in output)
    assert mine.modes["Dozer 1"] != "full" and mine.modes["Crusher"] == "full", mine.modes

    # Moving the saved periods back an hour saves waiting for one to end.
    state_file = folder / "records" / "state.json"
    state = json.loads(state_file.read_text())
    for period in state["keeper"]["ledger"]["periods"]:
        start = datetime.datetime.fromisoformat(period["start"].replace("Z", "+00:00"))
        period["start"] = (start - datetime.timedelta(hours=1)).isoformat()
    state_file.write_text(json.dumps(state))

    output = run_until(PORT, folder, lambda output: "heading for" in output)
    assert "Still held: Dozer 1" in output, output
    record = "".join(file.read_text() for file in (folder / "records").glob("night-of-*.txt"))
    assert "Creek House: within the limit. Average 33.5 dB, limit 38.0 dB, 36% of the allowance." in record, record


def large_site():
    households = [
        {"name": f"House {n}", "meter": f"http://127.0.0.1:8350/meters/{n}", "limit_db": 35, "background_db": 24}
        for n in range(60)
    ]
    for household in households[::2]:
        household.update(mine_only=True, passing_db=60)
    machines = [{"name": f"Truck {n}", "production": 100 + n, "slow_production": 60} for n in range(300)]
    rows = ["machine,household,wind,full_db,slow_db"] + [
        f"Truck {m},House {h},{wind},{15 + (m * 7 + h * 3) % 11 + louder},{10 + louder}"
        for m in range(300)
        for h in range(60)
        for wind, louder in [("", 0), ("w", 3)]
    ]
    site = {"weather_station": "http://127.0.0.1:8350/station", "households": households, "machines": machines}
    mine, folder = start_mine(PORT + 1, "large", json.dumps(site), "\n".join(rows))
    run_until(PORT + 1, folder, lambda output: "complied" in output)
    assert all(mine.level(household, "w") <= 35 for household in households)


def paused_terminal():
    """As after Ctrl-S."""
    _, terminal = pty.openpty()
    termios.tcflow(terminal, termios.TCOOFF)
    return terminal


def full_pipe():
    """As after `2>&1 | less`, once a screenful has been shown."""
    _, pipe = os.pipe()
    os.set_blocking(pipe, False)
    with contextlib.suppress(BlockingIOError):
        while True:
            os.write(pipe, b"x" * 4096)
    os.set_blocking(pipe, True)
    return pipe


def unread_output(port, name, stream):
    mine, folder = start_mine(port, name, (DEMO / "site.json").read_text(), (DEMO / "table.csv").read_text())
    keeper = start_keeper(port, folder, stdout=stream, stderr=stream)
    try:
        deadline = time.monotonic() + 20
        while mine.modes["Dozer 1"] == "full":
            assert keeper.poll() is None and time.monotonic() < deadline, f"nothing was asked with a {name}"
            time.sleep(0.1)
    finally:
        keeper.kill()
        keeper.wait()


demo_site()
large_site()
unread_output(PORT + 2, "paused terminal", paused_terminal())
unread_output(PORT + 3, "full pipe", full_pipe())
usage = resource.getrusage(resource.RUSAGE_CHILDREN)
print(f"the keeper used {usage.ru_utime + usage.ru_stime:.1f} s of CPU and {usage.ru_maxrss // 1024} MB")
