"""A pretend mine: the meters, the weather station and the fleet system, all on one local port.

    python3 demo/mine.py

It serves demo/site.json for half an hour. The wind has been from the west, and drops after a minute.
"""
import csv
import datetime
import http.server
import json
import math
import pathlib
import threading
import time
import urllib.parse

HERE = pathlib.Path(__file__).parent


def timestamp(second):
    return datetime.datetime.fromtimestamp(second, datetime.timezone.utc).isoformat()


def second_of(text):
    return int(datetime.datetime.fromisoformat(text.replace("Z", "+00:00")).timestamp())


class Mine(http.server.ThreadingHTTPServer):
    request_queue_size = 1024

    def __init__(self, port, site_file, table_file):
        super().__init__(("127.0.0.1", port), Devices)
        site = json.loads(site_file.read_text())
        self.households = site["households"]
        self.modes = {machine["name"]: "full" for machine in site["machines"]}
        with table_file.open() as table:
            self.rows = {(row["machine"], row["household"], row["wind"]): row for row in csv.DictReader(table)}
        self.started = time.time()
        self.history = {}
        threading.Thread(target=self.serve_forever, daemon=True).start()

    def wind(self, second):
        return "w" if second < self.started + 60 else "calm"

    def level(self, household, wind):
        energy = 10 ** (household["background_db"] / 10)
        for machine, mode in self.modes.items():
            row = self.rows.get((machine, household["name"], wind)) or self.rows.get((machine, household["name"], ""))
            if row and mode != "stopped":
                energy += 10 ** (float(row[f"{mode}_db"] or row["full_db"]) / 10)
        return round(10 * math.log10(energy), 1)

    def readings(self, meter, seconds):
        levels = {wind: self.level(self.households[meter], wind) for wind in ("w", "calm")}
        heard = {second: self.history.setdefault((meter, second), levels[self.wind(second)]) for second in seconds}
        return [{"at": timestamp(second), "db": db, "mine_db": db} for second, db in heard.items()]


class Devices(http.server.BaseHTTPRequestHandler):
    def do_GET(self):
        mine, now = self.server, int(time.time())
        url = urllib.parse.urlsplit(self.path)
        query = dict(urllib.parse.parse_qsl(url.query))
        match url.path.split("/")[1:]:
            case ["meters", meter, "levels"]:
                seconds = range(second_of(query["from"]), second_of(query["to"]))
                self.reply({"readings": mine.readings(int(meter), seconds)})
            case ["station", "wind"]:
                speed = 3.0 if mine.wind(now) == "w" else 0.2
                self.reply({"at": timestamp(now), "from_degrees": 265, "meters_per_second": speed})
            case ["fleet", "machines"]:
                self.reply({"machines": [{"name": name, "mode": mode, "asked": mode} for name, mode in mine.modes.items()]})
            case _:
                self.send_error(404)

    def do_PUT(self):
        request = json.loads(self.rfile.read(int(self.headers["Content-Length"])))
        match self.path.split("/")[1:]:
            case ["fleet", "machines", name, "request"] if urllib.parse.unquote(name) in self.server.modes:
                self.server.modes[urllib.parse.unquote(name)] = request["mode"]
                self.reply({})
            case _:
                self.send_error(404)

    def reply(self, value):
        body = json.dumps(value).encode()
        self.send_response(200)
        self.send_header("Content-Length", str(len(body)))
        self.end_headers()
        self.wfile.write(body)

    def log_message(self, *_):
        pass


if __name__ == "__main__":
    Mine(8350, HERE / "site.json", HERE / "table.csv")
    time.sleep(30 * 60)
