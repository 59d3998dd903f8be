import web

test "a reading that's null, zero, out of range or malformed is missing, and the rest count" {
  bad = each("null", "0", "-999", "141", `"loud"`, "NaN", `"NaN"`, "Infinity", "-Infinity")
  body = `
    {"readings": [
      {"at": "2027-01-15T08:00:00Z", "db": BAD},
      {"db": 50},
      {"at": "2027-01-15T19:00:01+11:00", "db": 30}
    ]}
    `
  start = Moment.from_seconds(1_800_000_000)
  var http = web.FakeHttp { replies: [web.reply(200, body.replace("BAD", bad))] }
  with Http = edit http {
    expect Meter("https://meter.example").readings(Span { from: start, to: start + 5s })
      == [Reading { at: start + 1s, loudness: 1000 }]
  }
}

// Returns what's made of a meter's one reading, which has these fields beside its time.
fn figures_of(fields: Str) -> List<(Int, Int?)> {
  body = `{"readings": [{"at": "2027-01-15T08:00:00Z", FIELDS}]}`.replace("FIELDS", fields)
  start = Moment.from_seconds(1_800_000_000)
  var http = web.FakeHttp { replies: [web.reply(200, body)] }
  with Http = edit http {
    readings = Meter("https://meter.example").readings(Span { from: start, to: start + 1s })
    readings.map(reading => (reading.loudness, reading.mine))
  }
}

test "the mine's level may be anything up to db, but is no use without it" {
  expect figures_of(`"db": 30, "mine_db": 20`) == [(1000, 100)]
  expect figures_of(`"db": 30, "mine_db": 30`) == [(1000, 1000)]
  expect figures_of(each(`"db": 0, "mine_db": 20`, `"mine_db": 20`)).is_empty()
}

test "a mine's level that's unreadable, 0 or less, or above db leaves just db" {
  bad = each("null", `"low"`, `"20"`, "[20]", "0", "-3", "30.0001", "141", "1e999", "NaN")
  expect figures_of(`"db": 30, "mine_db": ` + bad) == [(1000, none)]
}

test "a machine whose report is unclear is left out" {
  body = `
    {"machines": [
      {"name": "a", "mode": "slow", "asked": "stopped"},
      {"name": "b", "mode": "idle", "asked": "full"},
      {"name": "c", "mode": "stopped", "asked": "full"},
      {"name": "c", "mode": "full", "asked": "full"}
    ]}
    `
  var http = web.FakeHttp { replies: [web.reply(200, body)] }
  with Http = edit http {
    expect Fleet("https://fleet.example", none).reports()
      == Map.of_pairs([("a", Report { mode: :slow, asked: :stopped })])
  }
}
