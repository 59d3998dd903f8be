import web

test "a reading that's null, zero, out of range or malformed is missing, and the rest count" {
  bad = each("null", "0", "-999", "141", `"loud"`)
  body = `
    {"readings": [
      {"at": "2027-01-15T08:00:00Z", "db": BAD},
      {"db": 50},
      {"at": "2027-01-15T19:00:01+11:00", "db": 30}
    ]}
    `
  start = Moment.from_seconds(1_800_000_000)
  var http = web.FakeHttp { replies: [web.reply(200, body.replace("BAD", bad))] }
  with Http = edit http {
    expect Meter("https://meter.example").readings(Span { from: start, to: start + 5s })
      == [Reading { at: start + 1s, loudness: 1000 }]
  }
}

test "a machine whose report is unclear is left out" {
  body = `
    {"machines": [
      {"name": "a", "mode": "slow", "asked": "stopped"},
      {"name": "b", "mode": "idle", "asked": "full"},
      {"name": "c", "mode": "stopped", "asked": "full"},
      {"name": "c", "mode": "full", "asked": "full"}
    ]}
    `
  var http = web.FakeHttp { replies: [web.reply(200, body)] }
  with Http = edit http {
    expect Fleet("https://fleet.example", none).reports()
      == Map.of_pairs([("a", Report { mode: :slow, asked: :stopped })])
  }
}
