const sample = """
  dozer,Ridge,,30,20
  dozer, Ridge, w, 40, 30
  drill,Creek,,20,
  """

fn read(rows: Str) -> Contributions {
  parse("machine,household,wind,full_db,slow_db\n{rows}", ["Ridge", "Creek"], ["dozer", "drill"])
}

fn refusal(rows: Str) -> Text {
  _ = read(rows) catch e { return e.reason }
  "accepted"
}

test "a wind's own row wins, and the worst of several winds counts" {
  levels = read(sample)
  expect levels.at(0, [:calm])[0] == ByMode { full: 1_000, slow: 100 }
  expect levels.at(0, [:w])[0] == ByMode { full: 10_000, slow: 1_000 }
  expect levels.at(0, Wind.all)[0] == ByMode { full: 10_000, slow: 1_000 }
}

test "a pair with no row is inaudible, and a machine with no slow level gains nothing by slowing" {
  expect read(sample).at(1, [:w]) == [ByMode {}, ByMode { full: 100, slow: 100 }]
}

test refusal {
  "dozer,Ridge,,30,20"            => "drill has no row"
  "{sample}\ndozr,Ridge,,30,20"   => "the site has no machine called dozr"
  "{sample}\ndozer,Hill,,30,20"   => "the site has no household called Hill"
  "{sample}\ndozer,Ridge,w,30,20" => "dozer at Ridge has two rows for the same wind"
  "{sample}\ndozer,Creek,w,30,20" => "dozer at Creek has no row for the wind calm"
  "{sample}\ndozer,Creek,,30,31"  => "dozer at Creek is louder when it's slow"
  "{sample}\ndozer,Creek,,140,"   => "the machines add up to more than 140 dB at Creek"
}

test "a level or a wind that can't be read is refused" {
  row = each(",141,20", ",-1,", ",NaN,", ",loud,", ",,", "west,30,20")
  expect refusal("{sample}\ndozer,Creek,{row}").contains("line 5")
}

test "a table is accepted just when it leaves out nothing that's in the site file" {
  var rows = List<Text>()
  for machine in ["dozer", "drill"] {
    for household in ["Ridge", "Creek"] {
      if each(false, true) { rows.push("{machine},{household},,{each(0, 30)},") }
    }
  }

  text = rows.join("\n")
  left_out = ["dozer", "drill", "Ridge", "Creek"].first_where(name => not text.contains(name))
  expect refusal(text) == if left_out is some(name) { "{name} has no row" } else { "accepted" }
}
