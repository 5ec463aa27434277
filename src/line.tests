import ./fixtures

// Returns the complaint about a line of 1,000 m that has these fields.
fn complaint(fields: Str) -> Text {
  _ = parse(`{"name": "", "length_m": 1000` + fields + "}") catch e { return "{e}" }
  "accepted"
}

// Returns a list field with an item for each span.
fn listed(field: Str, value: Str, spans: [(Int, Int)]) -> Text {
  items = spans.map(((from, to)) => "\{\"from_m\": {from}, \"to_m\": {to}, \"{value}\": 2}")
  ", \"{field}\": [{items.join(", ")}]"
}

test "reads the sample" {
  sample = fixtures.sample_line()
  expect sample.limits.size == 7 and sample.gradients.size == 6 and sample.tunnels.size == 2
}

test "limits have to be listed and on the line, but may overlap" {
  expect complaint("") == `"limits": is needed`
  expect complaint(listed("limits", "kmh", [(500, 1000), (0, 600)])) == "accepted"
  expect complaint(listed("limits", "kmh", [(5, 5)])) == `"limits[0]": must end after it starts`
  expect complaint(listed("limits", "kmh", [(5, 1001)])).contains("ends past the platform")
}

test "gradients and tunnels come in any order, and may touch but not overlap" {
  (field, value) = each(("gradients", "per_mille"), ("tunnels", "drag_factor"))
  start = `, "limits": []`
  expect complaint(start + listed(field, value, [(500, 1000), (0, 500)])) == "accepted"
  expect complaint(start + listed(field, value, [(500, 1000), (0, 501)])).contains("overlap")
  expect complaint(start + listed(field, value, [(9, 3)])).contains("must end after it starts")
  expect complaint(start + listed(field, value, [(0, 1001)])).contains("ends past the platform")
}

fn stops_at(places: [Int], dwell_s: Str = "60") -> Text {
  items = places.map(at_m => "\{\"name\": \"\", \"at_m\": {at_m}, \"dwell_s\": {dwell_s}}")
  ", \"limits\": [], \"stops\": [{items.join(", ")}]"
}

test "stops come in any order, at least 100 m from each other and from both ends" {
  expect complaint(stops_at([])) == "accepted"
  expect complaint(stops_at([900, 100, 200])) == "accepted"
  for at_m in [0, 99, 901, 1000, 1100, max_length_m] {
    expect complaint(stops_at([500, at_m])).contains("at least 100 m from both ends")
  }

  for at_m in [401, 500, 599] {
    expect complaint(stops_at([500, 800, at_m])).contains("less than 100 m apart")
  }
}

test "a dwell is from 0 to 3,600 whole seconds" {
  expect complaint(stops_at([500], each("0", "3600"))) == "accepted"
  expect complaint(stops_at([500], each("-1", "3601"))) == `"stops[0].dwell_s": must be 0 to 3600`
  expect complaint(stops_at([500], "1.5")).contains("whole number")
}

test "a starting speed is a whole number from 0 to 1,000" {
  start = `, "limits": [], "start_kmh": `
  for good in ["0", "1000"] { expect complaint(start + good) == "accepted" }
  for bad in ["-5", "1001"] {
    expect complaint(start + bad) == `"start_kmh": must be 0 to 1000`
  }

  for bad in ["80.5", `"80"`, "null", "true"] {
    expect complaint(start + bad).starts_with(`"start_kmh": `)
  }
}

test "a line has up to 50 stops" {
  start = `{"name": "", "length_m": 9000`
  places = List.filled_by(51, i => 100 * (i + 1))
  expect parse(start + stops_at(places[..50]) + "}").legs().size == 51
  refusal = parse(start + stops_at(places) + "}").name catch e { "{e}" }
  expect refusal.contains("more than 50 stops")
}

test "the legs run from stop to stop" {
  line = parse(`{"name": "", "length_m": 1000` + stops_at([703, 100]) + "}")
  expect line.legs().map(leg => (leg.from_m, leg.to_m)) == [(0, 100), (100, 703), (703, 1000)]
}
