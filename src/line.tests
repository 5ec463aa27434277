import ./fixtures

// Returns the complaint about a line of 1,000 m that has these fields.
fn complaint(fields: Str) -> Text {
  _ = parse(`{"name": "", "length_m": 1000` + fields + "}") catch e { return "{e}" }
  "accepted"
}

// Returns a list field with an item for each span.
fn listed(field: Str, value: Str, spans: [(Int, Int)]) -> Text {
  items = spans.map(((from, to)) => "\{\"from_m\": {from}, \"to_m\": {to}, \"{value}\": 2}")
  ", \"{field}\": [{items.join(", ")}]"
}

test "reads the sample" {
  sample = fixtures.sample_line()
  expect sample.limits.size == 7 and sample.gradients.size == 6 and sample.tunnels.size == 2
}

test "limits have to be listed and on the line, but may overlap" {
  expect complaint("") == `"limits": is needed`
  expect complaint(listed("limits", "kmh", [(500, 1000), (0, 600)])) == "accepted"
  expect complaint(listed("limits", "kmh", [(5, 5)])) == `"limits[0]": must end after it starts`
  expect complaint(listed("limits", "kmh", [(5, 1001)])).contains("ends past the platform")
}

test "gradients and tunnels come in any order, and may touch but not overlap" {
  (field, value) = each(("gradients", "per_mille"), ("tunnels", "drag_factor"))
  start = `, "limits": []`
  expect complaint(start + listed(field, value, [(500, 1000), (0, 500)])) == "accepted"
  expect complaint(start + listed(field, value, [(500, 1000), (0, 501)])).contains("overlap")
  expect complaint(start + listed(field, value, [(9, 3)])).contains("must end after it starts")
  expect complaint(start + listed(field, value, [(0, 1001)])).contains("ends past the platform")
}
