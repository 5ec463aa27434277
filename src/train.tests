import ./fixtures

// Returns the complaint about the sample train after one edit.
fn complaint(before: Str, after: Str) -> Text {
  _ = parse(fixtures.train_json.replace(before, after)) catch e { return "{e}" }
  "accepted"
}

test "reads the sample" {
  sample = fixtures.sample_train()
  expect sample.mass_t == 450.0 and sample.motors == 8 and sample.drag.n_per_kmh_squared == 0.52
}

test "refuses a wrong unit, a misspelled field and a missing one" {
  expect complaint("450", "450000") == `"mass_t": must be 20 to 100000`
  expect complaint("450", `"NaN"`).contains("mass_t")
  expect complaint(`"motors": 8`, `"motors": 0`) == `"motors": must be 1 to 1000`
  expect complaint("auxiliary_kw", "auxilary_kw").contains("auxilary_kw")
  expect complaint(`"brake_force_kn": 240,`, "") == `"brake_force_kn": is needed`
}
