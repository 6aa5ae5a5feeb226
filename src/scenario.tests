const sample = `
  {
    "stations": [{"name": "路由器", "x": 0, "y": 0}, {"name": "tv", "x": 4.5, "y": -2}],
    "walls": [{"from": {"x": 2, "y": -5}, "to": {"x": 2, "y": 5}, "loss_db": 6}],
    "traffic": [{"from": "路由器", "to": "tv", "mbps": 8, "bytes": 1000, "arrivals": "random"}],
    "rates": [{"mbps": 54, "min_snr_db": 26}, {"mbps": 6, "min_snr_db": 9}],
    "access": {"cw_min": 7}
  }
  `

// What's said about the sample after one edit.
fn complaint(before: Str, after: Str) -> Text {
  _ = read(sample.replace(before, after)) catch e { return e.message }
  "accepted"
}

test "a scenario gets defaults, and its rates are sorted" {
  scenario = read(sample)
  expect scenario.rates.map(rate => rate.mbps) == [6.0, 54.0]
  expect scenario.access == Access { cw_min: 7 }
  expect scenario.find_station("tv") == 1
}

test "the defaults are those in README.md" {
  bare = `
    {
      "stations": [{"name": "a", "x": 0, "y": 0}, {"name": "b", "x": 1, "y": 0}],
      "traffic": [{"from": "a", "to": "b"}],
      "rates": [{"mbps": 6, "min_snr_db": 9}]
    }
    `
  spelled_out = `
    {
      "seconds": 10, "seed": 1, "walls": [],
      "stations": [{"name": "a", "x": 0, "y": 0, "power_dbm": 15}, {"name": "b", "x": 1, "y": 0}],
      "traffic": [{"from": "a", "to": "b", "bytes": 1500, "arrivals": "steady"}],
      "rates": [{"mbps": 6, "min_snr_db": 9}],
      "radio": {"noise_dbm": -91, "sense_dbm": -82, "loss_at_1m_db": 46.7, "loss_exponent": 3,
                "fading_db": 3, "fading_ms": 20},
      "access": {"retry_limit": 6, "cw_min": 15, "cw_max": 1023, "rate_up_after": 10,
                 "rate_down_after": 2, "queue_frames": 100, "slot_us": 9, "sifs_us": 16,
                 "preamble_us": 20, "header_bytes": 36, "rts_retry_limit": 6}
    }
    `
  expect read(bare) == read(spelled_out)
}

test "rates are sorted by speed, even if a faster one needs less signal" {
  expect read(sample.replace(`"min_snr_db": 26`, `"min_snr_db": 3`)).rates[0].mbps == 6.0
}

test "a rate can't be repeated further down the table" {
  expect complaint(`"min_snr_db": 9}`, `"min_snr_db": 9}, {"mbps": 54, "min_snr_db": 30}`)
    == "rates[2].mbps: 54 is listed twice"
}

test "a run lasts for the nearest whole microsecond" {
  expect Scenario { ..read(sample), seconds: each(0.0010006, 0.0010014) }.duration_us() == 1001
}

test complaint {
  `"from": "路由器"`, `"from": "radio"`   => `traffic[0].from: no station is named "radio"`
  `"x": 4.5`, `"x": 4.5, "max_mbps": 6`   => "accepted"
  `"cw_min"`, `"cwmin"`                   => "access.cwmin: line 6: cwmin isn't allowed here. Did you mean cw_min?"
  `"cw_min": 7`, `"cw_min": 2000`         => "access.cw_min: is above cw_max"
  `"cw_min": 7`, `"slot_us": 0`           => "access.slot_us: must be 1 to 1000000"
  `"cw_min": 7`, `"rts_retry_limit": -1`  => "access.rts_retry_limit: must be 0 to 1000000"
  `"cw_min": 7`, `"rts_bytes": 10000001`  => "access.rts_bytes: must be 0 to 10000000"
  `"x": 4.5`, `"x": 4.5, "rts_bytes": -1` => "stations[1].rts_bytes: must be 0 to 10000000"
  `"x": 4.5`, `"x": 1e30`                 => "stations[1].x: must be -1000000 to 1000000"
  `"loss_db": 6`, `"loss_db": -6`         => "walls[0].loss_db: must be 0 to 1000"
  `"y": -5`, `"y": 5`                     => "walls[0]: has no length"
  `"name": "tv"`, `"name": "路由器"`      => `stations[1].name: "路由器" is used twice`
  `"name": "tv"`, `"name": " "`           => "stations[1].name: can't be blank or have control characters"
  `"name": "tv"`, `"name": "t\nv"`        => "stations[1].name: can't be blank or have control characters"
  `"to": "tv"`, `"to": "radio"`           => `traffic[0].to: no station is named "radio"`
  `"to": "tv"`, `"to": "路由器"`          => "traffic[0]: goes from a station to itself"
  `"x": 4.5`, `"x": 4.5, "max_mbps": 5`   => "stations[1].max_mbps: is below the slowest rate"
  `"mbps": 54`, `"mbps": 6`               => "rates[1].mbps: 6 is listed twice"
  `"mbps": 8`, `"mbps": 8000`             => "accepted"
}

test "a lifetime is a whole number from 1 to 1000000000" {
  field = `"lifetime_ms"`
  expect complaint(`"mbps": 8`, "{field}: {each(1, 1_000_000_000)}") == "accepted"
  for bad in [-1, 0, 1_000_000_001] {
    expect complaint(`"mbps": 8`, "{field}: {bad}")
      == "traffic[0].lifetime_ms: must be 1 to 1000000000"
  }

  for bad in ["1.5", "1e30", `"5"`, "true"] {
    expect complaint(`"mbps": 8`, "{field}: {bad}").starts_with("traffic[0].lifetime_ms: ")
  }
}

test "traffic can't come faster than the clock ticks" {
  expect complaint(`"mbps": 8`, `"mbps": 8001`).starts_with("traffic[0].mbps: is more than a frame")
}

test "there has to be some traffic, and a rate" {
  stations = `"stations": [{"name": "a", "x": 0, "y": 0}, {"name": "b", "x": 1, "y": 0}]`
  expect read(
    "\{{stations}, \"traffic\": [], \"rates\": [\{\"mbps\": 6, \"min_snr_db\": 9}]}"
  ) fails Invalid { message: "traffic: can't be empty" }

  expect read(
    "\{{stations}, \"traffic\": [\{\"from\": \"a\", \"to\": \"b\"}], \"rates\": []}"
  ) fails Invalid { message: "rates: can't be empty" }
}
