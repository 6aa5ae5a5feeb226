// Shuffles the stations of drawn networks.
import random
import ./networks { lockstep_scenario, random_scenario }
import ./report { HiddenStation, Report }

// What each station lost to each that was hidden from it, by their names.
fn hidden_losses(result: Report) -> Map<(Text, Text), HiddenStation> {
  var losses = Map<(Text, Text), HiddenStation>()
  for pair in result.hidden_pairs {
    losses[(pair.first.name, pair.second.name)] = pair.first
    losses[(pair.second.name, pair.first.name)] = pair.second
  }

  losses
}

test "with nothing random, the order of the stations changes nobody's results" (seed: u32) {
  set_time_limit(120s)
  var scenario = lockstep_scenario(seed), rng = random.new(seed)
  scenario.radio.fading_db = 0.0
  if rng.chance(0.3) { scenario.rates = random_scenario(seed).rates }
  listed = report.measure(scenario)
  rng.shuffle(edit scenario.stations)
  shuffled = report.measure(scenario)
  expect shuffled.flows == listed.flows
  expect shuffled.stations.sorted_by(station => station.name) == listed.stations
  expect hidden_losses(shuffled) == hidden_losses(listed)
}
