// A run's attempts, and what tests ask about them. The audit and the recount rely on these, so they
// mustn't be replaced by the program's own versions.
import ./scenario { Rate, Scenario }
import ./simulation { Attempt }

pub fn attempts_in(scenario: Scenario) -> List<Attempt> {
  var attempts = List<Attempt>()
  _ = simulation.run(scenario, attempt => attempts.push(attempt))
  attempts
}

pub fn is_protected(scenario: Scenario, attempt: Attempt) -> Bool {
  frame = attempt.exchange.frame
  threshold = scenario.stations[frame.sender].rts_bytes else scenario.access.rts_bytes
  threshold is some(bytes) and bytes < frame.bytes
}

pub fn airtime(scenario: Scenario, bytes: Int, rate: Rate) -> Int {
  bits_per_us = rate.mbps.to_int() else panic("these rates are whole numbers")
  scenario.access.preamble_us + (8 * bytes).ceil_div(bits_per_us)
}

pub fn has_sent_data(attempt: Attempt) -> Bool { attempt.exchange.frame.kind is not :rts }

pub fn has_arrived(attempt: Attempt) -> Bool {
  has_sent_data(attempt) and attempt.exchange.frame_reception == :decoded
}

pub fn is_acknowledged(attempt: Attempt) -> Bool {
  has_arrived(attempt) and attempt.exchange.answer_reception == :decoded
}
