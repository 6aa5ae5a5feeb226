// Auto Rate Fallback: a sender steps through a table of rates by what happens to its frames. It
// only sees acknowledgments, so it takes a collision for a weak signal, as real devices do.
import ./scenario { Streak }

pub type RateControl {
  pub readonly fastest: Size,
  pub readonly step: Size,  // the current rate's place in the table, slowest first
  up_after: Streak,
  down_after: Streak,
  successes: Size = 0,
  failures: Size = 0,
  is_probing: Bool = false,  // whether the next attempt is the first since a step up
}
  claim @step <= @fastest

pub fn RateControl.new(
  step: Size,
  fastest: Size,
  up_after: Streak,
  down_after: Streak,
) -> RateControl {
  require step <= fastest

  RateControl { fastest, step, up_after, down_after }
}

pub fn RateControl.record(edit self, is_acknowledged: Bool) {
  // It moves a step at a time, never up after a failure, and never down after a success.
  claim @step == old @step or @step == old @step + if is_acknowledged { 1 } else { -1 }
  claim @fastest == old @fastest

  was_probing = replace(edit @is_probing, false)
  if is_acknowledged {
    @failures = 0
    @successes += 1
    if @successes >= @up_after and @step < @fastest {
      @step += 1
      @successes = 0
      @is_probing = true
    }
  } else {
    @successes = 0
    @failures += 1
    if (was_probing or @failures >= @down_after) and @step > 0 {
      @step -= 1
      @failures = 0
    }
  }
}
