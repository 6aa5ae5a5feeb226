test "a retry after a lost acknowledgment is a duplicate, and not a delivery" {
  var ledger = Ledger(capacity: 4, retry_limit: 7, rts_retry_limit: 0)
  ledger.offer(100)
  expect ledger.record(:ack_lost) == 100
  expect ledger.queued() == 0
  expect ledger.record(:acknowledged) is none
  expect (ledger.delivered, ledger.duplicates, ledger.queue.size) == (1, 1, 0)
}

test "a frame that arrived isn't dropped when its sender gives up" {
  var ledger = Ledger(capacity: 4, retry_limit: 1, rts_retry_limit: 0)
  ledger.offer(100)
  _ = ledger.record(:ack_lost)
  _ = ledger.record(each(:data_lost, :rts_failed))
  expect (ledger.delivered, ledger.dropped_retry_limit, ledger.queue.size) == (1, 0, 0)
}

test "failed RTSs and lost data have their own limits, and neither resets the other" {
  var ledger = Ledger(capacity: 4, retry_limit: 1, rts_retry_limit: 2)
  ledger.offer(100)
  _ = ledger.record(:rts_failed)
  _ = ledger.record(:data_lost)
  _ = ledger.record(:rts_failed)
  expect (ledger.retries(), ledger.queued()) == (3, 1)
  _ = ledger.record(each(:data_lost, :rts_failed))
  expect (ledger.retries(), ledger.queued(), ledger.dropped_retry_limit) == (0, 0, 1)
}

type Step = offer | attempt(Outcome)
type Small = Int where 0 <= it <= 3

data Frame {
  offered_at: Int,
  is_held: Bool,
  attempts: Int = 0,
  failed_rts: Int = 0,
  copies: Int = 0,
}

test "agrees with a plain list of every frame" (
  steps: List<Step>,
  capacity: Small,
  limit: Small,
  rts_limit: Small,
) {
  var ledger = Ledger(capacity, limit, rts_limit), frames = List<Frame>()
  for now, step in steps {
    match step {
      :offer => {
        ledger.offer(now)
        frames.push(Frame { offered_at: now, is_held: frames.count(f => f.is_held) < capacity })
      }
      :attempt(outcome) => if edit frames.first_where(f => f.is_held) is some(frame) {
        if outcome is :rts_failed { frame.failed_rts += 1 } else { frame.attempts += 1 }
        has_arrived = outcome is not :data_lost | :rts_failed
        if has_arrived { frame.copies += 1 }
        frame.is_held =
          outcome is not :acknowledged and frame.attempts <= limit and frame.failed_rts <= rts_limit
        is_first_copy = has_arrived and frame.copies == 1
        expect ledger.record(outcome) == if is_first_copy { some(frame.offered_at) } else { none }
      }
    }

    expect ledger.offered == frames.size
    expect ledger.delivered == frames.count(f => f.copies > 0)
    expect ledger.duplicates == frames.sum(f => max(f.copies - 1, 0))
    expect ledger.queued() == frames.count(f => f.is_held and f.copies == 0)
    expect ledger.dropped_queue_full
      == frames.count(f => not f.is_held and f.attempts + f.failed_rts == 0)
    expect ledger.dropped_retry_limit
      == frames.count(f => (f.attempts > limit or f.failed_rts > rts_limit) and f.copies == 0)
  }
}
