test "a retry after a lost acknowledgment is a duplicate, and not a delivery" {
  var ledger = Ledger(capacity: 4, retry_limit: 7, rts_retry_limit: 0)
  ledger.offer(100)
  expect ledger.record(:ack_lost) == 100
  expect ledger.queued() == 0
  expect ledger.record(:acknowledged) is none
  expect (ledger.delivered, ledger.duplicates, ledger.queue.size) == (1, 1, 0)
}

test "a frame that arrived isn't dropped when its sender gives up" {
  var ledger = Ledger(capacity: 4, retry_limit: 1, rts_retry_limit: 0)
  ledger.offer(100)
  _ = ledger.record(:ack_lost)
  _ = ledger.record(each(:data_lost, :rts_failed))
  expect (ledger.delivered, ledger.dropped_retry_limit, ledger.queue.size) == (1, 0, 0)
}

test "failed RTSs and lost data have their own limits, and neither resets the other" {
  var ledger = Ledger(capacity: 4, retry_limit: 1, rts_retry_limit: 2)
  ledger.offer(100)
  _ = ledger.record(:rts_failed)
  _ = ledger.record(:data_lost)
  _ = ledger.record(:rts_failed)
  expect (ledger.retries(), ledger.queued()) == (3, 1)
  _ = ledger.record(each(:data_lost, :rts_failed))
  expect (ledger.retries(), ledger.queued(), ledger.dropped_retry_limit) == (0, 0, 1)
}

// A ledger whose frames last for 10 us, and were offered at these times.
fn short_lived(times: [Int]) -> Ledger {
  var ledger = Ledger(capacity: 4, retry_limit: 7, rts_retry_limit: 7, lifetime_us: 10)
  for time in times { ledger.offer(time) }
  ledger
}

test "a frame expires when its time runs out, and no sooner" {
  var ledger = short_lived([100, 100, 101])
  ledger.expire(109)
  expect (ledger.dropped_expired, ledger.next_expiry()) == (0, 110)
  ledger.expire(110)
  expect (ledger.dropped_expired, ledger.next_expiry()) == (2, 111)
}

test "frames expire behind one that's in an attempt, and leave its retries alone" {
  var ledger = short_lived([100, 101, 102, 103])
  _ = ledger.record(:data_lost)
  ledger.begin_attempt()
  ledger.expire(112)
  expect ledger.queue == Deque.of([100, 103])
  expect (ledger.dropped_expired, ledger.retries()) == (2, 1)
  expect ledger.record(:acknowledged) == 100
}

test "a frame that arrived stays delivered when its time runs out, and the next starts afresh" {
  var ledger = short_lived([100, 105])
  _ = ledger.record(:ack_lost)
  _ = ledger.record(:rts_failed)
  ledger.expire(110)
  expect (ledger.delivered, ledger.dropped_expired, ledger.retries()) == (1, 0, 0)
  expect ledger.record(:acknowledged) == 105
}

type Step = offer | expire | begin | attempt(Outcome)
type Brief = Int where 1 <= it <= 8
type Small = Int where 0 <= it <= 3

data Frame {
  offered_at: Int,
  is_held: Bool,
  is_in_attempt: Bool = false,
  has_expired: Bool = false,
  attempts: Int = 0,
  failed_rts: Int = 0,
  copies: Int = 0,
}

test "agrees with a plain list of every frame" (
  steps: List<Step>,
  capacity: Small,
  limit: Small,
  rts_limit: Small,
  lifetime: Brief?,
) {
  var ledger = Ledger(capacity, limit, rts_limit, lifetime), frames = List<Frame>()
  for now, step in steps {
    match step {
      :offer => {
        ledger.offer(now)
        frames.push(Frame { offered_at: now, is_held: frames.count(f => f.is_held) < capacity })
      }
      :expire => {
        ledger.expire(now)
        for edit frame in frames {
          is_old = lifetime is some(span) and now - frame.offered_at >= span
          if is_old and frame.is_held and not frame.is_in_attempt {
            frame.is_held = false
            frame.has_expired = true
          }
        }
      }
      :begin => if edit frames.first_where(f => f.is_held) is some(frame) {
        if not frame.is_in_attempt { ledger.begin_attempt() }
        frame.is_in_attempt = true
      }
      :attempt(outcome) => if edit frames.first_where(f => f.is_held) is some(frame) {
        frame.is_in_attempt = false
        if outcome is :rts_failed { frame.failed_rts += 1 } else { frame.attempts += 1 }
        has_arrived = outcome is not :data_lost | :rts_failed
        if has_arrived { frame.copies += 1 }
        frame.is_held =
          outcome is not :acknowledged and frame.attempts <= limit and frame.failed_rts <= rts_limit
        is_first_copy = has_arrived and frame.copies == 1
        expect ledger.record(outcome) == if is_first_copy { some(frame.offered_at) } else { none }
      }
    }

    expect ledger.offered == frames.size
    expect ledger.delivered == frames.count(f => f.copies > 0)
    expect ledger.duplicates == frames.sum(f => max(f.copies - 1, 0))
    expect ledger.queued() == frames.count(f => f.is_held and f.copies == 0)
    expect ledger.dropped_queue_full
      == frames.count(f => not f.is_held and not f.has_expired and f.attempts + f.failed_rts == 0)
    expect ledger.dropped_expired == frames.count(f => f.has_expired and f.copies == 0)
    expect ledger.dropped_retry_limit
      == frames.count(f => (f.attempts > limit or f.failed_rts > rts_limit) and f.copies == 0)
  }
}
