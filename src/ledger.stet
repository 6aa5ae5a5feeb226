// The account of one flow's frames at both ends: the sender's queue, and the receiver's memory of
// the last frame that it took. Frames are numbered from 0 as they reach the head of the queue.
// Times are in microseconds.

pub type Lifetime = Int where it >= 1

pub type Ledger {
  pub readonly capacity: Size,
  pub readonly retry_limit: Size,
  pub readonly rts_retry_limit: Size,
  pub readonly lifetime_us: Lifetime?,
  pub readonly queue: Deque<Int> = Deque(),  // when each frame was offered
  pub readonly failures: Size = 0,           // the head of the queue's unacknowledged data frames
  pub readonly rts_failures: Size = 0,       // and its failed RTSs
  pub readonly is_attempting: Bool = false,  // The head is in an attempt, and the rest are waiting.
  pub readonly head_number: Size = 0,
  last_received: Int = -1,
  pub readonly offered: Size = 0,
  pub readonly delivered: Size = 0,
  pub readonly dropped_queue_full: Size = 0,
  pub readonly dropped_retry_limit: Size = 0,
  pub readonly dropped_expired: Size = 0,
  pub readonly duplicates: Size = 0,
  deliveries: ProofOnly<List<Int>> = proof_only([]),  // the number of each delivered frame
}
  // Every frame is delivered, dropped or still queued.
  claim @offered
    == @delivered
      + @dropped_queue_full
      + @dropped_retry_limit
      + @dropped_expired
      + @queue.size
      - Int(@last_received == @head_number)

  // No frame is delivered twice.
  claim @delivered == @deliveries.size
  claim every i in 0..@deliveries.size, j in 0..i { @deliveries[j] < @deliveries[i] }
  claim every number in @deliveries { number <= @last_received }
  claim @last_received == (@deliveries.last() else -1)

  claim @last_received < @head_number or (@last_received == @head_number and @queue.size > 0)
  claim @queue.size <= @capacity and @failures <= @retry_limit and @rts_failures <= @rts_retry_limit
  claim if @is_attempting { @queue.size > 0 }
  claim every i in 0..@queue.size, j in 0..i { @queue[j] <= @queue[i] }
  claim every method {
    @capacity == old @capacity
      and @retry_limit == old @retry_limit
      and @rts_retry_limit == old @rts_retry_limit
      and @lifetime_us == old @lifetime_us
  }

pub fn Ledger.new(
  capacity: Size,
  retry_limit: Size,
  rts_retry_limit: Size,
  lifetime_us: Lifetime? = none,
) -> Ledger {
  Ledger { capacity, retry_limit, rts_retry_limit, lifetime_us }
}

// The attempts that the head of the queue has had, of both kinds.
pub fn Ledger.retries(self) -> Size { @failures + @rts_failures }

// A frame that has arrived is delivered, even while its sender holds on to it for a retry.
pub fn Ledger.queued(self) -> Size {
  claim @offered
    == @delivered + @dropped_queue_full + @dropped_retry_limit + @dropped_expired + result

  @queue.size - Int(@last_received == @head_number)
}

pub fn Ledger.offer(edit self, now: Int) {
  require @queue.is_empty() or @queue[@queue.size - 1] <= now
  claim @offered == old @offered + 1 and @delivered == old @delivered
  claim @dropped_expired == old @dropped_expired
  claim @queue.size == min(old @queue.size + 1, @capacity)

  @offered += 1
  if @queue.size < @capacity { @queue.push_back(now) } else { @dropped_queue_full += 1 }
}

pub spec fn Ledger.has_run_out(self, offered_at: Int, now: Int) -> Bool {
  @lifetime_us is some(lifetime_us) and now - offered_at >= lifetime_us
}

// Whether every waiting frame has time left.
pub spec fn Ledger.is_fresh(self, now: Int) -> Bool {
  every i in Int(@is_attempting)..@queue.size { not @has_run_out(@queue[i], now) }
}

// When the time of the oldest waiting frame runs out.
pub fn Ledger.next_expiry(self) -> Int? {
  lifetime_us = try @lifetime_us
  (try @queue.get(Int(@is_attempting))) + lifetime_us
}

// Discards the waiting frames whose time has run out by `now`. One that arrived stays delivered.
pub inline fn Ledger.expire(edit self, now: Int) {
  claim @is_fresh(now) and @has_only_expired(old self, now)

  while @next_expiry() is some(time) and time <= now {
    if @is_attempting {
      spec longer = @queue
      @queue.remove(1)
      prove @queue[0] == longer[0] and every i in 1..@queue.size { @queue[i] == longer[i + 1] }
      @dropped_expired += 1
    } else {
      @remove_head(:expired)
    }
  }
}

// Whether the only frames that have left were waiting and out of time. Each counts as expired,
// unless it had arrived.
spec fn Ledger.has_only_expired(self, was: Ledger, now: Int) -> Bool {
  first = Int(was.is_attempting)
  gone = was.queue.size - @queue.size
  has_lost_head = first == 0 and gone > 0
  @is_attempting == was.is_attempting
    and 0 <= gone <= was.queue.size - first
    and (every i in first..first + gone { was.has_run_out(was.queue[i], now) })
    and (every i in 0..@queue.size {
      @queue[i] == was.queue[if i < first { i } else { i + gone }]
    })
    and @head_number == was.head_number + (if has_lost_head { gone } else { 0 })
    and @dropped_expired
      == was.dropped_expired + gone - Int(has_lost_head and was.last_received == was.head_number)
}

// Keeps the head of the queue from expiring, until its attempt is recorded.
pub fn Ledger.begin_attempt(edit self) {
  require @queue.size > 0 and not @is_attempting

  @is_attempting = true
}

// What came of one attempt to send a frame.
pub type Outcome = acknowledged | ack_lost | data_lost | rts_failed

// Records an attempt at the head of the queue. If that delivered the frame, returns the time when
// it was offered.
pub fn Ledger.record(edit self, outcome: Outcome) -> Int? {
  require @queue.size > 0

  // The first copy that arrives is a delivery, and the others are duplicates.
  spec has_arrived = outcome is :acknowledged | :ack_lost
  spec is_new = not (old @deliveries).has(old @head_number)
  claim (result is not none) == (has_arrived and is_new)
  claim @delivered == old @delivered + Int(has_arrived and is_new)
  claim @duplicates == old @duplicates + Int(has_arrived and not is_new)

  // The sender keeps trying until it's acknowledged or has passed either limit, and no longer.
  // Neither count resets the other.
  spec failures = old @failures + Int(outcome is :ack_lost | :data_lost)
  spec rts_failures = old @rts_failures + Int(outcome is :rts_failed)
  spec is_done =
    outcome is :acknowledged or failures > old @retry_limit or rts_failures > old @rts_retry_limit
  claim @queue.size == old @queue.size - Int(is_done)
  claim @head_number == old @head_number + Int(is_done)
  claim @failures == if is_done { 0 } else { failures }
  claim @rts_failures == if is_done { 0 } else { rts_failures }
  claim @dropped_retry_limit
    == old @dropped_retry_limit + Int(is_done and not has_arrived and is_new)
  claim @dropped_expired == old @dropped_expired and not @is_attempting

  @is_attempting = false
  var offered_at: Int? = none
  if outcome is :acknowledged | :ack_lost {
    if @last_received == @head_number {
      @duplicates += 1
    } else {
      @last_received = @head_number
      @delivered += 1
      @deliveries = proof_only(@deliveries + [@head_number])
      offered_at = @queue[0]
    }
  }

  is_last_try = if outcome is :rts_failed {
    @rts_failures == @rts_retry_limit
  } else {
    @failures == @retry_limit
  }

  if outcome is :acknowledged or is_last_try {
    @remove_head(:finished)
  } else if outcome is :rts_failed {
    @rts_failures += 1
  } else {
    @failures += 1
  }

  offered_at
}

// A frame is finished once it's acknowledged or past a retry limit.
type Departure = finished | expired

fn Ledger.remove_head(edit self, departure: Departure) {
  proved require @queue.size > 0 and not @is_attempting
  claim @queue.size == old @queue.size - 1
  claim every i in 0..@queue.size { @queue[i] == (old @queue)[i + 1] }

  if @last_received != @head_number {
    match departure {
      :finished => @dropped_retry_limit += 1
      :expired => @dropped_expired += 1
    }
  }

  @queue.pop_front()
  @head_number += 1
  @failures = 0
  @rts_failures = 0
}
