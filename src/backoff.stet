// Listen before talk: one station's countdown to its next transmission. Times are in microseconds.

pub type SlotTime = Int where 1 <= it <= 1_000_000
pub type Pause = Int where it >= 1

// The count goes down by one for each whole slot of silence, but only once the channel has been
// idle for `difs_us`.
pub type Backoff {
  pub readonly slot_us: SlotTime,
  pub readonly difs_us: Pause,
  pub readonly is_busy: Bool = false,
  pub readonly is_waiting: Bool = false,  // whether there's a frame to count down for
  pub readonly idle_since: Int = 0,
  count_from: Int,  // when the first of `slots` begins, unless it's busy
  slots: Size = 0,
}
  claim @count_from >= @idle_since + @difs_us

// The channel starts out idle, at time 0.
pub fn Backoff.new(slot_us: SlotTime, difs_us: Pause) -> Backoff {
  Backoff { slot_us, difs_us, count_from: difs_us }
}

// What the count reads at a time, if the channel stays as it is.
pub spec fn Backoff.count_at(self, time: Int) -> Int {
  if @is_busy or time < @count_from { return @slots }
  max(@slots - (time - @count_from) / @slot_us, 0)
}

// When the count reaches 0, if the channel is idle and stays so.
pub spec fn Backoff.runs_out_at(self) -> Int { @count_from + @slots * @slot_us }

// Starts to count down for a frame. The count begins at a slot boundary, so that stations that
// heard the channel fall silent together stay in step, and can pick the same slot.
pub fn Backoff.begin(edit self, now: Int, slots: Size) {
  claim @is_waiting and @count_at(now) == slots
  claim @is_busy == old @is_busy and @idle_since == old @idle_since

  if not @is_busy and now > @count_from { @count_from += (now - @count_from).round_up(@slot_us) }
  @slots = slots
  @is_waiting = true
}

// Tells the station what it senses from `now` on.
pub fn Backoff.sense(edit self, now: Int, is_busy: Bool) {
  claim @is_busy == is_busy and @is_waiting == old @is_waiting
  claim @count_at(now) == (old self).count_at(now)

  // The count freezes for as long as the channel is busy.
  claim if is_busy {
    every later: Int { @count_at(later) == (old self).count_at(now) }
  }

  // It goes on from there after a full pause, and more silence doesn't disturb it.
  claim if old @is_busy and not is_busy { @idle_since == now and @count_from == now + @difs_us }
  claim if is_busy == old @is_busy { identical(self, old self) }

  if is_busy == @is_busy { return }
  if not is_busy {
    @idle_since = now
    @count_from = now + @difs_us
  } else if now > @count_from {
    @slots -= min((now - @count_from) / @slot_us, @slots)
  }

  @is_busy = is_busy
}

// When the count runs out, if the channel stays as it is.
pub fn Backoff.due(self) -> Int? {
  claim (result is none) == (@is_busy or not @is_waiting)
  claim if result is some(time) { @count_at(time) == 0 and time >= @idle_since + @difs_us }
  claim if result is some(time) { time == @runs_out_at() }
  claim if result is some(time) { time == @count_from or @count_at(time - 1) == 1 }

  if @is_busy or not @is_waiting { return none }
  @count_from + @slots * @slot_us
}

// Returns true, once, if the station may send now.
pub fn Backoff.take_turn(edit self, now: Int) -> Bool {
  claim result == ((old self).due() == now)
  claim if result { not @is_busy and now >= @idle_since + @difs_us }
  claim if result { (old self).count_at(now) == 0 and not @is_waiting }
  claim @is_busy == old @is_busy

  if @due() != now { return false }
  @is_waiting = false
  true
}

pub type Window = Int where 0 <= it <= 1_048_575

// The most slots that a station may draw for a frame that has failed `failures` times. The number
// of choices doubles with each failure.
pub fn window_after(failures: Size, smallest: Window, largest: Window) -> Window {
  require smallest <= largest
  claim smallest <= result <= largest
  claim if failures == 0 { result == smallest }

  var window = smallest
  for _ in 0..failures {
    if window == largest { break }
    window = min(2 * window + 1, largest)
  }

  window
}
