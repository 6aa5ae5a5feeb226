// Moving the channel's clock on, which takes each exchange from one stage to the next.
part of channel

// Moves the clock on, and returns the exchanges that end at `now`.
pub fn Channel.advance(edit self, now: Int) -> List<Exchange> {
  require @now <= now
  proved require @is_current(@now) and @has_no_change_before(now)
  claim @now == now and @is_current(now)

  // Each exchange either goes on or is returned, once.
  claim every station: Int {
    Int((old self).has_exchange(station))
      == Int(@has_exchange(station)) + Int(any each in result { each.frame.sender == station })
  }

  claim every i in 0..result.size, j in 0..i { result[j].frame.sender != result[i].frame.sender }

  // It goes on until the end that it was given.
  claim every each in result { each.end == now and (old self).has_plan(each) }
  claim every each in @ongoing { (old self).has_plan(each.exchange) }

  // A CTS holds back the third stations that hear it, until the acknowledgment's planned end.
  claim @has_reservations(old @reservations.cts_until)

  if now > @now { @medium.judge() }
  @now = now

  // Signals end before others begin, so that two that only touch don't interfere.
  @finish_signals()
  @receive_clear_frames()
  @begin_answers()
  ended = @remove_ended()
  @reserve_for_ctss()
  ended
}

fn Channel.finish_signals(edit self) {
  proved require every each in @ongoing { each.is_current(@now) or each.is_due(@now) }
  claim @has_plans_of(old self)
  claim every each in @ongoing { each.is_settled(@now) or each.must_decide(@now) }

  for i in 0..@ongoing.size {
    invariant every j, each in @ongoing {
      each.is_current(@now)
        or if j < i { each.is_settled(@now) or each.must_decide(@now) } else { each.is_due(@now) }
    }

    if @ongoing[i].stage_end() != @now { continue }
    match @ongoing[i].stage {
      :sending => @finish_frame(i)
      :answering => @finish_answer(i)
      :deciding | :gap | :waiting => {}
    }
  }
}

// Which frame a receiver takes, and whether it answers an RTS, can only be told once all of this
// microsecond's signals have ended.
fn Channel.receive_clear_frames(edit self) {
  proved require every each in @ongoing { each.is_settled(@now) or each.must_decide(@now) }
  claim @has_plans_of(old self)
  claim every each in @ongoing { each.is_settled(@now) }

  for i in 0..@ongoing.size {
    invariant every j, each in @ongoing {
      each.is_settled(@now) or (j >= i and each.must_decide(@now))
    }

    if @ongoing[i].stage is not :deciding { continue }
    rivals =
      choice.rivals(@ongoing[i].exchange, @ongoing, @powers.links, station => @may_answer(station))
    @receive(i, if rivals.is_empty() { :decoded } else { :collided(rivals) })
  }
}

fn Channel.begin_answers(edit self) {
  proved require every each in @ongoing { each.is_settled(@now) }
  claim @has_plans_of(old self)
  claim every each in @ongoing { each.is_current(@now) or each.is_over(@now) }

  for i in 0..@ongoing.size {
    invariant every j, each in @ongoing {
      each.is_current(@now) or each.is_over(@now) or (j >= i and each.must_answer(@now))
    }

    if @ongoing[i].stage is :gap and @ongoing[i].stage_end() == @now { @begin_answer(i) }
  }
}

fn Channel.remove_ended(edit self) -> List<Exchange> {
  proved require every each in @ongoing { each.is_current(@now) or each.is_over(@now) }
  claim @now == old @now and @is_current(@now)
  claim every station: Int {
    Int((old self).has_exchange(station))
      == Int(@has_exchange(station)) + Int(any each in result { each.frame.sender == station })
  }

  claim every i in 0..result.size, j in 0..i { result[j].frame.sender != result[i].frame.sender }
  claim every each in result { each.end == @now and (old self).has_plan(each) }
  claim every each in @ongoing { (old self).has_plan(each.exchange) }

  now = @now
  if @ongoing.all(each => each.exchange.end != now) { return [] }
  ended =
    @ongoing.filter_map(each => if each.exchange.end == now { some(each.exchange) } else { none })
  @ongoing.retain(each => each.exchange.end != now)
  ended
}

// This waits until all of the microsecond's answers have begun, since their senders miss a CTS.
fn Channel.reserve_for_ctss(edit self) {
  claim identical(self, Channel { ..old self, reservations: @reservations })
  claim @has_reservations(old @reservations.cts_until)

  for each in @ongoing {
    exchange = each.exchange
    if exchange.frame.kind is not :rts
        or each.stage is not :answering
        or exchange.answer_start != @now {
      continue
    }

    for station in 0..@powers.links.station_count {
      if @takes_cts(station, exchange.frame) {
        @reservations.hold_for_cts(station, exchange.attempt_end)
      }
    }
  }
}

fn Channel.takes_cts(self, station: Int, rts: Frame) -> Bool {
  station != rts.sender
    and @powers.hears(station, rts.receiver, @now)
    and not @ongoing.any(each => each.transmitter() == station)
}

fn Channel.finish_frame(edit self, i: Int) {
  proved require 0 <= i < @ongoing.size and @ongoing[i].stage is :sending
  proved require @ongoing[i].exchange.frame_end == @now
  claim @differs_only_at(old self, i)
  claim @ongoing[i].is_current(@now) or @ongoing[i].must_decide(@now)

  reception = @medium.finish(@ongoing[i].exchange.origin())
  @ongoing[i].stage = :deciding
  if reception is :decoded { @ongoing[i].was_clear = true } else { @receive(i, reception) }
}

// Has the receiver take a frame that has just ended, and decide whether to answer it.
fn Channel.receive(edit self, i: Int, take reception: Reception) {
  proved require 0 <= i < @ongoing.size and @ongoing[i].must_decide(@now)
  claim @differs_only_at(old self, i) and @ongoing[i].is_current(@now)

  // An RTS that arrives is answered unless its receiver senses a busy channel. Data always is.
  claim @ongoing[i].is_answered()
    == (@ongoing[i].exchange.frame_reception is some(:decoded)
      and not (@ongoing[i].exchange.frame.kind is :rts
        and (old self).must_not_answer(@ongoing[i].exchange.frame.receiver)))

  receiver = @ongoing[i].exchange.frame.receiver
  is_answered =
    reception is :decoded and (@ongoing[i].exchange.frame.kind is not :rts or @may_answer(receiver))
  if reception is :decoded {
    @reservations.hold_for_exchange(receiver, @ongoing[i].exchange.end)
  }

  @ongoing[i].stage = if is_answered { :gap } else { :waiting }
  @ongoing[i].exchange.frame_reception = reception
}

fn Channel.may_answer(self, station: Int) -> Bool {
  claim result == not @must_not_answer(station)

  if @reservations.is_under_cts(station, @now) or @medium.is_busy(station) { return false }
  @ongoing.all(each => {
    exchange = each.exchange
    if exchange.end <= @now { return true }
    if exchange.frame.sender == station { return false }
    if exchange.frame.kind is :rts and exchange.frame_end <= @now { return true }
    is_receiving = exchange.frame.receiver == station
      and (exchange.frame.kind is :cleared(_) or exchange.frame_reception is some(:decoded))
    not is_receiving and not @powers.hears(station, exchange.frame.sender, exchange.start)
  })
}

fn Channel.begin_answer(edit self, i: Int) {
  proved require 0 <= i < @ongoing.size and @ongoing[i].stage is :gap
  proved require @ongoing[i].exchange.answer_start == @now
  claim @differs_only_at(old self, i) and @ongoing[i].is_current(@now)

  exchange = @ongoing[i].exchange
  signal =
    @signal(exchange.origin(), exchange.frame.receiver, exchange.frame.sender, @timing.control_rate)
  @medium.begin(signal)
  @ongoing[i].stage = :answering
}

fn Channel.finish_answer(edit self, i: Int) {
  proved require 0 <= i < @ongoing.size and @ongoing[i].stage is :answering
  proved require @ongoing[i].exchange.answer_end == @now
  claim @differs_only_at(old self, i)
  claim @ongoing[i].is_current(@now) or @ongoing[i].is_over(@now)

  @ongoing[i].exchange.answer_reception = @medium.finish(@ongoing[i].exchange.origin())
  @ongoing[i].stage = :waiting
}
