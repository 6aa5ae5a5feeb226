// Runs a scenario, by jumping from each moment when something changes to the next. Times are in
// microseconds.
import random { Rng }
import ./backoff { Backoff, window_after }
import ./channel { Channel }
import ./exchange { Exchange, Frame }
import ./flow { Flow }
import ./hidden { hidden_culprits }
import ./ledger { Ledger }
import ./links { Links }
import ./scenario { Access, Scenario }

// A station's turn at the channel, from the draw of its backoff to the end of its last exchange.
pub data Turn { flow: Int, frame_number: Int, retry: Int, ready_at: Int, slots: Int }

// `exchange` is the data's, or the RTS's if no data was sent.
pub data Attempt { turn: Turn, exchange: Exchange, hidden_culprits: List<Int> }

type Sender {
  flows: Deque<Int> = Deque(),  // They take turns, a frame each, and the first is next.
  turn: Turn? = none,
  backoff: Backoff,
  rng: Rng,
}
  claim if @backoff.is_waiting { @turn is not none }

spec fn are_fresh(flows: [Flow], now: Int) -> Bool {
  every flow in flows { flow.ledger.is_fresh(now) }
}

// Draws a backoff for the next frame, if there is one.
fn Sender.prepare(edit self, now: Int, edit flows: [Flow], access: Access) {
  proved require are_fresh(flows, now)
  claim are_fresh(flows, now)

  // The frame that it's drawn for has time left, and is then in an attempt.
  claim if old @turn is none and @turn is some(turn) {
    drawn = flows[turn.flow].ledger
    drawn.is_attempting and not drawn.has_run_out(drawn.queue[0], now)
  }

  // A backoff is never drawn again during a turn.
  claim if old @turn is not none { identical(self, old self) }
  claim @backoff.is_busy == old @backoff.is_busy and @backoff.idle_since == old @backoff.idle_since
  claim @backoff.slot_us == old @backoff.slot_us and @backoff.difs_us == old @backoff.difs_us
  claim if old @turn is none and @turn is some(turn) {
    @backoff.is_waiting and @backoff.count_at(now) == turn.slots
  }

  if @turn is not none or not @flows.any(flow => flows[flow].has_frame()) { return }
  while not flows[@flows[0]].has_frame() { @rotate() }
  flows[@flows[0]].begin_attempt()
  ledger = flows[@flows[0]].ledger
  slots = @rng.between(0, window_after(ledger.retries(), access.cw_min, access.cw_max))
  @backoff.begin(now, slots)
  @turn = Turn {
    flow: @flows[0],
    frame_number: ledger.head_number,
    retry: ledger.retries(),
    ready_at: now,
    slots,
  }
}

// Returns whether the station starts to send.
fn Sender.listen(edit self, now: Int, is_busy: Bool, edit flows: [Flow], access: Access) -> Bool {
  proved require are_fresh(flows, now)
  claim are_fresh(flows, now)
  claim follows(old @backoff, @backoff, now, result) and @backoff.is_busy == is_busy
  claim if result {
    not is_busy and @turn is not none and not @backoff.is_waiting
  }

  claim if old @turn is not none and not old @backoff.is_waiting {
    @turn is not none and not @backoff.is_waiting and not result
  }

  // A new count begins at what was drawn, so only a draw of 0 can send at once.
  claim if old @turn is none and @turn is some(turn) {
    if result {
      turn.slots == 0
    } else {
      @backoff.is_waiting and @backoff.count_at(now) == turn.slots
    }
  }

  @prepare(now, edit flows, access)
  @backoff.sense(now, is_busy)
  @backoff.take_turn(now)
}

// How a backoff may change in one microsecond, in which its station `starts` to send or doesn't.
spec fn follows(was: Backoff, next: Backoff, now: Int, starts: Bool) -> Bool {
  is_due = not was.is_busy and was.runs_out_at() == now
  resumed_end = now + was.difs_us + was.count_at(now) * was.slot_us
  next.slot_us == was.slot_us
    and next.difs_us == was.difs_us
    and (next.is_busy or next.idle_since == if was.is_busy { now } else { was.idle_since })
    and (not starts or (not was.is_busy and now >= was.idle_since + was.difs_us))
    and if was.is_waiting {
      next.count_at(now) == was.count_at(now)
        and next.is_waiting == not starts
        and (next.is_busy
          or next.runs_out_at() == if was.is_busy { resumed_end } else { was.runs_out_at() })
        and if starts { is_due } else { not is_due or next.is_busy }
    }
}

fn Sender.rotate(edit self) {
  claim identical(self, Sender { ..old self, flows: @flows })

  if @flows.pop_front() is some(flow) { @flows.push_back(flow) }
}

type Network { access: Access, channel: Channel, senders: List<Sender>, flows: List<Flow> }

// Whether each station's backoff knows what the station senses, and none counts during its own
// exchange.
spec fn Network.is_listening(self) -> Bool {
  @channel.is_current(@channel.now) and @has_turns() and every station, sender in @senders {
    sender.backoff.is_busy == @channel.senses_busy(station)
  }
}

// Whether there's a sender for each station, and each exchange is part of a turn.
spec fn Network.has_turns(self) -> Bool {
  @senders.size == @channel.station_count() and every station, sender in @senders {
    if @channel.has_exchange(station) { sender.turn is not none and not sender.backoff.is_waiting }
  }
}

// Each station and each flow has its own random numbers, so other retry settings meet the same
// traffic.
fn Network.new(scenario: Scenario) -> Network {
  claim result.is_listening() and result.channel.now == 0

  access = scenario.access
  difs_us = access.sifs_us + 2 * access.slot_us
  var senders = List.filled_by(scenario.stations.size, i => {
    Sender { backoff: Backoff(access.slot_us, difs_us), rng: random.stream(scenario.seed, 2 * i) }
  })

  channel = Channel(scenario)
  var flows = List<Flow>()
  for i, traffic in scenario.traffic {
    flows.push(
      Flow(scenario, channel.powers.links, traffic, random.stream(scenario.seed, 2 * i + 1))
    )
    senders[flows[i].sender].flows.push_back(i)
  }

  Network { access, channel, senders, flows }
}

// The flows at the end of a run, and the levels that it used.
pub data Finished { flows: List<Flow>, links: Links }

// Passes each attempt to `observe` as it ends. One that's cut off by the end of the run isn't
// counted, and its frame is still queued.
pub fn run<E>(scenario: Scenario, observe: fn(Attempt) fails E) -> Finished {
  end = scenario.duration_us()
  var network = Network(scenario), now = 0, attempts = List<Attempt>()
  loop {
    // This is what carries the claims of `step` through a whole run.
    invariant network.is_listening() and network.skips_nothing_before(now)

    network.step(now, edit attempts)
    for attempt in attempts { observe(attempt) }
    attempts.clear()
    if now == end {
      return Finished { flows: network.flows, links: network.channel.powers.links }
    }

    now = network.next_change(end)
  }
}

// Whether it can jump to this time without missing a change in the channel or the end of a count.
spec fn Network.skips_nothing_before(self, time: Int) -> Bool {
  @channel.has_no_change_before(time) and every sender in @senders {
    if sender.backoff.is_waiting and not sender.backoff.is_busy {
      time <= sender.backoff.runs_out_at()
    }
  }
}

// Jumps to `now`, and does all that happens then. Adds the attempts that end to `attempts`.
fn Network.step(edit self, now: Int, edit attempts: List<Attempt>) {
  proved require @is_listening() and @skips_nothing_before(now)
  claim @is_listening() and @channel.now == now and @senders.size == old @senders.size

  // No frame goes on waiting once its time has run out, and none expires early.
  claim are_fresh(@flows, now)
  claim before Ledger.expire(_, time) { time <= now }

  // A count freezes while its station senses a busy channel. Once that's over, it goes on from
  // where it stopped, after a full pause.
  claim every station, was in old @senders {
    backoff = @senders[station].backoff
    frozen = was.backoff.count_at(old @channel.now)
    if was.backoff.is_waiting and (old @channel).senses_busy(station) {
      backoff.is_waiting
        and backoff.count_at(now) == frozen
        and (@channel.senses_busy(station)
          or backoff.runs_out_at() == now + backoff.difs_us + frozen * backoff.slot_us)
    }
  }

  // Silence doesn't disturb a count, and what it has counted is kept when the channel turns busy.
  claim every station, was in old @senders {
    backoff = @senders[station].backoff
    if was.backoff.is_waiting and not (old @channel).senses_busy(station) {
      backoff.count_at(now) == was.backoff.count_at(now)
        and (@channel.senses_busy(station) or backoff.runs_out_at() == was.backoff.runs_out_at())
    }
  }

  // A station sends only when its count runs out, and then it does unless the channel turns busy.
  claim every station, was in old @senders {
    if was.backoff.is_waiting {
      is_due = not (old @channel).senses_busy(station) and was.backoff.runs_out_at() == now
      @senders[station].backoff.is_waiting == not @channel.has_exchange(station)
        and if @channel.has_exchange(station) {
          is_due
        } else {
          not is_due or @channel.senses_busy(station)
        }
    }
  }

  // Whatever it drew, it starts only after it has sensed a full pause of silence.
  claim every station, was in old @senders {
    if @channel.has_exchange(station) and not (old @channel).has_exchange(station) {
      not (old @channel).senses_busy(station)
        and now >= was.backoff.idle_since + was.backoff.difs_us
    }
  }

  claim every station, was in old @senders {
    silent_since = if (old @channel).senses_busy(station) { now } else { was.backoff.idle_since }
    @channel.senses_busy(station) or @senders[station].backoff.idle_since == silent_since
  }

  // What each station sensed at the last step has held for every microsecond since.
  prove every time in @channel.now..now { @channel.is_current(time) }

  for edit flow in @flows { flow.admit(now) }
  ended = @channel.advance(now)
  var cleared = List<Frame>()
  for at, exchange in ended {
    invariant @may_send(cleared) and are_fresh(@flows, now)
    invariant every frame in cleared {
      any each in ended[..at] { each.frame.sender == frame.sender }
    }

    invariant every station, sender in @senders {
      was = (old @senders)[station]
      identical(sender.backoff, was.backoff)
        and (sender.turn == was.turn or any each in ended[..at] { each.frame.sender == station })
    }

    if exchange.cleared_data() is some(frame) and not @channel.is_busy(frame.sender) {
      cleared.push(frame)
    } else {
      attempts.push(@finish(exchange))
    }
  }

  @contend(now, cleared)
}

fn Network.finish(edit self, exchange: Exchange) -> Attempt {
  proved require every station, sender in @senders {
    if station == exchange.frame.sender { not sender.backoff.is_waiting }
  }

  claim if are_fresh(old @flows, exchange.end) { are_fresh(@flows, exchange.end) }
  claim identical(@channel, old @channel) and @senders.size == old @senders.size
  claim every station, sender in @senders {
    was = (old @senders)[station]
    identical(sender.backoff, was.backoff)
      and (station == exchange.frame.sender or sender.turn == was.turn)
  }

  edit sender = @senders[exchange.frame.sender]
  turn = sender.turn.take() else panic("an exchange is part of a turn")
  edit flow = @flows[turn.flow]
  flow.record(exchange)
  flow.admit(exchange.end)
  if flow.ledger.head_number != turn.frame_number { sender.rotate() }
  Attempt { turn, exchange, hidden_culprits: hidden_culprits(exchange, @channel.powers) }
}

// Whether these frames may begin now, each as part of its own sender's turn.
spec fn Network.may_send(self, frames: [Frame]) -> Bool {
  (every i in 0..frames.size, j in 0..i { frames[j].sender != frames[i].sender })
    and every frame in frames {
      0 <= frame.sender < @senders.size
        and not @channel.senses_busy(frame.sender)
        and @channel.allows(frame)
        and @senders[frame.sender].turn is not none
        and not @senders[frame.sender].backoff.is_waiting
    }
}

spec fn has_sender(frames: [Frame], station: Int) -> Bool {
  any frame in frames { frame.sender == station }
}

// Has every station listen, and lets those whose count has run out send, together with the data
// that's been cleared.
fn Network.contend(edit self, now: Int, cleared: [Frame]) {
  proved require @channel.is_current(@channel.now) and @has_turns() and @may_send(cleared)
  proved require are_fresh(@flows, now)
  claim are_fresh(@flows, now)
  claim @is_listening() and @channel.now == old @channel.now and @senders.size == old @senders.size
  claim every station, was in old @senders {
    starts = @channel.has_exchange(station)
      and not (old @channel).has_exchange(station)
      and not has_sender(cleared, station)
    follows(was.backoff, @senders[station].backoff, now, starts)
  }

  var frames = copy cleared
  for station, edit sender in @senders {
    invariant @may_send(frames) and are_fresh(@flows, now)
    invariant every frame in frames { frame.sender < station or has_sender(cleared, frame.sender) }

    invariant every i, was in old @senders {
      if i >= station {
        identical(@senders[i], was)
      } else {
        starts = has_sender(frames, i) and not has_sender(cleared, i)
        follows(was.backoff, @senders[i].backoff, now, starts)
          and @senders[i].backoff.is_busy == @channel.senses_busy(i)
          and if @channel.has_exchange(i) {
            @senders[i].turn is not none and not @senders[i].backoff.is_waiting
          }
      }
    }

    if sender.listen(now, @channel.is_busy(station), edit @flows, @access) {
      flow = @flows[sender.turn?.flow else panic("a countdown is part of a turn")]
      frames.push(Frame {
        sender: station,
        receiver: flow.receiver,
        bytes: flow.traffic.bytes,
        rate: flow.rate(),
        kind: @channel.first_kind(station, flow.traffic.bytes),
      })
    }
  }

  if frames.is_empty() { return }
  @channel.send(frames)
  spec decided = @senders
  for station, edit sender in @senders {
    invariant every i, was in decided {
      if i >= station {
        identical(@senders[i], was)
      } else {
        starts = has_sender(frames, i) and not has_sender(cleared, i)
        follows((old @senders)[i].backoff, @senders[i].backoff, now, starts)
          and @senders[i].backoff.is_busy == @channel.senses_busy(i)
          and @senders[i].turn == was.turn
          and @senders[i].backoff.is_waiting == was.backoff.is_waiting
      }
    }

    sender.backoff.sense(now, @channel.is_busy(station))
  }
}

fn Network.next_change(self, end: Int) -> Int {
  claim result <= end and @skips_nothing_before(result)

  var next = min(end, @channel.next_change() else end)
  for sender in @senders {
    if sender.backoff.due() is some(time) { next = min(next, time) }
  }

  // A frame that comes or expires while its sender is occupied changes nothing yet, and `admit`
  // catches up with it later. A sender that isn't occupied has no frames to expire.
  for flow in @flows {
    if @senders[flow.sender].turn is none and flow.next_arrival() is some(time) {
      next = min(next, time)
    }
  }

  next
}
