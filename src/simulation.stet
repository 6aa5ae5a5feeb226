// Runs a scenario, by jumping from each moment when something changes to the next. Times are in
// microseconds.
import random { Rng }
import ./backoff { Backoff, window_after }
import ./channel { Channel, Exchange, Frame }
import ./flow { Flow }
import ./scenario { Access, Scenario }

// A station's turn at the channel, from the draw of its backoff to the end of the exchange.
pub data Turn { flow: Int, frame_number: Int, retry: Int, ready_at: Int, slots: Int }
pub data Attempt { turn: Turn, exchange: Exchange, hidden_culprits: List<Int> }

type Sender {
  flows: Deque<Int> = Deque(),  // They take turns, a frame each, and the first is next.
  turn: Turn? = none,
  backoff: Backoff,
  rng: Rng,
}

// Draws a backoff for the next frame, if there is one.
fn Sender.prepare(edit self, now: Int, flows: [Flow], access: Access) {
  if @turn is not none or not @flows.any(flow => flows[flow].has_frame()) { return }
  while not flows[@flows[0]].has_frame() { @rotate() }
  ledger = flows[@flows[0]].ledger
  slots = @rng.between(0, window_after(ledger.failures, access.cw_min, access.cw_max))
  @backoff.begin(now, slots)
  @turn = Turn {
    flow: @flows[0],
    frame_number: ledger.head_number,
    retry: ledger.failures,
    ready_at: now,
    slots,
  }
}

fn Sender.rotate(edit self) {
  if @flows.pop_front() is some(flow) { @flows.push_back(flow) }
}

type Network { access: Access, channel: Channel, senders: List<Sender>, flows: List<Flow> }

// Each station and each flow has its own random numbers, so other retry settings meet the same
// traffic.
fn Network.new(scenario: Scenario) -> Network {
  claim result.channel.is_current(result.channel.now)

  access = scenario.access
  difs_us = access.sifs_us + 2 * access.slot_us
  var senders = List.filled_by(scenario.stations.size, i => {
    Sender { backoff: Backoff(access.slot_us, difs_us), rng: random.stream(scenario.seed, 2 * i) }
  })

  channel = Channel(scenario)
  var flows = List<Flow>()
  for i, traffic in scenario.traffic {
    flows.push(Flow(scenario, channel.links, traffic, random.stream(scenario.seed, 2 * i + 1)))
    senders[flows[i].sender].flows.push_back(i)
  }

  Network { access, channel, senders, flows }
}

// Passes each attempt to `observe` as it ends. One that's cut off by the end of the run isn't
// counted, and its frame is still queued.
pub fn run<E>(scenario: Scenario, observe: fn(Attempt) fails E) -> List<Flow> {
  end = scenario.duration_us()
  var network = Network(scenario), now = 0
  loop {
    invariant network.channel.is_current(network.channel.now)

    for edit flow in network.flows { flow.admit(now) }
    for exchange in network.channel.advance(now) { observe(network.finish(exchange)) }
    if now == end { return network.flows }
    network.contend(now)
    now = network.next_change(end)
  }
}

fn Network.finish(edit self, exchange: Exchange) -> Attempt {
  claim identical(@channel, old @channel)

  edit sender = @senders[exchange.frame.sender]
  turn = sender.turn.take() else panic("an exchange is part of a turn")
  edit flow = @flows[turn.flow]
  flow.record(exchange)
  flow.admit(exchange.end)
  if flow.ledger.head_number != turn.frame_number { sender.rotate() }
  Attempt { turn, exchange, hidden_culprits: @channel.hidden_culprits(exchange) }
}

// Has every station listen, and lets those whose count has run out send.
fn Network.contend(edit self, now: Int) {
  proved require @channel.is_current(@channel.now)
  claim @channel.is_current(@channel.now)

  var frames = List<Frame>()
  for station, edit sender in @senders {
    invariant every frame in frames {
      frame.sender < station
        and @channel.has_station(frame.sender)
        and not @channel.senses_busy(frame.sender)
    }

    invariant every i in 0..frames.size, j in 0..i { frames[j].sender != frames[i].sender }

    sender.prepare(now, @flows, @access)
    sender.backoff.sense(now, @channel.is_busy(station))
    if sender.backoff.take_turn(now) {
      flow = @flows[sender.turn?.flow else panic("a countdown is part of a turn")]
      frames.push(Frame {
        sender: station,
        receiver: flow.receiver,
        bytes: flow.traffic.bytes,
        rate: flow.rate(),
      })
    }
  }

  if frames.is_empty() { return }
  @channel.send(frames)
  for station, edit sender in @senders { sender.backoff.sense(now, @channel.is_busy(station)) }
}

fn Network.next_change(self, end: Int) -> Int {
  var next = min(end, @channel.next_change() else end)
  for sender in @senders {
    if sender.backoff.due() is some(time) { next = min(next, time) }
  }

  // A frame that comes while its sender is occupied changes nothing yet, and is admitted later.
  for flow in @flows {
    if @senders[flow.sender].turn is none and flow.next_arrival() is some(time) {
      next = min(next, time)
    }
  }

  next
}
