// An exchange is a frame, a short gap, and then the time for an answer, which is only sent if the
// frame arrived. Data is answered by an acknowledgment, and an RTS by a CTS, so a protected attempt
// takes two exchanges. Times are in microseconds.
import ./ledger { Outcome }
import ./medium { Origin, Reception }
import ./scenario { Access, Rate }

const request_bytes = 20  // an RTS
const answer_bytes = 14   // a CTS or an acknowledgment

// An RTS has the bytes and the rate of the data that it asks to send.
pub data Frame { sender: Int, receiver: Int, bytes: Int, rate: Rate, kind: Kind = :plain }

// Data is plain if no RTS came before it.
pub type Kind = plain | rts | cleared(Handshake)

// An RTS whose CTS arrived. Only `Exchange.cleared_data` makes one.
pub type Handshake {
  pub readonly sender: Int,
  pub readonly start: Int,
  pub readonly end: Int,  // when the data is due
  pub readonly rts_us: Int,
  pub readonly cts_us: Int,
}

pub data Exchange {
  frame: Frame,
  start: Int,
  frame_end: Int,
  answer_start: Int,
  answer_end: Int,
  end: Int,          // An RTS's exchange goes on until the data is due.
  attempt_end: Int,  // the planned end of the data's acknowledgment
  frame_reception: Reception? = none,
  answer_reception: Reception? = none,  // This stays none if no answer is sent.
}

// What came of an attempt that ends with this exchange.
pub fn Exchange.outcome(self) -> Outcome {
  if @frame.kind is :rts { return :rts_failed }
  if @frame_reception is not some(:decoded) { return :data_lost }
  if @answer_reception is some(:decoded) { :acknowledged } else { :ack_lost }
}

// The data frame that may follow this exchange.
pub fn Exchange.cleared_data(self) -> Frame? {
  // There's one exactly if this was its RTS, and the CTS arrived.
  claim (result is not none) == (@frame.kind is :rts and @answer_reception is some(:decoded))
  claim if result is some(frame) {
    identical(frame, Frame { ..@frame, kind: frame.kind })
      and frame.kind is :cleared(handshake)
      and handshake.sender == @frame.sender
      and handshake.end == @end
  }

  if @frame.kind is not :rts or @answer_reception is not some(:decoded) { return none }
  handshake = Handshake {
    sender: @frame.sender,
    start: @start,
    end: @end,
    rts_us: @frame_end - @start,
    cts_us: @answer_end - @answer_start,
  }

  Frame { ..@frame, kind: :cleared(handshake) }
}

pub fn Exchange.origin(self) -> Origin {
  start = if @frame.kind is :cleared(handshake) { handshake.start } else { @start }
  Origin { station: @frame.sender, start }
}

pub spec fn Exchange.is_in_order(self) -> Bool {
  @start < @frame_end < @answer_start < @answer_end <= @end
}

// Whether the two have the same frame and times, whatever has been received.
pub spec fn Exchange.has_plan_of(self, other: Exchange) -> Bool {
  identical(@frame, other.frame)
    and @start == other.start
    and @frame_end == other.frame_end
    and @answer_start == other.answer_start
    and @answer_end == other.answer_end
    and @end == other.end
    and @attempt_end == other.attempt_end
}

// How long each part of an exchange lasts. RTSs and answers go at the control rate.
pub data Timing { access: Access, control_rate: Rate }

// The times of an exchange that begins now.
pub fn Timing.plan(self, frame: Frame, now: Int) -> Exchange {
  claim identical(result.frame, frame) and result.start == now
  claim result.is_in_order() and result.frame_reception is none and result.answer_reception is none

  is_rts = frame.kind is :rts
  data_us = @airtime(@access.header_bytes + frame.bytes, frame.rate)
  answer_us = @airtime(answer_bytes, @control_rate)
  frame_end = now + if is_rts { @airtime(request_bytes, @control_rate) } else { data_us }
  answer_start = frame_end + @access.sifs_us
  answer_end = answer_start + answer_us
  end = if is_rts { answer_end + @access.sifs_us } else { answer_end }
  attempt_end = if is_rts { end + data_us + @access.sifs_us + answer_us } else { end }
  Exchange { frame, start: now, frame_end, answer_start, answer_end, end, attempt_end }
}

type Airtime = Int where it >= 1

fn Timing.airtime(self, bytes: Int, rate: Rate) -> Airtime {
  // Dividing by a float could leave a whole number just too high, and so add a microsecond.
  billionths = (rate.mbps * 1e9).round().to_int() else panic("rates have a range")
  @access.preamble_us + (8 * bytes * 1_000_000_000).ceil_div(billionths)
}
