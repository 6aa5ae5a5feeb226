import ./hidden { hidden_culprits }
import ./rooms { behind_walls, fast, in_a_row, slow }
import ./scenario { Radio }

// At the slow rate this takes 200 us, and its acknowledgment is in the air from 216 to 255.
fn frame(sender: Int, receiver: Int, rate: Rate = slow) -> Frame {
  Frame { sender, receiver, bytes: 99, rate }
}

fn Channel.run_until(edit self, time: Int) -> List<Exchange> {
  var ended = List<Exchange>()
  while @next_change() is some(next) and next < time { ended += @advance(next) }
  ended + @advance(time)
}

test "a frame is acknowledged after a short gap" {
  var channel = Channel(in_a_row([0, 10]))
  channel.send([frame(0, 1)])
  [exchange] = channel.run_until(1000) else panic("one exchange")
  expect (exchange.frame_end, exchange.answer_start, exchange.end) == (200, 216, 255)
  expect exchange.outcome() == :acknowledged
}

test "a fast rate needs a stronger signal" {
  var channel = Channel(in_a_row([0, 50]))
  channel.send([frame(0, 1, fast)])
  expect channel.run_until(1000)[0].frame_reception == :too_weak
  channel.send([frame(0, 1, slow)])
  expect channel.run_until(2000)[0].outcome() == :acknowledged
}

test "a signal with exactly the required quality arrives" {
  var channel = Channel(in_a_row([0, 10]))
  channel.send([frame(0, 1, Rate { mbps: 100.0, min_snr_db: 36.0 })])
  expect channel.run_until(1000)[0].outcome() == :acknowledged
}

test "whoever hears a frame keeps quiet until its acknowledgment is over" {
  var channel = Channel(in_a_row([0, 60, -60, 120]))
  channel.send([frame(0, 1)])
  var busy = List<List<Bool>>()
  for time in [199, 200, 216, 254, 255] {
    _ = channel.run_until(time)
    busy.push(List.filled_by(4, station => channel.is_busy(station)))
  }

  expect busy.map(row => row[..3].count(is_busy => is_busy)) == [3, 3, 3, 3, 0]
  expect busy.map(row => row[3]) == [false, false, true, true, false]
}

test "a signal at exactly the sensing level is heard" {
  var scenario = in_a_row([0, 10, -10, 20])
  scenario.radio.sense_dbm = -55.0
  var channel = Channel(scenario)
  expect channel.powers.hears(2, 0, 0)
  channel.send([frame(0, 1)])

  // Station 2 hears only the frame, and station 3 only its acknowledgment.
  _ = channel.run_until(200)
  expect channel.is_busy(2) and not channel.is_busy(3)
  _ = channel.run_until(216)
  expect channel.is_busy(3)
}

test "two signals that are too faint to sense alone make the channel busy together" {
  var channel = Channel(in_a_row([0, -90, -95, 90, 95]))
  channel.send([frame(1, 2)])
  expect not channel.is_busy(0)
  channel.send([frame(3, 4)])
  expect channel.is_busy(0)
}

test "frames from both sides collide at the receiver" {
  var channel = Channel(in_a_row([0, -60, 60]))
  channel.send([frame(1, 0)])
  _ = channel.run_until(199)
  channel.send([frame(2, 0)])
  expect channel.run_until(1000).map(exchange => exchange.frame_reception) == [
    :collided([Origin { station: 2, start: 199 }]),
    :collided([Origin { station: 1, start: 0 }]),
  ]
}

test "a frame that begins as another ends doesn't spoil it" {
  var channel = Channel(in_a_row([0, -60, 60]))
  channel.send([frame(1, 0)])
  _ = channel.run_until(200)
  channel.send([frame(2, 0)])
  first = channel.run_until(1000)[0]
  expect first.frame_reception == :decoded

  // It does overlap the acknowledgment, which it leaves with 7.5 dB of the 9 that it needs.
  expect first.answer_reception == :collided([Origin { station: 2, start: 200 }])
}

test "a quiet receiver's acknowledgment is lost" {
  var scenario = in_a_row([0, 60])
  scenario.stations[1].power_dbm = 0.0
  var channel = Channel(scenario)
  channel.send([frame(0, 1)])
  expect channel.run_until(1000)[0].outcome() == :ack_lost
}

const robust = Rate { mbps: 6.0, min_snr_db: -10.0 }

fn lost_to(stations: [Int]) -> Reception {
  :collided(stations.map(station => Origin { station, start: 0 }))
}

// What becomes of frames that start together, when an RTS is as robust as their data.
fn receptions(places: [Int], frames: [Frame]) -> List<Reception?> {
  var channel = Channel(Scenario { ..in_a_row(places), rates: [robust] })
  channel.send(frames)
  channel.run_until(1000).sorted_by(each => each.frame.sender).map(each => each.frame_reception)
}

test "a receiver only answers the stronger of two frames that are both clear enough" {
  var channel = Channel(in_a_row([0, -11, 10]))
  channel.send([frame(1, 0, robust), frame(2, 0, robust)])
  ended = channel.run_until(1000)
  expect ended.map(exchange => exchange.outcome()) == [:data_lost, :acknowledged]
  expect ended[0].frame_reception == lost_to([2])
}

test "if the strongest are exactly as strong, every frame is lost to them" {
  kind = each(Kind.plain, Kind.rts)
  frames = [1, 2, 3].map(sender => Frame { ..frame(sender, 0, robust), kind })
  expect receptions([0, -10, 10, 11], frames) == [lost_to([2]), lost_to([1]), lost_to([1, 2])]
}

test "a stronger frame that's spoiled doesn't keep a receiver from taking a clear one" {
  expect receptions([0, -10, 11], [frame(1, 0, slow), frame(2, 0, robust)])
    == [lost_to([2]), :decoded]
}

test "the blame doesn't depend on the order of frames that start together" {
  // Station 1 drowns the frame by itself. Stations 2 and 3 are hidden, and would only do so
  // together.
  var channel = Channel(in_a_row([0, 1, 70, 71, -30, 72, 73, 2]))
  (victim, loud, faint, other_faint) = (frame(4, 0), frame(1, 7), frame(2, 5), frame(3, 6))
  channel.send(each([victim, loud, faint, other_faint], [victim, faint, other_faint, loud]))
  spoiled = channel.run_until(1000)[0]
  expect spoiled.frame_reception == :collided([Origin { station: 1, start: 0 }])
  expect hidden_culprits(spoiled, channel.powers).is_empty()
}

test "two neighbors that are mirror images of each other are both named" {
  // Station 2 spoils the frame together with either station 3 or station 4.
  var scenario = in_a_row([30, 0, -100, -105, 105, -101, -106, 106])
  scenario.radio.noise_dbm = -110.0
  scenario.radio.sense_dbm = -70.0
  var channel = Channel(scenario)
  victim = frame(0, 1, Rate { mbps: 6.0, min_snr_db: 13.0 })
  (west, east) = (frame(3, 6), frame(4, 7))
  channel.send(each([victim, frame(2, 5), west, east], [victim, frame(2, 5), east, west]))
  spoiled = channel.run_until(1000)[0]
  expect hidden_culprits(spoiled, channel.powers).sorted() == [2, 3, 4]
}

test "whether two stations heard each other is judged by the fade that each one's frame began in" {
  // Unfaded, stations 0 and 1 are right at the sensing level.
  var scenario = in_a_row([0, 10])
  scenario.radio = Radio { ..scenario.radio, sense_dbm: -55.0, fading_db: 5.0, fading_ms: 1 }
  channel = Channel(scenario)
  times = List.filled_by(50, i => 1000 * i)
  loud =
    times.first_where(time => channel.powers.links.level(0, 1, time) > -55.0) else panic("no luck")
  faint =
    times.first_where(time => channel.powers.links.level(0, 1, time) < -55.0) else panic("no luck")
  (start, other_start) = (each(loud, faint), each(loud, faint))
  exchange = Exchange {
    frame: frame(0, 1),
    start,
    frame_end: start + 200,
    answer_start: start + 216,
    answer_end: start + 255,
    end: start + 255,
    attempt_end: start + 255,
    frame_reception: :collided([Origin { station: 1, start: other_start }]),
  }

  expect hidden_culprits(exchange, channel.powers).is_empty()
    == (start == loud and other_start == loud)
}

test "two stations are hidden exactly if they don't wait for each other, however close the limit" {
  // They get each other at -82 dBm. The middle level is the next float above that.
  var scenario = in_a_row([0, 0, 0])
  scenario.radio.loss_at_1m_db = 97.0
  scenario.radio.sense_dbm = each(-82.0, -81.99999999999999, -81.999999999)
  var alone = Channel(scenario), together = Channel(scenario)
  alone.send([frame(1, 0)])
  together.send([frame(1, 0), frame(2, 0)])
  spoiled = together.run_until(1000)[0]
  expect spoiled.frame_reception == lost_to([2])
  expect hidden_culprits(spoiled, together.powers).is_empty() == alone.is_busy(2)
}

test "a signal with exactly the required quality arrives, if the levels are decimals too" {
  // 10 - 46.7 - 30 - 8.4 is -75.1 dBm, which is 15.9 dB above the noise.
  var scenario = behind_walls([8.4])
  scenario.stations[0].power_dbm = 10.0
  var channel = Channel(scenario)
  channel.send([frame(0, 1, Rate { mbps: 6.0, min_snr_db: 15.9 })])
  expect channel.run_until(1000)[0].frame_reception == :decoded
}

test "a signal at exactly the sensing level is heard, if the losses are decimals too" {
  // 3.6 - 46.7 - 30 - 8.9 is -82 dBm.
  var scenario = behind_walls([8.9])
  scenario.stations[0].power_dbm = 3.6
  var channel = Channel(scenario)
  channel.send([frame(0, 1)])
  expect channel.is_busy(1)
}

test "a frame that fills a whole number of microseconds isn't rounded up" {
  // With its header, it has 10,392 bits, which is 240 times 43.3.
  var channel = Channel(in_a_row([0, 10]))
  channel.send([Frame { ..frame(0, 1, Rate { mbps: 43.3, min_snr_db: 9.0 }), bytes: 1263 }])
  expect channel.run_until(1000)[0].frame_end == 20 + 240
}

// An RTS takes 47 us, its CTS is in the air from 63 to 102, and the data is due at 118.
fn rts(sender: Int, receiver: Int, rate: Rate = slow) -> Frame {
  Frame { ..frame(sender, receiver, rate), kind: :rts }
}

// Runs until every exchange is over, and returns this sender's.
fn Channel.result_for(edit self, sender: Int) -> Exchange {
  @run_until(@now + 1000).first_where(exchange => exchange.frame.sender == sender)
    else panic("it sent nothing")
}

test "an RTS and its CTS go at the slowest rate, and then the data is due" {
  var channel = Channel(in_a_row([0, 60]))
  channel.send([rts(0, 1, fast)])
  [asked] = channel.run_until(118) else panic("one exchange")
  expect (asked.frame_end, asked.answer_start, asked.answer_end, asked.end) == (47, 63, 102, 118)
  channel.send([asked.cleared_data() else panic("the CTS arrived")])
  sent = channel.result_for(0)
  expect (sent.frame_end, sent.frame_reception) == (158, :too_weak)
}

test "no data is cleared if the RTS or the CTS is lost" {
  var scenario = in_a_row([0, 60])
  quiet = each(0, 1)
  scenario.stations[quiet].power_dbm = 0.0
  var channel = Channel(scenario)
  channel.send([rts(0, 1)])
  asked = channel.result_for(0)
  expect asked.answer_reception == if quiet == 0 { none } else { some(:too_weak) }
  expect asked.cleared_data() is none and (asked.end, asked.outcome()) == (118, :rts_failed)
}

test "whoever sends or hears an RTS, or decodes one that's meant for it, waits until the data is due" {
  // Station 1 can decode the RTS and not hear it. So could station 3, but it isn't meant for it.
  var scenario = in_a_row([0, 60, -10, -60])
  scenario.radio.sense_dbm = -70.0
  var channel = Channel(scenario)
  channel.send([rts(0, 1)])
  var busy = List<List<Int>>()
  for time in [46, 47, 117, 118] {
    _ = channel.run_until(time)
    busy.push([0, 1, 2, 3].filter(station => channel.is_busy(station)))
  }

  expect busy == [[0, 2], [0, 1, 2], [0, 1, 2], []]
}

test "a receiver doesn't answer an RTS that ends during an exchange that it heard" {
  // Station 1 hears station 2, whose exchange lasts until 255 and isn't answered.
  var channel = Channel(in_a_row([-10, 0, 75, 500]))
  channel.send([frame(2, 3)])
  rts_end = each(100, 254, 255)
  _ = channel.run_until(rts_end - 47)
  channel.send([rts(0, 1)])
  asked = channel.result_for(0)
  expect asked.frame_reception == :decoded
  expect (asked.answer_reception is none) == (rts_end < 255)
}

test "another station's RTS only stops an answer while it's in the air" {
  var channel = Channel(in_a_row([-10, 0, 75, 500]))
  lead = each(-1, 0, 1, 47)
  for (time, request) in [(100, rts(0, 1)), (100 - lead, rts(2, 3))].sorted_by(it => it.0) {
    _ = channel.run_until(time)
    channel.send([request])
  }

  expect (channel.result_for(0).answer_reception is none) == (lead < 0)
}

test "a receiver doesn't answer an RTS while it waits for a CTS of its own" {
  var scenario = in_a_row([-60, 0, 500])
  scenario.stations[1].power_dbm = 0.0
  var channel = Channel(scenario)
  channel.send([rts(1, 2)])
  rts_end = each(117, 118)
  _ = channel.run_until(rts_end - 47)
  channel.send([rts(0, 1)])
  expect (channel.result_for(0).answer_reception is none) == (rts_end < 118)
}

test "a receiver doesn't listen again before its CTS" {
  var channel = Channel(in_a_row([-10, 0, 75, 500]))
  channel.send([rts(0, 1)])
  _ = channel.run_until(50)
  channel.send([frame(2, 3)])
  expect channel.result_for(0).answer_reception == :decoded
}

// Data that takes as long as an RTS.
fn brief(sender: Int, receiver: Int) -> Frame {
  Frame { sender, receiver, bytes: 4, rate: Rate { ..robust, mbps: 12.0 } }
}

test "of clear frames that end together, a receiver takes data before an RTS, and then the strongest" {
  expect receptions([0, -10, 11], [rts(1, 0), brief(2, 0)]) == [lost_to([2]), :decoded]
  expect receptions([0, -11, 10], [rts(1, 0), rts(2, 0)]) == [lost_to([2]), :decoded]
}

test "a receiver doesn't take an RTS in place of data frames that tie" {
  expect receptions([0, 10, -11, 11], [rts(1, 0), brief(2, 0), brief(3, 0)])
    == [lost_to([2, 3]), lost_to([3]), lost_to([2])]
}

test "RTSs that end together all arrive if their receiver is too busy to answer" {
  expect receptions([0, -10, each(10, 11), 75, 5000], [rts(1, 0), rts(2, 0), frame(3, 4)])
    == [:decoded, :decoded, :too_weak]
}

test "a spoiled CTS is put down to a hidden station, and what a CTS spoils to the RTS's sender" {
  var channel = Channel(in_a_row([0, 60, -85, -20]))
  channel.send([rts(0, 1)])
  _ = channel.run_until(50)
  channel.send([frame(2, 3)])
  expect channel.run_until(1000).map(exchange => hidden_culprits(exchange, channel.powers))
    == [[2], [0]]
}

test "a third station that hears a CTS waits for the acknowledgment's planned end, even with no data" {
  // Station 2 hears only the CTS, and station 3 only the RTS.
  var channel = Channel(in_a_row([0, 60, 120, -60]))
  channel.send([rts(0, 1)])
  var busy = List<List<Int>>()
  for time in [62, 63, 118, 372] {
    _ = channel.run_until(time)
    busy.push([0, 1, 2, 3].filter(station => channel.is_busy(station)))
  }

  expect busy == [[0, 1, 3], [0, 1, 2, 3], [2], [2]]
  expect channel.next_change() == 118 + 255
  _ = channel.advance(118 + 255)
  expect not channel.is_busy(2) and channel.next_change() is none
}

test "a station that's sending as a CTS begins misses its reservation" {
  // The CTS begins at 63. Station 2 hears it, but is too quiet for its RTS to be heard.
  var scenario = in_a_row([0, 60, 120, 500])
  scenario.stations[2].power_dbm = -20.0
  var channel = Channel(scenario)
  channel.send([rts(0, 1)])
  rts_end = each(63, 64)
  _ = channel.run_until(rts_end - 47)
  channel.send([rts(2, 3)])
  _ = channel.run_until(300)
  expect channel.is_busy(2) == (rts_end == 63)
}

test "two stations whose CTSs begin together miss each other's" {
  var channel = Channel(in_a_row([-10, 0, 75, 85]))
  channel.send(each([rts(0, 1), rts(3, 2)], [rts(3, 2), rts(0, 1)]))
  expect channel.run_until(118).all(exchange => exchange.cleared_data() is not none)
  expect channel.next_change() is none
}

test "a receiver that's under a CTS's reservation doesn't answer an RTS" {
  var channel = Channel(in_a_row([0, 60, 120, 180]))
  channel.send([rts(0, 1)])
  rts_end = each(372, 373)
  _ = channel.run_until(rts_end - 47)
  channel.send([rts(3, 2)])
  expect (channel.result_for(3).answer_reception is none) == (rts_end < 373)
}

// Station 1 has just cleared data from station 0, which it can decode and not hear. It hears
// station 2, which doesn't hear it.
fn faintly_cleared(rate: Rate) -> (Channel, Frame) {
  var scenario = in_a_row([0, 60, 100])
  scenario.stations[2].power_dbm = 30.0
  scenario.radio.sense_dbm = -70.0
  var channel = Channel(scenario)
  channel.send([rts(0, 1, rate)])
  cleared = channel.run_until(118)[0].cleared_data() else panic("the CTS arrived")
  (channel, cleared)
}

test "the receiver of protected data waits for the acknowledgment's planned end, even if it's lost" {
  (rate, end, reception) = each((slow, 373, Reception.decoded), (fast, 213, Reception.too_weak))
  var (channel, cleared) = faintly_cleared(rate)
  expect not channel.is_busy(1)
  channel.send([cleared])
  for time in 118..end {
    _ = channel.run_until(time)
    expect channel.is_busy(1)
  }

  expect channel.run_until(end)[0].frame_reception == reception and not channel.is_busy(1)
}

test "the receiver of protected data doesn't answer an RTS until that exchange is over" {
  var (channel, cleared) = faintly_cleared(fast)
  channel.send([cleared])
  rts_end = each(212, 213)
  _ = channel.run_until(rts_end - 47)
  channel.send([rts(2, 1)])
  asked = channel.result_for(2)
  expect asked.frame_reception == :decoded and (asked.answer_reception is none) == (rts_end < 213)
}
