// A scenario's numbers are decimals, which floats don't hold exactly. These tests work each limit
// out in whole hundredths, and try it exactly and a hundredth beyond, or for a sum, a billionth.
import ./attempts { attempts_in }
import ./channel { Channel }
import ./exchange { Exchange, Frame }
import ./rooms { behind_walls, in_a_row }
import ./scenario { Radio, Rate, Scenario }

type Hundredths = Int where 0 <= it <= 4000

fn decimal(hundredths: Int) -> F64 { F64(hundredths) / 100.0 }

data Link { power: Hundredths, loss_at_1m: Hundredths, walls: [Hundredths; 2], noise: Hundredths }

fn Link.level(self) -> Int { @power - @loss_at_1m - 3000 - @walls[0] - @walls[1] }
fn Link.snr(self) -> Int { @level() - (@noise - 12_000) }

fn Link.scenario(self) -> Scenario {
  var scenario = behind_walls(@walls.map(loss => decimal(loss)))
  scenario.seconds = 0.003
  scenario.stations[0].power_dbm = decimal(@power)
  scenario.radio = Radio {
    ..scenario.radio,
    loss_at_1m_db: decimal(@loss_at_1m),
    noise_dbm: decimal(@noise - 12_000),
  }

  scenario
}

test "a signal is heard exactly if it reaches the sensing level" (link: Link) {
  for shortfall in 0..=1 {
    var scenario = link.scenario()
    scenario.radio.sense_dbm = decimal(link.level() + shortfall)
    var channel = Channel(scenario)
    channel.send([Frame { sender: 0, receiver: 1, bytes: 1, rate: scenario.rates[0] }])
    expect channel.is_busy(1) == (shortfall == 0)
    expect channel.powers.hears(1, 0, 0) == (shortfall == 0)
  }
}

test "a frame arrives exactly if its signal is good enough" (link: Link) {
  for shortfall in 0..=1 {
    rates: List<Rate> = [Rate { mbps: 6.0, min_snr_db: decimal(link.snr() + shortfall) }]
    reception = attempts_in(Scenario { ..link.scenario(), rates })[0].exchange.frame_reception
    expect reception == if shortfall == 0 { :decoded } else { :too_weak }
  }
}

test "a flow starts at a rate exactly if its signal is good enough" (link: Link) {
  for shortfall in 0..=1 {
    var scenario = link.scenario()
    scenario.rates[0].min_snr_db = -200.0
    scenario.rates[1].min_snr_db = decimal(link.snr() + shortfall)
    expect attempts_in(scenario)[0].exchange.frame.rate == scenario.rates[1 - shortfall]
  }
}

// A level that's some billionths of a dB higher.
fn raised(hundredths: Int, billionths: Int) -> F64 {
  F64(10_000_000 * hundredths + billionths) / 1e9
}

// Levels that add up to this one on paper: ten that are 10 dB lower, of which some are split again.
fn parts_of(level: Int, is_split: [Bool; 2]) -> List<Int> {
  List.filled(8, level - 1000)
    + is_split.flat_map(it => if it { List.filled(10, level - 2000) } else { [level - 1000] })
}

// Stations from 1 on send together to station 0, which gets them at these levels.
fn sent_together(levels: [Int], radio: Radio, min_snr_db: F64) -> Channel {
  var scenario = in_a_row(List.filled(levels.size + 1, 0))
  scenario.radio = Radio { ..radio, loss_at_1m_db: 0.0, fading_db: 0.0 }
  for i, level in levels { scenario.stations[i + 1].power_dbm = decimal(level) }
  var channel = Channel(scenario)
  rate = Rate { mbps: 6.0, min_snr_db }
  channel.send(List.filled_by(levels.size, i => Frame {
    sender: i + 1,
    receiver: 0,
    bytes: 1,
    rate,
  }))

  channel
}

test "signals make the channel busy exactly if they add up to the sensing level" (
  drawn: Hundredths,
  is_split: [Bool; 2],
) {
  total = drawn - 10_000
  for shortfall in 0..=1 {
    radio = Radio { sense_dbm: raised(total, shortfall) }
    expect sent_together(parts_of(total, is_split), radio, 9.0).is_busy(0) == (shortfall == 0)
  }
}

test "a frame arrives exactly if it's far enough above the noise and interference together" (
  drawn: Hundredths,
  snr: Hundredths,
  is_split: [Bool; 2],
) {
  total = drawn - 10_000
  parts = parts_of(total, is_split)
  for shortfall in 0..=1 {
    radio = Radio { noise_dbm: decimal(parts[0]) }
    var channel = sent_together([total + snr] + parts[1..], radio, raised(snr, shortfall))
    var ended = List<Exchange>()
    while channel.next_change() is some(time) { ended += channel.advance(time) }
    expect (ended[0].frame_reception == :decoded) == (shortfall == 0)
  }
}

test "a frame lasts for just the microseconds that its bits need" {
  var scenario = in_a_row([0, 10])
  scenario.access.header_bytes = 0
  for hundredths in 1..=6000 {
    // This many bytes take exactly 2,400 us.
    for extra in 0..=1 {
      bytes = 3 * hundredths + extra
      var channel = Channel(scenario)
      rate = Rate { mbps: decimal(hundredths), min_snr_db: 0.0 }
      channel.send([Frame { sender: 0, receiver: 1, bytes, rate }])
      expect channel.next_change() == 20 + (800 * bytes).ceil_div(hundredths)
    }
  }
}
