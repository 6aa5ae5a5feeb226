// Which collisions are put down to a hidden pair.
import ./exchange { Exchange }
import ./medium { Origin }
import ./powers { Powers, received_mw }

// The senders whose exchanges spoiled this one's frame or answer, and that didn't hear it or
// weren't heard by its sender. That goes by the first frame of each one's attempt.
pub fn hidden_culprits(exchange: Exchange, powers: Powers) -> List<Int> {
  // A station is named exactly if it was to blame, and one of the two didn't hear the other.
  spec reception = exchange.answer_reception else exchange.frame_reception
  claim if reception is not some(:collided(_)) { result.is_empty() }
  claim if reception is some(:collided(blamed)) {
    every station: Int {
      result.has(station) == any other in blamed {
        other.station == station and not heard_each_other(powers, exchange.origin(), other)
      }
    }
  }

  some(:collided(culprits)) =
    (exchange.answer_reception else exchange.frame_reception) else return []
  victim = exchange.origin()
  var hidden = List<Int>()
  for other in culprits {
    is_mutual = powers.hears(other.station, victim.station, victim.start)
      and powers.hears(victim.station, other.station, other.start)
    if not is_mutual { hidden.push_unique(other.station) }
  }

  hidden
}

spec fn heard_each_other(powers: Powers, first: Origin, second: Origin) -> Bool {
  received_mw(powers.links, first.station, second.station, first.start) >= powers.sense_mw
    and received_mw(powers.links, second.station, first.station, second.start) >= powers.sense_mw
}
