// Which frame a receiver takes, of those whose signals survived. It can only answer one at a time.
import ./exchange { Exchange }
import ./links { Links }
import ./medium { Origin }
import ./ongoing { Ongoing }

// The frames that keep a receiver from taking this clear one, which has just ended. `may_answer`
// says whether a station is free to answer an RTS.
pub fn rivals(
  exchange: Exchange,
  ongoing: [Ongoing],
  links: Links,
  may_answer: fn(Int) -> Bool,
) -> List<Origin> {
  receiver = exchange.frame.receiver

  // A receiver that's about to answer one frame can't take another.
  if ongoing.first_where(each => each.stage is :gap and each.exchange.frame.receiver == receiver)
      is some(answered) {
    return [answered.exchange.origin()]
  }

  if ongoing.count(each => ends_clear_with(each, exchange)) == 1 { return [] }
  var choices = ongoing.filter(each => ends_clear_with(each, exchange)).map(each => each.exchange)
  if choices.any(each => each.frame.kind is not :rts) {
    choices.retain(each => each.frame.kind is not :rts)
  } else if not may_answer(receiver) {
    return []  // There's nothing to choose, so they all arrive and go unanswered.
  }

  strongest(choices, links).filter(origin => origin != exchange.origin())
}

// Whether a frame ended clear, at the same receiver and in the same microsecond as this exchange's.
fn ends_clear_with(other: Ongoing, exchange: Exchange) -> Bool {
  other.was_clear
    and other.exchange.frame_end == exchange.frame_end
    and other.exchange.frame.receiver == exchange.frame.receiver
}

// The frame that's strongest at its receiver, or all those that tie.
fn strongest(choices: [Exchange], links: Links) -> List<Origin> {
  levels = choices.map(each => {
    (each.origin(), links.level(each.frame.sender, each.frame.receiver, each.start))
  })

  highest = levels.map(((_, level)) => level).max()
  levels.filter_map(((origin, level)) => if level == highest { some(origin) } else { none })
}
