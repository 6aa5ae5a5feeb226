// Terms for the channel's bookkeeping, which carry its claims from one helper to the next.
part of channel

// Whether it has kept the exchanges that it had, and begun one for each frame.
spec fn Channel.has_added(self, before: Channel, frames: [Frame]) -> Bool {
  @ongoing.size == before.ongoing.size + frames.size and every i, each in @ongoing {
    if i < before.ongoing.size {
      identical(each, before.ongoing[i])
    } else {
      identical(each.exchange.frame, frames[i - before.ongoing.size])
        and each.exchange.start == @now
    }
  }
}

spec fn Channel.has_plans_of(self, before: Channel) -> Bool {
  @now == before.now
    and identical(@powers.links, before.powers.links)
    and @powers.sense_mw == before.powers.sense_mw
    and @medium.busy_mw == before.medium.busy_mw
    and @rts_bytes == before.rts_bytes
    and @reservations.cts_until == before.reservations.cts_until
    and @ongoing.size == before.ongoing.size
    and every i, each in @ongoing { each.exchange.has_plan_of(before.ongoing[i].exchange) }
}

spec fn Channel.has_plan(self, exchange: Exchange) -> Bool {
  any each in @ongoing { exchange.has_plan_of(each.exchange) }
}

// Whether only the exchange at `i` has changed, and it has kept its frame and its times.
spec fn Channel.differs_only_at(self, before: Channel, i: Int) -> Bool {
  @now == before.now
    and @reservations.cts_until == before.reservations.cts_until
    and @ongoing.size == before.ongoing.size
    and every j, each in @ongoing {
      if j == i {
        each.exchange.has_plan_of(before.ongoing[j].exchange)
      } else {
        identical(each, before.ongoing[j])
      }
    }
}
