# Notes

## Open questions
- **If two clear RTSs end together at a receiver that's too busy to answer, is the weaker one lost?**
  No. It would answer neither, so both arrive, and neither counts toward hidden pairs. But an RTS
  that ends with clear data is lost to that data, even if the receiver is busy or the data ties.
- **Should a path that only nearly meets a wall's end go by the paper too?** It doesn't. A station
  that's on a wall counts as a micrometer off it, which can decide a miss that's closer than that.

## Rules that must always hold
1. A station never starts an RTS or data while it senses a busy channel, a CTS's reservation
   included.
2. Its backoff count freezes while the channel is busy, and then goes on from where it stopped.
3. Every frame is delivered, dropped or still queued, and only one of those. Whether a retry limit or
   its lifetime ends a frame, it's counted once, and one that arrived stays delivered.
4. A lost acknowledgment can cause a retry, but never counts as a second delivery.
5. A frame only arrives if its signal stays far enough above the noise and the sum of everything
   that overlaps it.
6. A collision between stations that both heard each other is never blamed on a hidden pair.
7. The same scenario and seed give the same report.
8. Protected data goes only after its own CTS arrived.
9. Where no frame is protected, the RTS settings change no result.
10. No backoff is drawn for a frame whose time has run out, and no frame expires early.
11. Nothing expires in a flow with no lifetime. Where no flow has one, lifetimes change no result.
12. Apart from which random numbers they get, the order of the stations changes nobody's results.
13. A station never starts an RTS or data during data that its own CTS cleared.

## Other rules
- The model is 802.11's basic access and RTS/CTS, with 802.11a's timing as the default. There's no
  aggregation or beacon, and there's one channel.
- Two stations that start in the same microsecond can't sense each other yet, so both send.
- Within a microsecond, endings come first, then CTSs and acknowledgments begin, and then data and
  RTSs begin together.
- A frame that arrived is delivered even if its sender gave up on it. So a link that loses every
  acknowledgment shows 0% under `gave up`.
- Dropped frames don't count in the delay, so a low retry limit or a short lifetime looks quick.
- Auto Rate Fallback takes collisions of data for a weak signal, so in a crowd it sinks to slow
  rates.
- A pair is hidden even if only one of them can't hear the other, or only during a fade. That's
  judged for each collision, by each attempt's first frame.
- Time moves in whole microseconds. A frame's length is rounded up, and signals take no time to travel.
- A flow can offer at most one frame a microsecond, on average. More is refused.
- Every attempt draws a backoff, even on a channel that has long been idle. It starts at the next
  slot boundary, and a slot that's cut short isn't counted.
- A station senses the sum of all signals, leaving out noise. Being able to decode a signal that's
  below `sense_dbm` doesn't by itself make the channel busy.
- A station that hears a data frame, or decodes one that's meant for it, treats the channel as busy
  until the time for its acknowledgment is over. This stands in for 802.11's NAV and EIFS.
- An acknowledgment has 14 bytes and a preamble, goes at the table's slowest rate, and is sent
  without listening first. It interferes and can be lost like any other frame.
- A frame arrives if it has at least its rate's `min_snr_db` from start to end. The stronger of two
  frames can survive, whichever began first.
- A station can't receive while it sends, or take an RTS or data while it's about to answer either.
  That frame's loss is blamed on the one that it answers.
- Of several frames that a receiver would answer and that end in the same microsecond, it takes data
  before an RTS, and then the strongest there, counting its fade. The others are lost, and blamed on
  that one. If the strongest are exactly as strong, it takes none, and each loss is blamed on the
  tied frames other than itself. All that takes a rate whose `min_snr_db` is 0 or less.
- A collision is blamed on the strongest interferers that together were enough, and on any other that
  was enough alone. That's judged in each microsecond in which a signal begins, once all of them
  have. A CTS's or an acknowledgment's interference is blamed on the sender of the frame it answers.
  Interferers that are exactly as strong are blamed together or not at all.
- A pair's fade is the same in both directions. A frame keeps the fade that it started in.
- Positions, rates, levels before fading and sums of signals in dB count to nine decimal places, so a
  limit that's met exactly on paper is met. A sum that meets `sense_dbm` makes the channel busy, and
  a frame that's exactly `min_snr_db` above the noise and interference together survives.
- Distances under a meter count as a meter.
- A station that's exactly on a wall is on its right side, looking from `from` to `to`. That holds in
  a corner too. If it can't be on the right of all the walls that it's on, the earlier ones decide.
- A path that, on paper, exactly meets a wall's end between its two stations passes just north of
  it, or just west if it runs due north. So one that grazes the corner of a room crosses both walls
  or neither. That holds when its stations are on walls too, unless the path runs along one of
  those. Then it goes straight from the side that one station is on to the other's.
- Each flow has its own queue and its own rate. A station serves its flows in turn, a frame each, and
  finishes a frame's retries before it moves on. A full queue drops the newest frame, even if it
  comes in the microsecond in which another one leaves.
- A flow with no `mbps` is offered its next frame when its sender is done with the last one.
- A flow starts at the fastest rate that its unfaded signal supports, or else the slowest. If the
  first attempt after a step up fails, it steps back at once.
- An attempt that's cut off by the end of the run isn't counted anywhere, and its frame is still
  queued unless an earlier copy arrived.

### RTS/CTS
- A protected attempt draws one backoff, and sends a 20-byte RTS. A 14-byte CTS, the data and the
  acknowledgment follow, each after `sifs_us`. RTS and CTS have a preamble and no header, go at the
  table's slowest rate, and fade, interfere and get lost like any frame.
- A station that sends or hears an RTS, or decodes one meant for it, senses a busy channel until the
  data is due.
- The receiver answers an RTS that arrives, unless it senses a busy channel as the RTS ends. For this
  decision alone, other stations' RTSs that have ended don't count. It doesn't listen again.
- A third station that hears the CTS senses a busy channel until the acknowledgment's planned end,
  even if no data follows. One that's sending as the CTS begins misses this reservation. That
  includes one that begins a CTS or an acknowledgment in the same microsecond. One whose data or RTS
  is due then hears the CTS, and holds back.
- A CTS isn't lost because the RTS's sender is about to answer another frame, just as an
  acknowledgment isn't.
- When due, the data goes only if the CTS arrived and the sender senses a free channel. Otherwise the
  attempt ends then, as `RTS failed`.
- Once protected data begins, its receiver senses a busy channel until the acknowledgment's planned
  end, however faint the data is, and whether or not it arrives. A CTS that no data follows doesn't
  hold its own sender back. Who is hidden from whom still goes by `sense_dbm`. The receiver still
  acknowledges other data that arrives meanwhile, and sends a CTS that it had already decided on.
- A frame is given up once its failed RTSs exceed `rts_retry_limit`, or its unacknowledged data
  frames exceed `retry_limit`. Neither count resets the other, and both widen the window.
- A failed RTS leaves rate adaptation untouched, so the first data after a step up is still its
  trial.
- A spoiled RTS or CTS counts toward hidden pairs. An RTS that arrived and wasn't answered doesn't.
- `access.rts_retry_limit` alone doesn't add the RTS columns to the tables.

### Lifetimes
- A frame's time runs out exactly `lifetime_ms` after it was offered. It then leaves its queue,
  wherever it stands, even in the run's last microsecond. It makes no room for a frame that comes in
  the same microsecond.
- An attempt isn't interrupted once its backoff is drawn. Its frame keeps its place in the queue, and
  doesn't expire if the run ends first.
- If an attempt ends unacknowledged and within both retry limits, and the frame's time has run out by
  then, it expires in place of a retry. Its station moves on as it does after giving up.
- A frame that arrived, lost its acknowledgment and then ran out of time isn't counted as `expired`.
- A frame that expires while waiting doesn't cost its flow a turn. But if the queue is empty when
  that turn comes, the flow is passed over, like any with nothing to send.
- Expiry itself leaves rate adaptation alone. A failed attempt before it counts as usual.
- A flow with no `mbps` is offered its next frame as the last one expires.
