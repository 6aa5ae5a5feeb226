# Notes

## Open questions
SPEC.md is a short brief. These were decided without the owner, and each changes the numbers.

- **What if two stations start in the same microsecond?** Neither can sense the other yet, so both
  send. That's how stations that do hear each other collide.
- **What is a frame that arrived, but whose acknowledgments were all lost?** It's delivered, and not
  dropped, although its sender gave up on it. So a link that loses every acknowledgment shows 0%
  under `gave up`, where real firmware would count each frame as failed.
- **Which standard is simplified?** 802.11's basic access, with 802.11a's timing as the default.
  There's no RTS/CTS, aggregation or beacon, and there's one channel.
- **Which rate adaptation?** Auto Rate Fallback. It takes collisions for a weak signal, so in a
  crowd it sinks to slow rates: 20 busy stations in one room get 4 Mb/s in all, and 24 if their
  rates are held. A maker's own algorithm may do better.
- **Is a pair hidden if only one of them can't hear the other, or only during a fade?** Yes. It's
  judged for each collision.
- **Should a frame that a station can decode make its channel busy?** Not if it's below `sense_dbm`,
  though on a real radio it would. That matters once a rate needs less than `sense_dbm` minus
  `noise_dbm`, which is 9 dB by default. With a rate that needs 4 dB, two stations that talk to each
  other at -84 dBm are named as a hidden pair and get 0.9 Mb/s. Sensing at -87 dBm, they get 5.2.
- **Should dropped frames count in the delay?** They don't, so a low retry limit looks quick. In
  examples/hidden.json, `-r 0` has a worst 99% delay of 2 ms, since it gives up 98% of its frames.

## Rules that must always hold
1. A station never starts sending data while it senses a busy channel.
2. Its backoff count freezes while the channel is busy, and then goes on from where it stopped.
3. Every frame is delivered, dropped or still queued, and only one of those.
4. A lost acknowledgment can cause a retry, but never counts as a second delivery.
5. A frame only arrives if its signal stays far enough above the noise and the sum of everything
   that overlaps it.
6. A collision between stations that both heard each other is never blamed on a hidden pair.
7. The same scenario and seed give the same report.

## Other rules
- Time moves in whole microseconds. A frame's length is rounded up, and signals take no time to travel.
- A flow can offer at most one frame a microsecond, on average. More is refused.
- Every attempt draws a backoff, even on a channel that has long been idle. It starts at the next
  slot boundary, and a slot that's cut short isn't counted.
- A station senses the sum of all signals, leaving out noise. Being able to decode a signal that's
  below `sense_dbm` doesn't make the channel busy.
- A station that hears a data frame, or decodes one that's meant for it, treats the channel as busy
  until the time for its acknowledgment is over. This stands in for 802.11's NAV and EIFS.
- An acknowledgment has 14 bytes and a preamble, goes at the table's slowest rate, and is sent
  without listening first. It interferes and can be lost like any other frame.
- A frame arrives if it has at least its rate's `min_snr_db` from start to end. The stronger of two
  frames can survive, whichever began first.
- A station can't receive while it sends, or take a second frame while it's about to answer one.
  That frame's loss is blamed on the one that it answers.
- A collision is blamed on the strongest interferers that together were enough, and on any other that
  was enough alone. That's judged in each microsecond in which a signal begins, once all of them
  have. An acknowledgment's interference is blamed on the sender of the frame it answers.
  Interferers that are exactly as strong are blamed together or not at all.
- A pair's fade is the same in both directions. A frame keeps the fade that it started in.
- Positions, rates and levels before fading count to nine decimal places, so a limit that's met
  exactly on paper is met.
- Distances under a meter count as a meter.
- A station that's exactly on a wall is on its right side, looking from `from` to `to`. That holds in
  a corner too. If it can't be on the right of all the walls that it's on, the earlier ones decide.
- A path that exactly meets the end of a wall passes just north of it, or just west if it runs due
  north. So one that grazes the corner of a room crosses both walls or neither.
- Each flow has its own queue and its own rate. A station serves its flows in turn, a frame each, and
  finishes a frame's retries before it moves on. A full queue drops the newest frame, even if it
  comes in the microsecond in which another one leaves.
- A flow with no `mbps` is offered its next frame when its sender is done with the last one.
- A flow starts at the fastest rate that its unfaded signal supports, or else the slowest. If the
  first attempt after a step up fails, it steps back at once.
- An attempt that's cut off by the end of the run isn't counted anywhere, and its frame is still
  queued unless an earlier copy arrived.
