# Notes

## Rules that must always hold
1. A station never starts an RTS or data while it senses a busy channel. That includes a CTS's
   reservation, and data that its own CTS cleared, from that data's first microsecond.
2. Its backoff count freezes while the channel is busy, and then goes on from where it stopped.
3. Every frame is delivered, dropped or still queued, and is counted once. One that arrived stays
   delivered, even if its sender then gives up, its time runs out or the run ends.
4. A lost acknowledgment can cause a retry, but never counts as a second delivery.
5. A frame only arrives if, from start to end, its signal is at least its rate's `min_snr_db` above
   the noise and the sum of everything that overlaps it.
6. A collision between stations that both heard each other is never blamed on a hidden pair.
7. The same scenario and seed give the same report.
8. Protected data goes only after its own CTS arrived.
9. Where no frame is protected, the RTS settings change no result.
10. No backoff is drawn for a frame whose time has run out. No frame expires early, or in a flow
    with no lifetime.
11. Apart from which random numbers they get, the order of the stations changes nobody's results.

## Other rules

### Time and numbers
- Time moves in whole microseconds. A frame's length is rounded up, and signals take no time to
  travel.
- Within a microsecond, endings come first, then CTSs and acknowledgments begin, and then data and
  RTSs begin together. So two stations that start in the same microsecond both send.
- An attempt that's cut off by the end of the run isn't counted anywhere. It doesn't deliver its
  frame, and that frame doesn't expire.
- Positions, rates, levels before fading and sums of signals in dB count to nine decimal places, so a
  limit that's met exactly on paper is met.

### Signals and walls
- Distances under a meter count as a meter.
- A pair's fade is the same in both directions. A frame keeps the fade that it started in.
- A station that's exactly on a wall is a micrometer off it, on its right side, looking from `from`
  to `to`. That holds in a corner too. If it can't be on the right of all the walls that it's on, the
  earlier ones decide.
- A path that, on paper, exactly meets a wall's end between its two stations passes just north of
  it, or just west if it runs due north. So one that grazes the corner of a room crosses both walls
  or neither.
- A path that runs along a wall that one of its stations is on goes straight from the side that one
  station is on to the other's, whatever ends it meets. A path that only nearly meets an end doesn't
  go by the paper either, so a station's micrometer can decide a miss that's closer than that.

### Listening
- Every attempt draws one backoff, even on a channel that has long been idle. It starts at the next
  slot boundary, and a slot that's cut short isn't counted.
- A station senses the sum of all signals, leaving out noise.
- A station that sends or hears an RTS or data, or decodes one that's meant for it, senses a busy
  channel afterward too. After an RTS that lasts until the data is due, and after data until the time
  for its acknowledgment is over. This stands in for 802.11's NAV and EIFS.

### Receiving
- The stronger of two frames can survive, whichever began first.
- An RTS has 20 bytes, and a CTS and an acknowledgment have 14. They have a preamble and no header, go
  at the table's slowest rate, and fade, interfere and get lost like any frame.
- Data that arrives is acknowledged after `sifs_us`, without listening first.
- A station can't receive while it sends. Nor can it take an RTS or data while it's about to answer
  either, and that loss is blamed on the frame that it answers. It can take a CTS or an
  acknowledgment then.
- Of several RTSs or data frames that end clear at a receiver in the same microsecond, it takes data
  before an RTS, and then the strongest there, counting its fade. The others are lost, and blamed on
  that one. If the strongest are exactly as strong, it takes none, and each loss is blamed on the tied
  frames other than itself. All that takes a rate whose `min_snr_db` is 0 or less.
- If those frames are all RTSs, and the receiver is too busy to answer, they all arrive. But an RTS
  that ends with clear data is lost to that data, even if the receiver is busy or the data ties.

### Blame
- A collision is blamed on the strongest interferers that together were enough, and on any other that
  was enough alone. That's judged in each microsecond in which a signal begins, once all of them
  have. Interferers that are exactly as strong are blamed together or not at all.
- A CTS's or an acknowledgment's interference is blamed on the sender of the frame that it answers.
- A pair is hidden even if only one of them can't hear the other, or only during a fade. That's
  judged for each collision, by each attempt's first frame.
- An RTS that arrived and wasn't answered doesn't count toward hidden pairs.

### RTS/CTS
- In a protected attempt, the CTS, the data and the acknowledgment each follow after `sifs_us`.
- The receiver answers an RTS that arrives, unless it senses a busy channel as the RTS ends. For this
  decision alone, other stations' RTSs that have ended don't count. It doesn't listen again.
- A third station that hears the CTS senses a busy channel until the acknowledgment's planned end,
  even if no data follows. One that's sending as the CTS begins misses this reservation, and so does
  one that begins a CTS or an acknowledgment in the same microsecond. One whose data or RTS is due
  then hears the CTS, and holds back.
- When the data is due, it goes if the CTS arrived and the sender senses a free channel. Otherwise
  the attempt ends then, as `RTS failed`.
- Once protected data begins, its receiver senses a busy channel until the acknowledgment's planned
  end, however faint the data is, and whether or not it arrives. Meanwhile it acknowledges other data
  that arrives, and sends a CTS that it had already decided on. A CTS that no data follows doesn't
  hold its own sender back.

### Flows and queues
- A flow can offer at most one frame a microsecond, on average. More is refused.
- A flow with no `mbps` is offered its next frame as the last one is acknowledged, is given up or
  expires.
- A station serves its flows in turn, a frame each. It finishes a frame's retries before it moves on,
  and passes over a flow whose queue is empty.
- A full queue drops the newest frame, even if another leaves or expires in the same microsecond.

### Rates
- Each flow has its own rate. It starts at the fastest that its unfaded signal supports, or else the
  slowest. If the first data after a step up fails, it steps back at once.
- Only what happens to data moves the rate, and a failed RTS or an expiry doesn't. A collision of
  data is taken for a weak signal, so in a crowd the rates sink.

### Lifetimes
- A frame's time runs out exactly `lifetime_ms` after it was offered. A waiting frame then leaves its
  queue, wherever it stands, even in the run's last microsecond. That doesn't cost its flow a turn,
  unless the queue is empty when the turn comes.
- A frame that's in an attempt keeps its place in the queue. If the attempt ends unacknowledged and
  within both retry limits, and the frame's time has run out by then, it expires in place of a retry.
  Its station moves on as it does after giving up.
