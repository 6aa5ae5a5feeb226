# Notes

## Open questions
SPEC.md is a short brief. These were decided without the owner, and each changes the numbers.

- **What if two stations start in the same microsecond?** Neither can sense the other yet, so both
  send. That's how stations that do hear each other collide.
- **What is a frame that arrived, but whose acknowledgments were all lost?** It's delivered, and not
  dropped, although its sender gave up on it.
- **Which standard is simplified?** 802.11's basic access, with 802.11a's timing as the default.
  There's no RTS/CTS, aggregation or beacon, and there's one channel.

## Rules that must always hold
1. A station never starts sending data while it senses a busy channel.
2. Its backoff count freezes while the channel is busy, and then goes on from where it stopped.
3. Every frame is delivered, dropped or still queued, and only one of those.
4. A lost acknowledgment can cause a retry, but never counts as a second delivery.
5. A frame only arrives if its signal stays far enough above the noise and the sum of everything
   that overlaps it.
6. Stations that hear each other are never reported as a hidden pair.
7. The same scenario and seed give the same report.
