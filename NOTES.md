# Notes

## Open questions about the spec
- **Who may subscribe?** SPEC.md doesn't say. Publishing takes a home's token, since otherwise anyone could forge a "real" reading. Subscribing takes none, so whoever can reach the port can watch any home.
- **Whose silence is a "long silence"?** We take it to be the broker's: a subscriber who has had no point for a while gets the newest reading. A sensor's own silence is an outage.
- **Should readings outlive a restart?** SPEC.md asks for a broker and not an archive, so nothing is saved, and a subscriber gets no history.

## Rules that must always hold
1. The straight line between two points that I'm sent passes within my tolerance of every reading between them.
2. Every point that I'm sent is a reading that the sensor really published.
3. My points come in time order, and none comes twice.
4. No line of mine crosses an outage, and my drawing goes right up to it on both sides.
5. I'm not sent a point while one straight line still covers everything that I haven't seen, unless there's been a long silence or an outage.
6. A slow subscriber never holds up the sensors or me, and never gets a drawing with a hole in it.
