# Notes

## Rules that must always hold
1. The straight line between two points that I'm sent passes within my tolerance of every reading between them.
2. Every point that I'm sent is a reading that the sensor really published.
3. My points come in time order, and none comes twice.
4. No line of mine crosses an outage, and my drawing goes right up to it on both sides.
5. I'm not sent a point while the line from my last point to the newest reading still covers everything that I haven't seen, unless there's been a long silence or an outage.
6. A slow subscriber never holds up the sensors or me, and never gets a drawing with a hole in it.
7. No line of mine is drawn over the place where my sensor's reading was refused for its value, a malformed or future time, or lack of memory.
8. Only a sensor's own home can put it out with a refused reading.
9. However many subscribers connect, a tenth of the connections are left for homes.

## Other rules
- The tolerance is the distance above or below the line at the reading's time. A miss of exactly the tolerance is allowed.
- A sensor is out when its home says so or loses a reading (rule 7), when no reading has been accepted for longer than `--outage-after`, or when the times of two readings in a row are further apart than that. The next accepted reading ends the outage, and is sent at once.
- A lost reading's outage is sent at once. But if the broker is too full to queue the points that it releases, it's sent once there's room, and still before the sensor's next reading.
- A dropped connection isn't an outage by itself, and a home may publish on several connections.
- An outage is marked once, however long it lasts.
- A reading's form and the memory are checked before its order. So one that's sent again is an outage too, if it's malformed or the broker is full.
- A "long silence" is the broker's: a subscriber who has had no point for `--max-silence` gets the newest reading. A sensor's own silence is an outage.
- Silences are looked for once a second, and a sensor's also when its next reading arrives. A long silence sends nothing if there's no unsent reading, and it sends several points if one line can't reach the newest.
- A point is also sent once 256 readings in a row have left the range open without falling in it.
- Subscribing takes no token, so whoever can reach the port can watch any home, use up a sensor's 1,000 tolerances, or take the other subscribers' connections and memory.
- Subscribers at the same tolerance share one feed. So a newcomer's first point is that feed's last one, which may be older than the newest reading. At a new tolerance it's the newest reading.
- A subscription to a sensor that's out, or has never published, begins with `outage`. So does one to a misspelled name.
- Each subscription is a drawing of its own. Don't join it to an earlier connection's, which it may overlap.
- A subscription ends when the subscriber closes its sending side.
- On SIGTERM, each drawing is brought up to the newest reading and ends with `outage`, unless its subscriber takes over 3 s to read that. Readings are refused from the signal on, and the broker exits within 7 s.
- A client that stops partway through a line is dropped after a minute.
- A subscription is refused as `full` unless there's memory for every feed, and the outbox of every connection that has a subscription, to grow to its largest, which is 3.5 MiB and 8 KiB. So 1,000 subscribers need a memory limit of about 5 GB.
- A subscriber that's been cut off counts toward the nine tenths until its connection has closed. If it has all of its lines but doesn't hang up, that takes 2 s, or 8 s if it goes on sending.
- Nothing is saved across a restart, and a subscriber gets no history.
- A home's sensors count toward its limit until the broker restarts.
