# Notes

## Rules that must always hold
1. The straight line between two points that I'm sent passes within my tolerance of every reading between them.
2. Every point that I'm sent is a reading that the sensor really published.
3. My points come in time order, and none comes twice.
4. No line of mine crosses an outage, and my drawing goes right up to it on both sides.
5. I'm not sent a point while the line from my last point to the newest reading still covers everything that I haven't seen, unless there's been a long silence or an outage.
6. A slow subscriber never holds up the sensors or me, and never gets a drawing with a hole in it.
7. No line of mine is drawn over the place where my sensor's reading was refused for its value, a malformed or future time, or lack of memory.
8. Only a sensor's own home can put it out with a refused reading.
9. However many subscribers connect, a tenth of the connections are left for homes.
10. A drawing that starts in the past keeps every promise that a live one keeps, and no reading or outage is missed or repeated where the past meets the present.
11. Readings that were forgotten before they could be drawn for me never get a line over them: my drawing starts after them, or I'm cut off before them.
12. My asking for the past holds nobody up, and changes no event that anyone else is sent.
13. Only a sensor's own home can erase it, and erasing it changes no event of any other sensor.
14. If I subscribe after a sensor was erased, with FROM or without, I'm never sent an erased reading.
15. However full the broker is, no line of mine crosses an outage that the home sent, or that the sensor's silence caused.
16. I'm cut off as `too_slow` only because of my own connection or my own past.
17. If my past is erased or forgotten, I still get my other sensors' waiting events.

## Other rules
- The tolerance is the distance above or below the line at the reading's time. A miss of exactly the tolerance is allowed.
- A sensor is out when its home says so, erases it or loses a reading (rule 7), when no reading has been accepted for longer than `--outage-after`, or when the times of two readings in a row are further apart than that. The next accepted reading ends the outage, and is sent at once to everyone whose last point it's later than.
- An outage is sent at once, whether it's the home's, a lost reading's or a silence's. But if the broker is too full to queue the points that it releases, it's sent once there's room, and still before the sensor's next reading.
- A dropped connection isn't an outage by itself, and a home may publish on several connections.
- An outage is marked once, however long it lasts.
- A reading's form and the memory are checked before its order. So one that's sent again is an outage too, if it's malformed or the broker is full.
- A "long silence" is the broker's: a subscriber who has had no point for `--max-silence` gets the newest reading. A sensor's own silence is an outage.
- Silences are looked for once a second, and a sensor's also when its next reading arrives. A long silence sends nothing if there's no unsent reading, and it sends several points if one line can't reach the newest.
- A point is also sent once 256 readings in a row have left the range open without falling in it.
- Subscribing takes no token, so whoever can reach the port can watch any home, use up a sensor's 1,000 tolerances, or take the other subscribers' connections and memory.
- Subscribers without FROM at the same tolerance share one feed. So a newcomer's first point is that feed's last one, which may be older than the newest reading. At a new tolerance it's the newest reading.
- While a shared feed skips an erased sensor's new readings, because they aren't later than the erased ones, newcomers at that tolerance share another feed, which counts as a tolerance too. Anyone on the first who has had only `outage` is moved to the other, and skips nothing.
- So those who join a shared feed during an outage count as one more tolerance between them, and as one more feed's memory, if it has sent points to any of its other subscribers. That lasts until the next reading, or until either kind have all left.
- A subscription to a sensor that's out, has been erased or has never published begins with `outage`. So does one to a misspelled name.
- Each subscription is a drawing of its own. Don't join it to an earlier connection's, which it may overlap, unless you gave the time of that one's last point as FROM and the point came back as the first event.
- A connection is sent one past at a time. Until its `live`, the connection's next line isn't read, and the events of all its sensors wait.
- A subscriber whose waiting events pass 512 KiB during a past still gets that past, `live` and the events that fitted, before `too_slow`. If the past is erased or forgotten, it gets those of its other sensors that fitted, and no more of that one.
- A sensor's readings, outages, erasures and timers wait while one of its subscribers is over 448 KiB behind, until that one has left its lines untaken for five turns. A turn is 5 ms, or as long as it takes every other client to be served once.
- A long silence is counted from when a subscription with FROM was accepted, however long its past takes.
- A malformed FROM marks no outage, even if a home sends it.
- An outage that's still owed when a past is asked for comes after `live`, unless nobody else follows the sensor.
- A subscription ends when the subscriber closes its sending side, though a past that's being sent is finished first.
- On SIGTERM, readings are refused from the signal on. A past that's under way has 3 s to be read.
- A client that stops partway through a line is dropped after a minute.
- A subscription is refused as `full` unless there's memory for every feed, and the outbox of every connection that has a subscription, to grow, which is counted as 8 KiB and 3.5 MiB, and for the history to fill its quarter. So 1,000 subscribers need a memory limit of about 8 GB, or 5 GB with `--history 0s`.
- A reading is refused as `full` once the broker's data takes 70% of the memory limit, or would take 75% with 1.125 MiB more for each connection that has a subscription, and 24 bytes for each sensor.
- A subscriber that's been cut off counts toward the nine tenths until its connection has closed. If it has all of its lines but doesn't hang up, that takes 2 s, or 8 s if it goes on sending.
- An equal share is the history's quarter of the memory, divided among the sensors that hold more than their newest reading. While the quarter is used up, a sensor that holds more than that forgets its oldest hundredth at a time, even if it has stopped publishing. No sensor forgets its newest reading, unless it's erased.
- Nothing is saved across a restart.
- A home's sensors count toward its limit until they're erased or the broker restarts.
- An `erase` takes back nothing that's already waiting for a subscriber, and still releases the points that an outage would.
