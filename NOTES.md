# Notes

## Rules that must always hold
"I" is a subscriber.

1. The straight line between two points that I'm sent passes within my tolerance of every reading between them.
2. Every point that I'm sent is a reading that the sensor really published.
3. My points come in time order, and none comes twice.
4. However full the broker is, no line of mine crosses an outage, and my drawing goes right up to it on both sides. That includes an outage that the home sent, one that the sensor's silence caused, and the place where a reading was refused for its value, a malformed or future time, or lack of memory.
5. I'm not sent a point while the line from my last point to the newest reading still covers everything that I haven't seen, unless there's been a long silence or an outage.
6. A slow subscriber never gets a drawing with a hole in it, and I'm cut off as `too_slow` only because of my own connection or my own past. It holds up the sensors and me for no more than five turns: a sensor's readings, outages, erasures and timers wait while one of its subscribers is over 448 KiB behind, until that one has left its lines untaken for five turns. A turn is 5 ms, or as long as it takes every other client to be served once.
7. Only a sensor's own home can erase it, or put it out with a refused reading. Erasing it changes no event of any other sensor.
8. However many subscribers connect, a tenth of the connections are left for homes.
9. A drawing that starts in the past keeps every promise that a live one keeps, and no reading or outage is missed or repeated where the past meets the present.
10. Readings that were forgotten before they could be drawn for me never get a line over them: my drawing starts after them, or I'm cut off before them. If my past is erased or forgotten, I still get my other sensors' waiting events.
11. My asking for the past holds nobody up, apart from rule 6's five turns, and changes no event that anyone else is sent.
12. If I subscribe after a sensor was erased, with FROM or without, I'm never sent an erased reading.

## Other rules

### Points
- The tolerance is the distance above or below the line at the reading's time. A miss of exactly the tolerance is allowed.
- A "long silence" is the one that `--max-silence` sets. It sends nothing if there's no unsent reading, and several points if one line can't reach the newest. For a subscription with FROM, it's counted from when that was accepted, however long its past takes.
- A point is also sent once 256 readings in a row have left the range of lines open without falling in it.

### Outages
- A sensor is also out when the times of two readings in a row are further apart than `--outage-after`. A dropped connection isn't an outage by itself, and a home may publish on several connections.
- An outage is marked once, however long it lasts. The reading that ends it is sent at once to everyone whose last point it's later than.
- Silences of both kinds are looked for once a second, and a sensor's own also when its next reading arrives.
- An outage is sent at once. But if the broker is too full to queue the points that it releases, it's sent once there's room, and still before the sensor's next reading. One that's still owed when a past is asked for comes after `live`, unless nobody else follows the sensor.
- A reading's form and the memory are checked before its order. So one that's sent again is an outage too, if it's malformed or the broker is full.
- An `erase` takes back nothing that's already waiting for a subscriber.

### Subscriptions
- Subscribers without FROM at the same tolerance share one feed of events. So a newcomer's first point is that feed's last one, which may be older than the newest reading. At a new tolerance it's the newest reading.
- A subscription to a sensor that's out, has been erased or has never published begins with `outage`. So does one to a misspelled name.
- While a shared feed skips an erased sensor's new readings, because they aren't later than the erased ones, newcomers at that tolerance share another feed, which counts as a tolerance too. Anyone on the first who has had only `outage` is moved to the other, and skips nothing.
- So those who join a shared feed during an outage count as one more tolerance between them, and as one more feed's memory, if it has sent points to any of its other subscribers. That lasts until the next reading, or until either kind have all left.
- Each subscription is a drawing of its own. It may overlap an earlier connection's, and joins it only as README.md says of resuming.
- A connection is sent one past at a time. Until its `live`, the connection's next line isn't read, and the events of all its sensors wait.
- A subscriber whose waiting events pass 512 KiB during a past still gets that past, `live` and the events that fitted, before `too_slow`. If the past is erased or forgotten, it gets those of its other sensors that fitted, and no more of that one.

### Connections
- A subscription ends when the subscriber closes its sending side, though a past that's being sent is finished first.
- A client that stops partway through a line is dropped after a minute.
- A subscriber that's been cut off counts toward the nine tenths until its connection has closed. If it has all of its lines but doesn't hang up, that takes 2 s, or 8 s if it goes on sending.
- At SIGTERM, a past that's under way has 3 s to be read.

### Memory
- A subscription is refused as `full` unless there's memory for every feed, and the outbox of every connection that has a subscription, to grow, which is counted as 8 KiB and 3.5 MiB, and for the history to fill its quarter. So 1,000 subscribers need a memory limit of about 8 GB, or 5 GB with `--history 0s`.
- A reading is refused as `full` once the broker's data takes 70% of the memory limit, or would take 75% with 1.125 MiB more for each connection that has a subscription, and 24 bytes for each sensor.
- An equal share is the history's quarter of the memory, divided among the sensors that hold more than their newest reading. While the quarter is used up, a sensor that holds more than that forgets its oldest hundredth at a time, even if it has stopped publishing. No sensor forgets its newest reading, unless it's erased.
