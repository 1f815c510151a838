# Reviews

## 2027-01-07, of commit 7d4e568

Three bugs, all seen in the built broker. None shows up with a few subscribers that read promptly.

### What I tried
- 3,000 random runs of readings, gaps, outages, refused readings, erasures and subscribers that come and go, with FROM and without, at a `--history` of 72h, 50ms and 0s. All 40,000 drawings matched a model of my own.
- Odd numbers, times and names, lines of 511 to 514 bytes, lines cut short, wrong tokens, odd options and the real timers.
- A three-day backlog and 1,000 outages at once before a quick subscriber, pasts from a full history, and 500 subscribers of 1,000 sensors each leaving together.
- 1.8 million sensors published and erased, and 300,000 subscriptions opened and closed, with no growth in memory. A full broker had all of its room back once its sensors were erased.
- Erasures during a past, erasures and outages in a full broker, and SIGTERM in a crowd, which found the bugs below.

In bugs 2 and 3, a *zigzag* is 256 readings at times 0 to 255, with the values 0, -1, 1, -1, 1 and so on. At tolerance 1, all but the first are still unsent when it ends.

### Bug 1: one home's `erase` loses a subscriber the events of another home's sensor
**Input.** Default options, with the homes `ark` and `bay`.
1. The ark publishes three days of `depth`: 259,200 readings, a second apart, alternately 0 and 1.
2. A subscriber sends `subscribe bay/tilt 0` and reads the reply. It sends `subscribe ark/depth 0 0`, and stops reading for a second, as a thin connection would.
3. The bay sends `reading tilt 1000 3` and `outage tilt`. Then the ark sends `erase depth`. Each gets `ok`.
4. The subscriber reads on.

**Right answer.** It gets `point bay/tilt 1000 3` and `outage bay/tilt`, as it does if the ark sends `outage depth` instead. Erasing a sensor "changes no event of any other sensor" (TICKET.md, and rule 13), and "takes back nothing that's already waiting for a subscriber" (NOTES.md). The ticket also says that subscribers see the erased sensor go out, and stay subscribed.

**What it did.** It sent 15,872 points of the past and `error too_slow`, and closed the connection. Neither of the bay's events came, and nor did `outage ark/depth`. NOTES.md asks the owner about the cut-off, but doesn't say that events which were already waiting are dropped.

### Bug 2: in a full broker, `erase` and `outage` panic, and the home is dropped with no reply
**Input.** `STET_MEMORY=128M`, `--history 0s --outage-after 1h`.
1. 20 subscribers each follow `ark/0` to `ark/99` at tolerance 1, and then stop reading. One more follows just the last sensor.
2. The ark publishes a zigzag for each sensor.
3. Other homes add sensors with 64-character names until they get only `error full`, at about 340,000.
4. The ark sends `erase 0` to `erase 99`, one at a time, and reconnects if it's dropped.

**Right answer.** Each gets `ok` and is carried out, or at the least gets `error full` and stays connected. README.md gives erasing as a cure for a full broker, and rule 6 says that a slow subscriber never holds up the sensors. A lost reading's outage survives the same conditions.

**What it did.** The last four got no reply, and the connection was closed. Three retries ended the same way. The log has `Panic … "the shared state can't grow, because the process is near its memory limit"`. `ark/99` still had its reading afterward. With the default history and 14 subscribers, one of the 100 failed.

`outage` fails too: with 3 such subscribers of 1,000 sensors, 884 of 1,000 did. The outage is then forgotten. Once there was memory again, the ark sent `reading 999 300 0` and `outage 999`. A subscriber that had joined just before got `point ark/999 255 -1` and then `point ark/999 300 0`, which is a line across the outage that the ark had sent. Neither command failed when the subscribers kept reading.

### Bug 3: at SIGTERM, quick subscribers in a crowd don't get their endings
**Input.** `--outage-after 1h`. 30 subscribers each follow `ark/0` to `ark/999` at tolerance 1, and read as fast as `cat` can. The ark publishes a zigzag for each sensor. Then SIGTERM.

**Right answer.** Each drawing is brought up to its newest reading and ends with `outage`, "unless its subscriber takes over 3 s to read that" (NOTES.md). These subscribers were waiting for the broker.

**What it did.** 6 of the 30 got all of their endings, and the others' connections ended partway, one after 176 of its 1,000 sensors. The broker exited with 0 after 4 s. With 100 subscribers, 2 got them all. This takes unusual readings: 10 subscribers were served in time, and so were 100 when the readings were random noise.

### For the owner to decide
These are as README.md or NOTES.md describes them, but could hurt a user.
- **A reading with no value gets a line over it.** `reading depth 2000 ` is what a script sends when its gauge returns nothing. It's `bad_command`, which marks no outage. The home reconnected, and a subscriber's line ran from 1000 to 3000. `reading depth 2000 NaN` does mark one. A value with a space or invalid UTF-8 in it, or a line of over 512 bytes, is also drawn over. Should these be outages?
- **A subscriber that stays through an erasure isn't told that it's skipping readings.** With its last point at 6000, it got `outage` and then nothing for corrected readings at 1000 and 2000. It can't tell that from a real outage, so it keeps the false drawing and has no reason to reconnect. This is the first open question in NOTES.md.
- **Anyone who can reach the port can watch any home,** with its last three days, and no token. Is a private network enough for that?

## 2027-01-07, a second review, of commit 761697d

Two more bugs, both seen in the built broker. Both come when many homes do the same thing at once, as they would when a shared link goes down or comes back. The code hasn't changed since the review above, and I didn't try its three bugs again.

### What I tried
- Three days of 1,000 sensors, which is 259 million readings in 4.4 GB. One subscriber got all 1,000 pasts in 15 s, and the broker exited 1.5 s after SIGTERM.
- From 3 to 100,000 sensors sharing a full history. Their shares stayed equal, and readings stayed quick.
- 200 subscribers resuming 1,000 sensors each, 900 pasts at once, and subscribers coming and going at the limit on connections. As the 900 pasts began, a home waited 0.9 s for one reply, where README.md gives at most 0.1 s.
- Requests that wait over a minute behind a stalled past, lines split between packets, and clients that close their sending side early.
- SIGINT, SIGTERM twice, and SIGTERM during a past or a backlog. Each drawing ended at exactly the last reading that got `ok`.
- Odd `HOME_TOKENS`, a log sent twice, a clock that jumps, and a home that never reads its replies.
- Many sensors' timers running out together, and many homes' backlogs arriving together, which found the bugs below.

### Bug 4: when many sensors fall silent together, the broker stops marking outages and keeps dropping its clients
**Input.** `STET_MEMORY=128M`, and default options. No subscriber is stalled.
1. One subscriber follows `ark/depth` at tolerance 5. Another follows 100 sensors of `home-0`.
2. `home-0` to `home-339` each publish one reading for each of 1,000 sensors with 64-character names, as fast as they can. All 340,000 get `ok`, so the broker isn't full. They send nothing more.
3. The ark publishes `depth` once a second, and reconnects if it's dropped. Wait for over a minute.

**Right answer.** After a minute, the second subscriber gets `outage` for each of its sensors, since "a sensor that goes longer than this without a reading is out" (README.md). The ark and its subscriber carry on. At worst, a reading gets `error full`, which marks an outage and leaves the home connected.

**What it did.** From 60 s on, in each of three runs:
- None of the 100 outages came, so those sensors still looked alive.
- About half of the ark's readings got no reply, and its connection was reset. So were some of its sign-ins.
- The ark's subscriber got a line over the first such reading, with no outage, and then its connection was reset too.
- The log grew by about 400 MB a minute, with `the timers of … failed` and `Panic … "the shared state can't grow, because the process is near its memory limit"`.

It hadn't recovered when I stopped it, three minutes later. The ark was also dropped with 470,000 sensors that had 4-character names, and with 2.7 million long ones at `STET_MEMORY=1G`. With 270,000 sensors, or the 340,000 spread over about 8 s, the outages were marked, but the ark lost a few readings as `full` meanwhile. With 240,000, nothing went wrong.

### Bug 5: when several homes send backlogs, a subscriber that's keeping up is cut off as `too_slow`
**Input.** Default options, with 50 homes.
1. One subscriber follows `depth` of each home at tolerance 0. It has a 4 MB receive buffer, and reads as fast as `cat` can.
2. Each home signs in. Then each sends an hour's backlog in one write: 3,600 readings, a second apart, alternately 1200 and 1201. All get `ok`.

**Right answer.** The subscriber gets its points and stays connected. `too_slow` is for one that "fell 512 KiB behind" (README.md), and this one was waiting for the broker.

**What it did.** In 9 of 10 runs, it sent about 530 KiB in all, of some 7 MB, and then `error too_slow`. So the subscriber had been sent under 30 KiB when it was found to be 512 KiB behind, and reading faster couldn't have helped. With 100 homes and five minutes' backlog each, it happened in all 10 runs, and with 30 homes and an hour's, in 2. Ordinary noise does it too: 200 homes with an hour's readings that vary by 2 mm, at tolerance 1, in all 4 runs. The subscriber has to resume with FROM.

### For the owner to decide
These follow from README.md and NOTES.md, but could hurt a user.
- **A sensor's clock that jumps gets a line over real readings.** The ark sent 0 at times 1000, 2000 and 33000, then 500 at 4000 and 5000, and 0 at 34000. The two 500s were `out_of_order`, which marks no outage, so the drawing at tolerance 5 was one flat line. Should a refused reading be an outage if it isn't a repeat of one that was accepted?
- **A log that's sent again leaves a false outage.** A home may send its readings again after it reconnects, but `outage` has no time. The ark sent a reading at 1000, `outage depth`, and readings at 2000 and 3000. It reconnected, sent those four again, and then a reading at 4000. The history now has an outage between 3000 and 4000 as well. Should README.md warn against sending `outage` again?
- **A home that doesn't read its replies loses readings without noticing.** README.md's examples publish that way. Replacing a three-day log as they do, with `cat log >&4`, succeeded for `cat`, but the broker had stopped at 131,200 of the 259,200 readings. A client that sent 1,000 readings and closed at once had 272 of them taken. Should README.md say that a home has to read its replies as it sends?
