# Reviews

## 2027-01-09, after reports of waiting passengers

Three bugs. The cases use the tests' sample railway, with Ann's journey booked at 09:00.

### Bugs

**1. A passenger who's confirmed on a tight connection by a report isn't met if that train stops short.**
- Input: add a second attendant at b, and green-1, which calls at b (platform 3) at 10:35, c at 10:55 and d at 11:15. Ann has red-1 from a to b, and green-1 to d. At 10:10 red-1 is delayed 15 minutes into b. At 10:35 she's reported for meeting 2, and her whole journey is confirmed, so she's put on green-1. At 10:45 it's canceled from c.
- Right answer: the ride is split, and she has an alighting at c, staffed or uncovered (rule 8). That's what happens with a delay of 14 minutes.
- What it did: it canceled the whole ride, and c's list is empty. `POST /rebookings` then confirmed her on blue-2 from b at 11:05, and emptied the dispatchers' list, while she's on a train that ends at c with no ramp.
- The same happens if she's reported at 10:28, and red-1 is said at 10:30 to be 20 minutes late. In the first case she can also drop green-1 at 10:45, while she's on it.
- NOTES.md says that such a connection never counts as begun, and the ticket that a report doesn't make a ride begun. But it's the report that gets this boarding confirmed, and rule 8 has no exception.

**2. Taking back a mistaken report also forgets an earlier, true one, and confirms a passenger who's cut off.**
- Input: Ann has red-1 from a to b, and blue-1 to d. At 10:20 she's reported for meeting 2, on platform 3. The west elevator at b then closes with no end, and blue-1 moves to platform 2, so the boarding is uncovered with `no_step_free_route`. At 10:21 she's reported again by mistake, and that's taken back.
- Right answer: uncovered, as it was before the mistake. NOTES.md says that the new walk has to work from where she was reported, even while the clock has her still getting off. Only the report that's taken back stops counting. With the mistake at 10:23, it does stay uncovered.
- What it did: her journey is confirmed, with a walk from platform 1 to 2, and the dispatchers' list is empty. She's on platform 3, whose only elevator is closed. The window is short: the 2 minutes after the train's expected arrival.

**3. Someone who signs up with an e-mail address can never be made an employee.**
- Input: `POST /join` with the name `sato@rail.example`, which works, as does logging in. The admin sends `PUT /staff/sato@rail.example`, with either job.
- Right answer: 200, since README.md puts no limit on names. Or else a refusal, at either step, that says what's wrong.
- What it did: 404, "it wasn't found". The account is marked `unconfirmed`, and no route confirms one. They have to guess that another name would work.

### Gaps for the owner to decide

Most of these follow from what README.md or NOTES.md says. Each was tried, and could hurt a passenger.
- **A passenger who was held back can vanish from the dispatchers' list.** Ann has red-1 from a to c. At 09:40 the east elevator at c closes, so she's on hold and isn't put on. It reopens at 10:05. Her journey is now confirmed, the list is empty, and her change to red-2 gets `already_begun`. No rebooking ever listed her, even as `left`.
- **A connection that's missed by a minute counts as begun.** With red-1 14 minutes late into b, Ann counts as aboard blue-1 at 10:33, before red-1 is in. A rebooking doesn't list her, and her change to blue-2 gets `already_begun`. So does a change after a cancellation of red-1 is lifted at 10:01. Both boardings stay uncovered, and need `missed_ride`.
- **A rebooking overrides a report at a transfer.** Ann is reported at b at 10:21, and red-1 is then canceled from a. The open question in NOTES.md has the report win. But a rebooking drops it, and confirms her on red-2 from a, and then blue-2.
- **A platform change ends a report for good.** Ann is reported at 09:45. Red-1 moves to platform 2 at 09:50, and back at 09:54. She's uncovered with `too_little_time` until she's reported again.
- **A passenger who's shut in on her first platform can cancel.** Ann is reported at 09:45, the east elevator at a closes, and red-1 is canceled. She cancels her journey, and is on no list. At a transfer that's refused.
- **One stranger can take a station's attendant for the day.** One new account booked 48 trains in a row, over 8 hours.
- **`changed` can leave out a boarding that has just gone on hold.** Hours before the journey, a delay that uncovers an alighting lists only the alighting. The journey itself shows the hold.

### What else was tried, with nothing found
- About 650 random mornings over HTTP, on a copy of the server with a clock that could be set. They had trains in every direction, long stops, half minutes, and journeys that revisit a station or a train, with every kind of change but hiring and dismissal. None gave a 5xx, an attendant in two places or idle while wanted, a route through a closed elevator, a missing way out, a suggestion that couldn't be booked, or a wrong dispatchers' list. The gaps about times were tried on that copy, and the bugs on the code as it's committed.
- Strangers and attendants on the journeys' and dispatchers' routes, a repeated write, 16 bookings racing for one space, racing take-backs, and restarts after a kill.
- Odd names, times and meeting numbers, unknown fields, paging, and README.md's example.
- With 668 three-ride journeys, a closure, a layout, a dismissal, and a rebooking during other changes each took under a second. A refusal on the largest layouts, with 8 rides, took about a second.

## 2027-01-09, a second look at the same code

Five more bugs, all seen in the committed code. The three above are still open. The first three here use the sample railway, with Ann's journey booked at 09:00.

### Bugs

**1. A delay that's entered after a cancellation can leave a passenger aboard unmet, or confirm one onto a train that won't reach her stop.** Ann has red-1 from a to c.
- Input: she boards at 10:00. At 10:05 a delay of 15 minutes is entered from a, by mistake for b. At 10:08 red-1 is canceled from b. At 10:09 the delay is put right: 0 from a, and 15 from b.
- Right answer: an alighting at b at 10:35, staffed or uncovered (rule 8), since the ride began at 10:00. She gets one if the cancellation comes after the correction.
- What it did: the whole ride stays canceled, and b's list is empty. Sending the cancellation again changes nothing. `POST /rebookings` confirmed her on red-2 from a, and emptied the dispatchers' list, while she's on a train that ends at b.
- The other way round: at 09:58 red-1 is canceled from b, and then delayed 40 minutes from a. She isn't aboard, so her ride should be canceled whole (rule 8), as it is if the delay comes first. A rebooking then gives her red-2 to c. Instead her boarding of red-1 is confirmed for 10:40, as far as b, and a rebooking has her in `left`.

**2. A passenger who was helped off where her train stopped is put back on it, if its arrival time is corrected.**
- Input: Ann has red-1 from a to c. At 10:05 it's delayed 5 minutes into b, and canceled from b. Her alighting there at 10:25 is confirmed, and ends. At 10:28 the delay is corrected to 4 minutes, and the cancellation is lifted.
- Right answer: she keeps two rides, and her boarding at b is on the dispatchers' list. NOTES.md joins a split ride only if the alighting hasn't ended with an attendant. That's what happens if the lifting comes before the correction.
- What it did: the correction took the attendant off the finished alighting, and the lifting joined the rides. Her journey is confirmed to c, and the dispatchers' list is empty, while she's at b.

**3. A passenger who was sent to the gate is confirmed on her connection with no time to come back.**
- Input: Ann has red-1 from a to b, and blue-1 to d. Blue-1 is 20 minutes late, so she's due on platform 3 by 10:52. At 10:10 d's shift is removed, which puts her boarding at b on hold, and gives her a route to the gate from 10:22 to 10:42. At 10:51 the shift is added again.
- Right answer: uncovered, with `too_little_time`. The gate is 5 minutes from platform 3, and 1 is left. NOTES.md says that a boarding that's confirmed again has to work from every place on both walks.
- What it did: her journey is confirmed, and the dispatchers' list is empty. From 10:52 she counts as aboard, so her change to blue-2 gets `already_begun`, and no rebooking lists her.
- Two tests disagree on this. In src/replanning.tests, "a connection that's held late allows for a passenger who was sent to the gate" counts only the time that's left. In src/changes.tests, "a boarding that's confirmed again allows for a passenger who was sent to the gate" expects today's answer.

**4. If one passenger cancels or changes trains during a rebooking, it holds up other writes, such as delays.**
- Input: four lines in a row, each with a train every 4 minutes, at stations of 16 platforms. 400 passengers ride all four. Their first trains and the whole last line are canceled, so none can be moved. Ann is stranded elsewhere, is first in the queue, and can be. Half a second into `POST /rebookings`, she cancels her journey, or takes the next train herself. A dispatcher keeps entering delays on an unrelated train.
- Right answer: the delays are answered at once. README.md says that a rebooking's searches don't hold up other requests. If Ann does nothing, none waits over 0.01 s.
- What it did: a delay waited 4 s, and the rebooking took 8 s in place of 4. With 160 eight-ride journeys and 64 platforms, a delay waited 10 s, and the rebooking took 144 s in place of 63.

**5. A rebooking panics if a train that it has chosen is replaced meanwhile.**
- Input: as in bug 4, with Ann on a canceled train from a to c. Her next is red-2, which has no bookings. Half a second into the rebooking, `PUT /trains/red-2` has it start at b, and gets 200.
- Right answer: 200, with Ann in `left`, as when red-2 is deleted instead. NOTES.md says that rides are taken only if they can still be booked.
- What it did: 500, and the log has the panic "a ride's train calls at its ends".

### Gaps for the owner to decide

Each follows from NOTES.md, was tried, and could hurt a passenger.
- **A passenger who's carried past her stop can't be met at the next.** Ann has red-1 from a to b, and at 10:05 b's shift is removed. From 10:17 her change to c gets `already_begun`. At 10:23 a dispatcher is refused too, with or without `missed_ride`, and so is a new booking from b. She's on the train, and c's list is empty.
- **A passenger who's shut in on her platform can't be given the next train from it.** Ann is reported at a at 09:45, the east elevator closes, and red-1 is canceled. Red-2 leaves from the same platform, but a rebooking leaves her, and a dispatcher's change gets `no_step_free_route`, from the gate.
- **An alighting from a late cancellation has no way out.** The east elevator at b is closed, and red-1 is canceled from b at 10:23, with Ann aboard and nobody sent to her. Once a dispatcher picks an attendant, her alighting is confirmed, with no walk and no word of the elevator.
- **A small delay at an earlier stop wipes out a large one further on.** Red-1 is 30 minutes late from b. Recording that it left a 2 minutes late confirms Ann's alighting at c for 10:42, half an hour before she's there.
- **Nothing is replanned when a closure ends by itself.** The east elevator at a is closed until 09:38. At 09:45 Ann's boarding still has `no_step_free_route`, though a rebooking then confirms her on the same train.
- **Renaming an elevator reopens it.** With `east` closed, a layout that spells it `East` is taken, and Ann is confirmed through it. The closure is still listed.

### What else was tried, with nothing found
- About 950 random runs on the built server, with hiring, dismissal, changes of job and station, and new layouts among the other changes. None gave a 5xx, a coming meeting that's covered by someone who doesn't work there, or a station's list to the wrong employee.
- Data saved by two earlier releases opens, gets its ways out, and keeps its idempotency keys. Going back to those releases, a second server on the same data, and a journal that's cut short are each refused.
- Journeys with a report or a split ride are removed after 30 days.
- Japanese and other odd staff names, and paging a search that skips trains.
- With 40 strangers asking at once for refused eight-ride journeys on 64 platforms, delays and lists were answered within 0.3 s. One of the 80 requests got 503. No write was lost while a rebooking held them up.
