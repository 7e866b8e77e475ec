# Reviews

## 2027-01-09, after reports of waiting passengers

Three bugs. The cases use the tests' sample railway, with Ann's journey booked at 09:00.

### Bugs

**1. A passenger who's confirmed on a tight connection by a report isn't met if that train stops short.**
- Input: add a second attendant at b, and green-1, which calls at b (platform 3) at 10:35, c at 10:55 and d at 11:15. Ann has red-1 from a to b, and green-1 to d. At 10:10 red-1 is delayed 15 minutes into b. At 10:35 she's reported for meeting 2, and her whole journey is confirmed, so she's put on green-1. At 10:45 it's canceled from c.
- Right answer: the ride is split, and she has an alighting at c, staffed or uncovered (rule 8). That's what happens with a delay of 14 minutes.
- What it did: it canceled the whole ride, and c's list is empty. `POST /rebookings` then confirmed her on blue-2 from b at 11:05, and emptied the dispatchers' list, while she's on a train that ends at c with no ramp.
- The same happens if she's reported at 10:28, and red-1 is said at 10:30 to be 20 minutes late. In the first case she can also drop green-1 at 10:45, while she's on it.
- NOTES.md says that such a connection never counts as begun, and the ticket that a report doesn't make a ride begun. But it's the report that gets this boarding confirmed, and rule 8 has no exception.

**2. Taking back a mistaken report also forgets an earlier, true one, and confirms a passenger who's cut off.**
- Input: Ann has red-1 from a to b, and blue-1 to d. At 10:20 she's reported for meeting 2, on platform 3. The west elevator at b then closes with no end, and blue-1 moves to platform 2, so the boarding is uncovered with `no_step_free_route`. At 10:21 she's reported again by mistake, and that's taken back.
- Right answer: uncovered, as it was before the mistake. NOTES.md says that the new walk has to work from where she was reported, even while the clock has her still getting off. Only the report that's taken back stops counting. With the mistake at 10:23, it does stay uncovered.
- What it did: her journey is confirmed, with a walk from platform 1 to 2, and the dispatchers' list is empty. She's on platform 3, whose only elevator is closed. The window is short: the 2 minutes after the train's expected arrival.

**3. Someone who signs up with an e-mail address can never be made an employee.**
- Input: `POST /join` with the name `sato@rail.example`, which works, as does logging in. The admin sends `PUT /staff/sato@rail.example`, with either job.
- Right answer: 200, since README.md puts no limit on names. Or else a refusal, at either step, that says what's wrong.
- What it did: 404, "it wasn't found". The account is marked `unconfirmed`, and no route confirms one. They have to guess that another name would work.

### Gaps for the owner to decide

Most of these follow from what README.md or NOTES.md says. Each was tried, and could hurt a passenger.
- **A passenger who was held back can vanish from the dispatchers' list.** Ann has red-1 from a to c. At 09:40 the east elevator at c closes, so she's on hold and isn't put on. It reopens at 10:05. Her journey is now confirmed, the list is empty, and her change to red-2 gets `already_begun`. No rebooking ever listed her, even as `left`.
- **A connection that's missed by a minute counts as begun.** With red-1 14 minutes late into b, Ann counts as aboard blue-1 at 10:33, before red-1 is in. A rebooking doesn't list her, and her change to blue-2 gets `already_begun`. So does a change after a cancellation of red-1 is lifted at 10:01. Both boardings stay uncovered, and need `missed_ride`.
- **A rebooking overrides a report at a transfer.** Ann is reported at b at 10:21, and red-1 is then canceled from a. The open question in NOTES.md has the report win. But a rebooking drops it, and confirms her on red-2 from a, and then blue-2.
- **A platform change ends a report for good.** Ann is reported at 09:45. Red-1 moves to platform 2 at 09:50, and back at 09:54. She's uncovered with `too_little_time` until she's reported again.
- **A passenger who's shut in on her first platform can cancel.** Ann is reported at 09:45, the east elevator at a closes, and red-1 is canceled. She cancels her journey, and is on no list. At a transfer that's refused.
- **One stranger can take a station's attendant for the day.** One new account booked 48 trains in a row, over 8 hours.
- **`changed` can leave out a boarding that has just gone on hold.** Hours before the journey, a delay that uncovers an alighting lists only the alighting. The journey itself shows the hold.

### What else was tried, with nothing found
- About 650 random mornings over HTTP, on a copy of the server with a clock that could be set. They had trains in every direction, long stops, half minutes, and journeys that revisit a station or a train, with every kind of change but hiring and dismissal. None gave a 5xx, an attendant in two places or idle while wanted, a route through a closed elevator, a missing way out, a suggestion that couldn't be booked, or a wrong dispatchers' list. The gaps about times were tried on that copy, and the bugs on the code as it's committed.
- Strangers and attendants on the journeys' and dispatchers' routes, a repeated write, 16 bookings racing for one space, racing take-backs, and restarts after a kill.
- Odd names, times and meeting numbers, unknown fields, paging, and README.md's example.
- With 668 three-ride journeys, a closure, a layout, a dismissal, and a rebooking during other changes each took under a second. A refusal on the largest layouts, with 8 rides, took about a second.
