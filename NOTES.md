# Notes

## Open questions
- **Has a reported connection begun if the earlier ride is then said to be canceled, and not just late?** Today it's split if its train stops short, for rule 8, but otherwise it hasn't. So the journey can still be changed from the canceled ride, and a rebooking can move a passenger who's on the connection. Counting it as begun would stop that, but would refuse every change until the cancellation is lifted, or a dispatcher adds `missed_ride`.

## Rules that must always hold
1. I'm never told that I'll be helped onto a train unless someone will help me off it. Until I'm off, my boarding is never confirmed unless, where I get off, I have a confirmed next boarding or a step-free way out.
2. My journey is booked whole or not at all.
3. I have time to change trains by the step-free route. I'm never confirmed on a train that I have no time to get to.
4. I'm never sent to an elevator that's closed.
5. The employee who's to meet me is on shift, and can get to my platform in time from their other meetings. One who was sent to another platform is never confirmed for my train without the time to come back, unless a dispatcher picks them.
6. After a delay or a platform change, each of my meetings follows my train, and either has an employee or is shown to the dispatcher as uncovered.
7. No other passenger sees or changes my journey, or is given my place on the train. Their change may restaff my journey, and never alters my walks except by that.
8. I'm never confirmed on a train that won't reach my stop. If mine stops short while I'm aboard, I'm met where it stops, or shown to the dispatcher as uncovered there.
9. Rebooking moves my journey whole or leaves it alone, and never takes an attendant or a space from anyone else's confirmed meeting.
10. Once I'm reported on the platform, I don't lose my train for want of time to get there when it makes up its delay.
11. Only a dispatcher can say that I'm there, or take that back.

## Other rules
Walks
- A transfer needs 5 minutes and the step-free walk. Passengers make the walk by themselves.
- A passenger is given a station's `gate_minutes`, 20 by default, between the gate and the platform. A longer route doesn't count.
- An elevator counts as closed if it's closed at any time in the transfer, or in that time from or to the gate.
- A route stays while it works. Once the passenger may have set out, the platform also has to be reachable in time from every place on the routes that they were given. That holds when they change to another train too.
- A walk has `too_little_time` only while there's a route from everywhere that the passenger may be, and otherwise `no_step_free_route`. Once its time is over, a closure no longer changes that.
- If a train comes forward, even by a minute, the whole walk to it has to fit in the time that's left.
- While the boarding after a transfer isn't confirmed, for any reason, the alighting before it needs a route to the gate. With none it's uncovered, and its own boarding is on hold, which can reach back through several rides. A passenger who's off the train by then isn't given one. The journey shows as disrupted, and its later rides stay booked.
- A passenger who's shown both a way out and a transfer may have taken either. So when those are next planned, as when the boarding is confirmed again, each has to work from every place on both.
- Once they may have set out for the gate, their boarding is confirmed again only if they can reach it from all those places in the time that's left, or are reported there. Its walk then starts from that moment. That goes for a later hold too, unless it begins when they're already due on the platform.
- A refusal doesn't list a way out that would be needed only because a later ride lacks help.

Passengers who are waiting
- A report that a passenger is on a boarding's platform is taken from 60 minutes before the train is expected to leave, until the meeting ends. At a transfer their earlier train has to be in, by its expected time, and one that's canceled short of there never is. A canceled ride takes no report. A second report is refused as a first would be, and otherwise changes nothing.
- That boarding's walk is then done, whatever the time or the elevators. Its attendant needs the usual notice, and the ride doesn't count as begun any sooner.
- From 3 minutes before its train leaves, a ride with a report counts as begun, and so do those before it, however late they're said to be. That alone doesn't split an earlier one.
- A report stays through delays and a cancellation, of its own train or the earlier one, and if the passenger changes where they get off. It goes if the train changes platform, if they change that ride's train or first station, or if they no longer come to it by the same train, or as the same ride of the journey. It doesn't keep them on a train that a dispatcher says they missed.
- But when it's a dispatcher or a rebooking that changes the train, the report carries over if the new one leaves from that platform, and a report for it would be taken then. At a transfer they still have to come by the same train.
- When a report goes, their new walk starts from the gate or their arrival platform, as any does. It also has to work from the platform where they were reported, even if by the clock they're still getting off. So does their way out, from then on.
- A report can be taken back at any time. The walk is then planned in the time that's left, from every place on the routes that they were given before. The report itself no longer counts for where they may be.

Staff
- A meeting takes from 3 minutes before the train's time until 2 after.
- An attendant works at one station, and meets one passenger at a time. One shift has to last the whole meeting.
- Staff take the stairs, so a closed elevator doesn't slow them.
- A new or moved meeting needs as much notice as the longest staff walk to its platform, unless its attendant only waits longer on the same one.
- An attendant waits for an overdue train until their shift ends, or they're due to set out for a meeting on another platform: its start, less their walk. They've then left, even if that meeting is later moved, dropped or given to someone else, or the layout changes. If the train turns out to have been met by then, it keeps them.
- A meeting that moves keeps its attendant if they're free. Meetings that didn't move keep theirs, except as the next line says.
- After any change, an alighting that has no attendant takes one, with the usual notice, who's held only by boardings that can't be reached and aren't over. Only the boardings in its way lose them. The attendant whom a dispatcher picked for a boarding is exempt until it moves, unless the alighting has just lost its own. Such alightings go first.
- A booking staffs its meetings in order, each with the free attendant whose shift ends first. It never moves anyone else's attendant.
- When staff come free, meetings with none get them: alightings first, then by time.
- A dispatcher's choice of attendant needs no notice, and takes them off any meeting that clashes, even an alighting for a boarding that can't be reached.
- Dismissing an attendant, or changing their job or station, removes their shifts.

Trains
- A delay holds from its stop to the end of the run, and replaces any earlier one there. It's refused if it would put the train's times out of order.
- The `changed` in a dispatcher's reply has each meeting that's new or looks different, even if only its status does.
- A train calls at a station once, so each lap of a loop is a train of its own.
- A train with bookings can't be replaced or deleted. A station's new layout has to keep its platforms.

Cancellations
- A train that's canceled from a station still arrives there, and never leaves. Another station replaces the first, as if that were lifted, and the same one changes nothing. Saving the train anew clears its cancellation, as it does its delays.
- A ride that the train won't finish is canceled. Both its meetings are uncovered, with the one problem `train_canceled`, and show no attendant or walk. They stay on the lists and follow delays, and nobody can be picked for them. The ride keeps its space.
- Neither a canceled ride nor any later one counts as begun. The later ones stay booked and staffed. But from a reported boarding on, they're split as if the earlier rides had run.
- A ride that had begun at an earlier stop is split where the train stops, however late the cancellation comes. The passenger gets an alighting there, at the same door, and the rest is a canceled ride. The journey's later meetings are renumbered, so they're in `changed` too.
- After a delay to any of a journey's trains, a ride that was canceled whole is split if, by the new times, it had begun when it was canceled. The same goes after an earlier ride is restored. Its boarding is staffed as a new one, so it's uncovered if its time has passed. For a cancellation that an earlier release saved, the time is taken to be the latest that it can have been.
- After such a delay, a split ride is canceled whole if, by the new times, it still hasn't begun, unless its rest was rebooked or its alighting has ended with an attendant.
- A passenger may still be anywhere on a route that they'd set out on before the cancellation.
- A request for a canceled ride is refused with one gap, at the first such boarding, whatever else it lacks. No search or suggestion offers one.
- Lifting restores canceled rides, whose meetings are staffed as new ones and whose walks are planned from then. It joins a split ride again, unless the rest was rebooked, or the alighting between them has ended with an attendant.
- That alighting still counts as met after any correction of its time or platform that leaves it ended, though it may no longer show its attendant. If the train is said not to be in yet, it counts again only if that's taken back, or it ends with an attendant again.

Rebooking stranded passengers
- A journey is stranded at the first of its rides that both hasn't begun, and is canceled or has a boarding that can't be reached. A rebooking takes each journey whose stranded boarding is expected from 3 hours ago through `until`.
- Earlier rides stay, and so do all the stations. From the stranded ride on, each keeps its train if it can. Otherwise it gets the earliest to leave that lets the whole journey work, within 3 hours of when the passenger is ready. That's their arrival, or for a first ride the old train's timetabled departure, or now if that's later. Each search stops after 1,000 tries.
- The new journey has to be one that a dispatcher could rebook by hand, so an earlier ride that lacks help and hasn't begun stops it, and so can the account's limit. If none is found, the journey is left alone.
- Passengers whose first ride has begun go first, then by the stranded boarding's time, and then by id. Those who are left are tried again until no more can be moved. `left` has those who are still stranded then. `rebooked` is in the order of who goes first, even for a journey that's moved on a second try.
- The searches are made before the moves are saved. If another change comes in between, rides that were found are taken only if they can still be booked, and a journey that the change would have helped may wait for the next call.
- A journey that's moved shows the rides that it had just before as `rebooked_from`, until it's next rebooked, by hand or not. It isn't moved back if the trains recover.

Journeys
- Once a meeting's time has come it can't be dropped, so the journey can't be canceled. The later rides can still change, and so can the stop where the passenger gets off.
- A passenger is off the train 2 minutes after it arrives. Their own request to drop all the later rides is then refused, unless they can reach the gate step-free, within `gate_minutes` from now, by elevators that stay open, from their arrival platform, from every place on the routes that they were given there, and from any platform where they were reported. The refusal has one gap, at that alighting, and no suggestion. A dispatcher can still end the journey there.
- A connection that leaves by the time that the passenger's train gets in doesn't count as begun without a report, so it and the rides after it can be changed.
- Other trains are refused if the passenger may be stuck on the old platform. A dispatcher who knows better can end the journey at that station, which forgets the routes to the old train, and then book again.
- A dispatcher who knows that a passenger missed ride N, counting from 0, adds `?missed_ride=N` to cancel or rebook from there. A boarding whose time has come is then refused, and gets a suggestion.
- A suggestion keeps the same stations. It keeps each train that it can, from the first on. A new first train is the nearest in time that works, up to a day before or after, and a new connection is the earliest that works, within 3 hours. The search stops after 1,000 tries, so null doesn't prove that there's no way.
- Journeys, trains, shifts and closures are removed 30 days after they end, and so is the record that an attendant left a platform. Accounts are never deleted.

Limits
- An account: 50 journeys that haven't ended. A journey: 8 rides, a name of 200 bytes and a note of 1,000. One that splits have taken past 8 rides can be rebooked with as many as it has.
- A station: 64 platforms, and 256 passages of 1 to 120 minutes. A shift: 48 hours.
- A train: 200 stops, 64 spaces, and a delay of 24 hours.
