# Notes

## Rules that must always hold
1. I'm never told that I'll be helped onto a train unless someone will help me off it. Until I'm off, my boarding is never confirmed unless, where I get off, I have a confirmed next boarding or a step-free way out.
2. My journey is booked whole or not at all.
3. I have time to change trains by the step-free route. I'm never confirmed on a train that I have no time to get to.
4. I'm never sent to an elevator that's closed.
5. The employee who's to meet me is on shift, and can get to my platform in time from their other meetings. One who was sent to another platform is never confirmed for my train without the time to come back, unless a dispatcher picks them.
6. After a delay or a platform change, each of my meetings follows my train, and either has an employee or is shown to the dispatcher as uncovered.
7. No other passenger sees or changes my journey, or is given my place on the train. Their change may restaff my journey, and never alters my walks except by that.
8. I'm never confirmed on a train that won't reach my stop. If mine stops short while I'm aboard, I'm met where it stops, or shown to the dispatcher as uncovered there.
9. Rebooking moves my journey whole or leaves it alone, and never takes an attendant or a space from anyone else's confirmed meeting.
10. Once I'm reported on the platform, I don't lose my train for want of time to get there when it makes up its delay.
11. Only a dispatcher can say that I'm there, or take that back.

## Other rules
Journeys
- A ride has begun from 3 minutes before its train is expected to leave. A canceled ride never has. Nor has a connection that leaves by the time that the passenger's train gets in, nor any ride after either of those. But a report outweighs the earlier trains' times, so from 3 minutes before its own train leaves, that ride and those before it have begun, unless one of them is canceled.
- Once a ride has begun, its boarding can't be dropped, so the journey can't be canceled. The later rides can still change, and so can the stop where the passenger gets off, until that meeting's time has come.
- A dispatcher who knows that a passenger missed ride N, counting from 0, adds `?missed_ride=N`, and it and the later rides then count as not begun. A boarding whose time has come is then refused, and gets a suggestion. `DELETE` cancels the whole journey, so it gets 409 if a ride before N has begun.
- A passenger is off the train 2 minutes after it arrives. Their own request to drop all the later rides is then refused, unless they can reach the gate step-free, within `gate_minutes` from now, by elevators that stay open, from their arrival platform and from everywhere else that they may be. The refusal has one gap, at that alighting, and no suggestion.
- A dispatcher can end the journey there regardless. That forgets the routes to the old train, so a passenger who only seemed to be stuck can then be booked again.
- A suggestion keeps the same stations. It keeps each train that it can, from the first on. A new first train is the nearest in time that works, up to a day before or after, and a new connection is the earliest that works, within 3 hours.
- A search for a suggestion or a rebooking stops after 1,000 tries, so finding nothing doesn't prove that there's no way.
- Journeys, trains, shifts and closures are removed 30 days after they end, and so is the record that an attendant left a platform. Accounts are never deleted.

Walks
- A transfer needs 5 minutes and the step-free walk. Passengers make the walk by themselves.
- A passenger is given a station's `gate_minutes`, 20 by default, between the gate and the platform. A longer route doesn't count.
- An elevator counts as closed if it's closed at any time in the transfer, or in that time from or to the gate.
- Once a passenger may have set out, they may be at any place on the routes that they were given in that station, even to a train that has since been canceled or changed for another. They may also be on any platform where they were reported, even if by the clock they're still getting off. Their way out allows for that only once the report has gone.
- A route stays while it works. A walk starts from the gate or the arrival platform, and has to work in time from everywhere that the passenger may be. One who's shown both a way out and a transfer may have taken either, so when those are next planned, each has to work from every place on both.
- A walk has `too_little_time` only while there's a route from everywhere that the passenger may be, and otherwise `no_step_free_route`. Once its time is over, a closure no longer changes that.
- The whole walk to a train has to fit in the time that's left if the train comes forward, even by a minute, if its cancellation is lifted, or if a report is taken back.
- While the boarding after a transfer isn't confirmed, for any reason, the alighting before it needs a route to the gate. With none it's uncovered, and its own boarding is on hold, which can reach back through several rides. A passenger who's off the train by then isn't given one. The journey shows as disrupted, and its later rides stay booked.
- Once they may have set out for the gate, their boarding is confirmed again only if they can reach it in the time that's left, or are reported there. Its walk then starts from that moment. That goes for a later hold too, unless it begins when they're already due on the platform.
- A refusal doesn't list a way out that would be needed only because a later ride lacks help.

Passengers who are waiting
- A canceled ride takes no report, and nor does a transfer from one. A second report is refused as a first would be, and otherwise changes nothing.
- A report makes that boarding's walk done, whatever the time or the elevators.
- A report lasts until it's taken back, the train changes platform, or the journey is changed so that the ride has another train, first station, earlier train or number. It doesn't keep the passenger on a train that a dispatcher says they missed. But it carries over to another train that a dispatcher or a rebooking picks, if that leaves from the same platform, a report for it would be taken then, and they still come by the same train.
- A report can be taken back at any time, and then no longer counts for where the passenger may be.

Staff
- A meeting takes from 3 minutes before the train's time until 2 after.
- An attendant works at one station, and meets one passenger at a time. One shift has to last the whole meeting.
- Staff take the stairs, so a closed elevator doesn't slow them.
- A new or moved meeting needs as much notice as the longest staff walk to its platform, unless its attendant only waits longer on the same one.
- An attendant waits for an overdue train until their shift ends, or they're due to set out for a meeting on another platform: its start, less their walk. They've then left, even if that meeting is later moved, dropped or given to someone else, or the layout changes. If the train turns out to have been met by then, it keeps them.
- A meeting that moves keeps its attendant if they're free, and doesn't take one from a meeting that hasn't moved, except as the next line says.
- After any change, an alighting that has no attendant takes one, with the usual notice, who's held only by boardings that can't be reached and aren't over. Only the boardings in its way lose them. The attendant whom a dispatcher picked for a boarding is exempt until it moves, unless the alighting has just lost its own. Such alightings go first.
- A booking staffs its meetings in order, each with the free attendant whose shift ends first. It never moves anyone else's attendant.
- When staff come free, meetings with none get them: alightings first, then by time.
- A dispatcher's choice of attendant needs no notice, and takes them off any meeting that clashes, even an alighting for a boarding that can't be reached.
- Dismissing an attendant, or changing their job or station, removes their shifts.

Trains
- A delay holds from its stop to the end of the run, and replaces any earlier one there. It's refused if it would put the train's times out of order.
- The `changed` in a dispatcher's reply has each meeting that's new, renumbered or looks different, even if only its status does.
- A train calls at a station once, so each lap of a loop is a train of its own.
- A train with bookings can't be replaced or deleted. Saving any other anew clears its delays and its cancellation.
- A station's new layout has to keep its platforms.

Cancellations
- Canceling a train from another station replaces the first, as if that were lifted. The same station again changes nothing.
- A canceled ride's meetings show no attendant, walk or other problem. They stay on the lists and follow delays, and nobody can be picked for them. The ride keeps its space, and the later rides keep their attendants.
- A ride is split where its train stops if it had begun at an earlier stop when the train was canceled, however late that was. The passenger gets an alighting there, at the same door, and the rest is a canceled ride. For this, a report at a later boarding doesn't count, and one at this boarding or an earlier one outweighs any cancellation before it.
- That's decided again, by the times that are then expected, after a delay to any of the journey's trains, and after an earlier ride is restored. The boarding of a ride that's split then is staffed as a new one, so it's uncovered if its time has passed. A cancellation that an earlier release saved is taken to be as late as it can have been.
- A split ride is joined again when its cancellation is lifted. It's joined and canceled whole when a delay shows that it still hasn't begun. Neither happens if its rest was rebooked, or the alighting between them has ended with an attendant.
- That alighting still counts as met after any correction of its time or platform that leaves it ended, though it may no longer show its attendant. If the train is said not to be in yet, it counts again only if that's taken back, or it ends with an attendant again.
- Lifting a cancellation restores its rides, whose meetings are staffed as new ones.
- A request for a canceled ride is refused with one gap, at the first such boarding, whatever else it lacks. No suggestion or rebooking offers one.

Rebooking stranded passengers
- A rebooking takes each journey whose first stranded boarding is expected from 3 hours ago through `until`.
- From the stranded ride on, each keeps its train if it can. Otherwise it gets the earliest to leave that lets the whole journey work, within 3 hours of when the passenger is ready. That's their arrival, or for a first ride the old train's timetabled departure, or now if that's later.
- The new journey has to be one that a dispatcher could rebook by hand, so an earlier ride that lacks help and hasn't begun stops it, and so can the account's limit.
- Passengers whose first ride has begun go first, then by the stranded boarding's time, and then by id. Those who are left are tried again until no more can be moved. `left` has those who are still stranded then. `rebooked` is in the order of who goes first, even for a journey that's moved on a second try.
- The searches are made before the moves are saved. If another change comes in between, rides that were found are taken only if they can still be booked, and a journey that the change would have helped may wait for the next call.
- `rebooked_from` has the rides from just before the latest move, and goes when the rides are changed by hand. A journey isn't moved back if the trains recover.

Limits
- An account: 50 journeys that haven't ended. A journey: 8 rides, a name of 200 bytes and a note of 1,000. One that splits have taken past 8 rides can be rebooked with as many as it has.
- A station: 64 platforms, and 256 passages of 1 to 120 minutes. A shift: 48 hours.
- A train: 200 stops, 64 spaces, and a delay of 24 hours.
