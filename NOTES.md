# Notes

## Open questions
- **May a passenger's change set off the replanning of another's journey?** Today it does. If Bob cancels, that can free an attendant for Ann's alighting, who's then taken from another passenger's boarding that can't be reached. A hold on someone's ride can lift too, which changes their walks. Rule 7 is read as being about what a passenger can ask for, and that boarding was uncovered already.

## Rules that must always hold
1. I'm never told that I'll be helped onto a train unless someone will help me off it. Until I'm off, my boarding is never confirmed unless, where I get off, I have a confirmed next boarding or a step-free way out.
2. My journey is booked whole or not at all.
3. I have time to change trains by the step-free route.
4. I'm never sent to an elevator that's closed.
5. The employee who's to meet me is on shift, and can get to my platform in time from their other meetings. One who was sent to another platform is never confirmed for my train without the time to come back, unless a dispatcher picks them.
6. After a delay or a platform change, each of my meetings follows my train, and either has an employee or is shown to the dispatcher as uncovered.
7. No other passenger sees or changes my journey, or is given my place on the train.

## Other rules
Walks
- A transfer needs 5 minutes and the step-free walk. Passengers make the walk by themselves.
- A passenger is given a station's `gate_minutes`, 20 by default, between the gate and the platform. A longer route doesn't count.
- An elevator counts as closed if it's closed at any time in the transfer, or in that time from or to the gate.
- A route stays while it works. Once the passenger may have set out, the platform also has to be reachable in time from every place on the routes that they were given. That holds when they change to another train too.
- If a train comes forward, even by a minute, the whole walk to it has to fit in the time that's left.
- While the boarding after a transfer isn't confirmed, for any reason, the alighting before it needs a route to the gate. With none it's uncovered, and its own boarding is on hold, which can reach back through several rides. A passenger who's off the train by then isn't given one. The journey shows as disrupted, and its later rides stay booked.
- A passenger who's shown both a way out and a transfer may have taken either. So when those are next planned, as when the boarding is confirmed again, each has to work from every place on both.
- A refusal doesn't list a way out that would be needed only because a later ride lacks help.

Staff
- A meeting takes from 3 minutes before the train's time until 2 after.
- An attendant works at one station, and meets one passenger at a time. One shift has to last the whole meeting.
- Staff take the stairs, so a closed elevator doesn't slow them.
- A new or moved meeting needs as much notice as the longest staff walk to its platform, unless its attendant only waits longer on the same one.
- An attendant waits for an overdue train until their shift ends, or they're due to set out for a meeting on another platform: its start, less their walk. They've then left, even if that meeting is later moved, dropped or given to someone else, or the layout changes. If the train turns out to have been met by then, it keeps them.
- A meeting that moves keeps its attendant if they're free. Meetings that didn't move keep theirs, except as the next line says.
- After any change, an alighting that has no attendant takes one, with the usual notice, who's held only by boardings that can't be reached and aren't over. Only the boardings in its way lose them. The attendant whom a dispatcher picked for a boarding is exempt until it moves, unless the alighting has just lost its own. Such alightings go first.
- A booking staffs its meetings in order, each with the free attendant whose shift ends first. It never moves anyone else's attendant.
- When staff come free, meetings with none get them: alightings first, then by time.
- A dispatcher's choice of attendant needs no notice, and takes them off any meeting that clashes, even an alighting for a boarding that can't be reached.
- Dismissing an attendant, or changing their job or station, removes their shifts.

Trains
- A delay holds from its stop to the end of the run, and replaces any earlier one there. It's refused if it would put the train's times out of order.
- A train calls at a station once, so each lap of a loop is a train of its own.
- A train with bookings can't be replaced or deleted. A station's new layout has to keep its platforms.

Journeys
- Once a meeting's time has come it can't be dropped, so the journey can't be canceled. The later rides can still change, and so can the stop where the passenger gets off.
- A passenger is off the train 2 minutes after it arrives. Their own request to drop all the later rides is then refused, unless they can reach the gate step-free, within `gate_minutes` from now, by elevators that stay open, from their arrival platform and from every place on the routes that they were given there. The refusal has one gap, at that alighting, and no suggestion. A dispatcher can still end the journey there.
- A connection that leaves by the time that the passenger's train gets in never counts as begun, so it and the rides after it can always be changed.
- Other trains are refused if the passenger may be stuck on the old platform. A dispatcher who knows better can end the journey at that station, which forgets the routes to the old train, and then book again.
- A dispatcher who knows that a passenger missed ride N, counting from 0, adds `?missed_ride=N` to cancel or rebook from there. A boarding whose time has come is then refused, and gets a suggestion.
- A suggestion keeps the same stations. It keeps each train that it can, from the first on. A new first train is the nearest in time that works, up to a day before or after, and a new connection is the earliest that works, within 3 hours. The search stops after 1,000 tries, so null doesn't prove that there's no way.
- Journeys, trains, shifts and closures are removed 30 days after they end, and so is the record that an attendant left a platform. Accounts are never deleted.

Limits
- An account: 50 journeys that haven't ended. A journey: 8 rides, a name of 200 bytes and a note of 1,000.
- A station: 64 platforms, and 256 passages of 1 to 120 minutes. A shift: 48 hours.
- A train: 200 stops, 64 spaces, and a delay of 24 hours.
