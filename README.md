# A Ramp at Every Stop

An HTTP service that books station staff to meet a wheelchair user with a ramp, at the right door at each end of every ride. It books the whole journey or suggests other trains. When a train is late or changes platform, each meeting moves with it, and either has an attendant or goes on the dispatchers' list as uncovered. A dispatcher can cancel a train, and move every stranded passenger to later trains in one step, or record that a passenger is already on the platform.

## Running it

    stet build
    ADMIN_NAME=admin ADMIN_PASSWORD='a long password' tmp/main

It listens on 127.0.0.1:8080 and keeps its data in data/. `HOST`, `PORT` and `DATA` change those, and `HOSTS` lists the names that it answers to.

This sets up two stations and a train, books a journey, and delays it. It needs curl, jq and GNU date.

```sh
api() { curl -s -X "$1" "127.0.0.1:8080$2" -H "Authorization: Bearer $token" --json "${3-}"; echo; }
enter() { curl -s "127.0.0.1:8080/$1" -d "name=$2&password=a+long+password" | jq -r .token; }
at() { date -u -d "+$1 minutes" +%FT%TZ; }

token=$(enter login admin)
for station in ueno omiya; do
  api PUT /stations/$station '{"name": "'$station'", "platforms": ["1"], "passages": [
    {"from": "gate", "to": "1", "staff_minutes": 2, "step_free_minutes": 5, "elevator": "east"}]}'
  enter join staff-$station > /dev/null
  api PUT /staff/staff-$station '{"job": "attendant", "station": "'$station'"}'
  api POST /stations/$station/shifts \
    '{"attendant": "staff-'$station'", "starts": "'$(at 0)'", "ends": "'$(at 120)'"}'
done
api PUT /trains/local-1 '{"name": "Local 1", "spaces": [{"car": 2, "door": 1}], "stops": [
  {"station": "ueno", "platform": "1", "departs": "'$(at 60)'"},
  {"station": "omiya", "platform": "1", "arrives": "'$(at 90)'"}]}'

token=$(enter join hana)
api POST /journeys '{"name": "Hana", "rides": [{"train": "local-1", "from": "ueno", "to": "omiya"}]}'

# The train now reaches Omiya after the shift there ends, so the boarding at Ueno is on hold.
token=$(enter login admin)
api PUT /trains/local-1/stops/ueno/delay '{"minutes": 40}'
api GET /uncovered
```

## Routes

Everyone signs up with `POST /join`, and has `POST /login` and `POST /logout`. The other routes need the token that comes back, apart from `GET /healthz`. The admin can do all that a dispatcher can.

| Who | Route | Body, or what it does |
|-|-|-|
| Anyone | `GET /stations`, `/stations/:id`, `/stations/:id/closures`, `/trains/:id` | |
| | `GET /trains?from=&to=&after=` | Direct trains that aren't canceled on the way, in order of departure |
| | `POST /journeys` | `name`, `note`?, and `rides`, each a `train`, `from` and `to` |
| | `GET /journeys` | The caller's own |
| Its passenger, or a dispatcher | `GET`, `DELETE /journeys/:id` | |
| | `PUT /journeys/:id/rides` | `rides`: all of them, including any that have begun |
| Its attendants, or a dispatcher | `GET /stations/:id/meetings?from=` | Trains, cars and doors, from an hour ago on |
| | `GET /stations/:id/shifts` | Those that haven't ended |
| A dispatcher | `GET /uncovered?from=` | Uncovered meetings, from a day ago on |
| | `PUT /trains/:id/stops/:station/delay` | `minutes` behind the timetable, and `from`?: `arrival` or `departure` |
| | `PUT /trains/:id/stops/:station/platform` | `platform` |
| | `PUT`, `DELETE /trains/:id/cancellation` | `from`: the station that it arrives at and never leaves |
| | `POST /rebookings` | `until`. Replies with the stranded journeys, as `rebooked` and `left` |
| | `PUT /journeys/:id/meetings/:number/attendant` | `attendant` |
| | `PUT`, `DELETE /journeys/:id/meetings/:number/waiting` | Reports the passenger on that boarding's platform, or takes that back |
| | `POST /stations/:id/closures`, `DELETE …/:closure` | `elevator`, `starts`?, `ends`? |
| | `POST /stations/:id/shifts`, `DELETE …/:shift` | `attendant`, `starts`, `ends` |
| | `PUT /stations/:id` | `name`, `platforms`, `passages`, `gate_minutes`? |
| | `PUT`, `DELETE /trains/:id` | `name`, `spaces`, `stops` |
| | `GET /staff` | |
| The admin | `PUT`, `DELETE /staff/:name` | `job`: `dispatcher`, or `attendant` with a `station` |

- A **passage** joins two places: `gate`, a platform, or any other name. One with no `step_free_minutes` has only stairs.
- A **train** is one run on one date. It lists a door in `spaces` once for each wheelchair that fits there. It shows `canceled_from` while it's canceled.
- A **meeting** is `confirmed`, `uncovered` (its `problems` say why), or `on_hold`. That's a boarding whose alighting is uncovered, and the attendant mustn't put the passenger on the train.
- A ride that its train won't finish has both meetings uncovered, with the problem `train_canceled`. If the passenger is aboard, the ride is split, and they get an alighting where the train stops.
- A boarding shows `waiting: true`, and no `walk`, once its passenger is reported on the platform. A report is taken from 60 minutes before the train leaves until the meeting ends, and at a transfer only once the earlier train is in. Both go by the trains' expected times.
- A journey is **stranded** if a ride that hasn't begun is canceled, or its boarding can't be reached. One that `POST /rebookings` has moved shows its earlier rides as `rebooked_from`.
- A journey that can't be booked gets 409, with its `gaps` and a `suggestion` whose `rides` can be sent as they are, or null.
- Times are RFC 3339 with any offset, and replies are in UTC. Lists take `limit`, and the last page's `next` as `cursor`. A write can have an `Idempotency-Key`.

NOTES.md has the finer rules.

## Limits

**It doesn't know where people are.** Unless a dispatcher reports a passenger on the platform, a late change is judged by the worst case, so some meetings are uncovered that people on the spot could manage. The clock decides who's aboard, and a dispatcher corrects that with `missed_ride`.
- A ride can count as begun though nobody put the passenger on. That happens if its boarding was on hold or uncovered, if it's a connection that was missed by a minute or so, or if its cancellation was lifted after its time. A later cancellation can then split it.
- A rebooking skips a ride that counts as begun, even if its boarding is uncovered, so a dispatcher needs `missed_ride`.
- If a hold ends after the train has left, the journey is confirmed, and the passenger who was held back drops off the dispatchers' list.
- A passenger who's carried past their stop can't be booked to be met at the next.
- If a cancellation is entered after the train has stopped short, the new alighting has no way out, even if the elevator there is closed.

**A report doesn't settle everything.**
- If an earlier ride is canceled, a rebooking can move a passenger who was reported at the connection. It drops the report, and starts them again from the canceled ride.
- A platform change ends a report for good, even if the train moves back.
- Taking back a mistaken report within 2 minutes of the earlier train's arrival also forgets an earlier, true one. That can confirm a passenger who's cut off.
- A passenger who's shut in on their first platform can cancel their journey, and is then on no list.

**Dispatchers have to watch for these.**
- Nobody is rebooked until a dispatcher asks, and then only between the same stations.
- A delay at an earlier stop replaces those further on, even if they're larger.
- Nothing is replanned when a closure ends by itself, so a boarding can stay uncovered until a rebooking or another change.
- A layout that renames a closed elevator reopens it, though the closure is still listed.
- `changed` can list a meeting that looks the same.
- Stations and passengers have to poll their lists, and the meetings of a canceled journey just drop off.

**A rebooking can be slow, or fail.**
- On the largest layouts and timetables, each search can take over a second. If a passenger cancels or changes trains meanwhile, searches are made again while other writes wait, which can hold up a delay for seconds.
- It gets 500 if a train that it has chosen is replaced meanwhile by one that doesn't call at the ride's stations.

**Accounts and settings are basic.**
- Sign-up is open, so one stranger can take a station's attendant for the day. A dispatcher can cancel their journeys, but can't bar an account.
- Someone who signs up with an e-mail address as their name can't be made an employee. The admin gets 404.
- The numbers in NOTES.md, such as the 5 minutes that a meeting takes, are fixed, apart from `gate_minutes`.

## How it's checked

The numbers are those of the rules in NOTES.md. The proofs take the store's word for how its tables and indexes work.

**Proved**

A meeting *has help* if it isn't canceled, has an attendant, and has no blocked walk.

- (1, 6) A boarding is shown as confirmed only if its alighting has help. A meeting without help is always shown as uncovered, and is on the dispatchers' list, as far back as that's asked to reach.
- (1) Each alighting is planned with a walk to the gate. The exceptions are a canceled ride, a next ride that has help at both ends, and a passenger who's already off by the clock and wasn't given one.
- (2) A journey is accepted only with the rides that were asked for, and only if every meeting has help, apart from a ride that has begun.
- (3, 4) Each walk is planned between the right platforms, in the time that its trains or the station's `gate_minutes` leave. Unless the walk is over, its route takes only step-free passages, fits that time, and uses no elevator that's closed in what's left of it. If the route to a train is new, or the train has come forward, only the time from then on counts. Only a passenger who's reported on the platform boards without a walk.
- (3) If a passenger's way out has begun by the time that their next boarding is confirmed, the walk to it starts no earlier than then, unless they're reported there. That it works from everywhere that they may be is only tested, and so is remembering a way out that's no longer open.
- From 2 minutes after their train arrives, a passenger can drop their later rides only if they can reach the gate step-free, within `gate_minutes` and by open elevators, from everywhere that they may be.
- (5) An attendant is found free only if one of their shifts there lasts the meeting, and they have the time to walk to and from their other meetings at that station. That they get enough notice is proved only where an alighting that has just lost its attendant borrows another. Elsewhere it's only tested, and so are the staff's walking times, and whether an attendant has left a platform.
- (6) A new or replanned meeting is at its train's expected platform and time. One that has moved is without its attendant until it's staffed again. Working out a train's expected times from a delay is only tested.
- (7) A ride is given a space only if other journeys leave it vacant all the way. A passenger whose ride has begun keeps theirs.
- (7) A passenger's list has only their own journeys. Asking for a journey gets the same reply or refusal whatever someone else's name or note is, and someone else's journey is refused just as one that doesn't exist. Privacy on the other routes is only tested.
- (8) A request for a ride that its train won't finish is refused, with one gap, `train_canceled`. A cancellation marks each such ride as canceled at both ends, with no attendant. If a journey's first ride on that train had begun at an earlier stop, leaving aside reports at later boardings, the passenger gets an alighting at the same door where the train stops. Lifting a cancellation, splitting or joining a ride after a delay, and leaving canceled trains out of searches, are only tested.
- (9) A rebooking moves a journey only to rides that have help at both ends, apart from those that have begun. An attempt that fails changes nothing. Which journeys and trains it chooses, that it keeps their stations, and that it takes nobody else's attendant, are only tested.
- (10) A report is taken just at the times given above. When the train's time changes it stays, and when the platform changes it goes. Its boarding is shown with no walk, and no problem but a missing attendant or a cancellation. That boarding isn't stranded unless it's canceled, though a rebooking can still move it if an earlier ride is stranded. Booking or changing rides adds no report. Only a dispatcher's change or a rebooking moves one to another train, and only to one from the same platform, from 60 minutes before it leaves until 2 after. That it does then, the conditions at a transfer, saving a report, keeping it through the rest of a change, and taking it back are only tested.
- No route or job lets anyone but the admin change who's employed, or anyone but a dispatcher change stations, trains, shifts or closures, apart from removing what's been over for 30 days. (A train's age is checked as it's removed.) None changes a booked train's timetable, or takes a platform from a station.

These proofs share some limits:
- Apart from the last, each is about one step, such as planning a journey or showing a meeting. That every change replans the journeys that it has to, and saves only sound plans, is checked as it runs. That the routes pass on the right caller and request, and send the right times, doors, walks and pages, is only tested.
- A ride *has begun* by the clock, from 3 minutes before its train leaves, whether or not the passenger got on. A canceled ride never has. Nor has a connection that leaves by the time that the earlier train gets in, nor any ride after either of those. But a report outweighs the earlier trains' times, so from 3 minutes before its own train leaves, that ride and those before it have begun, unless one of them is canceled.
- Working out where in a station a passenger may be is only tested.
- A server that refused every journey would meet them, so tests check what's accepted.

**Checked as it runs.** No change is saved that:
- (1, 2) leaves a boarding without its alighting, rides that don't join up, or a new journey that isn't covered from end to end
- (1) leaves a passenger who's not yet off a train with neither a confirmed next boarding nor a walk to the gate, in a journey that it changes
- (3) leaves a walk that doesn't suit its trains' platforms and times, or a current route that the station doesn't have
- (4) leaves a current route through a closed elevator
- (5) leaves a meeting that's still to end with an attendant who's off shift, or can't get there from their others
- (6) leaves a meeting at another time or platform than its train
- (7) books a space twice, lets a passenger cancel or rebook another's journey, or lets them drop a meeting whose time has come or move it to another door
- (7) lets a passenger's change alter the walks of another's journey whose attendants it leaves as they were
- (8) leaves a ride unmarked or staffed though its train won't finish it, or marked though it will, or cancels the whole of one that had begun before the train's last stop
- (8) delays, cancels or restores one of a journey's trains, and leaves a ride canceled whole that had begun by the time that it was canceled, unless an earlier release saved that cancellation
- (3) leaves a passenger reported on another platform than their boarding's
- (11) lets anyone but a dispatcher make a report, or end one without dropping that boarding or changing the train to or from it

Each route that's found is also checked to join its two ends.

**Only tested**
- Random mornings of bookings, delays and closures are compared with plain versions of the rules after every step. That covers which journeys are accepted, each refusal's gaps, each suggestion or its absence, where a passenger may be, whether one who was sent to the gate can get back, why a walk is blocked, that `changed` has every meeting that looks different, the notice that attendants get and whether they've left a platform, which of a dispatcher's choices stand, that every meeting is reassigned if someone is free, and that an alighting takes an attendant from boardings that can't be reached.
- Random mornings with cancellations also compare how rides are split and joined, through later delays and corrections, and whom a rebooking moves, in what order and to which trains. They check that a second call moves nobody, and (9) that no other journey loses a covered meeting's attendant or space.
- Random mornings with reports also compare which are taken, which still stand or carry over after each change, which rides have begun, and where the passenger may be once one has gone.
- Who keeps an attendant when meetings clash, and the limits of the search for a suggestion or a rebooking.
- That no reply to an outsider depends on a journey's name or note, or on its being there, except that a booking can find its space or its attendant taken.
- That journeys which an earlier release saved without a way out get one when the server starts.
- Who else can see what, requests that race, and crashes.
- The largest station, train and journey, through the built server.
