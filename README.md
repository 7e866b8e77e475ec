# A Ramp at Every Stop

A wheelchair user on a Japanese railway needs an employee with a ramp at the right door, at each end of every ride. This HTTP service books those meetings. It checks the timetable, the elevators and the staff at every station, and then books the whole journey or suggests other trains.

Dispatchers enter delays, platform changes and cancellations. Each meeting then follows its train, and either has an attendant or goes on the dispatchers' list as uncovered. A dispatcher can also move all stranded passengers to later trains in one step, or report that a passenger is already on the platform.

## Running it

    stet build
    ADMIN_NAME=admin ADMIN_PASSWORD='a long password' tmp/main

It listens on 127.0.0.1:8080 and keeps its data in data/. `HOST`, `PORT` and `DATA` change those, and `HOSTS` lists the names that it answers to.

Run the rest in a second terminal, with curl, jq and GNU date. First the admin enters two stations, an attendant at each who's on shift for two hours, and a train.

```sh
api() { curl -s -X "$1" "127.0.0.1:8080$2" -H "Authorization: Bearer $token" --json "${3-}"; }
enter() { curl -s "127.0.0.1:8080/$1" -d "name=$2&password=a+long+password" | jq -r .token; }
at() { date -u -d "+$1 minutes" +%FT%TZ; }
show() { jq -c "$1[] | {kind, station, car, door, attendant, status, problems}"; }

token=$(enter login admin)
for station in ueno omiya; do
  api PUT /stations/$station '{"name": "'$station'", "platforms": ["1"], "passages": [
    {"from": "gate", "to": "1", "staff_minutes": 2, "step_free_minutes": 5, "elevator": "east"}]}'
  enter join staff-$station
  api PUT /staff/staff-$station '{"job": "attendant", "station": "'$station'"}'
  api POST /stations/$station/shifts \
    '{"attendant": "staff-'$station'", "starts": "'$(at 0)'", "ends": "'$(at 120)'"}'
done > /dev/null
api PUT /trains/local-1 '{"name": "Local 1", "spaces": [{"car": 2, "door": 1}], "stops": [
  {"station": "ueno", "platform": "1", "departs": "'$(at 60)'"},
  {"station": "omiya", "platform": "1", "arrives": "'$(at 90)'"}]}' > /dev/null
```

Hana signs up and books a ride. The reply has a meeting at each end, and `show` prints the main fields of each.

```sh
token=$(enter join hana)
api POST /journeys '{"name": "Hana", "rides": [{"train": "local-1", "from": "ueno", "to": "omiya"}]}' |
  show .meetings
```
```json
{"kind":"boarding","station":"ueno","car":2,"door":1,"attendant":"staff-ueno","status":"confirmed","problems":[]}
{"kind":"alighting","station":"omiya","car":2,"door":1,"attendant":"staff-omiya","status":"confirmed","problems":[]}
```

The train is then 40 minutes late, so it reaches Omiya after the shift there has ended. Nobody can help Hana off, so her boarding goes on hold.

```sh
token=$(enter login admin)
api PUT /trains/local-1/stops/ueno/delay '{"minutes": 40}' | show .changed
```
```json
{"kind":"boarding","station":"ueno","car":2,"door":1,"attendant":"staff-ueno","status":"on_hold","problems":[]}
{"kind":"alighting","station":"omiya","car":2,"door":1,"attendant":null,"status":"uncovered","problems":["no_attendant"]}
```

The alighting is now on the dispatchers' list, which is `GET /uncovered`.

## Routes

Everyone signs up with `POST /join`, and has `POST /login` and `POST /logout`. The other routes need the token that comes back, apart from `GET /healthz`. The admin can do all that a dispatcher can.

| Who | Route | Body, or what it does |
|-|-|-|
| Anyone | `GET /stations`, `/stations/:id`, `/stations/:id/closures`, `/trains/:id` | |
| | `GET /trains?from=&to=&after=` | Direct trains that aren't canceled on the way, in order of departure |
| | `POST /journeys` | `name`, `note`?, and `rides`, each a `train`, `from` and `to` |
| | `GET /journeys` | The caller's own |
| Its passenger, or a dispatcher | `GET`, `DELETE /journeys/:id` | |
| | `PUT /journeys/:id/rides` | `rides`: all of them, including any that have begun |
| Its attendants, or a dispatcher | `GET /stations/:id/meetings?from=` | Trains, cars and doors, from an hour ago on |
| | `GET /stations/:id/shifts` | Those that haven't ended |
| A dispatcher | `GET /uncovered?from=` | Uncovered meetings, from a day ago on |
| | `PUT /trains/:id/stops/:station/delay` | `minutes` behind the timetable, and `from`?: `arrival` or `departure` |
| | `PUT /trains/:id/stops/:station/platform` | `platform` |
| | `PUT`, `DELETE /trains/:id/cancellation` | `from`: the station that it arrives at and never leaves |
| | `POST /rebookings` | `until`. Replies with the stranded journeys, as `rebooked` and `left` |
| | `PUT /journeys/:id/meetings/:number/attendant` | `attendant` |
| | `PUT`, `DELETE /journeys/:id/meetings/:number/waiting` | Reports the passenger on that boarding's platform, or takes that back |
| | `POST /stations/:id/closures`, `DELETE …/:closure` | `elevator`, `starts`?, `ends`? |
| | `POST /stations/:id/shifts`, `DELETE …/:shift` | `attendant`, `starts`, `ends` |
| | `PUT /stations/:id` | `name`, `platforms`, `passages`, `gate_minutes`? |
| | `PUT`, `DELETE /trains/:id` | `name`, `spaces`, `stops` |
| | `GET /staff` | |
| The admin | `PUT`, `DELETE /staff/:name` | `job`: `dispatcher`, or `attendant` with a `station` |

- A **passage** joins two places: `gate`, a platform, or any other name. One with no `step_free_minutes` has only stairs.
- A **train** is one run on one date. It lists a door in `spaces` once for each wheelchair that fits there. It shows `canceled_from` while it's canceled.
- A **meeting** is `confirmed`, `uncovered` (its `problems` say why), or `on_hold`. That's a boarding whose alighting is uncovered, and the attendant mustn't put the passenger on the train.
- A ride that its train won't finish has both meetings uncovered, with the problem `train_canceled`. If the passenger is aboard, the ride is split, and they get an alighting where the train stops.
- A boarding shows `waiting: true`, and no `walk`, once its passenger is reported on the platform. A report is taken from 60 minutes before the train leaves until the meeting ends, and at a transfer only once the earlier train is in. Both go by the trains' expected times.
- A journey is **stranded** if a ride that hasn't begun is canceled, or its boarding can't be reached. One that `POST /rebookings` has moved shows its earlier rides as `rebooked_from`.
- A journey that can't be booked gets 409, with its `gaps` and a `suggestion` whose `rides` can be sent as they are, or null.
- Times are RFC 3339 with any offset, and replies are in UTC. Lists take `limit`, and the last page's `next` as `cursor`. A write can have an `Idempotency-Key`.

NOTES.md has the finer rules.

## Limits

**It doesn't know where people are.** Unless a dispatcher reports a passenger on the platform, a late change is judged by the worst case, so some meetings are uncovered that people on the spot could manage. The clock decides who's aboard, and a dispatcher corrects that with `missed_ride`.
- A ride can count as begun though nobody put the passenger on. That happens if its boarding was on hold or uncovered, if it's a connection that was missed by a minute or so, or if its cancellation was lifted after its time. A later cancellation can then split it.
- A rebooking skips a ride that counts as begun, even if its boarding is uncovered, so a dispatcher needs `missed_ride`.
- If a hold ends after the train has left, the journey is confirmed, and the passenger who was held back drops off the dispatchers' list.
- A passenger who's carried past their stop can't be booked to be met at the next.
- If a cancellation is entered after the train has stopped short, the new alighting has no way out, even if the elevator there is closed.

**A report doesn't settle everything.**
- If an earlier ride is canceled, a rebooking can move a passenger who was reported at the connection. It drops the report, and starts them again from the canceled ride.
- A platform change ends a report for good, even if the train moves back.
- Taking back a mistaken report within 2 minutes of the earlier train's arrival also forgets an earlier, true one. That can confirm a passenger who's cut off.
- A passenger who's shut in on their first platform can cancel their journey, and is then on no list.

**Dispatchers have to watch for these.**
- Nobody is rebooked until a dispatcher asks, and then only between the same stations.
- A delay at an earlier stop replaces those further on, even if they're larger.
- Nothing is replanned when a closure ends by itself, so a boarding can stay uncovered until a rebooking or another change.
- A layout that renames a closed elevator reopens it, though the closure is still listed.
- `changed` can list a meeting that looks the same.
- Stations and passengers have to poll their lists, and the meetings of a canceled journey just drop off.

**A rebooking can be slow, or fail.**
- On the largest layouts and timetables, each search can take over a second. If a passenger cancels or changes trains meanwhile, searches are made again while other writes wait, which can hold up a delay for seconds.
- It gets 500 if a train that it has chosen is replaced meanwhile by one that doesn't call at the ride's stations.

**Accounts and settings are basic.**
- Sign-up is open, so one stranger can take a station's attendant for the day. A dispatcher can cancel their journeys, but can't bar an account.
- Someone who signs up with an e-mail address as their name can't be made an employee. The admin gets 404.
- The numbers in NOTES.md, such as the 5 minutes that a meeting takes, are fixed, apart from `gate_minutes`.

## How it's checked

    stet prove --thorough
    stet test --thorough --scripts

Something that's **proved** holds for every input. Something that's **checked as it runs** is tested on each change, which isn't saved if it fails. The rest is **only tested**, on examples and random inputs. The numbers below are those of the rules in NOTES.md.

### What's proved

A meeting *has help* if it isn't canceled, has an attendant, and has no blocked walk.

**Nobody is put on a train without help getting off (1, 2, 6).**
- A boarding is shown as confirmed only if its alighting has help.
- A meeting without help is shown as uncovered, and is on the dispatchers' list, as far back as that's asked to reach.
- A booking has just the rides that were asked for. It's accepted only if every meeting has help, apart from a ride that has begun.
- Each alighting is planned with a walk to the gate, unless its ride is canceled, the next ride has help at both ends, or the passenger is off already.
- A passenger who's off the train can drop their later rides only if they can reach the gate step-free and in time.

**Walks are step-free and fit their time (3, 4).**
- Each walk joins the right platforms, in the time that the trains or `gate_minutes` leave. Only a passenger who's reported on the platform boards without one.
- A route that isn't over has no stairs and no closed elevator, and fits that time.
- Only the time that's left counts if the route to a train is new, if the train has come forward, or if the passenger is called back from a way out that has begun.

**Attendants and spaces aren't booked twice (5, 6, 7).**
- An attendant is found free only if they're on shift, and have the time to walk to and from their other meetings.
- A new or replanned meeting is at its train's expected platform and time. One that moves has to be staffed again.
- A ride gets a space only if it's vacant all the way, and a passenger whose ride has begun keeps theirs.

**Nobody is left on a train that stops short (8, 9).**
- A request for a ride that its train won't finish is refused. A booked one is marked as canceled, with no attendant.
- If a journey's first such ride had begun at an earlier stop when the train was canceled, the passenger gets an alighting at the same door where it stops. The proof leaves out reports at later boardings, and cancellations that an earlier release saved.
- A rebooking moves a journey only to rides that have help at both ends, apart from those that have begun. An attempt that fails changes nothing.

**A waiting passenger keeps their train (10).**
- A report is taken just at the times given above, though the conditions at a transfer are only tested. It stays when the train's time changes, and goes when its platform does.
- A reported boarding is never shown as lacking the time or a route, and isn't stranded unless it's canceled.
- Booking or changing rides adds no report. Only a dispatcher or a rebooking moves one, and only to a train from the same platform, from 60 minutes before it leaves until 2 after.

**People see and change only what they should (7).**
- A passenger's list has only their own journeys. Asking for someone else's is refused as if it didn't exist.
- Only the admin changes who's employed. Only a dispatcher changes stations, trains, shifts or closures, apart from the removal of what has been over for 30 days.
- Nothing changes a booked train's timetable, or takes a platform from a station.

The last two points cover every route and job. Each of the others is about one step, such as planning a journey or showing a meeting, and doesn't prove that every change takes that step. They take the store's word for how its tables work. A ride *has begun* as NOTES.md says, whether or not the passenger got on. A server that refused every journey would meet these proofs, so tests check what's accepted.

### What's checked as it runs

- Every boarding has its alighting, the rides join up, and a new journey is covered from end to end (1, 2).
- A passenger who's not yet off a train has a confirmed next boarding or a walk to the gate, in each journey that changes (1).
- Each walk suits its trains and its station, no current route takes a closed elevator, and a report is for its boarding's platform (3, 4). Each route that's found joins its two ends.
- Each meeting is at its train's platform and time. Until it ends, its attendant is on shift and can get there (5, 6).
- No space is booked twice. A passenger can't change another's journey except by restaffing it, or drop or move a meeting whose time has come (7).
- A ride is marked as canceled just if its train won't finish it. A cancellation, a lifting or a delay leaves no ride canceled whole that had begun at an earlier stop, unless an earlier release saved that cancellation (8).
- Only a dispatcher makes a report or takes one back (11).
- A train that's removed for its age has been over for 30 days.

### What's only tested

- The proofs don't cover working out where in a station a passenger may be, or that a walk works from all of those places.
- For staff, tests alone check their walking times, whether one has left a platform, and who keeps one when meetings clash. Their notice is proved only where an alighting that has just lost its attendant borrows another.
- For trains, tests alone check the times that a delay gives, lifting a cancellation, joining a split ride, and that searches leave out canceled trains.
- For bookings, tests alone check a refusal's gaps, the trains that a suggestion or a rebooking picks, whom a rebooking moves first, and that it takes nobody else's attendant.
- For reports, tests alone check saving one, carrying it over and taking it back.
- For routes, tests alone check what each reads and sends, including `changed`, and the rest of who can see what.
- Tests also cover requests that race, crashes, and the ways out that are added at startup to journeys from an earlier release.

Most of the planning is tested by random mornings of bookings, delays, closures, cancellations and reports, which are compared with plain versions of the rules after every step. Other tests run the real server on a simulated network and disk, and a script sends the largest station, train and journey through the built one.
