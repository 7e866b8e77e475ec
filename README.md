# A Ramp at Every Stop

An HTTP service that books station staff to meet a wheelchair user with a ramp, at the right door at each end of every ride. It books the whole journey or suggests other trains. When a train is late or changes platform, each meeting moves with it, and either has an attendant or goes on the dispatchers' list as uncovered.

## Running it

    stet build
    ADMIN_NAME=admin ADMIN_PASSWORD='a long password' tmp/main

It listens on 127.0.0.1:8080 and keeps its data in data/. `HOST`, `PORT` and `DATA` change those, and `HOSTS` lists the names that it answers to.

This sets up two stations and a train, books a journey, and delays it. It needs curl, jq and GNU date.

```sh
api() { curl -s -X "$1" "127.0.0.1:8080$2" -H "Authorization: Bearer $token" --json "${3-}"; echo; }
enter() { curl -s "127.0.0.1:8080/$1" -d "name=$2&password=a+long+password" | jq -r .token; }
at() { date -u -d "+$1 minutes" +%FT%TZ; }

token=$(enter login admin)
for station in ueno omiya; do
  api PUT /stations/$station '{"name": "'$station'", "platforms": ["1"], "passages": [
    {"from": "gate", "to": "1", "staff_minutes": 2, "step_free_minutes": 5, "elevator": "east"}]}'
  enter join staff-$station > /dev/null
  api PUT /staff/staff-$station '{"job": "attendant", "station": "'$station'"}'
  api POST /stations/$station/shifts \
    '{"attendant": "staff-'$station'", "starts": "'$(at 0)'", "ends": "'$(at 120)'"}'
done
api PUT /trains/local-1 '{"name": "Local 1", "spaces": [{"car": 2, "door": 1}], "stops": [
  {"station": "ueno", "platform": "1", "departs": "'$(at 60)'"},
  {"station": "omiya", "platform": "1", "arrives": "'$(at 90)'"}]}'

token=$(enter join hana)
api POST /journeys '{"name": "Hana", "rides": [{"train": "local-1", "from": "ueno", "to": "omiya"}]}'

# The train now reaches Omiya after the shift there ends, so the boarding at Ueno is on hold.
token=$(enter login admin)
api PUT /trains/local-1/stops/ueno/delay '{"minutes": 40}'
api GET /uncovered
```

## Routes

Everyone signs up with `POST /join`, and has `POST /login` and `POST /logout`. The other routes need the token that comes back, apart from `GET /healthz`. The admin can do all that a dispatcher can.

| Who | Route | Body, or what it does |
|-|-|-|
| Anyone | `GET /stations`, `/stations/:id`, `/stations/:id/closures`, `/trains/:id` | |
| | `GET /trains?from=&to=&after=` | Direct trains, in order of departure |
| | `POST /journeys` | `name`, `note`?, and `rides`, each a `train`, `from` and `to` |
| | `GET /journeys` | The caller's own |
| Its passenger, or a dispatcher | `GET`, `DELETE /journeys/:id` | |
| | `PUT /journeys/:id/rides` | `rides`: all of them, including any that have begun |
| Its attendants, or a dispatcher | `GET /stations/:id/meetings?from=` | Trains, cars and doors, from an hour ago on |
| | `GET /stations/:id/shifts` | Those that haven't ended |
| A dispatcher | `GET /uncovered?from=` | Uncovered meetings, from a day ago on |
| | `PUT /trains/:id/stops/:station/delay` | `minutes` behind the timetable, and `from`?: `arrival` or `departure` |
| | `PUT /trains/:id/stops/:station/platform` | `platform` |
| | `PUT /journeys/:id/meetings/:number/attendant` | `attendant` |
| | `POST /stations/:id/closures`, `DELETE …/:closure` | `elevator`, `starts`?, `ends`? |
| | `POST /stations/:id/shifts`, `DELETE …/:shift` | `attendant`, `starts`, `ends` |
| | `PUT /stations/:id` | `name`, `platforms`, `passages`, `gate_minutes`? |
| | `PUT`, `DELETE /trains/:id` | `name`, `spaces`, `stops` |
| | `GET /staff` | |
| The admin | `PUT`, `DELETE /staff/:name` | `job`: `dispatcher`, or `attendant` with a `station` |

- A **passage** joins two places: `gate`, a platform, or any other name. One with no `step_free_minutes` has only stairs.
- A **train** is one run on one date. It lists a door in `spaces` once for each wheelchair that fits there.
- A **meeting** is `confirmed`, `uncovered` (its `problems` say why), or `on_hold`. That's a boarding whose alighting is uncovered, and the attendant mustn't put the passenger on the train.
- A journey that can't be booked gets 409, with its `gaps` and a `suggestion` whose `rides` can be sent as they are, or null.
- Times are RFC 3339 with any offset, and replies are in UTC. Lists take `limit`, and the last page's `next` as `cursor`. A write can have an `Idempotency-Key`.

NOTES.md has the finer rules.

## How it's checked

**Proved**
- A boarding is shown as confirmed only if the journey's next meeting has an attendant and no blocked walk. A meeting that lacks either is always shown as uncovered.
- A journey is accepted only if every meeting has both, apart from a ride that has already begun.
- A route that's planned takes only the station's step-free passages, fits the time that it's given, and uses no elevator that's closed in what's left of that time. Working out that time from the trains is only tested.
- An attendant who's picked is on shift, and has the time to walk to and from their other meetings. The search misses nobody who's free. Looking up the shifts, meetings and walking times is only tested, and so is the notice that staff need.

**Checked as it runs**
- Each route that's found really joins its two ends.
- No change is saved that leaves a boarding without its alighting, a meeting at another time or platform than its train, or a current route through a closed elevator.
- Only dispatchers change the railway, and only they and the passenger cancel or rebook a journey.

**Only tested**
- That every meeting which a change affects is reassigned if someone is free, that no space is booked twice, and that a suggestion can be booked. Random mornings of bookings, delays and closures are compared with a plain audit after every step.
- Who can see what, requests that race, and crashes.
- The largest station, train and journey, through the built server.
