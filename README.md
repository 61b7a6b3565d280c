# Surf heat judging

An HTTP service for judging surf heats. A panel marks each ride blind. Once all the marks are in,
one high and one low are dropped and the rest averaged. A surfer's total is their best two waves,
less any interference penalty that the head judge has upheld. NOTES.md has the open questions, and
the rules for ties, corrections and absent judges.

## Running it

    stet build
    export TOKEN=$(openssl rand -hex 24)
    ORGANIZER_TOKENS=olga:$TOKEN tmp/main &

`ORGANIZER_TOKENS` is a comma-separated list of `name:token` pairs. The server listens on `HOST`
(127.0.0.1) and `PORT` (8080), and saves to the folder `DATA` (data). If you deploy it, set `HOSTS`
to the names that it answers to.

This judges a short heat, in bash:

    call() { curl -s -X "$2" "127.0.0.1:8080$3" -H "Authorization: Bearer $1" --json "${4-}"; echo; }
    field() { python3 -c "import json, sys; print(json.load(sys.stdin)['$1'])"; }

    for i in 0 1 2 3; do  # three for the panel, and a head judge
      judge=$(call $TOKEN POST /judges '{"name": "Judge '$i'"}')
      id[i]=$(field id <<< "$judge") token[i]=$(field token <<< "$judge")
    done

    heat=/heats/$(call $TOKEN POST /heats '{"name": "Final", "surfers": ["Kai", "Leo"],
      "panel": ["'${id[0]}'", "'${id[1]}'", "'${id[2]}'"], "head_judge": "'${id[3]}'",
      "minutes": 20, "penalty_percent": 50}' | field id)

    call $TOKEN POST $heat/start
    call $TOKEN POST $heat/rides '{"surfer": "Kai"}'
    call ${token[0]} PUT $heat/rides/1/mark '{"mark": 6.5}'
    call ${token[1]} PUT $heat/rides/1/mark '{"mark": 9}'
    call ${token[2]} PUT $heat/rides/1/mark '{"mark": 7}'  # The last mark: the ride scores 7.00.
    call ${token[0]} POST $heat/flags '{"surfer": "Leo", "note": "Dropped in on Kai"}'
    call ${token[3]} PUT $heat/flags/1/ruling '{"ruling": "upheld"}'
    call ${token[3]} POST $heat/stop
    call ${token[3]} POST $heat/finalize

## Routes

Every route but `GET /healthz` needs `Authorization: Bearer TOKEN`. "Anyone" is any organizer or
judge, and "officials" are the organizers and that heat's head judge.

| Route | Who | Body, or what it does |
|-|-|-|
| `POST /judges` | organizers | `{name}`. Returns the judge's `id` and `token`, which is shown only once |
| `POST /judges/:id/token` | organizers | Replaces a judge's token |
| `GET /judges`, `GET /heats` | anyone | Lists them. Takes `limit`, and `from`, which is the last page's `next` |
| `POST /heats` | organizers | `{name, surfers, panel, head_judge, minutes, penalty_percent}` |
| `GET /heats/:id` | anyone | The plan, and a `status` of planned, running, ended or final |
| `DELETE /heats/:id` | organizers | Removes a heat that hasn't started |
| `POST /heats/:id/substitutions` | organizers | `{leaving, joining}` replaces a judge on the panel |
| `PUT /heats/:id/head-judge` | organizers | `{judge}` |
| `POST /heats/:id/start`, `/stop` | officials | Starts the clock, or ends the heat early |
| `POST /heats/:id/rides` | officials | `{surfer}`, and `caught_at` (RFC 3339) if that wasn't just now |
| `GET /heats/:id/rides`, `/rides/:n` | anyone | Whose marks a ride is `awaiting`, or its `marks` and `score` |
| `PUT /heats/:id/rides/:n/mark` | the panel | `{mark}` gives or corrects your mark |
| `GET /heats/:id/rides/:n/mark` | anyone | Your own mark, or 404 |
| `POST /heats/:id/rides/:n/void` | head judge | Cancels a ride |
| `POST /heats/:id/flags` | the panel, head judge | `{surfer}`, who interfered, and an optional `note` |
| `GET /heats/:id/flags` | anyone | The flags and their rulings |
| `PUT /heats/:id/flags/:n/ruling` | head judge | `{ruling}` is "upheld" or "dismissed" |
| `GET /heats/:id/standings` | anyone | Each surfer's `place`, `best`, `second`, `penalty` and `total` |
| `POST /heats/:id/finalize` | officials | Makes the heat final, and returns the standings |

A refusal looks like `{"error":"marks_outstanding","message":"Ride 3 awaits a mark."}`. To retry a
write safely, send it with an `Idempotency-Key` header.

A heat has 2 to 8 surfers, a panel of 3 to 9, and 1 to 240 minutes. It can have 300 rides, and 20
flags from each judge. A mark is 0 to 10, with up to two decimal places. A name has up to 80
characters, and a note 200.

## What's proved

These take the server library's store and sign-in on trust.

- **Blind marks.** Until a ride's last mark comes in, what a judge gave makes no difference to what
  a colleague gets by looking up a mark or giving one, or to the heat that's then stored. That
  nothing else reads a sealed mark, so that the standings and other replies come from the stored
  heat alone, is only tested.
- **Scores.** A ride is scored just when the last of its judges marks it, from the marks that they
  gave. Its score is their average less exactly one highest and one lowest, to the nearest
  hundredth, so one judge can't take it outside the others' range. That a ride's judges are the
  whole panel, each once, even after substitutions, is only tested.
- **Totals.** A total is the surfer's best two scored waves, less the heat's share of the second for
  each upheld flag against them. Other flags cost nothing, and no penalty touches the best wave. A
  higher total always has a better place.
- **Rulings and marks.** Only a heat's head judge can rule on its flags. Only a mark's own judge can
  give or change it, and only while the ride is open. A scored ride never changes, unless it's
  voided. Only an organizer can change the judges or a heat's plan.
- **Final heats.** A final heat has no ride that awaits a mark and no flag that awaits a ruling,
  and it never changes. Once a heat has ended with nothing outstanding, it can be made final.

## What's only tested

- Tiebreaks, the order of the standings' rows, the clock, voiding, substitutions, tokens, the rest
  of who may call each route, and the replies' JSON.
- That acknowledged marks survive crashes and disk faults, and that callers who act at once lose
  nothing.
- That the whole server agrees with a plain model of the spec, and handles the largest heat.

How long a reply takes isn't checked for leaks, and the files in `DATA` aren't encrypted.
