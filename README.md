# Surf heat judging

This is an HTTP service for judging a surf contest. A few surfers compete together in a timed round
called a *heat*. Each wave that one of them catches is a *ride*, and a *panel* of judges marks it
without seeing each other's marks. The service works out the scores and the standings, and sends the
winners on to later heats.

Everyone signs in with a token. *Organizers* add the judges and plan the heats. Each heat also has a
*head judge*, who settles disputes. One server holds one contest, so its organizers share all of the
judges and heats.

## Judging a first heat

Run these lines in bash, from this folder. They need curl, openssl and python3. The first few build
the server, and start it with an organizer called Olga.

    stet build
    TOKEN=$(openssl rand -hex 24)
    ORGANIZER_TOKENS=olga:$TOKEN DATA=$(mktemp -d) tmp/main 2> tmp/log &
    until curl -s -o /dev/null 127.0.0.1:8080/healthz; do sleep 1; done

    show() { curl -s -X "$2" "127.0.0.1:8080$3" -H "Authorization: Bearer $1" --json "${4-}"; echo; }
    call() { show "$@" > /dev/null; }
    field() { python3 -c "import json, sys; print(json.load(sys.stdin)['$1'])"; }

Olga adds three judges for the panel and a head judge. Then she plans a heat and starts it.

    for i in 0 1 2 3; do
      judge=$(show $TOKEN POST /judges '{"name": "Judge '$i'"}')
      id[i]=$(field id <<< "$judge") token[i]=$(field token <<< "$judge")
    done

    heat=/heats/$(show $TOKEN POST /heats '{"name": "Final", "surfers": ["Kai", "Leo"],
      "panel": ["'${id[0]}'", "'${id[1]}'", "'${id[2]}'"], "head_judge": "'${id[3]}'",
      "minutes": 20, "penalty_percent": 50}' | field id)
    call $TOKEN POST $heat/start

She logs each ride, and the panel marks it. The highest and lowest marks are dropped, so Kai scores
7 and 6, and Leo scores 6 and 5.5. `another_wave` is needed only because these rides come so fast.

    ride() {  # Takes a surfer and three marks.
      n=$(show $TOKEN POST $heat/rides '{"surfer": "'$1'", "another_wave": true}' | field number)
      for i in 0 1 2; do shift; call ${token[i]} PUT $heat/rides/$n/mark '{"mark": '$1'}'; done
    }

    ride Kai 6.5 9 7
    ride Leo 6 6 6.5
    ride Kai 5 6 6
    ride Leo 5.5 4 7

A judge flags Kai for *interference*, which is hindering a surfer who had the right of way. The head
judge upholds the flag, stops the heat and makes it final.

    call ${token[0]} POST $heat/flags '{"surfer": "Kai", "note": "Cut across Leo"}'
    call ${token[3]} PUT $heat/flags/1/ruling '{"ruling": "upheld"}'
    call ${token[3]} POST $heat/stop
    show ${token[3]} POST $heat/finalize

The standings come back as below, but on one line. Kai led by 13.00 to 11.50, until the penalty took
half of his second-best wave. When you're done, `kill $!` stops the server.

    {"status":"final","standings":[
      {"place":1,"surfer":"Leo","best":6.00,"second":5.50,"incidents":0,"penalty":0.00,
       "total":11.50,"needs_to_lead":0.00,"needs_to_advance":0.00},
      {"place":2,"surfer":"Kai","best":7.00,"second":6.00,"incidents":1,"penalty":3.00,
       "total":10.00,"needs_to_lead":8.00,"needs_to_advance":8.00}]}

## How a heat is judged

NOTES.md has the finer points of these rules.

**The clock.** A heat is planned, then running, then ended and at last final. It ends when its
minutes are up or it's stopped. The head judge can resume a heat that was stopped by mistake, which
gives it back its original end and no extra time. They can also reset one that was started by
mistake, if it has no ride or flag.

**Rides.** A wave counts if it was caught during the heat, and it can be logged, marked or flagged
until the heat is final. A ride that's less than 10 seconds from one of the same surfer's gets 409
`already_logged`, unless you send `"another_wave": true`. If a ride is a mistake, the head judge
*voids* it. It then counts for nothing, but stays on the record. A void can't be undone.

**Marks.** A mark is *sealed* until the ride's last one is in, which means that only its own judge
can see it or correct it. Then everyone sees who gave what. The ride's score is the average of the
marks, less one highest and one lowest. If a judge is absent, an organizer names a substitute. The
marks already given stand, and the substitute owes the rest.

**Totals and penalties.** A surfer's total is their best two waves. A flag costs nothing unless the
head judge upholds it. Several judges may flag one *incident*, so the head judge upholds their flags
with the same `incident` number. A surfer's first upheld flag needs no number, and gets 1. Each
incident takes the heat's `penalty_percent` off the second-best wave, up to all of it.

**Ties.** Equal totals are split by the *countback*, which compares the best wave, then the third
best, the fourth and so on. Surfers whom that can't split are *tied*. They share a place, unless the
head judge gives a *tiebreak*, which is an order of all the surfers. Of two who are tied, the
earlier in that order is ahead.

**Needed scores.** The standings show the lowest score on one more wave that each surfer needs to
lead alone, and to advance. Each is 0.00 if that's so already, and null if a 10 isn't enough.

**The result.** A final heat never changes. Making a heat final gets a 409 for the first of these
that applies.

| `error` | Why |
|-|-|
| `heat_final` | It's final already. |
| `not_ended` | It hasn't ended. |
| `marks_outstanding` | A ride awaits a mark. |
| `rulings_outstanding` | A flag awaits a ruling. |
| `tie_unresolved` | Surfers share a place that advances or that a later heat takes. Give a tiebreak. |
| `tiebreak_outdated` | A new tie has come about since the tiebreak. Give it again, changed or not. |

**Later heats.** A plan's `advancing` says how many surfers go through, and is 1 unless you say
more. A later plan takes a place with `"qualifiers": [{"heat": ID, "place": 2}]`, and each place can
be taken once. That heat can start when the earlier ones are final, and its *qualifiers* then join
its surfers. Plan it first if it takes a place below those that advance, since a tie in a final heat
can't be broken. Surfers are known only by name, so give everyone in the contest their own.

## Routes

Every route but `GET /healthz` needs `Authorization: Bearer TOKEN`. "Anyone" is any organizer or
judge, and "officials" are the organizers and that heat's head judge.

| Route | Who | Body, or what it does |
|-|-|-|
| `POST /judges` | organizers | `{name}`. Returns the judge's `id` and `token`, which is shown only once |
| `POST /judges/:id/token` | organizers | Replaces a judge's token |
| `GET /judges`, `GET /heats` | anyone | Lists them. Takes `limit`, and `from`, which is the last page's `next` |
| `POST /heats` | organizers | `{name, surfers, panel, head_judge, minutes, penalty_percent}`, and optional `qualifiers` and `advancing` |
| `GET /heats/:id` | anyone | The plan, who its `qualifiers` are, any `tiebreak`, and a `status` of planned, running, ended or final |
| `DELETE /heats/:id` | organizers | Removes a heat that hasn't started, unless a later one draws from it |
| `POST /heats/:id/substitutions` | organizers | `{leaving, joining}` replaces a judge on the panel |
| `PUT /heats/:id/head-judge` | organizers | `{judge}` |
| `POST /heats/:id/start`, `/stop` | officials | Starts the clock, or ends the heat early |
| `POST /heats/:id/resume` | head judge | Undoes a stop, and withdraws any `tiebreak` |
| `POST /heats/:id/reset` | head judge | Undoes a start, if the heat has no ride or flag, and withdraws any `tiebreak` |
| `POST /heats/:id/rides` | officials | `{surfer}`, `caught_at` (RFC 3339) if that wasn't just now, and an optional `another_wave` |
| `GET /heats/:id/rides`, `/rides/:n` | anyone | Whose marks a ride is `awaiting`, or its `marks` and `score`, and any `void_reason` |
| `PUT /heats/:id/rides/:n/mark` | the panel | `{mark}` gives or corrects your mark |
| `GET /heats/:id/rides/:n/mark` | anyone | Your own mark, or 404 |
| `POST /heats/:id/rides/:n/void` | head judge | Strikes a ride out. Takes an optional `{reason}` |
| `POST /heats/:id/flags` | the panel, head judge | `{surfer}`, who interfered, and an optional `note` |
| `GET /heats/:id/flags` | anyone | The flags, each with its `ruling` and `incident` |
| `PUT /heats/:id/flags/:n/ruling` | head judge | `{ruling}` is "upheld" or "dismissed". "upheld" takes an optional `incident` |
| `GET /heats/:id/standings` | anyone | Each surfer's `place`, `best`, `second`, `incidents`, `penalty`, `total`, `needs_to_lead` and `needs_to_advance` |
| `PUT /heats/:id/tiebreak` | head judge | `{order}` names each surfer once, after the heat has ended |
| `POST /heats/:id/finalize` | officials | Makes the heat final, and returns the standings |

A refusal looks like `{"error":"marks_outstanding","message":"Ride 3 awaits a mark."}`. To retry a
write safely, send it with an `Idempotency-Key` header, and the retry gets the first reply. But a
retry of adding a judge or replacing a token gets 409 `already_done` and no token, so a lost token
has to be replaced.

## Limits

A heat has 2 to 8 surfers with its qualifiers, a panel of 3 to 9, and 1 to 240 minutes. It can have
300 rides, and 20 flags from each judge. A mark is 0 to 10, with up to two decimal places. A name
has up to 80 characters, and a note or a reason 200. A page lists 50 items, unless its `limit` asks
for 1 to 200.

## Running a contest

`ORGANIZER_TOKENS` is a comma-separated list of `name:token` pairs. The server listens on `HOST`
(127.0.0.1) and `PORT` (8080), and saves to the folder `DATA` (data). If you deploy it, set `HOSTS`
to the names that it answers to.

- Organizers hand out the judges' tokens, so they could sign in as any judge and read or change that
  judge's sealed marks. An organizer therefore mustn't judge.
- The files in `DATA` aren't encrypted, and they hold the sealed marks.
- Data from an earlier build is upgraded as it's read. An older build may then refuse to open it, so
  take a backup first.
- A copy of the data that was cut short may open with no error, and without its later changes.
- `/healthz` shows that the server is up. It doesn't show whether writes work.

## What's proved

`stet prove` shows that these hold for every input. The proofs trust the store and the sign-in, so a
judge is whoever holds that judge's token. What may be stored, and who may change it, is proved for
every route, including any that's added later. What an action does, and when it's accepted, is
proved of the function that its route calls.

- **Blind marks.** Only the two routes for marks can reach a sealed mark, and looking one up finds
  the caller's own. Until a ride's last mark is in, the sealed ones make no difference to any stored
  heat, or to whether a mark is refused.
- **Scores.** Only a mark's own judge can give or change it, while they're on the panel and the ride
  is open. Even after substitutions, a ride that isn't void has one judge for each seat and none
  twice. It's scored by its last mark and no sooner, as the average of the marks that were given,
  less exactly one highest and one lowest.
- **Rides.** A ride is only logged inside its heat, and only 10 seconds or more from the surfer's
  others, unless they're void or it's said to be another wave. Any such wave can be logged until the
  heat is full or final. No ride or flag is ever dropped or moved to another surfer.
- **Voids.** A scored ride changes only if the head judge voids it. A void ride shows its reason and
  whatever marks it showed before, and never changes again. It makes no difference to the waves and
  penalties that the standings are worked out from.
- **Penalties.** Only a heat's judges can flag, and only its head judge can rule. A total is the best
  two waves, less one penalty for each different incident that stands upheld, in whatever order the
  flags were ruled on. No penalty touches the best wave.
- **Places.** Each surfer's place is one more than the number who are ahead by total, countback or
  tiebreak. A needed score is enough, as is every higher one, and no lower one is.
- **The clock.** Only an organizer plans a heat, and only its officials run it. It never gets more
  than its minutes. Only its head judge can resume or reset it, and neither loses a ride or a flag.
- **The result.** A heat can be made final exactly when none of the six refusals above applies, and
  it then never changes. Only its head judge gives a tiebreak, which decides a final place only
  between surfers who were tied when it was given.
- **Later heats.** A qualifier who joins a heat holds the place that its plan names, alone, in a
  final heat. That no place is taken twice is checked by the store on every change.
- **Old data.** Upgrading a heat from before incidents had numbers keeps its plan, its rides and each
  surfer's number of penalties. Upgrading a ride keeps its surfer, time, status and marks.

## What's only tested

`stet test --scripts` checks these, but nothing proves them.

- Each route accepts a valid request, saves just what was asked for and replies with the right
  status and JSON. Refusals come in the right order. A server that refused everything would keep the
  proved rules about stored data too.
- No reply differs with someone else's sealed mark, even from the two routes for marks, and a last
  mark that fails to save shows nobody the others. How long a reply takes isn't checked for leaks.
- Only a valid token lets a caller read or write. A heat's judges exist, and it keeps to the limits
  on rides and flags.
- Two spellings count as one surfer's name just when NOTES.md says that they do.
- A needed score allows for a penalty that costs nothing yet, and each surfer is shown their own.
- Planning and removing a heat check the places that are taken, and a heat that hasn't started shows
  the right qualifiers.
- Acknowledged marks survive crashes and disk faults. Callers who act at once lose nothing, and of
  two requests that conflict, just one succeeds.
- Data from four earlier builds opens, and shows the same totals and places.
- The whole server agrees with a plain model of the rules, and handles the largest heat.
