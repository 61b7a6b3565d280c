# Surf heat judging

An HTTP service for judging surf heats. A panel marks each ride blind. Once all the marks are in,
one high and one low are dropped and the rest averaged. A surfer's total is their best two waves,
less any interference penalty that the head judge has upheld. Surfers advance by their places to
later heats. NOTES.md has the rules for ties, corrections and absent judges.

## Running it

    stet build
    export TOKEN=$(openssl rand -hex 24)
    ORGANIZER_TOKENS=olga:$TOKEN tmp/main &

`ORGANIZER_TOKENS` is a comma-separated list of `name:token` pairs. The server listens on `HOST`
(127.0.0.1) and `PORT` (8080), and saves to the folder `DATA` (data). If you deploy it, set `HOSTS`
to the names that it answers to.

Data from an earlier build is upgraded as it's read. Once this build has saved to it, an older one
may refuse to open it, so take a backup first.

Organizers are trusted. They hand out the judges' tokens, and so could sign in as any judge and read
or change that judge's sealed marks. So an organizer mustn't judge.

This judges a short heat, in bash:

    call() { curl -s -X "$2" "127.0.0.1:8080$3" -H "Authorization: Bearer $1" --json "${4-}"; echo; }
    field() { python3 -c "import json, sys; print(json.load(sys.stdin)['$1'])"; }

    for i in 0 1 2 3; do  # three for the panel, and a head judge
      judge=$(call $TOKEN POST /judges '{"name": "Judge '$i'"}')
      id[i]=$(field id <<< "$judge") token[i]=$(field token <<< "$judge")
    done

    heat=/heats/$(call $TOKEN POST /heats '{"name": "Final", "surfers": ["Kai", "Leo"],
      "panel": ["'${id[0]}'", "'${id[1]}'", "'${id[2]}'"], "head_judge": "'${id[3]}'",
      "minutes": 20, "penalty_percent": 50}' | field id)

    call $TOKEN POST $heat/start
    call $TOKEN POST $heat/rides '{"surfer": "Kai"}'
    call ${token[0]} PUT $heat/rides/1/mark '{"mark": 6.5}'
    call ${token[1]} PUT $heat/rides/1/mark '{"mark": 9}'
    call ${token[2]} PUT $heat/rides/1/mark '{"mark": 7}'  # The last mark: the ride scores 7.00.
    call ${token[0]} POST $heat/flags '{"surfer": "Leo", "note": "Dropped in on Kai"}'
    call ${token[3]} PUT $heat/flags/1/ruling '{"ruling": "upheld"}'
    call ${token[3]} POST $heat/stop
    call ${token[3]} POST $heat/finalize

## Routes

Every route but `GET /healthz` needs `Authorization: Bearer TOKEN`. "Anyone" is any organizer or
judge, and "officials" are the organizers and that heat's head judge.

| Route | Who | Body, or what it does |
|-|-|-|
| `POST /judges` | organizers | `{name}`. Returns the judge's `id` and `token`, which is shown only once |
| `POST /judges/:id/token` | organizers | Replaces a judge's token |
| `GET /judges`, `GET /heats` | anyone | Lists them. Takes `limit`, and `from`, which is the last page's `next` |
| `POST /heats` | organizers | `{name, surfers, panel, head_judge, minutes, penalty_percent}`, and optional `qualifiers` and `advancing` |
| `GET /heats/:id` | anyone | The plan, who its `qualifiers` are, any `tiebreak`, and a `status` of planned, running, ended or final |
| `DELETE /heats/:id` | organizers | Removes a heat that hasn't started, unless a later one draws from it |
| `POST /heats/:id/substitutions` | organizers | `{leaving, joining}` replaces a judge on the panel |
| `PUT /heats/:id/head-judge` | organizers | `{judge}` |
| `POST /heats/:id/start`, `/stop` | officials | Starts the clock, or ends the heat early |
| `POST /heats/:id/resume` | head judge | Undoes a stop, and withdraws any `tiebreak` |
| `POST /heats/:id/reset` | head judge | Undoes a start, if the heat has no ride or flag, and withdraws any `tiebreak` |
| `POST /heats/:id/rides` | officials | `{surfer}`, `caught_at` (RFC 3339) if that wasn't just now, and an optional `another_wave` |
| `GET /heats/:id/rides`, `/rides/:n` | anyone | Whose marks a ride is `awaiting`, or its `marks` and `score`, and any `void_reason` |
| `PUT /heats/:id/rides/:n/mark` | the panel | `{mark}` gives or corrects your mark |
| `GET /heats/:id/rides/:n/mark` | anyone | Your own mark, or 404 |
| `POST /heats/:id/rides/:n/void` | head judge | Strikes a ride out. Takes an optional `{reason}` |
| `POST /heats/:id/flags` | the panel, head judge | `{surfer}`, who interfered, and an optional `note` |
| `GET /heats/:id/flags` | anyone | The flags, each with its `ruling` and `incident` |
| `PUT /heats/:id/flags/:n/ruling` | head judge | `{ruling}` is "upheld" or "dismissed". "upheld" takes an optional `incident` |
| `GET /heats/:id/standings` | anyone | Each surfer's `place`, `best`, `second`, `incidents`, `penalty`, `total`, `needs_to_lead` and `needs_to_advance` |
| `PUT /heats/:id/tiebreak` | head judge | `{order}` names each surfer once, after the heat has ended |
| `POST /heats/:id/finalize` | officials | Makes the heat final, and returns the standings |

A refusal looks like `{"error":"marks_outstanding","message":"Ride 3 awaits a mark."}`. To retry a
write safely, send it with an `Idempotency-Key` header.

Several judges may flag one incident. Uphold their flags with the same `incident`, a whole number
from 1 up, and the surfer gets one penalty. A surfer's first upheld flag needs no number, and gets
1. While it stands, any other against them needs one, or gets 409 `incident_needed`.

A ride that's less than 10 seconds from one of the same surfer's that isn't void gets 409
`already_logged`. If you know that it's a different wave, send `"another_wave": true`. A wave that's
logged twice with times 10 seconds or more apart isn't noticed, and still has to be voided.

A void ride counts for nothing, but stays on the record for a protest. It shows the `marks` and
`score` that it had, and the head judge's reason as `void_reason`. If it was voided before all of its
marks were in, they stay sealed for good, and it shows only the reason. A void can't be undone, and
voiding the ride again changes nothing, so give the reason the first time.

A heat that's resumed gets back its original `ends_at`, and no extra time, so it may have ended
already. Waves that were caught while it was stopped can be logged by their `caught_at`.

A heat that's reset is planned again, with its id, its present judges and its place in the draw. Its
qualifiers leave `surfers` until it next starts. Any ride or flag rules that out, even a void or
dismissed one, with 409 `not_empty`.

A heat has 2 to 8 surfers, a panel of 3 to 9, and 1 to 240 minutes. It can have 300 rides, and 20
flags from each judge. A mark is 0 to 10, with up to two decimal places. A name has up to 80
characters, and a note or a reason 200.

## The draw

A plan can take places from earlier heats, as in `"qualifiers": [{"heat": ID, "place": 2}]`. They
count toward its 2 to 8 surfers, so `surfers` may be short or `[]`. Each place can be taken once. A
qualifier's `surfer` is null until the earlier heat is final, and the heat can't start while any is.
Starting adds them to the end of `surfers`.

Surfers are known only by name. The service can't tell two people who have the same one apart, or
that two spellings are one person, so give everyone in the contest a name of their own. A heat in
which two would have the same name gets 409 `repeated_surfer` when it's started. It has to be removed
and planned again, along with any heats that draw from it.

In comparing names, case doesn't count, and nor do spaces at either end or Unicode's default-ignorable
characters, such as a zero-width space. I, İ, ı and i are one letter. Other look-alikes aren't caught,
such as a Latin and a Cyrillic "a", or "José" and "Jose". Names are shown just as they were sent.

If surfers are tied for a place from 1 to the heat's `advancing`, or for one that a later heat takes,
finalizing gets 409 `tie_unresolved` until the head judge gives a `tiebreak` order. That splits only
surfers who are still level, and the earlier name is ahead. A lower tie is only caught if its place
has been taken. So plan the heats that take lower places first, since a tie in a final heat can't be
broken, and its places can never be taken.

An order only rules on the ties that stand when it's given. If a later ride, void or ruling makes a
new one, the standings go by the order, but finalizing gets 409 `tiebreak_outdated` until the head
judge gives it again, changed or not.

The standings show the lowest score on one more wave that each surfer needs to lead alone, and to
advance, which is to have fewer than `advancing` others ahead or level. Each is 0.00 if that's so
already, and null if a 10 isn't enough. `advancing` is 1 unless the plan says more, and doesn't limit
which places can be taken.

## What's proved

These limits apply to all of the rules below.

- The proofs take the store and the sign-in on trust. A judge is whoever holds that judge's token,
  and an organizer can issue a new one.
- What may be stored, and who may change it, is proved for every route, including any that's added
  later. What an action does, and when it's accepted, is proved of the function that a route calls.
  That the route passes on what was sent, and copies the answer into its reply, is only tested.

The rules:

- **Blind marks.** Only the two routes for marks can reach a sealed mark, so the standings and every
  other reply are made without one. Looking up a mark finds the caller's own. Giving one saves it
  only as that judge's. Until a ride's last mark comes in, the sealed ones make no difference to
  whether a mark is refused, or to any stored heat. That holds for substitutes, head judges and void
  rides too. That those two routes leak nothing themselves is only tested.
- **Panels.** Every ride that isn't void has as many judges as the panel, and none of them twice,
  even after substitutions. An open ride awaits only judges who are on the panel now. Until a heat
  is final, a judge who is new to it can take any seat.
- **Marks.** Only a mark's own judge can give or change it, and only while they're on the panel and
  the ride is open. Nobody can withdraw it, or replace its judge on that ride.
- **Scores.** A ride is scored when the last of its judges marks it, and no sooner, with the marks
  that they gave. Its score is their average, less exactly one highest and one lowest, to the nearest
  hundredth. So one judge can't take it outside the others' range.
- **Rides and flags.** None is ever dropped or moved to another surfer. A scored ride never changes,
  unless it's voided. Only a heat's judges can flag, each in their own name, and only its head judge
  can rule on a flag or void a ride.
- **Void rides.** Any ride of a heat that isn't final can be voided, and that changes no other ride.
  A void ride shows its reason, and the marks and score that it had, or none if it was still open. It
  awaits nobody, and never changes again. It makes no difference to the waves and penalties that
  totals, places and needed scores are worked out from.
- **Totals.** A total is the surfer's best two scored waves. Each of their incidents takes the heat's
  `penalty_percent` off the second, up to all of it. Flags that aren't upheld cost nothing, and no
  penalty touches the best wave.
- **Incidents.** A surfer has one incident for each different number on the upheld flags against
  them, however many flags share it, and in whatever order they were ruled on. A ruling gives its
  flag the number that NOTES.md says, and changes no other flag's. Until the heat is final, the head
  judge can rule on any flag, as long as they give a number where one is needed.
- **Old heats.** A heat that was saved before incidents had numbers keeps its plan, its rides and
  each surfer's number of penalties. Which flag gets which number is only tested. A ride that was
  saved before voids had reasons keeps its surfer, time, status and marks, and if it's void, it has
  no marks and no reason.
- **Standings.** Each surfer has one row, and their place is one more than the number who are ahead
  by total, or else by the waves that NOTES.md lists, or else by the head judge's order. The rows are
  in the order of their places, and then of the heat's surfers. No place is skipped, except after one
  that's shared.
- **Tiebreaks.** Only a heat's head judge can give its order, and only once it has ended. The order
  leaves none of its surfers out, and is saved with just the ties that stood then. A heat is only made
  final if any two surfers whom the order splits were level with each other when it was given. The
  check for that refuses no other heat.
- **Needed scores.** A needed score is enough, as is every higher one, and no lower one is. It's null
  exactly when no score would do, and 0.00 exactly when the surfer is there already. Two things are
  only tested: that it allows for a penalty which costs nothing yet, as when the surfer has one wave,
  and that the reply gives each surfer their own, for the lead and for the heat's `advancing`.
- **Advancing.** A qualifier who joins a heat holds the place that its plan names, alone, in a heat
  that's final. A heat has none of its qualifiers while it's planned, and all of them otherwise.
  That no place is taken twice is checked by the store on every change.
- **The draw's checks.** A plan can take a place exactly when it exists, is free and isn't tied in a
  final heat. The draw stops a heat from being made final exactly when a place that advances or
  is taken is tied, and from being removed exactly when one is taken. That the routes check the taken
  places, and whom they show as a qualifier before the start, is only tested.
- **Plans and the clock.** Only an organizer can change the judges or plan a heat. Its named surfers,
  the places that it takes, its `advancing`, length, penalty and number of judges then stay as they
  are. Only its officials can work its clock, log a ride or make it final. It never runs for more than
  its minutes from its start. Once it has started, it can't be removed or started again unless it's
  reset. A heat that was stopped stays ended until it's resumed or reset, whatever the clock says. One
  whose time simply ran out can run again if the clock is set back.
- **Resuming.** Any stopped heat that isn't final can be resumed, and only by its head judge. That
  gives it back its original end and withdraws its order, and changes nothing else.
- **Resetting.** A heat can be reset exactly when it has started, isn't final and has no ride or flag,
  and only by its head judge. It keeps its plan and its present judges, and nothing else.
- **Waves.** A wave is only logged if its time is inside the heat, and no stop leaves it outside.
  Logging refuses a ride that's less than 10 seconds from one of that surfer's that isn't void,
  unless it's said to be another wave. Any other wave that one of its surfers has caught in a heat
  can be logged, for that surfer and that time, until the heat is full or final. The store doesn't
  check the 10 seconds again.
- **Final heats.** A final heat has ended, has no ride that awaits a mark and no flag that awaits a
  ruling, and never changes. A heat is only made final if each place from 1 to its `advancing` is held
  alone. One that has ended with nothing outstanding can be made final, unless its order is outdated,
  or surfers are tied for a place that advances or that a later heat takes.

## What's only tested

- That each route accepts a valid request, saves what was asked for, and replies with the right
  status and JSON. A server that refused everything would keep the rules about stored data too.
- Which spellings count as one surfer's name.
- The quotas, tokens, who may read, and that a heat's judges exist.
- That the routes pass on `another_wave` and `incident` as they were sent, which refusal comes
  first, and which ride `already_logged` names.
- That data which the four previous builds saved opens, and shows the same totals and places, and
  that an order among it counts as given when nobody was level.
- That a new flag from the head judge awaits a ruling like any other, and that the routes for a
  ruling and a void change just the flag or ride that was named, as was asked.
- That no reply to a colleague, a substitute, a judge who has left, a head judge or an organizer
  differs with a sealed mark, and that a last mark which fails to save shows nobody the others.
- That acknowledged marks survive crashes and disk faults, and that callers who act at once lose
  nothing, and that two officials who log a wave at once make one ride.
- That when a reset races with a first ride or flag, or a resume or a reset with finalizing, just one
  of them succeeds.
- That two voids which race with a ride's last mark show the same record.
- That of two plans for one place only one is saved, and that a plan can't slip past the removal or
  the finalizing of the heat that it draws from.
- That the whole server agrees with a plain model of the spec, for 2 to 8 surfers, a panel of 3 to
  9, ties, the clock, needed scores and small draws, and that it handles the largest heat.

How long a reply takes isn't checked for leaks, and the files in `DATA` aren't encrypted.
