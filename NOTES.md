# Notes

## Open questions for the owner
None.

## Rules that must always hold
1. Nobody can see or work out another judge's mark for a ride until the whole panel's are in, not
   even from the standings.
2. A ride's score is the average of the panel's marks, less exactly one highest and one lowest, even
   when marks are equal. Each seat gives one mark and no judge gives two, even after substitutions.
3. A surfer's total is their best two waves, and a penalty takes only the organizer's share of the
   second.
4. A flag costs a surfer nothing unless the heat's head judge upholds it.
5. A heat isn't final while a mark or a ruling is outstanding, and a final heat never changes. A
   ride or a flag is never dropped or moved to another surfer to get round that.
6. Only I can give or change my mark, and nobody can change it once the marks are shown.
7. Whatever the service has acknowledged survives a crash.
8. One incident costs a surfer one penalty, however many flags for it are upheld, and in whatever
   order they're ruled on.
9. A ride is never logged less than 10 seconds from one of the same surfer's that isn't void, unless
   an official said that it's another wave, even when two officials log it at once.
10. A heat that an earlier build saved keeps its penalties, totals and places.
11. A surfer advances only from a final heat, by a place that they hold alone, and no place is taken
    twice, even when callers act at once.
12. A needed score is exact: that score does it, and a hundredth less doesn't.
13. A void ride never counts toward a total, a tiebreak, a place or a needed score.
14. Once a ride is void, what it shows never changes.
15. An order decides a final place only between surfers who were level when it was given. Heats that
    an earlier build made final stay as they are.
16. A resume or a reset never loses a ride, a mark or a flag, and never changes a final heat, even
    when callers act at once.
17. A heat isn't made final while a shared place covers one from 1 to its `advancing`. Heats that an
    earlier build made final stay as they are.
18. A ride that's voided while it's open keeps its marks sealed for good, even once the heat is final.

## Other rules
- Sealed marks are hidden from the head judge and the organizers too. Who has marked isn't hidden.
- Once a ride is scored, everyone who's signed in sees which judge gave which mark.
- One server is one contest: all organizers share all judges and heats.
- The head judge may sit on the panel, and doesn't mark unless the organizer puts them there.
- Only a heat's present panel and its head judge can flag, so a judge who has been substituted
  can't.
- A score is rounded to the nearest hundredth, with a half going up. A penalty is rounded down.
- A missing wave counts as 0, so a penalty costs nothing until the surfer has a second wave.
- Upheld flags against one surfer that have the same `incident` number are one incident. Each
  incident takes the organizer's share once, up to the whole second-best wave. Nobody is
  disqualified.
- If a flag is upheld with no `incident`, or a null one, it keeps its number if it's already upheld.
  Any other gets 1 if no flag against that surfer stands upheld, and is otherwise refused with 409
  `incident_needed`.
- Flags that were upheld before incidents had numbers are separate incidents, numbered from 1 for
  each surfer in the flags' order.
- A penalty follows whichever wave is second best, and the third doesn't replace a penalized one.
- Ties: equal totals are split by the best wave, then the third best, the fourth and so on. Surfers
  who are still level go by the head judge's `tiebreak` order, or share a place if there's none.
- The head judge can give or replace that order from when the heat ends until it's final. It names
  each surfer once, spelled as the heat does, and only a resume or a reset withdraws it. If a late
  ride, a void or a ruling makes a different tie, the standings and needed scores still go by it.
- Finalizing gets 409 `tiebreak_outdated`, after every other refusal, while two surfers are level who
  weren't level with each other when the order was given, whichever places they're tied for. Giving
  the order again, changed or not, clears that. One that an earlier build saved counts as given when
  nobody was level.
- Corrections: a judge can change their mark until the ride's last is in. After that, or for a ride
  that was logged by mistake, the head judge voids it, and it can be logged and marked again.
- Voiding can't be undone. A void ride awaits nobody, and doesn't hold up the final result. It
  still counts toward a heat's 300 rides, so in a heat that's full its wave can't be logged again.
- A ride that was scored when it was voided goes on showing its `marks` and `score`. One that was
  voided before voids had reasons shows null `marks`, `score` and `void_reason`.
- A ride that was open when it was voided shows its `void_reason`, with null `marks` and `score`. Each
  judge can still look up their own mark for it.
- A void may give a `reason` of up to 200 characters, which everyone who's signed in sees as
  `void_reason`, just as it was sent, even if it's empty. A longer one, one that isn't text or an
  unknown field makes a bad body, which gets 400 before the heat is looked at.
- Voiding a void ride gets 200 and changes nothing, not even a missing reason. Once the heat is
  final it gets 409 `heat_final`, like any other change.
- Absent judges: a panel never shrinks. The organizer names a substitute, who may be the head judge.
  The marks already given stand, and the substitute owes the rest. A substitution is refused if it
  would give one judge two marks on a ride.
- A wave counts if it was caught from the start up to, but not at, the end. Rides can be logged,
  marked and flagged after the end, until the heat is final. A stop never cuts off a wave that has
  been logged: if need be, the heat ends a millisecond after it.
- A heat that was stopped stays ended until it's resumed or reset, even if the server's clock is set
  back. Any other heat goes by that clock until it's final, so setting it back gives the heat more
  time, even if its time had run out. A heat can't be final before it has ended.
- A resume's refusals come in this order: 404, 403, `heat_final` and `not_stopped`. A planned heat, a
  running one and one whose time ran out have no stop to undo.
- A reset's come in this order: 404, 403, `heat_final`, `not_started` and `not_empty`. A heat that has
  been reset is like any other planned heat, so it can be removed unless a later one draws from it.
- A ride is refused with 409 `already_logged` if that surfer has one in the heat that isn't void and
  was caught less than 10 seconds before or after it, unless it's sent with `"another_wave": true`.
  The message names the lowest-numbered such ride. Rides that were saved before this rule stay.
- The head judge can reverse a ruling, or change a flag's number by ruling again, until the heat is
  final. Dismissing a flag clears its number.
- `already_logged` and `incident_needed` come after every other refusal. An `incident` that isn't a
  whole number from 1 up, or is sent with "dismissed", makes a bad body. Like any other, that gets
  400 before the heat is looked at.
- A heat's named surfers, qualifiers, `advancing`, length and penalty are fixed when it's planned. To
  mend them, remove the heat before it starts, and plan another. Any heats that draw from it have to
  be removed first, and removing a heat frees the places that it took.
- A heat can't be planned or started with two names that differ only in case, in spaces at either
  end, in whether an accent is a character of its own, or in Unicode's default-ignorable characters.
  I, İ, ı and i are one letter, so a dot above an i never counts. A heat that an earlier build started
  with two such names can still be finished. A ride or a flag has to spell the name as the heat does.
- A heat's size is its named surfers and its qualifiers together, and a later heat can take any place
  from 1 to that size. A qualifier's `surfer` is null until the earlier heat is final.
- Starting a heat adds its qualifiers to the end of its `surfers`, in order. It can't start while one
  is null, or if two of its surfers would have the same name.
- A shared place covers the places skipped after it. A heat can't be made final while one covers a
  place that advances or is taken, and a covered place can't be taken from a final heat. Other ties
  stay shared.
- A plan's refusals come in this order, whichever qualifier they're about: a bad body, a size outside
  2 to 8, `unknown_judge`, `repeated_surfer`, `repeated_judge`, `unknown_heat`, `bad_place`,
  `place_taken`, `tie_unresolved`, and 400 `bad_advancing`. A `place` or `advancing` that isn't a
  64-bit whole number makes a bad body, as does a null `qualifiers` or `advancing`.
- A tiebreak's come in this order: a bad body, 404, 403, `heat_final`, `not_ended` and `bad_order`.
- `needs_to_lead` is the lowest score on one more wave that leaves nobody ahead of the surfer or level
  with them, and `needs_to_advance` the lowest that leaves fewer than `advancing`. Each is 0.00 if
  that's so already, and null if a 10 isn't enough. They go by the standings whatever the heat's
  status, so until it starts they leave out its qualifiers.
