# Notes

## Open questions for the owner
None.

## Rules that must always hold
1. Nobody can see or work out another judge's mark for a ride until the whole panel's are in, not
   even from the standings.
2. Only a mark's own judge can give or change it, and nobody can change it once the marks are shown.
3. A ride's score is the average of the panel's marks, less exactly one highest and one lowest, even
   when marks are equal. Each seat gives one mark and no judge gives two, even after substitutions.
4. A ride is never logged less than 10 seconds from one of the same surfer's that isn't void, unless
   an official said that it's another wave, even when two officials log it at once.
5. A void ride never counts toward a total, the countback, a place or a needed score, and what it
   shows never changes. If it was voided while it was open, its marks stay sealed for good, even once
   the heat is final.
6. A surfer's total is their best two waves, and a penalty takes only the organizer's share of the
   second.
7. A flag costs a surfer nothing unless the heat's head judge upholds it. One incident costs one
   penalty, however many flags for it are upheld, and in whatever order they're ruled on.
8. A needed score is exact: that score does it, and a hundredth less doesn't.
9. A heat isn't made final while a mark or a ruling is outstanding, or while a shared place covers
   one from 1 to its `advancing`. A ride or a flag is never dropped or moved to another surfer to get
   round that.
10. A tiebreak decides a final place only between surfers who were tied when it was given.
11. A final heat never changes, and a resume or a reset never loses a ride, a mark or a flag, even
    when callers act at once.
12. A surfer advances only from a final heat, by a place that they hold alone, and no place is taken
    twice, even when callers act at once.
13. Whatever the service has acknowledged survives a crash.
14. A heat that an earlier build saved keeps its penalties, totals and places. One that it made final
    stays as it is, even if rule 9 or 10 would now refuse it.

## Other rules
These are the ones that neither SPEC.md nor README.md gives.

### Plans and names
- A heat's named surfers, qualifiers, `advancing`, length and penalty are fixed when it's planned. To
  mend them, remove the heat and plan another. That frees the places that it took.
- `advancing` is at least 1 and less than the heat's size. It doesn't limit which places are taken.
- A heat can't be planned or started with two names that differ only in case, in spaces at either
  end, in whether an accent is a character of its own, or in Unicode's default-ignorable characters.
  I, İ, ı and i are one letter, so a dot above an i never counts. Other look-alikes are two names,
  such as "José" and "Jose", or a Latin and a Cyrillic "a".
- Names are shown as they were sent. A ride, a flag or a tiebreak has to spell them as the heat does.

### The clock
- A wave counts from the start up to, but not at, the end. A stop never cuts off a wave that has been
  logged: if need be, the heat ends a millisecond after it.
- A heat that was stopped stays ended until it's resumed or reset, even if the server's clock is set
  back. Any other heat goes by that clock until it's final, so setting it back gives the heat more
  time, even if its time had run out.
- Only a heat that was stopped can be resumed, and not one whose time ran out. It may have ended
  again at once. Waves that were caught while it was stopped can be logged by their `caught_at`.
- A heat that's reset is like any other planned heat, and keeps its id, its present judges and its
  place in the draw. Even a void ride or a dismissed flag rules a reset out.

### Rides, marks and voids
- `already_logged` names the lowest-numbered ride that's too close. A wave that's logged twice with
  times 10 seconds or more apart isn't noticed.
- A score is rounded to the nearest hundredth, with a half going up.
- To correct a ride that's scored, the head judge voids it, and it's logged and marked again. A void
  ride awaits nobody and isn't in the way of another, but still counts toward the heat's 300.
- A void ride shows its reason just as it was sent, even if that's empty. It keeps its `marks` and
  `score` if it had them, and otherwise each judge can still look up their own mark.
- Voiding a void ride gets 200 and changes nothing, not even a missing reason.

### Judges
- The head judge may sit on the panel or be a substitute, and otherwise doesn't mark.
- A panel never shrinks, and a substitution is refused if it would give one judge two marks on a ride.
- A judge who has been substituted can't flag or correct a mark, but the flags that they raised stand.

### Penalties
- A penalty is rounded down. It follows whichever wave is second best, and the third doesn't replace
  a penalized one. A missing wave counts as 0, so a penalty costs nothing until the surfer has a
  second wave. Nobody is disqualified.
- If a flag is upheld with no `incident`, or a null one, it keeps its number if it's already upheld.
  Any other gets 1 if no flag against that surfer stands upheld, and otherwise 409 `incident_needed`.
- The head judge can reverse a ruling, or change a flag's number by ruling again, until the heat is
  final. Dismissing a flag clears its number.

### Ties and needed scores
- A shared place covers the places that are skipped after it, so two surfers in second cover 2 and 3.
  They're listed in the order of the heat's `surfers`.
- The head judge can give or replace the tiebreak until the heat is final. If a later ride, void or
  ruling makes a new tie, the standings and needed scores still go by it. It's outdated only while
  that tie stands, whichever places the tie is for.
- To need nothing more to advance is to have fewer than `advancing` others ahead or sharing one's
  place. Needed scores go by the standings whatever the heat's status.

### Later heats
- A later heat can take any place from 1 to an earlier one's size, but not one that a shared place
  covers in a final heat.
- A qualifier's `surfer` is null until the earlier heat is final. Starting a heat adds its qualifiers
  to the end of its `surfers`, in order, and a reset takes them out. The standings go by that list.
- A heat whose qualifier has another of its surfers' names gets 409 `repeated_surfer` when it's
  started. It has to be removed and planned again, after any heats that draw from it.

### The order of refusals
- A bad body gets 400 before the heat is looked at. That includes an unknown field, an `incident` that
  isn't a whole number from 1 up or is sent with "dismissed", a `place` or `advancing` that isn't a
  64-bit whole number, and a null `qualifiers` or `advancing`.
- A plan's then come in this order, whichever qualifier they're about: a size outside 2 to 8,
  `unknown_judge`, `repeated_surfer`, `repeated_judge`, `unknown_heat`, `bad_place`, `place_taken`,
  `tie_unresolved`, and 400 `bad_advancing`.
- A resume's, a reset's and a tiebreak's go on with 404, 403 and `heat_final`. Then a resume has
  `not_stopped`, a reset `not_started` and `not_empty`, and a tiebreak `not_ended` and `bad_order`.
- `already_logged` and `incident_needed` come after every other refusal.

### Data from earlier builds
- Flags that were upheld before incidents had numbers are separate incidents, numbered from 1 for
  each surfer in the flags' order.
- A ride that was voided before voids had reasons shows null `marks`, `score` and `void_reason`.
- A tiebreak that was saved without its ties counts as given when nobody was tied.
- A heat keeps any rides that are less than 10 seconds apart. If it has started with two names that
  now count as one, it can still be finished.
