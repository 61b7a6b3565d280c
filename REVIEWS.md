# Reviews

## 2027-01-07, at f0e372f

**No bug found.**

### What was tried
All of this was on the built server, apart from setting the clock back, which was a scene.
- 654 random heats, about 112,000 writes, against a separate model in Python. They had every size of
  heat and panel, many ties, substitutions, voids, rulings, tiebreaks, draws and kills. The model
  found each needed score by trying every score.
- Odd marks, times, names, reasons, bodies, ride numbers and cursors, and README.md's example.
- Strangers, wrong roles, and idempotency keys that were repeated, or shared between judges.
- The largest heat, with 40 callers at once. Its standings took 2 ms. Of 20 plans for the same
  places, one was saved. Eight kills during marking lost none of 2,248 acknowledged marks.
- A data file cut short, one with a flipped bit, and a second server on the same folder. Each time
  the server refused to start, and said why.
- Random heats saved by the builds at 6116284 and 4be9715. They showed the same after the upgrade,
  and could be finished.

### For the owner to decide
README.md or NOTES.md names each of these gaps, and each could hurt someone. The worst come first.

1. **An organizer can read or change a sealed mark.** A judge gave 6.5 on an open ride. The
   organizer replaced that judge's token, read 6.50 with the new one, and changed it to 1. The judge
   sees only that their token has stopped working. Should replacing a token lock the open marks?
2. **An old tiebreak order can decide a tie that the head judge never saw.** Kai and Leo had 5.00,
   and Max 8.00. The head judge split the first two with the order Kai, Leo, Max. Max's 3 was then
   voided, so all three were level. The heat was made final with no warning, with Max last and Kai
   through. Should a new tie need a new order?
3. **A wave that's logged twice, 10 seconds or more apart, counts twice.** Kai's one 7 was logged
   again 10.2 seconds later, with no `caught_at`, and marked again. Kai led Leo by 14.00 to 12.00.
   Only a void before the heat is final mends that.
4. **A heat that's started by mistake keeps its places for good.** It can be stopped, but starting it
   again or removing it gets 409 `already_started`, and a new heat for those places gets 409
   `place_taken`. The new heat has to name its surfers by hand, and any heats that draw from the old
   one have to be planned again. Should a heat with no rides or flags be removable?
5. **A tie can't be broken once its heat is final.** With no later heat planned, a heat that was tied
   for first was made final with no warning. Taking its place 1 then got 409 `tie_unresolved`, and a
   tiebreak 409 `heat_final`.
6. **A ride that's voided while it's open shows no marks for a protest.** With two of three in, the
   head judge saw null `marks` and `score`, even in the final heat. This is NOTES.md's open question.
7. **Setting the server's clock back reopens a heat whose time ran out.** A minute after the end, 5
   minutes back made it "running" again.
8. **Surfers are known only by name.** Two different Kais each won a heat, and the heat that drew
   both got 409 `repeated_surfer` only when it was started. The check also misses some pairs: a plan
   could have both "Işık" and "IŞIK", though NOTES.md rules out names that differ only in case, or
   "Kai" with and without a zero-width space.
9. **A void ride still counts toward a heat's 300.** In a full heat, its wave couldn't be logged
   again: 409 `too_many_rides`. A real heat is unlikely to get there.
10. **The files in `DATA` aren't encrypted.** A void's reason could be found in them as plain text,
    and the sealed marks are in the same files. Only the server's own user can read them.
