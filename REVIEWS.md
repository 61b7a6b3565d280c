# Reviews

The owner has since decided some of these gaps, and NOTES.md has the rules. Gaps 2, 4 and 11 are
closed, as is 5 for the places that advance and 8 for its two pairs of names. Gap 6 is now a rule.
The others stay as they are.

## 2027-01-07, at f0e372f

**No bug found.**

### What was tried
All of this was on the built server, apart from setting the clock back, which was a scene.
- 654 random heats, about 112,000 writes, against a separate model in Python. They had every size of
  heat and panel, many ties, substitutions, voids, rulings, tiebreaks, draws and kills. The model
  found each needed score by trying every score.
- Odd marks, times, names, reasons, bodies, ride numbers and cursors, and README.md's example.
- Strangers, wrong roles, and idempotency keys that were repeated, or shared between judges.
- The largest heat, with 40 callers at once. Its standings took 2 ms. Of 20 plans for the same
  places, one was saved. Eight kills during marking lost none of 2,248 acknowledged marks.
- A data file cut short, one with a flipped bit, and a second server on the same folder. Each time
  the server refused to start, and said why.
- Random heats saved by the builds at 6116284 and 4be9715. They showed the same after the upgrade,
  and could be finished.

### For the owner to decide
README.md or NOTES.md names each of these gaps, and each could hurt someone. The worst come first.

1. **An organizer can read or change a sealed mark.** A judge gave 6.5 on an open ride. The
   organizer replaced that judge's token, read 6.50 with the new one, and changed it to 1. The judge
   sees only that their token has stopped working. Should replacing a token lock the open marks?
2. **An old tiebreak order can decide a tie that the head judge never saw.** Kai and Leo had 5.00,
   and Max 8.00. The head judge split the first two with the order Kai, Leo, Max. Max's 3 was then
   voided, so all three were level. The heat was made final with no warning, with Max last and Kai
   through. Should a new tie need a new order?
3. **A wave that's logged twice, 10 seconds or more apart, counts twice.** Kai's one 7 was logged
   again 10.2 seconds later, with no `caught_at`, and marked again. Kai led Leo by 14.00 to 12.00.
   Only a void before the heat is final mends that.
4. **A heat that's started by mistake keeps its places for good.** It can be stopped, but starting it
   again or removing it gets 409 `already_started`, and a new heat for those places gets 409
   `place_taken`. The new heat has to name its surfers by hand, and any heats that draw from the old
   one have to be planned again. Should a heat with no rides or flags be removable?
5. **A tie can't be broken once its heat is final.** With no later heat planned, a heat that was tied
   for first was made final with no warning. Taking its place 1 then got 409 `tie_unresolved`, and a
   tiebreak 409 `heat_final`.
6. **A ride that's voided while it's open shows no marks for a protest.** With two of three in, the
   head judge saw null `marks` and `score`, even in the final heat. This is NOTES.md's open question.
7. **Setting the server's clock back reopens a heat whose time ran out.** A minute after the end, 5
   minutes back made it "running" again.
8. **Surfers are known only by name.** Two different Kais each won a heat, and the heat that drew
   both got 409 `repeated_surfer` only when it was started. The check also misses some pairs: a plan
   could have both "Işık" and "IŞIK", though NOTES.md rules out names that differ only in case, or
   "Kai" with and without a zero-width space.
9. **A void ride still counts toward a heat's 300.** In a full heat, its wave couldn't be logged
   again: 409 `too_many_rides`. A real heat is unlikely to get there.
10. **The files in `DATA` aren't encrypted.** A void's reason could be found in them as plain text,
    and the sealed marks are in the same files. Only the server's own user can read them.

## 2027-01-07, at 5c52ef2

**No bug found.** This review looked where the one above didn't. The code is the same, so that one's
ten gaps still stand.

### What was tried
All of this was on the built server.
- A draw of 256 surfers in 127 heats, with a kill after each round. The right surfers went through.
  Paging listed each heat once, even when the heat at the cursor had been removed.
- Heats whose minute really ran out, with restarts, and with rides and finalizing that raced the end.
  Times in other zones, and finer than a millisecond.
- 300 races among a last mark, a correction, a substitution, a new head judge, a flag, a void, a late
  ride and finalizing. Each heat kept just the writes that were acknowledged.
- Voids whose bodies were cut off, compressed or wrongly encoded, very long ids, and a retry after a
  kill. A token that was replaced halfway through a request, several callers on one connection, and
  an empty or malformed `ORGANIZER_TOKENS`. No mark or token that was looked for was in the log.
- A data folder that was linked, copied, deleted or replaced while in use, a missing file, a file that
  couldn't grow, and SIGTERM under load. Overwriting the files in place went unnoticed until the next
  start, which was refused.
- One folder taken through four older builds to this one, with unfinished heats from each. Going back
  to three of those builds was refused, and harmed nothing.
- 50 heats of 300 rides, and 50 that drew every place from them. Listing all 100 took 50 ms, and a
  restart 0.2 seconds.

### For the owner to decide
These go on from the list above, worst first. NOTES.md or the ticket gives the rules behind 11 to 14.
The last two are the server library's ways.

11. **A heat that's stopped by mistake can't go on.** A 20-minute heat was stopped just after Kai's
    first wave. Leo's next got 409 `outside_heat`, and starting again 409 `already_started`. As in
    gap 4, the heat keeps its places in the draw. Should the head judge be able to resume one?
12. **A surfer who interfered can win the tie that their penalty made.** At 100%, Kai had 8, 2 and 1
    and an upheld flag, and Leo a clean 8. Both had 8.00, and Kai was first by his third wave. A
    penalized wave doesn't split a tie at all: with a flag upheld against each, Kai's 8 and 7 lost to
    Leo's 8, 2 and 1. Should the surfer with fewer incidents win a tie?
13. **The last judge to mark can't mend a slip, and the wave isn't blind the second time.** After 6
    and 8, the third judge sent 0.7 for 7. The ride scored 6.00, and the correction got 409
    `already_scored`. The only cure is to void it and log it again. While such a ride was open, a
    judge could read all of the panel's marks for that same wave on the void one.
14. **A mark can't be corrected by a judge who has been substituted.** A judge gave 10 on an open ride,
    and was replaced. Their correction got 403, and the substitute's 409 `not_your_ride`. It takes a
    void, or putting the judge back on the panel.
15. **After a kill, a data file that's cut short isn't refused,** unlike the one in the review above.
    With half of its contents gone, the server started with 6 of 10 acknowledged rides. Its log said
    only that 107 bytes of an incomplete line were removed. A crash alone lost nothing, but a copy
    that's broken off could pass for a whole one.
16. **`/healthz` gets 200 while nothing can be saved.** It did when the data folder was gone and every
    write got 503, and when the file couldn't grow and writes got 507.
