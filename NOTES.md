# Notes

## Open questions for the owner
- **Should a penalty cost anything to a surfer with only one wave?** The spec takes it from the
  second-best wave, so today it costs nothing until they have a second.
- **What does a second upheld flag against one surfer do?** Today each takes the organizer's share
  again, up to the whole second-best wave, and nobody is disqualified. So if two judges flag one
  incident, the head judge should uphold one flag and dismiss the other.
- **Does "any judge" include one who isn't working that heat?** Today only its panel and its head
  judge may flag, so a judge who has been substituted can't flag what they saw before they left.
- **Can organizers be trusted not to judge?** No reply shows them a sealed mark, but they hand out
  the judges' tokens, so one could sign in as a judge. Even in mid-heat, one can replace a judge's
  token and use the new one to read or change that judge's sealed mark. Don't give a judge an
  organizer's token.
- **May a head judge also be on the panel?** Today they may. A correction can't be blind, since the
  panel has seen each other's marks for that wave. So a head judge who marks could see the others',
  void the ride, and have the wave marked again. The alternative is to keep them off the panel.
- **Should a wave that's logged twice be refused?** Today it's two rides, even with the same surfer
  and time, and if the panel marks both, it can be the surfer's best two waves. The head judge has
  to void one. Refusing equal times would catch a repeated request, but not two officials who each
  log the wave.
- **Is one server one contest?** Today it is: all organizers share all judges and heats.

## Rules that must always hold
1. Nobody can see or work out another judge's mark for a ride until the whole panel's are in, not
   even from the standings.
2. A ride's score is the average of the panel's marks, less exactly one highest and one lowest, even
   when marks are equal. Each seat gives one mark and no judge gives two, even after substitutions.
3. A surfer's total is their best two waves, and a penalty takes only the organizer's share of the
   second.
4. A flag costs a surfer nothing unless the heat's head judge upholds it.
5. A heat isn't final while a mark or a ruling is outstanding, and a final heat never changes. A
   ride or a flag is never dropped or moved to another surfer to get round that.
6. Only I can give or change my mark, and nobody can change it once the marks are shown.
7. Whatever the service has acknowledged survives a crash.

## Other rules
- Sealed marks are hidden from the head judge and the organizers too. Who has marked isn't hidden.
- Once a ride is scored, everyone who's signed in sees which judge gave which mark.
- The head judge doesn't mark, unless the organizer also puts them on the panel.
- A score is rounded to the nearest hundredth, with a half going up. A penalty is rounded down.
- A missing wave counts as 0.
- A penalty follows whichever wave is second best, and the third doesn't replace a penalized one.
- Ties: equal totals are split by the best wave, then the third best, the fourth and so on. Surfers
  who are still level share a place.
- Corrections: a judge can change their mark until the ride's last is in. After that, or for a ride
  that was logged by mistake, the head judge voids it, and it can be logged and marked again.
- Voiding can't be undone. A void ride shows no marks, and doesn't hold up the final result. It
  still counts toward a heat's 300 rides, so in a heat that's full its wave can't be logged again.
- Absent judges: a panel never shrinks. The organizer names a substitute, who may be the head judge.
  The marks already given stand, and the substitute owes the rest. A substitution is refused if it
  would give one judge two marks on a ride.
- A wave counts if it was caught from the start up to, but not at, the end. Rides can be logged,
  marked and flagged after the end, until the heat is final. A stop never cuts off a wave that has
  been logged: if need be, the heat ends a millisecond after it.
- A heat that was stopped can't be started again, and stays ended even if the server's clock is set
  back. Any other heat goes by that clock until it's final, so setting it back gives the heat more
  time, even if its time had run out. A heat can't be final before it has ended.
- The head judge can reverse a ruling until the heat is final.
- A heat's surfers, length and penalty are fixed when it's planned. To mend them, remove the heat
  before it starts, and plan another.
- Two surfers in a heat can't have names that differ only in case or in spaces at either end. A ride
  or a flag has to spell the name as the plan does.
