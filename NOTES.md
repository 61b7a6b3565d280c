# Notes

## Open questions for the owner
- **Should a penalty cost anything to a surfer with only one wave?** The spec takes it from the
  second-best wave, so today it costs nothing until they have a second.
- **What does a second upheld flag against one surfer do?** Today each takes the organizer's share
  again, up to the whole second-best wave, and nobody is disqualified. So if two judges flag one
  incident, the head judge should uphold one flag and dismiss the other.
- **Does "any judge" include one who isn't working that heat?** Today only its panel and its head
  judge may flag.
- **Is one server one contest?** Today it is: all organizers share all judges and heats.

## Rules that must always hold
1. Nobody can see or work out another judge's mark for a ride until the whole panel's are in, not
   even from the standings.
2. A ride's score is the average of the panel's marks, less exactly one highest and one lowest, even
   when marks are equal.
3. A surfer's total is their best two waves, and a penalty takes only the organizer's share of the
   second.
4. A flag costs a surfer nothing unless the heat's head judge upholds it.
5. A heat isn't final while a mark or a ruling is outstanding, and a final heat never changes.
6. Only I can give or change my mark, and nobody can change it once the marks are shown.
7. Whatever the service has acknowledged survives a crash.
