// Replacing a heat's judges when they're absent.
part of heat

// `joining` takes the seat, and the marks that are owed from it. The marks that `leaving` has given
// stand, since the substitute may not have seen those waves.
pub fn Heat.substitute(edit self, leaving: Str, joining: Str) {
  // An absent judge needn't hold up a heat, since anyone who is new to it can take their seat.
  claim if not old @is_final
      and (old @plan.panel).has(leaving)
      and not (old @plan.panel).has(joining)
      and not (old @rides).any(
        ride => ride.judging is :open(seats) and seats.any(seat => seat.judge == joining)
      ) {
    succeeds
  }

  claim if succeeds { @plan.panel.has(joining) and not @plan.panel.has(leaving) }

  @check_not_final()
  if not @plan.panel.has(leaving) {
    fail error.conflict("The judge who is leaving isn't on the panel.", code: "not_on_panel")
  }

  if @plan.panel.has(joining) {
    fail error.conflict(
      "The judge who is joining is already on the panel.",
      code: "already_on_panel",
    )
  }

  // A judge who left may come back in another seat.
  if @rides.find_where(ride => ride.awaits(leaving) and ride.has_seat_for(joining)) is some(at) {
    fail error.conflict("That judge would mark ride {at + 1} twice.", code: "would_mark_twice")
  }

  @plan.panel = @plan.panel.map(judge => if judge == leaving { Text(joining) } else { judge })
  @rides = @rides.map(ride => ride.handed_over(leaving, joining))
}

pub fn Heat.set_head_judge(edit self, judge: Str) {
  @check_not_final()
  @plan.head_judge = judge
}
