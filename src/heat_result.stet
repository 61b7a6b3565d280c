// Recording a heat's tiebreak, and that it's final. ties.stet and finalizing.stet work those out.
part of heat

// Two surfers whom neither their totals nor the countback can split. ties.stet has the terms.
pub data Tie { surfer: Name, rival: Name }

// Records a surf-off or the contest's seeding. `ties` are the ones that stand now.
pub fn Heat.set_tiebreak(edit self, tiebreak: [Text], ties: [Tie], now: Moment) {
  claim succeeds
    == ((old self).status(now) is :ended
      and tiebreak.size == (old self).surfers().size
      and every surfer in (old self).surfers() { tiebreak.has(surfer) })
  claim if succeeds { self == Heat { ..old self, tiebreak, ruled_ties: ties } }

  @check_not_final()
  @check_ended(now)
  if tiebreak.size != @surfers().size or not @surfers().all(surfer => tiebreak.has(surfer)) {
    fail error.bad_request("The order has to name each surfer once.", code: "bad_order")
  }

  @tiebreak = tiebreak
  @ruled_ties = ties
}

fn Heat.withdraw_tiebreak(edit self) {
  @tiebreak = none
  @ruled_ties = []
}

// The last step of `finalizing.finalize`, which has the conditions.
pub fn Heat.set_final(edit self) {
  proved require @period is not none
  proved require every ride in @rides { ride.judging is not :open(_) }
  proved require every flag in @flags { flag.ruling is not :pending }
  claim self == (old self).as_final()

  @is_final = true
}

pub spec fn Heat.as_final(self) -> Heat { Heat { ..self, is_final: true } }
