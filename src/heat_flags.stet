// Flagging interference in a heat, and ruling on it.
part of heat

pub type Note = Text where it.char_count() <= 200, "can have up to 200 characters"

// Upheld flags against one surfer that have the same number are for one incident.
pub type Incident = Int where it >= 1
pub type Ruling = pending | upheld(Incident) | dismissed

// A judge's report that `surfer` hindered one who had the right of way.
pub data Flag {
  surfer: Text,
  note: Note,
  raised_by: Text,
  raised_at: Moment,
  ruling: Ruling = :pending,
}

pub fn Flag.incident(self) -> Incident? {
  :upheld(incident) = @ruling else return none
  incident
}

// Like `max_rides`, this keeps a heat's row small.
const max_flags_per_judge = 20

pub fn Heat.flag(self, number: Int) -> Flag { @flags[index_of(number, @flags.size)] }

pub fn Heat.add_flag(edit self, judge: Str, surfer: Str, note: Note, now: Moment) {
  @check_not_final()
  @check_surfer(surfer)
  @check_started()
  if @flags.count(flag => flag.raised_by == judge) >= max_flags_per_judge {
    fail error.conflict(
      "A judge can raise {max_flags_per_judge} flags in a heat.",
      code: "too_many_flags",
    )
  }

  @flags.push(Flag { surfer, note, raised_by: judge, raised_at: now })
}

pub fn Heat.uphold(edit self, number: Int, given_incident: Incident?) {
  // The head judge has to give a number only if the flag has none and its surfer has an incident.
  claim succeeds
    == (not old @is_final
      and (old @flags).get(number - 1) is some(named)
      and (given_incident is not none or named.ruling is :upheld(_) or every flag in old @flags {
        flag.surfer != named.surfer or flag.ruling is not :upheld(_)
      }))

  claim if succeeds {
    before = old @flags[number - 1].ruling
    kept: Incident = if before is :upheld(incident) { incident } else { 1 }
    is_ruled(old self, self, number, :upheld(given_incident else kept))
  }

  @check_not_final()
  at = index_of(number, @flags.size)
  incident = given_incident else @flags[at].incident() else @first_incident(@flags[at].surfer)
  @flags[at].ruling = :upheld(incident)
}

// Once a surfer has an incident, only the head judge knows whether a flag is for the same one.
fn Heat.first_incident(self, surfer: Str) -> Incident {
  if @flags.any(flag => flag.surfer == surfer and flag.ruling is :upheld(_)) {
    fail error.conflict(
      "A flag against that surfer is already upheld, so say which incident this one is for.",
      code: "incident_needed",
    )
  }

  1
}

pub fn Heat.dismiss(edit self, number: Int) {
  claim succeeds == (not old @is_final and 1 <= number <= (old @flags).size)
  claim if succeeds { is_ruled(old self, self, number, :dismissed) }

  @check_not_final()
  @flags[index_of(number, @flags.size)].ruling = :dismissed
}

// Whether the flag with this number was given this ruling, and no other flag's has changed.
spec fn is_ruled(was: Heat, now: Heat, number: Int, ruling: Ruling) -> Bool {
  now.flags.size == was.flags.size and every at, flag in now.flags {
    flag.ruling == if at == number - 1 { ruling } else { was.flags[at].ruling }
  }
}

pub fn Heat.incidents(self, surfer: Str) -> Set<Incident> {
  claim every incident: Incident { result.has(incident) == stands(@flags, surfer, incident) }

  Set.of(@flags.filter(flag => flag.surfer == surfer).filter_map(flag => flag.incident()))
}

// Whether any flag against the surfer is upheld as this incident.
pub spec fn stands(flags: [Flag], surfer: Str, incident: Incident) -> Bool {
  any flag in flags { flag.surfer == surfer and flag.ruling == :upheld(incident) }
}
