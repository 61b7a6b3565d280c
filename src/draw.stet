// How surfers go from one heat to the next.
import error
import server/store
import ./heat { Heat, Qualifier }
import ./names { Name }
import ./standings { sole_holder }

// Finds a heat by an earlier heat and a place that it takes from it. The store refuses any change
// that would let two heats take one place.
pub data HeatIndexes { takes: store.Index<(Text, Int)> }

pub HeatIndexes is store.Indexes<Text, Heat> {
  fn add_keys(edit self, _id: Text, heat: Heat) {
    claim every key: (Text, Int) {
      @takes.has(key)
        == ((old @takes).has(key)
          or any qualifier in heat.plan.qualifiers { key == (qualifier.heat, qualifier.place) })
    }

    for qualifier in heat.plan.qualifiers { @takes.add_unique((qualifier.heat, qualifier.place)) }
  }
}

pub type Heats = store.Table<Text, Heat, store.InMemory, HeatIndexes>

pub fn is_taken(heats: Heats, id: Str, place: Int) -> Bool {
  claim result == any later_id: Text {
    heats.row(later_id) is some(later) and any qualifier in later.plan.qualifiers {
      qualifier.heat == id and qualifier.place == place
    }
  }

  heats.count_by(it => it.takes, (id, place)) > 0
}

// Fails unless a new heat can take these places. Each refusal is tried on them all before the next.
pub fn check_qualifiers(heats: Heats, qualifiers: [Qualifier]) {
  claim succeeds == every at, wanted in qualifiers {
    heats.row(wanted.heat) is some(earlier)
      and 1 <= wanted.place <= earlier.plan.size()
      and not (qualifiers[..at].has(wanted) or is_taken(heats, wanted.heat, wanted.place))
      and not (earlier.is_final and sole_holder(earlier, wanted.place) is none)
  }

  sizes = qualifiers.map(wanted => {
    heats.read(wanted.heat, heat => heat.plan.size())
      else fail error.bad_request("There's no such heat.", code: "unknown_heat")
  })

  for at, wanted in qualifiers {
    if not (1 <= wanted.place <= sizes[at]) {
      fail error.bad_request("That heat has no place {wanted.place}.", code: "bad_place")
    }
  }

  for at, wanted in qualifiers {
    if qualifiers[..at].has(wanted) or is_taken(heats, wanted.heat, wanted.place) {
      fail error.conflict("Place {wanted.place} is already taken.", code: "place_taken")
    }
  }

  for wanted in qualifiers {
    earlier = earlier_heat(heats, wanted)
    if earlier.is_final { check_held_alone(earlier, wanted.place) }
  }
}

// Fails if a shared place covers one that advances, or that a later heat takes from this one.
pub fn check_places_held_alone(heats: Heats, id: Str, heat: Heat) {
  claim succeeds == every place in 1..=heat.plan.size() {
    if place <= heat.plan.advancing or is_taken(heats, id, place) {
      sole_holder(heat, place) is not none
    }
  }

  for place in 1..=heat.plan.size() {
    if place <= heat.plan.advancing or is_taken(heats, id, place) { check_held_alone(heat, place) }
  }
}

fn check_held_alone(heat: Heat, place: Int) {
  if sole_holder(heat, place) is none {
    fail error.conflict("Surfers are tied for place {place}.", code: "tie_unresolved")
  }
}

// Fails if a later heat draws from this one.
pub fn check_unused(heats: Heats, id: Str, heat: Heat) {
  claim succeeds == every place in 1..=heat.plan.size() { not is_taken(heats, id, place) }

  for place in 1..=heat.plan.size() {
    if is_taken(heats, id, place) {
      fail error.conflict("A later heat takes place {place}.", code: "heat_in_use")
    }
  }
}

// Who each of the heat's qualifiers is, or none until their earlier heat is final.
pub fn qualifier_names(heats: Heats, heat: Heat) -> List<Name?> {
  claim result.size == heat.plan.qualifiers.size

  // This steadies the proof of `State.rules` for the route that starts a heat, as the claims of
  // `Heat.start` do. Without it, that proof's search can run out.
  claim if heat.period is none {
    every at, wanted in heat.plan.qualifiers {
      if result[at] is some(surfer) {
        heats.row(wanted.heat) is some(earlier)
          and earlier.is_final
          and sole_holder(earlier, wanted.place) == surfer
      }
    }
  }

  if heat.period is not none { return heat.qualified.map(surfer => some(surfer)) }
  heat.plan.qualifiers.map(qualifier => qualifier_name(heats, qualifier))
}

fn qualifier_name(heats: Heats, qualifier: Qualifier) -> Name? {
  earlier = earlier_heat(heats, qualifier)
  if earlier.is_final { sole_holder(earlier, qualifier.place) } else { none }
}

fn earlier_heat(heats: Heats, qualifier: Qualifier) -> Heat {
  heats.get(qualifier.heat) else panic("a heat that's drawn from isn't removed")
}
