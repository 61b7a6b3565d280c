// What the organizer decides about a heat, before it starts.
part of heat

// How many surfers a heat has, with its qualifiers. `Plan.check_size` checks both limits.
type HeatSize = Int where 2 <= it <= 8

// Either a heat's named surfers or its qualified ones. This has no minimum, since the other list
// may hold them all. The message is `HeatSize`'s whole rule, which a list of more than 8 always
// breaks.
pub type Surfers = List<Name> where it.size <= 8, "must have 2 to 8 surfers"

// Whoever has this place in an earlier heat, once that's final.
pub data Qualifier { heat: Text, place: Int }

// Judges' ids.
pub type Panel = List<Text> where min_panel <= it.size <= max_panel, "must have 3 to 9 judges"

pub type Minutes = Int where 1 <= it <= 240

// What the organizer decides. The head judge may have a seat on the panel, but needn't.
pub data Plan is Json {
  name: Name,
  surfers: Surfers,
  qualifiers: List<Qualifier> = [],
  panel: Panel,
  head_judge: Text,
  minutes: Minutes,
  penalty_percent: Percent,  // how much of the second-best wave one penalty removes
  advancing: Int = 1,        // how many go through, though a later heat can take any place
}

// How many surfers the heat has, once its qualifiers are in.
pub fn Plan.size(self) -> Int { @surfers.size + @qualifiers.size }

// This isn't a `where`, since a record's can't say which field is at fault.
pub fn Plan.check_size(self) {
  _ = error.check_field("surfers", HeatSize.of(@size()), "must have 2 to 8 surfers")
}

// This isn't a `where`, since it has to come after a plan's other refusals.
pub fn Plan.check_advancing(self) {
  if not (1 <= @advancing < @size()) {
    fail error.bad_request(
      "At least one surfer has to advance, and at least one can't.",
      code: "bad_advancing",
    )
  }
}
