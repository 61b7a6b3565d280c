// One heat, and the ways in which it can change. It knows nothing of callers or of the store.
import error
import json { Json }
import unicode
import server/store
import ./names { Name }
import ./scoring { max_panel, min_panel }

pub type Surfers = List<Name> where 2 <= it.size <= 8, "must have 2 to 8 surfers"

// Judges' ids.
pub type Panel = List<Text> where min_panel <= it.size <= max_panel, "must have 3 to 9 judges"

pub type Minutes = Int where 1 <= it <= 240
pub type Percent = Int where 0 <= it <= 100

// What the organizer decides. The head judge may have a seat on the panel, but needn't.
pub data Plan is Json {
  name: Name,
  surfers: Surfers,
  panel: Panel,
  head_judge: Text,
  minutes: Minutes,
  penalty_percent: Percent,  // how much of the second-best wave one penalty removes
}

pub type Heat { pub readonly plan: Plan }

pub Heat is store.Row

pub fn Heat.new(plan: Plan) -> Heat {
  if Set.of(plan.surfers.map(surfer => unicode.name_key(surfer))).size < plan.surfers.size {
    fail error.bad_request("Two surfers have the same name.", code: "repeated_surfer")
  }

  if Set.of(plan.panel).size < plan.panel.size {
    fail error.bad_request("A judge can have only one seat on the panel.", code: "repeated_judge")
  }

  Heat { plan }
}
