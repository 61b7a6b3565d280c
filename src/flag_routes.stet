// Flagging interference, and ruling on it.
import error
import json { Json }
import server/http { Request, Response, SignedIn }
import server/verbs { Verbs }
import ./access { change_heat }
import ./heat { Incident, Note }
import ./state { database }
import ./views { FlagView, flag_view }

pub fn add(edit router: http.Router<Text>) {
  router.write("POST /heats/:id/flags", add_flag)
  router.read("GET /heats/:id/flags", list_flags)
  router.write("PUT /heats/:id/flags/:flag/ruling", rule_on_flag)
}

data NewFlag is Json { surfer: Text, note: Note = "" }

fn add_flag(caller: SignedIn<Text>, request: Request, id: Str, new: NewFlag) -> Response {
  database.write(request, caller, (state, tx) => {
    heat = change_heat(
      edit state,
      tx,
      id,
      :flag,
      it => it.add_flag(tx.user_id, new.surfer, new.note, tx.now),
    )
    http.json_of(201, flag_view(heat, heat.flags.size))
  })
}

data FlagList is Json { flags: List<FlagView> }

fn list_flags(_: SignedIn<Text>, request: Request, id: Str) -> FlagList {
  database.read(request, state => {
    heat = error.found(state.heats.get(id))
    FlagList { flags: List.filled_by(heat.flags.size, at => flag_view(heat, at + 1)) }
  })
}

// A ruling can be reversed, but not put back to pending.
type Decision = upheld | dismissed

data NewRuling is Json { ruling: Decision, incident: Incident? }
  where ruling is :upheld or incident is none, "only an upheld flag can have an incident"

fn rule_on_flag(
  caller: SignedIn<Text>,
  request: Request,
  id: Str,
  flag: Int,
  new: NewRuling,
) -> Response {
  database.write(request, caller, (state, tx) => {
    heat = change_heat(edit state, tx, id, :rule, it => match new.ruling {
      :upheld => it.uphold(flag, new.incident)
      :dismissed => it.dismiss(flag)
    })

    http.json_of(200, flag_view(heat, flag))
  })
}
