// Flagging interference, and ruling on it.
import error
import json { Json }
import server/http { Request, Response, SignedIn }
import server/verbs { Verbs }
import ./access { change_heat }
import ./heat { Note }
import ./state { database }
import ./views { FlagView, flag_view }

pub fn add(edit router: http.Router<Text>) {
  router.write("POST /heats/:id/flags", add_flag)
  router.read("GET /heats/:id/flags", list_flags)
}

data NewFlag is Json { surfer: Text, note: Note = "" }

fn add_flag(caller: SignedIn<Text>, request: Request, id: Str, new: NewFlag) -> Response {
  change_heat(caller, request, id, :flag, (heat, tx) => {
    number = heat.add_flag(tx.user_id, new.surfer, new.note, tx.now)
    http.json_of(201, flag_view(heat, number))
  })
}

data FlagList is Json { flags: List<FlagView> }

fn list_flags(_: SignedIn<Text>, request: Request, id: Str) -> FlagList {
  database.read(request, state => {
    heat = error.found(state.heats.get(id))
    FlagList { flags: List.filled_by(heat.flags.size, at => flag_view(heat, at + 1)) }
  })
}
