// The contest's judges, and their tokens.
import codec
import error
import json { Json }
import server/auth
import server/http { Request, Response, SignedIn, Staff }
import server/verbs { Verbs }
import ./names { Name }
import ./paging { Wanted }
import ./state { database, Judge }

pub fn add(edit router: http.Router<Text>) {
  router.write("POST /judges", add_judge)
  router.read("GET /judges", list_judges)
  router.write("POST /judges/:id/token", replace_token)
}

data NewJudge is Json { name: Name }
data JudgeView is Json { id: Text, name: Text }

fn add_judge(caller: Staff<Text>, request: Request, new: NewJudge) -> Response {
  token = auth.new_token()
  database.write(request, caller, (state, tx) => {
    id = tx.new_id()
    state.judges.insert(id, Judge { name: new.name, token_hash: codec.hex(token.hash) })
    http.json_of(201, JudgeView { id, name: new.name }).with_token("token", token)
  })
}

data JudgeList is Json { judges: List<JudgeView>, next: Text? }

fn list_judges(_: SignedIn<Text>, request: Request, wanted: Wanted) -> JudgeList {
  database.read(request, state => {
    page = state.judges.all()
      .page(wanted.from, wanted.limit, (id, judge) => JudgeView { id, name: judge.name })
    JudgeList { judges: page.items, next: page.next }
  })
}

// For a token that was lost or stolen. The old one stops working.
fn replace_token(caller: Staff<Text>, request: Request, id: Str) -> Response {
  token = auth.new_token()
  database.write(request, caller, (state, _) => {
    var judge = error.found(state.judges.get(id))
    judge.token_hash = codec.hex(token.hash)
    state.judges.put(id, judge)
    http.json_of(200, JudgeView { id, name: judge.name }).with_token("token", token)
  })
}
