// The contest's judges, and their tokens.
import codec
import json { Json }
import server/auth
import server/http { Request, Response, Staff }
import server/verbs { Verbs }
import ./names { Name }
import ./state { database, Judge }

pub fn add(edit router: http.Router<Text>) { router.write("POST /judges", add_judge) }

data NewJudge is Json { name: Name }
data JudgeView is Json { id: Text, name: Text }

fn add_judge(caller: Staff<Text>, request: Request, new: NewJudge) -> Response {
  token = auth.new_token()
  database.write(request, caller, (state, tx) => {
    id = tx.new_id()
    state.judges.insert(id, Judge { name: new.name, token_hash: codec.hex(token.hash) })
    http.json_of(201, JudgeView { id, name: new.name }).with_token("token", token)
  })
}
