// Logging rides, and marking them.
import error
import json { Json }
import server/http { Request, Response, SignedIn }
import server/verbs { Verbs }
import ./access { change_heat, heat_to_change }
import ./ride { Reason }
import ./scoring { Mark }
import ./state { State, database }
import ./views { RideView, ride_view }

pub fn add(edit router: http.Router<Text>) {
  router.write("POST /heats/:id/rides", add_ride)
  router.read("GET /heats/:id/rides", list_rides)
  router.read("GET /heats/:id/rides/:ride", show_ride)
  router.write("POST /heats/:id/rides/:ride/void", void_ride)
  router.write("PUT /heats/:id/rides/:ride/mark", give_mark)
  router.read("GET /heats/:id/rides/:ride/mark", show_own_mark)
}

// A ride that's logged after the heat has ended needs its `caught_at`.
data NewRide is Json { surfer: Text, caught_at: Moment?, another_wave: Bool = false }

fn add_ride(caller: SignedIn<Text>, request: Request, id: Str, new: NewRide) -> Response {
  database.write(request, caller, (state, tx) => {
    heat = change_heat(
      edit state,
      tx,
      id,
      :run,
      it => it.add_ride(new.surfer, new.caught_at, tx.now, new.another_wave),
    )
    http.json_of(201, ride_view(heat, heat.rides.size))
  })
}

data RideList is Json { rides: List<RideView> }

fn list_rides(_: SignedIn<Text>, request: Request, id: Str) -> RideList {
  database.read(request, state => {
    heat = error.found(state.heats.get(id))
    RideList { rides: List.filled_by(heat.rides.size, at => ride_view(heat, at + 1)) }
  })
}

fn show_ride(_: SignedIn<Text>, request: Request, id: Str, ride: Int) -> RideView {
  database.read(request, state => ride_view(error.found(state.heats.get(id)), ride))
}

data NewVoid is Json { reason: Reason? }

fn void_ride(
  caller: SignedIn<Text>,
  request: Request,
  id: Str,
  ride: Int,
  body: http.Body,
  new: http.Later<NewVoid>,
) -> Response {
  // `request.has_body()` won't do, since it's true of an empty body that's sent in chunks.
  reason = if body.bytes.is_empty() { none } else { new.read().reason }
  database.write(request, caller, (state, tx) => {
    heat = change_heat(edit state, tx, id, :rule, it => it.void_ride(ride, reason))
    http.json_of(200, ride_view(heat, ride))
  })
}

data OwnMark is Json { mark: Mark }

fn give_mark(
  caller: SignedIn<Text>,
  request: Request,
  id: Str,
  ride: Int,
  given: OwnMark,
) -> Response {
  database.write(request, caller, (state, tx) => {
    _ = heat_to_change(state, tx, id, :mark)
    http.json_of(200, ride_view(state.give_mark(tx, id, ride, given.mark), ride))
  })
}

fn show_own_mark(caller: SignedIn<Text>, id: Str, ride: Int) -> OwnMark {
  claim before State.own_mark(_, whose, _, _) { whose.id == caller.id }

  OwnMark { mark: error.found(database.state().own_mark(caller, id, ride)) }
}
