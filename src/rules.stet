// The routes for the station's rules.
import error
import tzdata
import server/http { Request, Response, SignedIn, Staff }
import server/verbs { Verbs }
import ./policy { Policy }
import ./state { database }

pub fn add_routes(edit router: http.Router<Text>) {
  router.read("GET /rules", show_rules)

  // allow(mass-assignment): the director sets every field of the policy
  router.write("PUT /rules", set_rules)
}

fn show_rules(_: SignedIn<Text>) -> Policy { error.found(database.state().policy) }

fn set_rules(caller: Staff<Text>, request: Request, new: Policy) -> Response {
  _ = error.check_field("time_zone", tzdata.load(new.time_zone), "isn't a known time zone")
  database.write(request, caller, (state, _) => {
    state.policy = new
    http.json_of(200, new)
  })
}
