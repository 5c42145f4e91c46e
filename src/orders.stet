// The routes for a show's running order.
import error
import json { Json }
import server/http { Request, SignedIn }
import server/verbs { Verbs }
import ./lookup
import ./reports { Report, report_on }
import ./state { database, director_role, Entries, Order }

pub fn add_routes(edit router: http.Router<Text>) {
  router.with(http.Options { cpu: 10s }, group => {
    group.read("GET /shows/:id/order", show_order)
    group.write("PUT /shows/:id/order", submit_order)
  })
}

// A report isn't stored, because the rules, the catalog and the shows around it can all change.
fn show_order(_: SignedIn<Text>, request: Request, id: Str) -> Report {
  database.read(request, state => report_on(state, id))
}

data NewOrder is Json { items: Entries }

fn submit_order(caller: SignedIn<Text>, request: Request, id: Str, new: NewOrder) -> Report {
  _ = database.write(request, caller, (state, tx) => {
    show = error.found(state.shows.get(id))
    if show.presenter_id != tx.user_id and tx.role < director_role {
      fail error.forbidden("this is another presenter's show")
    }

    _ = lookup.policy_of(state)  // An order that can't be checked isn't saved.
    for index, entry in new.items {
      if entry is :track(track_id) and not state.tracks.has(track_id) {
        unknown = error.bad_request("that track isn't in the catalog", code: "unknown_track")
        fail error.with_field(unknown, "items[{index}].track")
      }
    }

    state.orders.put(id, Order { entries: new.items })
    http.empty(204)
  })

  // Checking comes after saving, so that of two clashing orders, at least the second is told. It's
  // outside the change because it can take a second, and other writers would have to wait.
  database.read(request, state => report_on(state, id))
}
