// The routes for the schedule of shows.
import error
import json { Json }
import server/http { Created, Reply, Request, Response, SignedIn, Staff }
import server/saved_state { Tx }
import server/verbs { Verbs }
import ./catalog { PageSize }
import ./names { VisibleName }
import ./slots { Instant, Slot }
import ./state { database, Show, State }

pub fn add_routes(edit router: http.Router<Text>) {
  router.read("GET /shows", list_shows)
  router.write("POST /shows", add_show)
  router.read("GET /shows/:id", get_show)
  router.write("PUT /shows/:id", change_show)
  router.write("DELETE /shows/:id", delete_show)
}

data NewShow is Json { name: VisibleName, presenter_id: Text, starts_at: Moment, news_at: Moment }

pub data ShowView { id: Text, name: Text, presenter_id: Text, starts_at: Moment, news_at: Moment }
pub ShowView is Json

pub fn view_of(id: Str, show: Show) -> ShowView {
  ShowView {
    id,
    name: show.name,
    presenter_id: show.presenter_id,
    starts_at: Moment.from_seconds(show.slot.start),
    news_at: Moment.from_seconds(show.slot.news),
  }
}

fn instant_in(field: Str, moment: Moment) -> Instant {
  error.check_field(field, slots.instant_of(moment), "must be a whole second, from 1970 to 9891")
}

fn NewShow.to_show(self, tx: Tx) -> Show {
  slot = error.check_field(
    "news_at",
    Slot.between(instant_in("starts_at", @starts_at), instant_in("news_at", @news_at)),
    "must be after starts_at, by at most 24 hours",
  )
  presenter = error.check_field("presenter_id", tx.members.get(@presenter_id), "isn't a presenter")
  Show { name: @name, presenter_id: presenter.id, slot }
}

fn book(edit state: State, id: Str, show: Show) {
  if not state.has_room_for(id, show.slot) {
    fail error.conflict("Another show is on at that time.")
  }

  state.shows.put(id, show)
}

fn add_show(caller: Staff<Text>, request: Request, new: NewShow) -> Response {
  database.write(request, caller, (state, tx) => {
    (id, show) = (tx.new_id(), new.to_show(tx))
    book(edit state, id, show)
    Created(view_of(id, show)).respond()
  })
}

fn change_show(caller: Staff<Text>, request: Request, id: Str, new: NewShow) -> Response {
  database.write(request, caller, (state, tx) => {
    if not state.shows.has(id) { fail error.not_found() }
    show = new.to_show(tx)
    book(edit state, id, show)
    http.json_of(200, view_of(id, show))
  })
}

fn delete_show(caller: Staff<Text>, request: Request, id: Str) -> Response {
  database.write(request, caller, (state, _) => {
    if not state.shows.has(id) { fail error.not_found() }
    state.shows.remove(id)
    state.orders.remove(id)
    http.empty(204)
  })
}

fn get_show(_: SignedIn<Text>, id: Str) -> ShowView {
  view_of(id, error.found(database.state().shows.get(id)))
}

data ShowSearch is http.Query { from: Moment?, cursor: Text = "", limit: PageSize = 50 }
data Shows is Json { shows: List<ShowView>, next: Text? }

fn list_shows(_: SignedIn<Text>, request: Request, search: ShowSearch) -> Shows {
  earliest = instant_in("from", search.from else Moment.epoch())
  database.read(request, state => {
    in_order = state.shows.all_by(it => it.start).from(earliest)
    page = in_order.page(search.cursor, search.limit, (id, show) => view_of(id, show))
    Shows { shows: page.items, next: page.next }
  })
}
