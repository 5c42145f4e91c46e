// The station's rules, and its schedule of shows.
import server/scenarios { Reply }
import ../main { with_server }
import ./requests {
  Rules, add_presenter, at_once, book, book_utc, log_in, refused_field, show, statuses_of, submit,
  texts_in, track, violations_in,
}
import ./setups { set_up_station }

with scenarios

test "the director sets the rules, and a mistake in them is refused" {
  rules = `{"time_zone":"America/Chicago",`
    + `"limits":[{"per":"artist","max_plays":2,"minutes":180,"in_a_row":false}],`
    + `"explicit_hours":[{"from":"22:00","until":"06:00"}],"min_local_percent":25}`

  with_server(() => {
    dee = log_in("dee")
    expect dee.get("/rules").status() == 404
    expect dee.put("/rules", rules).status() == 200

    mistakes = [
      ("Chicago", "Nowhere"),
      ("06:00", "22:00"),
      ("22:00", "10pm"),
      ("180", "0"),
      ("25", "101"),
      (`,"min_local_percent":25`, ""),
    ]

    for (right, wrong) in mistakes {
      expect dee.put("/rules", rules.replace(right, wrong)).status() == 400
    }

    expect dee.get("/rules").body == rules
  })
}

test "the director schedules, moves and cancels shows" {
  with_server(() => {
    dee = log_in("dee")
    (ann, ann_id) = add_presenter(dee, "ann")
    noon = dee.post("/shows", show(ann_id, "12:00:00", "13:00:00")).text_at("id")
    expect dee.post("/shows", show(ann_id, "11:00:00", "12:00:01")).status() == 409
    expect dee.post("/shows", show(ann_id, "11:00:00", "11:00:00")).status() == 400
    expect dee.post("/shows", show(ann_id, "11:00:00.5", "12:00:00")).status() == 400
    expect dee.post("/shows", show("nobody", "11:00:00", "12:00:00")).status() == 400
    expect dee.post("/shows", show(ann_id, "11:00:00", "12:00:00")).status() == 201
    expect ann.get("/shows").text_at("shows.1.id") == noon
    expect ann.get("/shows?from=2027-03-02T18:00:00Z").text_at("shows.0.id") == noon

    expect dee.put("/shows/{noon}", show(ann_id, "11:30:00", "13:00:00")).status() == 409
    expect dee.put("/shows/{noon}", show(ann_id, "12:03:00", "13:00:00")).status() == 200
    expect ann.get("/shows/{noon}").text_at("starts_at") == "2027-03-02T18:03:00.000Z"
    expect dee.delete("/shows/{noon}").status() == 204
    expect ann.get("/shows/{noon}").status() == 404
  })
}

test "a show that's moved and given to another presenter keeps its order" {
  with_server(() => {
    dee = set_up_station(Rules {}, [track("x", ["Kite"], explicit: true)])
    ((ann, ann_id), (bo, bo_id)) = (add_presenter(dee, "ann"), add_presenter(dee, "bo"))
    path = book(dee, show(ann_id, "18:00:00", "18:10:00", offset: "Z"))
    expect violations_in(submit(ann, path, "x")).is_empty()

    expect dee.put(path, show(bo_id, "18:03:00", "18:13:00", offset: "Z")).status() == 200
    report = bo.get("{path}/order")
    expect texts_in(report, "items", "track.id") == ["x"]
    expect report.text_at("items.0.starts_at") == "2027-03-02T18:03:00.000Z"
    expect violations_in(report) == ["explicit_hours at 1"]
    expect submit(ann, path, "x").status() == 403 and submit(bo, path, "x").status() == 200
  })
}

// When each of the shows on a page starts, as in "18:00".
fn starts_in(page: Reply) -> List<Text> {
  texts_in(page, "shows", "starts_at")
    .map(time => copy time.trim_prefix("2027-03-02T").trim_suffix(":00.000Z"))
}

test "shows are listed in pages by when they start, from any whole second" {
  with_server(() => {
    dee = set_up_station(Rules {}, [])
    for tens in [2, 1, 0] { _ = book_utc(dee, "18:{tens}0:00", "18:{tens + 1}0:00") }

    first_page = dee.get("/shows?limit=2")
    expect starts_in(first_page) == ["18:00", "18:10"]
    last_page = dee.get("/shows?limit=2&cursor={first_page.text_at("next")}")
    expect starts_in(last_page) == ["18:20"] and not last_page.contains("next")

    expect starts_in(dee.get("/shows?from=2027-03-02T18:00:01Z")) == ["18:10", "18:20"]
    expect refused_field(dee.get("/shows?from=2027-03-02T18:00:00.5Z")) == "from"
  })
}

test "when two shows are booked for one hour at once, only one gets it" {
  with_server(() => {
    dee = log_in("dee")
    booking = show(add_presenter(dee, "ann").1, "12:00:00", "13:00:00")
    answers = at_once(() => dee.post("/shows", booking), () => dee.post("/shows", booking))
    expect statuses_of(answers).sorted() == [201, 409]
  })
}
