// The station's rules, and its schedule of shows.
import server/scenarios
import ../main { with_server }
import ./requests { add_presenter, at_once, log_in, show, statuses_of }

with scenarios

test "the director sets the rules, and a mistake in them is refused" {
  rules = `{"time_zone":"America/Chicago",`
    + `"limits":[{"per":"artist","max_plays":2,"minutes":180,"in_a_row":false}],`
    + `"explicit_hours":[{"from":"22:00","until":"06:00"}],"min_local_percent":25}`

  with_server(() => {
    dee = log_in("dee")
    expect dee.get("/rules").status() == 404
    expect dee.put("/rules", rules).status() == 200

    mistakes = [
      ("Chicago", "Nowhere"),
      ("06:00", "22:00"),
      ("22:00", "10pm"),
      ("180", "0"),
      ("25", "101"),
      (`,"min_local_percent":25`, ""),
    ]

    for (right, wrong) in mistakes {
      expect dee.put("/rules", rules.replace(right, wrong)).status() == 400
    }

    expect dee.get("/rules").body == rules
  })
}

test "the director schedules, moves and cancels shows" {
  with_server(() => {
    dee = log_in("dee")
    (ann, ann_id) = add_presenter(dee, "ann")
    noon = dee.post("/shows", show(ann_id, "12:00:00", "13:00:00")).text_at("id")
    expect dee.post("/shows", show(ann_id, "11:00:00", "12:00:01")).status() == 409
    expect dee.post("/shows", show(ann_id, "11:00:00", "11:00:00")).status() == 400
    expect dee.post("/shows", show(ann_id, "11:00:00.5", "12:00:00")).status() == 400
    expect dee.post("/shows", show("nobody", "11:00:00", "12:00:00")).status() == 400
    expect dee.post("/shows", show(ann_id, "11:00:00", "12:00:00")).status() == 201
    expect ann.get("/shows").text_at("shows.1.id") == noon
    expect ann.get("/shows?from=2027-03-02T18:00:00Z").text_at("shows.0.id") == noon

    expect dee.put("/shows/{noon}", show(ann_id, "11:30:00", "13:00:00")).status() == 409
    expect dee.put("/shows/{noon}", show(ann_id, "12:03:00", "13:00:00")).status() == 200
    expect ann.get("/shows/{noon}").text_at("starts_at") == "2027-03-02T18:03:00.000Z"
    expect dee.delete("/shows/{noon}").status() == 204
    expect ann.get("/shows/{noon}").status() == 404
  })
}

test "when two shows are booked for one hour at once, only one gets it" {
  with_server(() => {
    dee = log_in("dee")
    booking = show(add_presenter(dee, "ann").1, "12:00:00", "13:00:00")
    answers = at_once(() => dee.post("/shows", booking), () => dee.post("/shows", booking))
    expect statuses_of(answers).sorted() == [201, 409]
  })
}
