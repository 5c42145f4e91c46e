// Making and unmaking directors.
import json
import random
import server/scenarios { TestClient, start }
import ../main { with_server }
import ./requests {
  add_presenter, at_once, book, id_of, log_in, set_role, set_rules, show, statuses_of, submit,
}
import ./setups { station_rules }

with scenarios

fn directors_in(client: TestClient) -> List<Text> {
  json.parse(client.get("/presenters").body).at("presenters").items().filter_map(account => {
    if account.at("is_director").bool() { some(account.at("name").text()) } else { none }
  })
}

test "a director hands over, and is then a presenter who can be removed" {
  with_server(() => {
    dee = log_in("dee")
    ((ann, ann_id), dee_id) = (add_presenter(dee, "ann"), id_of(dee, "dee"))
    own_show = book(dee, show(dee_id, "12:00:00", "13:00:00"))
    for _ in 0..2 {
      promoted = set_role(dee, ann_id, true)
      expect promoted.status() == 200 and promoted.json_at("is_director") == "true"
      expect promoted.body == dee.get("/presenters").json_at("presenters.1")
    }

    guess = ann.put("/presenters/{dee_id}/role", `{"is_director":false,"password":"dee password"}`)
    expect guess.status() == 403 and guess.text_at("error") == "bad_password"
    expect set_rules(dee, station_rules).status() == 200

    for _ in 0..2 {
      demoted = set_role(ann, dee_id, false)
      expect demoted.status() == 200 and demoted.json_at("is_director") == "false"
      expect set_rules(dee, station_rules).status() == 403 and dee.get("/rules").status() == 200
      expect submit(dee, own_show, "60").status() == 200
      start(["DIRECTOR_NAME=dee"])
      expect set_rules(dee, station_rules).status() == 403 and dee.get("/rules").status() == 200
    }

    expect set_role(ann, ann_id, false).status() == 409
    expect ann.delete("/presenters/{dee_id}").status() == 204
  })
}

test "a change of role that's refused changes nothing" {
  with_server(() => {
    dee = log_in("dee")
    ((ann, ann_id), dee_id) = (add_presenter(dee, "ann"), id_of(dee, "dee"))
    for is_director in [true, false] {
      expect set_role(dee, dee_id, is_director).status() == 409
      expect set_role(dee, "nobody", is_director).status() == 404
      for id in [ann_id, dee_id] { expect set_role(ann, id, is_director).status() == 403 }
    }

    for body in [`{"is_director":true}`, `{"password":"dee password"}`] {
      expect dee.put("/presenters/{ann_id}/role", body).status() == 400
    }

    expect directors_in(dee) == ["dee"]
  })
}

test "when two directors demote each other at once, one is left" {
  with_server(() => {
    dee = log_in("dee")
    ((ann, ann_id), dee_id) = (add_presenter(dee, "ann"), id_of(dee, "dee"))
    expect set_role(dee, ann_id, true).status() == 200
    answers = at_once(() => set_role(dee, ann_id, false), () => set_role(ann, dee_id, false))
    expect statuses_of(answers).sorted() == [200, 403]
    expect directors_in(dee) == [if answers[0].status() == 200 { "dee" } else { "ann" }]
  })
}

// The server was first started with Dee's name, but never with Ann's.
test "a restart doesn't bring back a former director who has been removed" {
  with_server(() => {
    dee = log_in("dee")
    ((_, ann_id), (bo, bo_id)) = (add_presenter(dee, "Ann"), add_presenter(dee, "bo"))
    for id in [ann_id, bo_id] { expect set_role(dee, id, true).status() == 200 }
    for id in [id_of(bo, "dee"), ann_id] {
      expect set_role(bo, id, false).status() == 200
      expect bo.delete("/presenters/{id}").status() == 204
    }

    for name in ["ann", "ANN", "dee", "Dee"] {
      start(["DIRECTOR_NAME={name}"])
      expect directors_in(bo) == ["bo"]
    }

    start(["DIRECTOR_NAME=eve"])
    expect directors_in(bo) == ["bo", "eve"]
  })
}

// What a person should be by now. One who has been removed can be added again, as a presenter.
type Standing = director | presenter | removed

data Person { client: TestClient, id: Text, standing: Standing, has_directed: Bool = false }

fn new_person(director: TestClient, name: Str) -> Person {
  (client, id) = add_presenter(director, name)
  Person { client, id, standing: :presenter }
}

// Has someone try to change a role or remove an account, or restarts with a director's name.
fn take_some_step(edit rng: random.Rng, edit people: List<Person>) {
  (by, at) = (people[rng.below(people.size)], rng.below(people.size))
  edit person = people[at]
  (name, is_by_director) = (copy person.client.name, by.standing is :director)
  match rng.below(4) {
    0 | 1 => {
      is_director = rng.below(2) == 0
      may = is_by_director and person.standing is not :removed and by.id != person.id
      expect (set_role(by.client, person.id, is_director).status() == 200) == may
      if may {
        person.standing = if is_director { :director } else { :presenter }
      }

      if may and is_director { person.has_directed = true }
    }
    2 if is_by_director and person.standing is :removed => {
      person = Person { ..new_person(by.client, name), has_directed: person.has_directed }
    }
    2 => {
      may = is_by_director and person.standing is :presenter
      expect (by.client.delete("/presenters/{person.id}").status() == 204) == may
      if may { person.standing = :removed }
    }
    else => if person.has_directed {
      start(["DIRECTOR_NAME={name}", "DIRECTOR_PASSWORD={name} password"])
    }
  }
}

test "however the job is handed over, just the directors do it, and there's always one" (
  seed: u64,
) {
  set_time_limit(120s)
  with_server(() => {
    dee = log_in("dee")
    first = Person { client: dee, id: id_of(dee, "dee"), standing: :director, has_directed: true }
    var people: List<Person> = [first, new_person(dee, "ann"), new_person(dee, "bo")]
    var rng = random.new(seed)
    for _ in 0..80 {
      take_some_step(edit rng, edit people)
      for person in people {
        expect set_rules(person.client, station_rules).status() == match person.standing {
          :director => 200
          :presenter => 403
          :removed => 401
        }
      }

      directors = people.filter(person => person.standing is :director)
      expect not directors.is_empty()
      expect directors_in(directors[0].client).size == directors.size
    }
  })
}
