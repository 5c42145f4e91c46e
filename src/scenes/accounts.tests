// Accounts, passwords and logging in.
import server/scenarios { anonymous, as_user, power_loss, start }
import ../main { with_server }
import ./requests {
  add_presenter, add_tracks, at_once, during_slow_body, id_of, log_in, reset_password, set_role,
  statuses_of, submit, track, try_login,
}
import ./setups { TwoShows, set_up_two_shows }

with scenarios

test "the director adds and removes presenters, who can't do the director's work" {
  with_server(() => {
    dee = log_in("dee")
    (ann, ann_id) = add_presenter(dee, "ann")
    listed = ann.get("/presenters")
    expect listed.text_at("presenters.1.name") == "ann"
    expect ann.post("/presenters", `{"name":"bo","password":"bo password"}`).status() == 403
    expect ann.delete("/presenters/{ann_id}").status() == 403
    expect add_tracks(ann, [track("a", ["Kite"])]).status() == 403

    expect dee.delete("/presenters/{listed.text_at("presenters.0.id")}").status() == 409
    expect dee.delete("/presenters/{ann_id}").status() == 204
    expect ann.get("/presenters").status() == 401
  })
}

test "an account needs a name of its own and a good password" {
  with_server(() => {
    dee = log_in("dee")
    mistakes = [
      (`{"name":"DEE","password":"ann password"}`, "taken"),
      (`{"name":"","password":"ann password"}`, "bad_name"),
      (`{"name":"ann","password":"short"}`, "bad_password"),
    ]

    for (login, code) in mistakes {
      expect dee.post("/presenters", login).text_at("error") == code
    }
  })
}

test "logging out ends just that session, and the health check needs none" {
  with_server(() => {
    (first, _) = add_presenter(log_in("dee"), "ann")
    second = log_in("ann")
    expect first.post("/logout", "").status() == 204
    expect first.get("/presenters").status() == 401 and second.get("/presenters").status() == 200
    expect anonymous().get("/healthz").status() == 200
  })
}

test "a presenter changes the password that they were given" {
  with_server(() => {
    (ann, _) = add_presenter(log_in("dee"), "ann")
    change = `{"old_password":"ann password","new_password":"only mine now"}`
    expect ann.post("/password", change).status() == 200
    expect anonymous().post("/login", `{"name":"ann","password":"ann password"}`).status() == 401
    expect anonymous().post("/login", `{"name":"ann","password":"only mine now"}`).status() == 200
  })
}

test "a stolen session can't add an account once the director has changed their password" {
  with_server(() => {
    (dee, thief) = (log_in("dee"), log_in("dee"))
    login = `{"name":"thief","password":"thief password"}`
    change = `{"old_password":"dee password","new_password":"mine again"}`
    answers = during_slow_body(
      thief,
      slow => slow.post("/presenters", login),
      () => dee.post("/password", change),
    )
    expect statuses_of(answers) == [401, 200]
    expect anonymous().post("/login", login).status() == 401
  })
}

test "a director resets a presenter's password, which ends their sessions but not their shows" {
  with_server(() => {
    TwoShows { dee, bob, b, .. } = set_up_two_shows([])
    bob_id = id_of(dee, "bob")
    for weak in ["short", "password"] {
      refusal = reset_password(dee, bob_id, weak)
      expect refusal.status() == 400 and refusal.text_at("error") == "bad_password"
      expect bob.get("/rules").status() == 200
    }

    expect reset_password(dee, bob_id, "a fresh password").status() == 204
    power_loss()
    start([])
    expect bob.get("/rules").status() == 401 and try_login("bob", "bob password").status() == 401
    expect submit(as_user("bob").with_login(try_login("bob", "a fresh password")), b, "60").status()
      == 200
  })
}

test "only a director resets a password, and never a director's" {
  with_server(() => {
    dee = log_in("dee")
    ((ann, ann_id), (bob, bob_id)) = (add_presenter(dee, "ann"), add_presenter(dee, "bob"))
    expect set_role(dee, ann_id, true).status() == 200
    for id in [id_of(dee, "dee"), ann_id] {
      expect reset_password(dee, id, "a fresh password").status() == 409
      expect reset_password(bob, id, "a fresh password").status() == 403
    }

    expect reset_password(bob, bob_id, "a fresh password").status() == 403
    expect reset_password(dee, "nobody", "a fresh password").status() == 404
    for client in [dee, ann, bob] {
      expect client.get("/presenters").status() == 200
      expect try_login(client.name, "{client.name} password").status() == 200
    }
  })
}

test "a login with the old password doesn't outlast a reset at the same time" {
  with_server(() => {
    dee = log_in("dee")
    (_, bob_id) = add_presenter(dee, "bob")
    answers = at_once(
      () => reset_password(dee, bob_id, "a fresh password"),
      () => try_login("bob", "bob password"),
    )
    expect answers[0].status() == 204
    expect answers[1].status() == 401
      or as_user("bob").with_login(answers[1]).get("/presenters").status() == 401
  })
}
