// Presenters' accounts, and logging in. Nobody signs up by themselves, since an account shows what
// the station is going to play.
import error
import json { Json }
import unicode
import server/account { Password }
import server/http { Anyone, Created, NoLimit, Reply, Request, Response, SignedIn, Staff }
import server/members
import server/saved_state
import server/verbs { Verbs }
import ./crates
import ./state { database, director_role }

pub fn add_routes(edit router: http.Router<Text>) {
  router.write("POST /logout", log_out)
  router.read("GET /presenters", list_presenters)

  // The account's crates may list 40,000 tracks, and they all go in the same change.
  router.with(http.Options { cpu: 10s }, group => {
    group.write("DELETE /presenters/:id", remove_presenter)
  })

  // These hash a password, so they get a longer time limit.
  router.with(members.slow, group => {
    group.write("POST /login", log_in)
    group.write("POST /password", change_password)
    group.write("POST /presenters", add_presenter)
    group.write("PUT /presenters/:id/role", change_role)
    group.write("PUT /presenters/:id/password", reset_password)
  })
}

// The library uses each name only once, but doesn't know of those who were made directors by
// `change_role`, and have since been removed.
pub fn add_director_from_env() {
  members.add_admin_from_env_with(
    "DIRECTOR_NAME",
    "DIRECTOR_PASSWORD",
    database,
    director_role,
    (draft, new) => {
      if draft.state.former_directors.has(unicode.name_key(new.name)) {
        fail error.conflict("that's a former director's name")
      }
    },
  )
}

// server/members limits this itself.
fn log_in(_: Anyone<NoLimit>, request: Request) -> Response {
  members.log_in_by_name(request, database)
}

fn log_out(caller: SignedIn<Text>, request: Request) -> Response {
  members.log_out(request, caller, database)
}

data PasswordChange is Json { old_password: Password, new_password: Password }

fn change_password(caller: SignedIn<Text>, request: Request, change: PasswordChange) -> Response {
  members.new_password(
    request,
    caller,
    change.old_password,
    change.new_password,
    database,
    (_, member) => member.to_response(),
  )
}

// `members.hash_password` takes plain text, so take care never to log this password or send it
// back.
data NewPresenter is Json { name: Text, password: Text }

data Presenter is Json { id: Text, name: Text, is_director: Bool }
data Presenters is Json { presenters: List<Presenter> }

fn presenter_of(member: members.Member) -> Presenter {
  Presenter { id: member.id, name: member.name, is_director: member.role >= director_role }
}

fn add_presenter(caller: Staff<Text>, request: Request, new: NewPresenter) -> Response {
  password = members.hash_password(new.password, database)
  database.write(request, caller, (_, tx) => {
    member = members.add_account(edit tx, new.name, password, database)
    Created(presenter_of(member.to_member())).respond()
  })
}

fn list_presenters(_: SignedIn<Text>) -> Presenters {
  Presenters { presenters: database.members().list().items.map(presenter_of) }
}

// `password` is the caller's own, so that a stolen session can't take over the station.
data RoleChange is Json { is_director: Bool, password: Password }

fn change_role(caller: Staff<Text>, request: Request, id: Str, change: RoleChange) -> Response {
  claim before saved_state.Database.write(_, _, _, _) { members.confirm_password returned _ }

  members.confirm_password(request, http.caller_of_staff(caller), change.password, database)
  database.write(request, caller, (state, tx) => {
    member = error.found(tx.members.get(id))
    if id == tx.user_id {
      fail error.conflict("a director can't change their own role")
    }

    role = if change.is_director { director_role } else { 0 }
    if role < member.role {
      state.former_directors.put(unicode.name_key(member.name), ())
    }

    // `as_staff` doesn't cover another director. The store has checked that the caller is still
    // one.
    members.set_role(edit tx, id, role, members.allowed_by_app(), database)
    http.json_of(200, presenter_of(members.Member { ..member, role }))
  })
}

// This is plain text too, as in `NewPresenter`.
data PasswordReset is Json { new_password: Text }

fn reset_password(
  caller: Staff<Text>,
  request: Request,
  id: Str,
  reset: PasswordReset,
) -> Response {
  password = members.hash_password(reset.new_password, database)
  database.write(request, caller, (_, tx) => {
    member = error.found(tx.members.get(id))
    if member.role >= director_role { fail error.conflict("a director's password can't be reset") }
    members.set_password(edit tx, id, password, members.as_staff(caller), database)
    http.empty(204)
  })
}

fn remove_presenter(caller: Staff<Text>, request: Request, id: Str) -> Response {
  database.write(request, caller, (state, tx) => {
    member = error.found(tx.members.get(id))
    if member.role >= director_role { fail error.conflict("a director can't be removed") }
    crates.remove_all_owned_by(edit state, member.id)
    members.remove_account(edit tx, id, members.as_staff(caller), database)
    http.empty(204)
  })
}
