// Joining the game, logging in and out, and changing your name.
import server/http { Anyone, NoLimit, Request, Response, SignedIn }
import server/members
import server/saved_state { Draft }
import server/verbs { Verbs }
import ./garden { Garden }
import ./garden_views
import ./nightfall
import ./renaming
import ./state { database }

pub fn add_routes(edit router: http.Router<Text>) {
  router.write("POST /logout", log_out)

  // These hash a password, so they get a longer time limit.
  router.with(members.slow, group => {
    group.write("POST /join", join)
    group.write("POST /login", log_in)
    group.write("POST /name", change_name)
  })
}

// server/members limits the rate of joining and logging in itself.
fn join(_: Anyone<NoLimit>, request: Request) -> Response {
  login = members.login_in(request, "name")
  members.sign_up_and_log_in(request, login, database, (Draft { state, tx }, member) => {
    state.gardens.insert(tx.user_id, Garden(member.name, nightfall.next_after(tx.now)))
    http.json_of(201, member.to_member())
  })
}

fn log_in(_: Anyone<NoLimit>, request: Request) -> Response {
  members.log_in_by_name(request, database)
}

fn log_out(caller: SignedIn<Text>, request: Request) -> Response {
  members.log_out(request, caller, database)
}

// This doesn't use `members.change_name`, which counts toward an address's hourly limit on joining.
// It isn't a move, so it doesn't wait for overdue raids.
fn change_name(caller: SignedIn<Text>, request: Request) -> Response {
  claim before renaming.while_under_way(_) { members.confirm_password returned _ }

  login = members.login_in(request, "name")
  members.confirm_password(request, caller, login.password, database)
  renaming.while_under_way(() => database.write(request, caller, (state, tx) => {
    player = copy tx.user_id
    members.set_name(edit tx, player, login.name, members.allowed_by_app(), database)
    member = tx.members.get(player) else panic("they've just been renamed")
    renaming.rename_garden(edit state, player, member.name, tx.now, nightfall.next_after(tx.now))
    garden_views.after_change(state, tx)
  }))
}
