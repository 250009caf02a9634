import server/access_test { Customer }
import server/scenarios { TestClient, anonymous }
import server/two_worlds
import ./account { joined, signed_in }
import ./anniversaries
import ./game/bracelet { Title }
import ./giving
import ./guessing
import ./helpers/games { give, link_code, player_id, seat, start_bracelet, this_year }
import ./main { play }
import ./people { id_of, invited }
import ./players
import ./pools
import ./stories

// This fails if a user can see or change what's another's, or use what's only for staff. It finds
// each export by itself. If the app is meant to share something, list that here.
test "each route keeps users apart" with scenarios {
  set_time_limit(5m)
  access_test.run(play, set_up_users, [
    :shared("/_calls/account/join"),
    :shared("/_calls/reset/*"),
    :shared("/_calls/players/invitation /_calls/players/join"),  // A link is for whoever has it.
  ])
}

// The test above lets a `:shared` route send anything. This one plays a scene twice, changing only
// a secret, and fails if any route then sends an outsider something different. The game's own
// secrets are tested in secrecy.tests.
test "only staff can tell what a member's email address is" with scenarios {
  set_time_limit(5m)
  two_worlds.run(play, worlds => {
    (admin, (bo, _)) = (signed_in("admin"), invited("bo"))
    _ = worlds.secretly_either(
      owner: admin,
      outsiders: [bo, anonymous()],
      () => admin.post_call(Server.people.invite("Ann", "ann@example.com", :member)),
      () => admin.post_call(Server.people.invite("Ann", "amy@example.com", :member)),
    )
    id = start_bracelet(bo)
    (cy, _) = (seat(bo, id, "cy"), seat(bo, id, "di"))
    try_each_move(id, "bo", bo, cy)
    _ = bo.post_call(Server.people.withdraw(id_of(admin, "bo")))
  })
}

// List what a lower role may use after `except`, so that a route that's added later is refused too.
const only_for_admins = """
  /_calls/people/* except /_calls/people/list /_calls/people/invite /_calls/people/withdraw
  /_calls/people/set_disabled
  """

// This is called for each of two users, on one server. If the test can't make an export work, it
// prints a line to add here, and a release waits for that.
fn set_up_users(name: Str) -> Customer {
  (user, signed_out, admin) = (joined(name), joined("old-{name}"), signed_in("admin"))
  expect signed_out.post("/_calls/sign_out", "").status() == 204
  ((clerk, _), (leaver, leaver_id)) =
    (invited("clerk-{name}", :staff), invited("left-{name}", :staff))
  id = start_bracelet(user, Title.of(name) else panic("a name fits in a title"), interval: 5)
  friend = seat(user, id, "friend-{name}")
  removed = seat(user, id, "removed-{name}")
  _ = leaver.send(Server.players.join(link_code(user, id)))
  removal = Server.players.remove(id, player_id(removed, id))
  try_each_move(id, name, user, friend)
  admin.send(Server.people.invite("Someone", "pending-{name}@example.com", :member))
  admin.send(Server.people.withdraw(id_of(admin, "pending-{name}")))
  Customer {
    people: [user, friend],
    staff: [copy admin, copy clerk],  // They look after every user's account.
    staff_only: ["/_calls/people/*"],
    refused: [(signed_out, "/_calls/account/my_name"), (clerk, only_for_admins)],
    leavers: [
      (leaver, admin.new_call(Server.people.set_disabled(leaver_id, true))),
      (removed, user.new_call(removal)),
    ],
  }
}

// Shows the test a request that works for each move. It leaves a year open.
fn try_each_move(id: Str, name: Str, host: TestClient, friend: TestClient) {
  _ = host.send(Server.pools.add(id, "Nest of the {name}\nKite"))
  host.send(Server.pools.remove(id, "Kite"))
  host.send(Server.pools.correct(id, "Nest of the {name}", "Home of the {name}"))
  host.send(Server.anniversaries.choose(id, 3))
  host.send(Server.players.make_host(id, player_id(host, id)))
  (year_id, _) = give(host, id, "soft", ["warm", "tall"])
  friend.send(Server.guessing.guess(id, year_id, 0))
  host.send(Server.guessing.close(id, year_id))
  friend.send(Server.players.leave(id))
  _ = friend.send(Server.players.join(link_code(host, id)))
  _ = host.send(Server.stories.tell(id, 1, calls.Edit.of("", "A story by {name}")))
  host.send(Server.giving.begin(id))
  host.send(Server.giving.pass(id, this_year(host, id).id))
}
