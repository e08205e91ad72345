import calls { Edit }
import server/access_test { Customer }
import server/scenarios { anonymous }
import server/two_worlds
import ../share/amounts { Amounts }
import ../share/good { Details }
import ./account { joined, signed_in }
import ./haggles
import ./helpers { counter, pair_named, play_stocked, position, post }
import ./main { play }
import ./people { invited }
import ./goods
import ./rates

// This fails if a user can see or change what's another's, or use what's only for staff. It finds
// each export by itself, so keep it when you replace the example. If the app is meant to share
// something, list that here.
test "each route keeps users apart" with scenarios {
  set_time_limit(5m)
  access_test.run(play, set_up_users, [
    :shared("/_calls/account/join"),
    :shared("/_calls/reset/*"),
    :shared("/_calls/goods/list"),
    :shared("/_calls/haggles/on_offer"),
    :shared("/_calls/offers/board"),
    :shared("/_calls/offers/one"),
    :shared("/_calls/offers/post"),
    :shared("/_calls/rates/*"),
    :shared_reply("/_calls/swaps/mine"),  // Each offer in it has the crew's going rate.
    :shared("/_calls/trades/accept_offer"),
    :shared("/_calls/trades/ledger"),
    :shared("/_calls/trades/of_offer"),
  ])
}

// The test above lets a `:shared` route send anything. This one plays a scene twice, changing only
// a secret, and fails if any route then sends an outsider something different. So does the next.
test "only stewards can tell what a member's email address is" with scenarios {
  set_time_limit(5m)
  two_worlds.run(play, worlds => {
    (admin, (bo, _)) = (signed_in("admin"), invited("bo"))
    _ = worlds.secretly_either(
      owner: admin,
      outsiders: [bo, anonymous()],
      () => admin.post_call(Server.people.invite("Ann", "ann@example.com", :crew)),
      () => admin.post_call(Server.people.invite("Ann", "amy@example.com", :crew)),
    )
  })
}

test "nobody else can tell that there's a haggle, even an admin" with scenarios {
  set_time_limit(5m)
  two_worlds.run(play_stocked, worlds => {
    (ann, bo, cy) = (joined("ann"), joined("bo"), joined("cy"))
    id = post(ann, 3, "chocolate", 1, "coffee")
    asking = Server.haggles.counter(position(bo, id), Amounts { offered: 5, wanted: 1 }, "Please")
    _ = worlds.secretly(
      owner: bo,
      outsiders: [cy, signed_in("admin"), anonymous()],
      () => bo.post_call(asking),
    )

    // These two take too many pairs of ids for the test to try them all by itself.
    pair = pair_named(cy, "chocolate", "coffee")
    expect cy.send(Server.rates.between(pair.offered.id, pair.wanted.id)) is none
    expect cy.send(Server.rates.story(pair.offered.id, pair.wanted.id)).points.is_empty()
  })
}

// List what a lower role may use after `except`, so that a route that's added later is refused too.
const only_for_admins = """
  /_calls/people/* except /_calls/people/list /_calls/people/invite /_calls/people/withdraw
  /_calls/people/set_disabled
  """

// This is called for each of two users, on one server. If the test can't make an export work, it
// prints a line to add here, and a release waits for that.
fn set_up_users(name: Str) -> Customer {
  (user, signed_out, admin) = (joined(name), joined("old-{name}"), signed_in("admin"))
  expect signed_out.post("/_calls/sign_out", "").status() == 204
  ((clerk, _), (leaver, leaver_id)) =
    (invited("clerk-{name}", :steward), invited("left-{name}", :steward))
  admin.send(Server.goods.add_usual_treats())
  jam = Details { name: "{name} jam", unit: "jar", units: "jars", picture: :honey }
  _ = admin.send(Server.goods.update(admin.send(Server.goods.add(jam)), Edit.of(jam, jam)))
  (open, settled) = (post(user, 3, "chocolate", 1, "coffee"), post(user, 2, "tea", 1, "honey"))
  for id in [open, copy settled] { counter(clerk, id, 4, 1) }
  user.send(Server.haggles.accept(position(user, settled)))
  Customer {
    people: [user],
    staff: [copy admin, copy clerk],  // They may see every user's data.
    staff_only: ["/_calls/people/*", "/_calls/goods/* except /_calls/goods/list"],
    refused: [(signed_out, "/_calls/account/my_name"), (clerk, only_for_admins)],
    leavers: [(leaver, admin.new_call(Server.people.set_disabled(leaver_id, true)))],
  }
}
