import calls { Edit, Seen }
import server/access_test { Customer }
import server/scenarios { TestClient, anonymous, move_clock }
import server/two_worlds
import ../share/amounts { Amounts }
import ../share/good { Details }
import ./haggles { Position }
import ./helpers {
  amend, ask, correct_to, counter, invited, joined, pair_named, play, play_stocked, position, post,
  revise, seen_request, signed_in, trade, trade_bars, walk_away,
}
import ./people
import ./goods
import ./offers
import ./rates
import ./requests
import ./swaps
import ./trades

// This fails if a user can see or change what's another's, or use what's only for staff. It finds
// each export by itself. What the whole crew is meant to share is listed here.
test "each route keeps users apart" with scenarios {
  set_time_limit(5m)
  access_test.run(play, set_up_users, [
    :shared("/_calls/account/join"),
    :shared("/_calls/reset/*"),
    :shared("/_calls/goods/list"),
    :shared("/_calls/haggles/on_offer"),
    :shared("/_calls/offers/board"),
    :shared("/_calls/offers/one"),
    :shared("/_calls/offers/post"),
    :shared("/_calls/rates/*"),
    :shared_reply("/_calls/swaps/mine"),  // Each offer in it has the crew's going rate.
    :shared("/_calls/trades/accept_offer"),
    :shared("/_calls/trades/ledger"),
    :shared("/_calls/trades/of_offer"),
    :untested("/_calls/people/invite_by_hand"),  // This server has a relay. See no_relay.tests.
  ])
}

// The test above lets a `:shared` route send anything. This one plays a scene twice, changing only
// a secret, and fails if any route then sends an outsider something different. So do the rest.
test "only stewards can tell what a member's email address is" with scenarios {
  set_time_limit(5m)
  two_worlds.run(play, worlds => {
    (admin, (bo, _)) = (signed_in("admin"), invited("bo"))
    _ = worlds.secretly_either(
      owner: admin,
      outsiders: [bo, anonymous()],
      () => admin.post_call(Server.people.invite("Ann", "ann@example.com", :crew)),
      () => admin.post_call(Server.people.invite("Ann", "amy@example.com", :crew)),
    )
  })
}

test "nobody else can tell that there's a haggle, even an admin" with scenarios {
  set_time_limit(5m)
  two_worlds.run(play_stocked, worlds => {
    (ann, bo, cy) = (joined("ann"), joined("bo"), joined("cy"))
    id = post(ann, 3, "chocolate", 1, "coffee")
    asking = Server.haggles.counter(position(bo, id), Amounts { offered: 5, wanted: 1 }, "Please")
    _ = worlds.secretly(
      owner: bo,
      outsiders: [cy, signed_in("admin"), anonymous()],
      () => bo.post_call(asking),
    )

    // These two take too many pairs of ids for the test to try them all by itself.
    pair = pair_named(cy, "chocolate", "coffee")
    expect cy.send(Server.rates.between(pair.offered.id, pair.wanted.id)) is none
    expect cy.send(Server.rates.story(pair.offered.id, pair.wanted.id)).points.is_empty()
  })
}

// If the clock were then set back, they could tell that someone had countered (see README.md).
// Signing in is left to the test above. Once the clock has moved, the two worlds draw different
// random session tokens, whether or not an offer has run out.
test "nor does it show in an offer that had run out, which a counter ends for good" with scenarios {
  set_time_limit(5m)
  two_worlds.run(
    play_stocked,
    worlds => {
      (ann, bo, cy, admin) = (joined("ann"), joined("bo"), joined("cy"), signed_in("admin"))
      _ = post(cy, 2, "tea", 1, "honey")
      move_clock(24h)
      id = post(ann, 3, "chocolate", 1, "coffee")
      move_clock(145h)
      asking = Server.haggles.counter(position(bo, id), seven_for_two, "")
      _ = worlds.secretly(
        owner: bo,
        outsiders: [cy, admin, anonymous()],
        () => bo.post_call(asking),
      )
      for outsider in [cy, admin] {
        _ = outsider.post_call(Server.swaps.set_handed_over(id, Seen.of(1), true))
        ask_for_rates(outsider)
      }
    },
    except: ["POST /_calls/account/sign_in"],
  )
}

type Ending =
  | countered_back
  | walked_away
  | declined
  | taken_back
  | taken_as_posted
  | rival_wins
  | taken_down
  | edited

// Cy is haggling over the same offer, and so is the likeliest to be told too much.
test "nor can a rival or an admin, however the haggle or its offer ends" with scenarios {
  set_time_limit(20m)
  ending = each(
    Ending.countered_back, :walked_away, :declined, :taken_back, :taken_as_posted, :rival_wins,
    :taken_down, :edited,
  )
  two_worlds.run(play_stocked, worlds => {
    (ann, (bo, bo_id), cy, admin) = (joined("ann"), invited("bo"), joined("cy"), signed_in("admin"))
    id = post(ann, 3, "chocolate", 1, "coffee")
    counter(cy, id, 4, 1)
    cys = position(cy, id)
    _ = worlds.secretly(owner: bo, outsiders: [cy, admin, anonymous()], () => {
      counter(bo, id, 5, 1)
      if ending is :declined {
        return ann.post_call(Server.haggles.walk_away(position(bo, id)))
      }

      reply = ann.post_call(Server.haggles.counter(position(bo, id), seven_for_two, "No more"))
      if ending is not (:walked_away | :taken_back) { return reply }
      walker = if ending is :walked_away { bo } else { ann }
      walker.post_call(Server.haggles.walk_away(position(bo, id)))
    })

    match ending {
      :countered_back | :walked_away | :declined | :taken_back => {}
      :taken_as_posted => cy.send(Server.trades.accept_offer(id))
      :rival_wins => ann.send(Server.haggles.accept(cys))
      :taken_down => admin.send(Server.offers.withdraw(id))
      :edited => _ = revise(ann, id, 2)
    }

    for outsider in [cy, admin] {
      guess_at_haggle(outsider, id, bo_id)
      ask_for_rates(outsider)
    }
  })
}

test "a trade shows the amounts that a haggle ended on, and nothing of how it got there"
    with scenarios {
  set_time_limit(5m)
  two_worlds.run(play_stocked, worlds => {
    (ann, (bo, bo_id), cy, admin) = (joined("ann"), invited("bo"), joined("cy"), signed_in("admin"))
    id = post(ann, 3, "chocolate", 1, "coffee")
    _ = worlds.secretly_either(
      owner: bo,
      outsiders: [cy, admin, anonymous()],
      () => {
        counter(bo, id, 5, 1)
        ann.post_call(Server.haggles.counter(position(ann, id), seven_for_two, "No more"))
      },
      () => {
        counter(bo, id, 9, 1)
        walk_away(ann, id)
        counter(bo, id, 8, 2)
        ann.post_call(Server.haggles.counter(position(ann, id), seven_for_two, "Final offer"))
      },
    )

    bo.send(Server.haggles.accept(position(bo, id)))
    expect cy.send(Server.trades.of_offer(id))?.amounts == seven_for_two
    for outsider in [cy, admin] {
      guess_at_haggle(outsider, id, bo_id)
      ask_for_rates(outsider)
    }
  })
}

test "nobody else can tell that a handover is ticked off, even the trade's other person"
    with scenarios {
  set_time_limit(10m)
  is_poster = each(true, false)
  two_worlds.run(play_stocked, worlds => {
    (ann, bo, cy, admin) = (joined("ann"), joined("bo"), joined("cy"), signed_in("admin"))
    if is_poster {
      trade(ann, bo, 3, "chocolate", 1, "coffee")
    } else {
      trade(bo, ann, 3, "chocolate", 1, "coffee")
    }

    _ = post(ann, 2, "chocolate", 1, "coffee")  // So that the board has something to show.
    id = ann.send(Server.swaps.handovers())[0].id
    _ = worlds.secretly(
      owner: ann,
      outsiders: [bo, cy, admin, anonymous()],
      () => ann.post_call(
        Server.swaps.set_handed_over(id, Seen.of(if is_poster { 3 } else { 1 }), true)
      ),
    )

    // Bo's own tick, and taking it back, mustn't depend on Ann's or undo it.
    for is_ticked in [true, false] {
      bo.send(Server.swaps.set_handed_over(id, Seen.of(if is_poster { 1 } else { 3 }), is_ticked))
      expect bo.send(Server.swaps.handovers()).map(it => it.is_done) == [is_ticked]
    }

    for outsider in [bo, cy, admin] { ask_for_rates(outsider) }
  })
}

test "nor does it show to them once the trade is corrected, and then called off" with scenarios {
  set_time_limit(10m)
  two_worlds.run(play_stocked, worlds => {
    (ann, bo) = (joined("ann"), joined("bo"))
    id = trade_bars(ann, bo, 3)
    _ = worlds.secretly(
      owner: ann,
      outsiders: [bo],
      () => ann.post_call(Server.swaps.set_handed_over(id, Seen.of(3), true)),
    )

    amend(ann, bo, id, correct_to(4, 2))
    expect bo.send(Server.swaps.handovers()).map(it => it.errand) == ["Give ann 2 bags of coffee"]
    amend(ann, bo, id, :call_off)
    expect bo.send(Server.swaps.handovers()).is_empty() and bo.send(Server.swaps.to_do_count()) == 0
    ask_for_rates(bo)
  })
}

test "nobody else can tell that there's a request, or that it was declined, even an admin"
    with scenarios {
  set_time_limit(10m)
  is_declined = each(false, true)
  two_worlds.run(play_stocked, worlds => {
    (ann, bo, cy, admin) = (joined("ann"), joined("bo"), joined("cy"), signed_in("admin"))
    id = trade_bars(ann, bo, 30)
    trade(cy, ann, 1, "coffee", 2, "tea")
    _ = worlds.secretly(owner: ann, outsiders: [cy, admin, anonymous()], () => {
      reply = ann.post_call(Server.requests.ask(id, correct_to(3), "Cold fingers"))
      if not is_declined { return reply }
      bo.post_call(Server.requests.decline(seen_request(bo, id)))
    })

    for outsider in [cy, admin] {
      guess_at_request(outsider, id)
      ask_for_rates(outsider)
    }
  })
}

test "a correction shows its amounts, and not who asked, how often or why" with scenarios {
  set_time_limit(10m)
  two_worlds.run(play_stocked, worlds => {
    (ann, bo, cy, admin) = (joined("ann"), joined("bo"), joined("cy"), signed_in("admin"))
    id = trade_bars(ann, bo, 30)
    _ = worlds.secretly_either(
      owner: ann,
      outsiders: [cy, admin, anonymous()],
      () => ann.post_call(Server.requests.ask(id, correct_to(3), "Cold fingers")),
      () => {
        ask(ann, id, :call_off)
        bo.post_call(Server.requests.ask(id, correct_to(3), "Let's keep it"))
      },
    )

    // Whichever of them didn't ask agrees, at the same moment in both worlds, since that's public.
    request = ann.send(Server.requests.on_trade(id))?.request else never
    (if request.is_mine { bo } else { ann }).send(Server.requests.agree(Seen.of(request.position)))
    expect cy.send(Server.trades.of_offer(id))?.amounts.offered == 3
    for outsider in [cy, admin] {
      guess_at_request(outsider, id)
      ask_for_rates(outsider)
    }
  })
}

fn guess_at_request(outsider: TestClient, trade_id: Str) {
  guess = Seen.of(requests.Position { trade_id, number: 1, change: correct_to(3) })
  _ = outsider.post_call(Server.requests.agree(guess))
  _ = outsider.post_call(Server.requests.decline(guess))
  _ = outsider.post_call(Server.requests.take_back(guess))
  _ = outsider.post_call(Server.requests.ask(trade_id, :call_off, ""))
}

const seven_for_two = Amounts { offered: 7, wanted: 2 }

// A move has several parts that have to agree, so two_worlds wouldn't hit on these by itself.
fn guess_at_haggle(outsider: TestClient, offer_id: Str, taker_id: Str) {
  for (move_count, standing) in [(0, none), (2, some(seven_for_two)), (3, none)] {
    guess = Seen.of(Position { offer_id, taker_id, move_count, standing })
    _ = outsider.post_call(Server.haggles.accept(guess))
    _ = outsider.post_call(Server.haggles.walk_away(guess))
    _ = outsider.post_call(Server.haggles.counter(guess, seven_for_two, ""))
  }
}

// These two take too many pairs of ids for two_worlds to try them all. It compares their replies.
fn ask_for_rates(outsider: TestClient) {
  pair = pair_named(outsider, "chocolate", "coffee")
  _ = outsider.send(Server.rates.between(pair.offered.id, pair.wanted.id))
  _ = outsider.send(Server.rates.story(pair.offered.id, pair.wanted.id))
}

// List what a lower role may use after `except`, so that a route that's added later is refused too.
const only_for_admins = """
  /_calls/people/* except /_calls/people/list /_calls/people/invite /_calls/people/withdraw
  /_calls/people/invite_by_hand /_calls/people/set_disabled
  """

// This is called for each of two users, on one server. If the test can't make an export work, it
// prints a line to add here, and a release waits for that.
fn set_up_users(name: Str) -> Customer {
  (user, signed_out, admin) = (joined(name), joined("old-{name}"), signed_in("admin"))
  expect signed_out.post("/_calls/sign_out", "").status() == 204
  ((clerk, _), (leaver, leaver_id)) =
    (invited("clerk-{name}", :steward), invited("left-{name}", :steward))
  admin.send(Server.goods.add_usual_treats())
  jam = Details { name: "{name} jam", unit: "jar", units: "jars", picture: :honey }
  _ = admin.send(Server.goods.update(admin.send(Server.goods.add(jam)), Edit.of(jam, jam)))
  (open, settled) = (post(user, 3, "chocolate", 1, "coffee"), post(user, 2, "tea", 1, "honey"))
  _ = revise(user, post(user, 30, "chocolate", 1, "tea"), 3)
  for id in [open, copy settled] { counter(clerk, id, 4, 1) }
  user.send(Server.haggles.accept(position(user, settled)))
  ask(user, settled, :call_off)
  user.send(Server.requests.take_back(seen_request(user, settled)))
  ask(clerk, settled, :call_off)
  user.send(Server.requests.decline(seen_request(user, settled)))
  ask(clerk, settled, correct_to(5))
  user.send(Server.requests.agree(seen_request(user, settled)))
  ask(clerk, settled, correct_to(6))
  Customer {
    people: [user],
    staff: [copy admin, copy clerk],  // They may see every user's data.
    staff_only: ["/_calls/people/*", "/_calls/goods/* except /_calls/goods/list"],
    refused: [(signed_out, "/_calls/account/my_name"), (clerk, only_for_admins)],
    leavers: [(leaver, admin.new_call(Server.people.set_disabled(leaver_id, true)))],
  }
}
