import calls { Seen }
import tasks
import test_tabs { css, open_tab }
import server/scenarios { anonymous, checkpoint, kill, move_clock, start, wait }
import ../share/amounts { Amounts }
import ./haggles
import ./helpers {
  counter, id_of, invited, mailed_code, pair_named, play, play_stocked, position, post, signed_in,
  trade,
}
import ./offers
import ./reset
import ./trades

test "an admin invites someone as a steward, demotes them, and disables them"
    with scenarios, test_tabs {
  play(() => {
    (office, since) = (signed_in("admin").open_tab("/account"), checkpoint())
    office.click("People")
    office.type("Their name", "ann")
    office.type("Their email", "ann@example.com")
    office.type("Their role", "steward")
    office.click("Invite")
    anonymous().send(Server.reset.set_password(mailed_code("ann", since), "a-password"))

    ann = signed_in("ann")
    expect ann.send(Server.people.list()).size == 2
    office.click("Make ann@example.com crew")
    expect ann.send(Server.people.list()) fails e and e.kind is :forbidden
    office.click("Disable ann@example.com")
    office.click(css("dialog button", text: "Disable"))
    expect ann.send(Server.people.list()) fails e and e.kind is :signed_out
  })
}

test "a steward can't give a role, or change their equals or an admin" with scenarios {
  play(() => {
    ((ann, _), _) = (invited("ann", :steward), invited("bo", :steward))
    inviting = Server.people.invite("cy", "cy@example.com", :steward)
    expect ann.send(inviting) fails e and e.kind is :forbidden
    for person in ann.send(Server.people.list()) {
      expect ann.send(Server.people.set_disabled(person.id, true)) fails e and e.kind is :forbidden
    }
  })
}

test "an admin can disable another, even the first, but not themselves" with scenarios {
  play(() => {
    ((ann, ann_id), first) = (invited("ann", :admin), signed_in("admin"))
    ann.send(Server.people.set_disabled(id_of(ann, "admin"), true))
    expect first.send(Server.people.list()) fails e and e.kind is :signed_out
    expect ann.send(Server.people.set_disabled(ann_id, true)) fails e and e.kind is :forbidden
  })
}

test "an admin who is added by a new ADMIN_EMAIL doesn't get a name that's taken" with scenarios {
  play(() => {
    for address in ["second@example.com", "third@example.com"] {
      kill()
      start(["ADMIN_EMAIL={address}"])
    }

    everyone = signed_in("third").send(Server.people.list())
    expect everyone.map(it => it.name) == ["Admin", "Admin (2)", "Admin (3)"]
  })
}

test "nobody can trade with someone who has left, but their trades stay" with scenarios {
  play_stocked(() => {
    ((ann, _), (bo, bo_id), (sam, _)) = (invited("ann"), invited("bo"), invited("sam", :steward))
    trade(bo, ann, 1, "tea", 1, "honey")
    (anns, bos) = (post(ann, 3, "chocolate", 1, "coffee"), post(bo, 2, "tea", 1, "honey"))
    counter(bo, anns, 5, 1)
    sam.send(Server.people.set_disabled(bo_id, true))

    expect ann.send(Server.offers.board()).map(offer => offer.id) == [anns]
    expect ann.send(Server.trades.accept_offer(bos)) fails e
      and e.message == "A steward has taken that offer down."
    expect ann.send(Server.haggles.accept(position(ann, anns))) fails e
      and e.message == "They've left the crew, so they can't trade."
    expect ann.send(Server.trades.ledger()).map(it => it.poster) == ["bo"]
  })
}

test "nor can anyone take their offer that had run out, if the clock is then set back"
    with scenarios {
  play_stocked(() => {
    ((ann, _), (bo, bo_id), admin) = (invited("ann"), invited("bo"), signed_in("admin"))
    accept = Server.trades.accept_offer(post(bo, 2, "tea", 1, "honey"))
    wait(169h)
    admin.send(Server.people.set_disabled(bo_id, true))
    move_clock(-2h)
    expect ann.send(accept) fails e and e.message == "That offer has run out."
    expect ann.send(Server.trades.ledger()).is_empty()
  })
}

test "someone's counter can be accepted again once they're back" with scenarios {
  play_stocked(() => {
    ((ann, _), (bo, bo_id), admin) = (invited("ann"), invited("bo"), signed_in("admin"))
    id = post(ann, 3, "chocolate", 1, "coffee")
    counter(bo, id, 5, 1)
    for is_disabled in [true, false] { admin.send(Server.people.set_disabled(bo_id, is_disabled)) }
    ann.send(Server.haggles.accept(position(ann, id)))
    expect ann.send(Server.trades.ledger()).map(it => it.taker) == ["bo"]
  })
}

test "someone who is disabled before they've accepted can still be uninvited" with scenarios {
  play(() => {
    admin = signed_in("admin")
    inviting = Server.people.invite("bo", "bo@example.com", :crew)
    admin.send(inviting)
    admin.send(Server.people.set_disabled(id_of(admin, "bo"), true))
    admin.send(Server.people.withdraw(id_of(admin, "bo")))
    admin.send(inviting)
    expect admin.send(Server.people.list()).map(it => it.is_disabled) == [false, false]
  })
}

test "an offer that's posted as its poster is disabled doesn't stay on the board" with scenarios {
  play_stocked(() => {
    ((bo, bo_id), admin) = (invited("bo"), signed_in("admin"))
    pair = Seen.of(some(pair_named(bo, "tea", "honey")))
    simulate(only: [], () => {
      replies = tasks.map_index(2, i => {
        if i == 0 {
          admin.post_call(Server.people.set_disabled(bo_id, true))
        } else {
          bo.post_call(Server.offers.post(pair, Amounts { offered: 2, wanted: 1 }, "", :day))
        }
      })

      expect replies[0].status() == 200 and replies[1].status() is 200 | 401
      expect admin.send(Server.offers.board()).is_empty()
    })
  })
}
