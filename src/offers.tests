import calls { Edit }
import tasks
import test_tabs { css }
import server/scenarios { TestClient, becomes_true, kill, move_clock, start, wait }
import ../share/good { Details }
import ./haggles
import ./helpers {
  counter, good_named, invited, joined, pair_named, play_stocked, position, post, revise, signed_in,
  walk_away,
}
import ./people
import ./rates
import ./swaps
import ./trades

with scenarios

const one_for_one = Amounts { offered: 1, wanted: 1 }

test "an offer appears on the rest of the crew's boards as it's posted" with test_tabs {
  play_stocked(() => {
    (ann, bo) = (joined("ann").open_tab("/"), joined("bo").open_tab("/"))
    ann.click("Post an offer")
    ann.type("You give: amount", "3")
    ann.type("You give: good", "🍫 bars of chocolate")
    ann.type("You want: good", "☕ bag of coffee")
    ann.type("Note", "The dark kind")
    ann.click("Post")
    expect ann.texts(css(".terms"))
      == ["You give 🍫 3 bars of chocolate You want ☕ 1 bag of coffee"]
    expect becomes_true(5s, () => bo.is_visible("“The dark kind”"))
    expect bo.texts(css(".terms")) == ["Gives 🍫 3 bars of chocolate Wants ☕ 1 bag of coffee"]
    ann.click("Post an offer")
    expect ann.value("Note") == ""
    expect bo.is_visible("ann") and bo.is_visible("1 open offer")
  })
}

test "a mistake in an offer is explained" with test_tabs {
  play_stocked(() => {
    tab = joined("ann").open_tab("/")
    tab.click("Post an offer")
    tab.click("Post")
    expect tab.is_visible("Choose what you give, and what you want for it.")
    tab.type("You give: good", "🍵 box of tea")
    tab.type("You want: good", "🍵 box of tea")
    tab.click("Post")
    expect tab.is_visible("Choose two different goods.")
    tab.type("You want: amount", each("0", "1000"))
    tab.click("Post")
    expect tab.is_visible("Enter a whole number from 1 to 999.")
  })
}

test "the board has the newest offer first, and can be narrowed to one good" with test_tabs {
  play_stocked(() => {
    ann = joined("ann")
    _ = post(ann, 3, "chocolate", 1, "coffee")
    _ = post(ann, 2, "tea", 1, "honey")
    _ = post(ann, 1, "honey", 5, "chocolate")
    tab = joined("bo").open_tab("/")
    expect tab.texts(css(".half strong"))
      == ["1 jar", "5 bars", "2 boxes", "1 jar", "3 bars", "1 bag"]
    tab.click("Chocolate")
    expect tab.texts(css(".half strong")) == ["1 jar", "5 bars", "3 bars", "1 bag"]
  })
}

test "only its poster or a steward can take an offer off the board" with test_tabs {
  play_stocked(() => {
    (ann, bo) = (joined("ann"), joined("bo"))
    id = post(ann, 3, "chocolate", 1, "coffee")
    expect bo.open_tab("/").count(css(".offer button"), showing: "Take down") == 0
    expect bo.send(Server.offers.withdraw(id)) fails e and e.message == "That isn't your offer."

    (person, verb) = if each(true, false) {
      (copy ann, "Withdraw")
    } else {
      (signed_in("admin"), "Take down")
    }

    tab = person.open_tab("/")
    tab.click("{verb} ann's 3 bars of chocolate for 1 bag of coffee")
    tab.click(css("dialog button", text: verb))
    expect tab.is_visible("0 open offers") and bo.send(Server.offers.board()).is_empty()
    outcome = if verb == "Withdraw" { "Withdrawn" } else { "Taken down by a steward" }
    expect ann.open_tab("/offers/{id}").texts(css(".offer header small")) == [outcome]
  })
}

test "an offer leaves the board when its time is up" {
  play_stocked(() => {
    ann = joined("ann")
    (term, days) = each((Term.day, 1), (Term.three_days, 3), (Term.week, 7), (Term.four_weeks, 28))
    _ = post(ann, 1, "tea", 1, "honey", term: term)
    wait(24h * days - 1m)
    expect ann.send(Server.offers.board()).size == 1
    wait(1m)
    expect ann.send(Server.offers.board()).is_empty()
  })
}

test "a retired good can't be in a new offer, but those that are open stay" {
  play_stocked(() => {
    ann = joined("ann")
    _ = post(ann, 3, "chocolate", 1, "coffee")
    signed_in("admin").send(Server.goods.set_retired(good_named(ann, "coffee").id, true))
    expect post(ann, 1, "coffee", 1, "tea") fails e and e.message.contains("has retired coffee")
    expect post(ann, 1, "tea", 1, "coffee") fails e and e.message.contains("has retired coffee")
    expect ann.send(Server.offers.board()).size == 1
  })
}

test "an offer of bars isn't posted as crates if the steward changes the unit meanwhile" {
  play_stocked(() => {
    ann = joined("ann")
    pair = pair_named(ann, "chocolate", "coffee")
    crates = Edit.of(pair.offered.details, Details { ..pair.offered.details, unit: "crate" })
    _ = signed_in("admin").send(Server.goods.update(pair.offered.id, crates))
    expect ann.send(Server.offers.post(Seen.of(some(pair)), one_for_one, "", :day)) fails e
      and e.message.contains("has just changed one of those goods")
  })
}

test "nor is it if the form has caught up with that change by itself" with test_tabs {
  play_stocked(() => {
    ann = joined("ann")
    tab = ann.open_tab("/")
    tab.click("Post an offer")
    tab.type("You give: good", "🍫 bar of chocolate")
    tab.type("You want: good", "☕ bag of coffee")
    chocolate = good_named(ann, "chocolate")
    crates = Edit.of(chocolate.details, Details { ..chocolate.details, unit: "crate" })
    _ = signed_in("admin").send(Server.goods.update(chocolate.id, crates))
    wait(5s)
    tab.click("Post")
    expect tab.has_text(css("body"), "has changed since")
    expect ann.send(Server.offers.board()).is_empty()
  })
}

// ## Editing

const was_edited = "That offer has been edited since you looked."

// How much each offer on the board gives, in order.
fn on_board(viewer: TestClient) -> List<Int> {
  viewer.send(Server.offers.board()).map(offer => Int(offer.amounts.offered))
}

fn edit_button(bars: Int) -> Text { "Edit ann's {bars} bars of chocolate for 1 bag of coffee" }

test "a slip is put right wherever Withdraw is shown, and trades as edited" with test_tabs {
  play_stocked(() => {
    (ann, bo) = (joined("ann"), joined("bo"))
    pair = pair_named(ann, "chocolate", "coffee")
    thirty = Amounts { offered: 30, wanted: 1 }
    id = ann.send(Server.offers.post(Seen.of(some(pair)), thirty, "Dark", :day))
    tab = ann.open_tab(each("/", "/swaps", "/offers/{id}"))
    expect tab.texts(css(".offer button")) == ["Edit", "Withdraw"]
    tab.click(edit_button(30))
    expect ["You give: amount", "You want: amount", "Note"].map(it => tab.value(it))
      == ["30", "1", "Dark"]
    expect tab.is_disabled("You give: good") and tab.is_disabled("You want: good")
    expect tab.count(css("dialog .alert")) == 0
    tab.type("You give: amount", "3")
    tab.click("Save")
    expect tab.count(css("dialog form")) == 0 and tab.texts(css(".note")) == ["“Dark”"]
    expect tab.texts(css(".half strong")) == ["3 bars", "1 bag"]
    expect ann.send(Server.rates.between(pair.offered.id, pair.wanted.id)) is none

    bos = bo.open_tab("/")
    bos.click("Accept ann's 3 bars of chocolate for 1 bag of coffee")
    bos.click("Shake on it")
    bos.visit("/ledger")
    expect bos.texts(css("tbody tr"))
      == ["Mar 1, 2027, 9:00 AM ann 🍫 3 bars of chocolate bo ☕ 1 bag of coffee"]
  })
}

test "the form saves the other amount, the note and the term too" with test_tabs {
  play_stocked(() => {
    ann = joined("ann")
    _ = post(ann, 3, "chocolate", 1, "coffee")
    tab = ann.open_tab("/")
    tab.click(edit_button(3))
    tab.type("You want: amount", "2")
    tab.type("Note", "Milk")
    tab.type("Open for", "3 days")
    tab.click("Save")
    [offer] = ann.send(Server.offers.board()) else never
    expect (offer.amounts, offer.note) == (Amounts { offered: 3, wanted: 2 }, "Milk")
    expect offer.closes_at - offer.posted_at == 72h
  })
}

test "nobody else has an Edit button" with test_tabs {
  play_stocked(() => {
    id = post(joined("ann"), 3, "chocolate", 1, "coffee")
    for other in [joined("bo"), invited("sam", :steward).0, signed_in("admin")] {
      counter(other, id, 5, 1)
      for path in ["/", "/swaps", "/offers/{id}"] {
        buttons = other.open_tab(path).texts(css(".offer button"))
        expect buttons.has("Accept") and not buttons.has("Edit")
      }
    }
  })
}

test "the form warns of the counters that stand, and a slip or Cancel leaves them" with test_tabs {
  play_stocked(() => {
    (ann, bo, cy) = (joined("ann"), joined("bo"), joined("cy"))
    id = post(ann, 2, "chocolate", 1, "coffee")
    counter(bo, id, 5, 1)
    tab = ann.open_tab("/")
    tab.click(edit_button(2))
    expect tab.texts(css("dialog .alert")) == ["Saving will end 1 counter on this offer."]
    tab.type("You give: amount", "1000")
    counter(ann, id, 4, 1)
    counter(cy, id, 6, 1)
    wait(5s)
    expect tab.texts(css("dialog .alert")) == ["Saving will end 2 counters on this offer."]
    walk_away(bo, id)
    wait(5s)
    expect tab.texts(css("dialog .alert")) == ["Saving will end 1 counter on this offer."]

    tab.click("Save")
    expect tab.is_visible("Enter a whole number from 1 to 999.")
    tab.type("You give: amount", "3")
    tab.click("Cancel")
    expect on_board(cy) == [2] and tab.texts(css(".offer a.button")) == ["Answer 1 counter"]
    tab.click(edit_button(2))
    expect tab.value("You give: amount") == "2"
  })
}

test "if an offer ends while its form is open, saving says why and posts nothing" with test_tabs {
  play_stocked(() => {
    (ann, bo) = (joined("ann"), joined("bo"))
    id = post(ann, 2, "chocolate", 1, "coffee", term: :day)
    tab = ann.open_tab(each("/", "/swaps", "/offers/{id}"))
    tab.click(edit_button(2))
    tab.type("You give: amount", "3")
    reason = each(
      "A steward has taken that offer down.",
      "That offer has already been traded.",
      has_run_out,
    )
    if reason == has_run_out {
      move_clock(24h)
    } else if reason.contains("steward") {
      signed_in("admin").send(Server.offers.withdraw(id))
    } else {
      bo.send(Server.trades.accept_offer(id))
    }

    wait(5s)
    tab.click("Save")
    expect tab.has_text(css("dialog form"), reason) and on_board(bo) == []
  })
}

test "a link from before two edits leads to the offer in one click" with test_tabs {
  play_stocked(() => {
    (ann, cy) = (joined("ann"), joined("cy"))
    first = post(ann, 3, "chocolate", 1, "coffee")
    second = revise(ann, first, 4)
    anns = ann.open_tab("/")
    anns.click(edit_button(4))
    anns.type("You give: amount", "5")
    anns.set_network(each(:lost_reply(1), :repeat(5s)))
    anns.click("Save")
    wait(45s)
    expect anns.count(css("dialog form")) == 0
    start([])

    tab = cy.open_tab("/offers/{each(first, second)}")
    expect tab.texts(css(".offer header small")) == ["Edited"]
      and tab.count(css("main button")) == 0
    tab.click("See the latest version")
    expect tab.is_visible("Accept ann's 5 bars of chocolate for 1 bag of coffee")
    expect on_board(cy) == [5]
  })
}

test "someone who is about to accept an offer as it's edited is told, and trades nothing"
    with test_tabs {
  play_stocked(() => {
    (ann, bo) = (joined("ann"), joined("bo"))
    id = post(ann, 30, "chocolate", 1, "coffee")
    tab = bo.open_tab(each("/", "/offers/{id}"))
    tab.click("Accept ann's 30 bars of chocolate for 1 bag of coffee")
    is_on_its_way = each(true, false)
    if is_on_its_way {
      tab.set_network(:late_request(3s))
      tab.click("Shake on it")
    }

    _ = revise(ann, id, 3)
    notice = if is_on_its_way { was_edited } else { "This page changed before you could answer" }
    expect becomes_true(10s, () => tab.has_text(css("body"), notice))
    wait(10s)
    expect not tab.is_visible("Shake on it") and bo.send(Server.trades.ledger()).is_empty()
  })
}

test "an edit that changes nothing else puts the offer first, and its term runs from then" {
  play_stocked(() => {
    (ann, cy) = (joined("ann"), joined("cy"))
    id = post(ann, 1, "tea", 1, "honey", term: :day)
    _ = post(cy, 7, "chocolate", 1, "coffee")
    wait(20h)
    edited = ann.send(Server.offers.revise(id, one_for_one, "", :three_days))
    expect on_board(cy) == [1, 7]
    wait(71h)
    expect on_board(cy) == [1, 7]
    wait(1h)
    expect on_board(cy) == [7] and cy.send(Server.offers.one(edited)).status is :expired
  })
}

test "an edit that's someone else's, or out of bounds, leaves the offer and its counter alone" {
  play_stocked(() => {
    (ann, cy) = (joined("ann"), joined("cy"))
    id = post(ann, 2, "chocolate", 1, "coffee")
    counter(cy, id, 5, 1)
    before = (ann.send(Server.offers.board()), ann.send(Server.haggles.on_offer(id)))
    for other in [joined("bo"), invited("sam", :steward).0, signed_in("admin")] {
      expect revise(other, id, 3) fails e and e.message == "That isn't your offer."
    }

    for (bars, length) in [(0, 0), (1000, 0), (3, 201)] {
      expect send_edit(ann, id, bars, length) == 400
    }

    expect (ann.send(Server.offers.board()), ann.send(Server.haggles.on_offer(id))) == before
    expect send_edit(ann, id, 999, 200) == 200
  })
}

// Sends what the page's types wouldn't allow, and returns the reply's status.
fn send_edit(poster: TestClient, id: Str, bars: Int, note_length: Int) -> Int {
  amounts = "\{\"offered\": {bars}, \"wanted\": 1}"
  rest = "\"note\": \"{"é".repeat(note_length)}\", \"term\": \"week\""
  poster.post("/_calls/offers/revise", "\{\"id\": \"{id}\", \"amounts\": {amounts}, {rest}}")
    .status()
}

test "an offer of a good that's been retired can't be edited, and stays as it is" {
  play_stocked(() => {
    (ann, name) = (joined("ann"), each("chocolate", "coffee"))
    id = post(ann, 3, "chocolate", 1, "coffee")
    signed_in("admin").send(Server.goods.set_retired(good_named(ann, name).id, true))
    expect revise(ann, id, 4) fails e and e.message.contains("has retired {name}")
    expect ann.send(Server.offers.board()).map(it => it.id) == [id]
  })
}

test "nothing that's decided on an earlier version applies to the latest" {
  play_stocked(() => {
    (ann, bo, cy) = (joined("ann"), joined("bo"), joined("cy"))
    id = post(ann, 30, "chocolate", 1, "coffee")
    counter(cy, id, 50, 1)
    counter(ann, id, 40, 1)
    latest = revise(ann, id, 3)
    expect bo.send(Server.trades.accept_offer(id)) fails e and e.message == was_edited
    expect counter(bo, id, 31, 1) fails e and e.message == was_edited
    expect cy.send(Server.haggles.accept(position(cy, id))) fails e and e.message == was_edited
    expect signed_in("admin").send(Server.offers.withdraw(id)) fails e and e.message == was_edited
    expect revise(ann, id, 4) fails e and e.message == was_edited
    expect on_board(bo) == [3] and ann.send(Server.haggles.on_offer(latest)).is_empty()

    signed_in("admin").send(Server.offers.withdraw(latest))
    expect [id, latest].map(it => bo.send(Server.offers.one(it)).status) == [:edited, :taken_down]
  })
}

test "if an offer is edited twice, accepted and taken down at once, exactly one of those happens" {
  play_stocked(() => {
    (ann, bo, admin) = (joined("ann"), joined("bo"), signed_in("admin"))
    id = post(ann, 30, "chocolate", 1, "coffee")
    simulate(only: [], () => {
      statuses = tasks.map_index(4, i => match i {
        0 | 1 => send_edit(ann, id, 3 + i, 0)
        2 => Int(bo.post_call(Server.trades.accept_offer(id)).status())
        else => Int(admin.post_call(Server.offers.withdraw(id)).status())
      })

      expect statuses.sorted() == [200, 400, 400, 400]
      winner = statuses.find(200) else never
      expect on_board(bo) == (if winner < 2 { [3 + winner] } else { [] })
      expect bo.send(Server.trades.ledger()).map(it => Int(it.amounts.offered))
        == (if winner == 2 { [30] } else { [] })
    })
  })
}

test "an edit is saved once, even if the server crashes or its disk fails" {
  play_stocked(() => {
    ann = joined("ann")
    saving = Server.offers.revise(post(ann, 3, "tea", 1, "honey"), one_for_one, "", :week)
    same_call = ann.with_header("idempotency-key", "first-try")
    _ = simulate(() => same_call.post_call(saving))
    expect on_board(ann).size == 1
    latest = same_call.send(saving)
    kill()
    start([])
    expect ann.send(Server.offers.board()).map(it => (it.id, it.amounts)) == [(latest, one_for_one)]
  })
}

// ## A clock that's set back

const has_run_out = "That offer has run out."

test "an offer that ran out before its goods were offered again doesn't come back" with test_tabs {
  play_stocked(() => {
    (ann, bo, cy) = (joined("ann"), joined("bo"), joined("cy"))
    first = post(ann, 3, "chocolate", 1, "coffee")
    counter(cy, first, 4, 1)
    wait(169h)
    second = post(ann, 3, "chocolate", 2, "tea")
    move_clock(-2h)
    kill()
    start([])

    expect bo.open_tab("/").texts(css(".half strong")) == ["3 bars", "2 boxes"]
    tab = ann.open_tab("/offers/{first}")
    expect tab.texts(css(".offer header small")) == ["Ran out"]
    expect tab.count(css("main button")) == 0 and tab.count(css(".to-do")) == 0
    expect cy.open_tab("/swaps").texts(css(".missed li"))
      == ["3 bars of chocolate for 1 bag of coffee ann's offer · Ran out"]

    expect bo.send(Server.trades.accept_offer(first)) fails e and e.message == has_run_out
    expect ann.send(Server.haggles.accept(position(ann, first))) fails e
      and e.message == has_run_out
    bo.send(Server.trades.accept_offer(second))
    expect bo.send(Server.trades.ledger()).map(it => it.id) == [second]
  })
}

test "a fast clock ends an offer early, and one that's posted once it's put right gets its term" {
  play_stocked(() => {
    (ann, _, _) = (joined("ann"), joined("bo"), joined("cy"))
    first = post(ann, 1, "tea", 1, "honey", term: :day)
    move_clock(720h)
    bos = post(signed_in("bo"), 3, "chocolate", 1, "coffee")
    move_clock(-720h)

    expect signed_in("ann").send(Server.offers.one(first)).status is :expired
    second = post(signed_in("ann"), 1, "tea", 1, "honey", term: :day)
    wait(23h)
    cy = signed_in("cy")
    expect cy.send(Server.offers.board()).map(it => it.id) == [second, bos]
    cy.send(Server.trades.accept_offer(second))
  })
}

test "an offer that ran out before its poster left doesn't come back, even when they do" {
  play_stocked(() => {
    ((bo, bo_id), admin) = (invited("bo"), signed_in("admin"))
    id = post(bo, 2, "tea", 1, "honey")
    wait(169h)
    admin.send(Server.people.set_disabled(bo_id, true))
    move_clock(-2h)
    expect admin.send(Server.offers.board()).is_empty()
    admin.send(Server.people.set_disabled(bo_id, false))
    expect admin.send(Server.offers.board()).is_empty()
    expect admin.send(Server.offers.one(id)).status is :expired
  })
}

type Hour = Int where 0 <= it <= 60
type Poster = ann | bo
type Index = Int where 0 <= it <= 2

// Cy is the taker, and goes for the newest offer that's open. A poster may try to edit any offer.
type Event =
  | post(Poster)
  | revise(Index)
  | counter
  | accept
  | accept_counter
  | leave_and_return(Poster)
  | restart

type Events = List<(Hour, Event)> where it.size <= 10

// For most hours after this, one offer has run out and the other can be traded.
const opening: Events = [(40, :post(:ann)), (0, :counter), (0, :post(:bo))]

// `links` are the ids that it had before its edits.
data ModelOffer {
  id: Text,
  poster: Poster,
  closes: Int,
  is_over: Bool = false,
  links: List<Text> = [],
  has_had_counter: Bool = false,
  is_edited_since: Bool = false,
}

// The clock is set to any hour before each event, and back to the start after the last.
test "an offer is open for its term, and once it's over no clock brings it back" (events: Events) {
  set_time_limit(2m)
  play_stocked(() => {
    (crew, cy, admin) = ([invited("ann"), invited("bo")], joined("cy"), signed_in("admin"))
    var model = List<ModelOffer>(), clock = 0
    for (hour, event) in opening + events + [(0, :restart)] {
      move_clock(1h * (hour - clock))
      clock = hour
      newest = model.find_last_where(it => not it.is_over and hour < it.closes)
      var has_dealt = false
      match (event, newest) {
        (:post(poster), _) => {
          id = post(signed_in(poster.name), 1, "tea", 1, "honey", term: :day)
          model.push(ModelOffer { id, poster, closes: hour + 24 })
          has_dealt = true
        }
        (:revise(index), _) => {
          was = copy model[index % model.size]
          poster = signed_in(was.poster.name)
          saving = Server.offers.revise(was.id, one_for_one, "", :day)
          if was.is_over or was.closes <= hour {
            expect poster.send(saving) fails e and e.kind is :invalid
          } else {
            model.retain(it => it.id != was.id)
            model.push(ModelOffer {
              ..was,
              id: poster.send(saving),
              closes: hour + 24,
              links: was.links + [was.id],
              is_edited_since: was.has_had_counter,
            })

            has_dealt = true
          }
        }
        (:counter, some(i)) => {
          counter(cy, model[i].id, 2, 1)
          (model[i].has_had_counter, model[i].is_edited_since) = (true, false)
          has_dealt = true
        }
        (:accept, some(i)) => {
          cy.send(Server.trades.accept_offer(model[i].id))
          (model[i].is_over, has_dealt) = (true, true)
        }
        (:accept_counter, some(i)) => if position(cy, model[i].id).value.standing is not none {
          signed_in(model[i].poster.name).send(Server.haggles.accept(position(cy, model[i].id)))
          (model[i].is_over, has_dealt) = (true, true)
        }
        (:leave_and_return(poster), _) => {
          for is_disabled in [true, false] {
            admin.send(Server.people.set_disabled(crew[Int(poster)].1, is_disabled))
          }

          for edit offer in model { offer.is_over = offer.is_over or offer.poster == poster }
        }
        (:restart, _) => start([])
        else => {}
      }

      for edit offer in model {
        if has_dealt and offer.closes <= hour { offer.is_over = true }
      }

      open = model.filter(it => not it.is_over and hour < it.closes).map(it => it.id)
      expect cy.send(Server.offers.board()).map(it => it.id) == open.reversed()
      edited = model.filter(it => open.has(it.id) and it.is_edited_since).map(it => it.id)
      expect cy.send(Server.swaps.mine()).edited.map(it => it.id).sorted() == edited
    }

    for offer in model {
      for id in offer.links {
        expect cy.send(Server.offers.one(id)).latest_id == offer.id
        expect cy.send(Server.trades.accept_offer(id)) fails e and e.message == was_edited
      }
    }

    for offer in model.filter(it => it.is_over) {
      expect cy.send(Server.trades.accept_offer(offer.id)) fails e and e.kind is :invalid
    }
  })
}
