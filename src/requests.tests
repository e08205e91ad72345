import tasks
import test_tabs { BrowserTab, css }
import server/scenarios { TestClient, kill, start, wait }
import ./goods
import ./helpers {
  amend, correct_to, invited, joined, play_stocked, seen_request, signed_in, trade_bars,
}
import ./rates
import ./swaps

with scenarios

// Ann has traded 30 bars for Bo's bag.
fn play_traded(scene: fn(TestClient, TestClient, Text) fails calls.CallError) {
  play_stocked(() => {
    (ann, bo) = (joined("ann"), joined("bo"))
    scene(ann, bo, trade_bars(ann, bo, 30))
  })
}

fn turn_of(viewer: TestClient, id: Str) -> Turn? {
  viewer.send(Server.requests.on_trade(id))?.request?.turn
}

fn changes(viewer: TestClient, id: Str) -> List<Change> {
  (viewer.send(Server.trades.of_offer(id)) else never).amendments.map(it => it.change)
}

test "a correction's amounts are from 1 to 999, and differ from those that stand" {
  play_traded((ann, bo, id) => {
    expect helpers.ask(ann, id, correct_to(30)) fails e and e.message.contains("stand already")
    for (bars, status) in [(0, 400), (1000, 400), (1, 200), (999, 200)] {
      change = `{"correct":{"offered":BARS,"wanted":1}}`.replace("BARS", "{bars}")
      body = "\{\"trade_id\":\"{id}\",\"change\":{change},\"note\":\"\"}"
      expect ann.post("/_calls/requests/ask", body).status() == status
    }

    amend(ann, bo, id, correct_to(3))
    expect helpers.ask(bo, id, correct_to(3)) fails e and e.message.contains("stand already")
    amend(bo, ann, id, correct_to(30))
    expect changes(ann, id) == [correct_to(3), correct_to(30)]
  })
}

test "a request from either person replaces the last, and its asker sees that it's declined" {
  play_traded((ann, bo, id) => {
    helpers.ask(ann, id, :call_off)
    expect turn_of(ann, id) is some(:theirs) and turn_of(bo, id) is some(:mine)
    helpers.ask(bo, id, correct_to(4))
    expect seen_request(ann, id).value.change == correct_to(4)
    expect bo.send(Server.requests.decline(seen_request(bo, id))) fails e and e.kind is :forbidden
    expect ann.send(Server.requests.take_back(seen_request(ann, id))) fails e
      and e.kind is :forbidden

    ann.send(Server.requests.decline(seen_request(ann, id)))
    expect turn_of(bo, id) is some(:declined)
    expect bo.send(Server.trades.ledger()).map(it => it.amounts.offered) == [30]
    bo.send(Server.requests.take_back(seen_request(bo, id)))
    expect turn_of(bo, id) is none
  })
}

test "a request that's been taken back can't be answered, even if the same is asked again" {
  play_traded((ann, bo, id) => {
    helpers.ask(ann, id, correct_to(3))
    seen = seen_request(bo, id)
    ann.send(Server.requests.take_back(seen))
    expect turn_of(bo, id) is none
    answer = each(Server.requests.agree(seen), Server.requests.decline(seen))
    expect bo.send(answer) fails e and e.message.contains("taken back")
    helpers.ask(ann, id, correct_to(3))
    expect bo.send(answer) fails e and e.message.contains("replaced")
  })
}

test "nobody else has a say in a trade, even a steward or an admin" {
  play_traded((ann, bo, id) => {
    helpers.ask(ann, id, correct_to(3))
    seen = seen_request(bo, id)
    for other in [joined("cy"), invited("sam", :steward).0, signed_in("admin")] {
      expect other.send(Server.requests.on_trade(id)) is none
      for call in [
        Server.requests.ask(id, :call_off, ""),
        Server.requests.agree(seen),
        Server.requests.decline(seen),
        Server.requests.take_back(seen),
      ] {
        expect other.send(call) fails e and e.message == "That isn't one of your trades."
      }
    }

    expect turn_of(bo, id) is some(:mine)
  })
}

test "nobody agrees to a request that's been replaced or declined, or to their own" {
  play_traded((ann, bo, id) => {
    helpers.ask(ann, id, correct_to(3))
    for_three = seen_request(bo, id)
    helpers.ask(ann, id, :call_off)
    seen = seen_request(bo, id)
    forged = Seen.of(Position { ..seen.value, change: correct_to(3) })
    for stale in [for_three, forged] {
      expect bo.send(Server.requests.agree(stale)) fails e and e.message.contains("replaced")
    }

    expect ann.send(Server.requests.agree(seen)) fails e
      and e.message == "You can't answer your own request."
    bo.send(Server.requests.decline(seen))
    expect bo.send(Server.requests.agree(seen)) fails e and e.message.contains("already declined")
    expect changes(ann, id) == []
  })
}

test "a trade can be corrected a year later, when its goods are retired" {
  play_traded((_, _, id) => {
    admin = signed_in("admin")
    admin.send(Server.goods.set_retired(helpers.good_named(admin, "coffee").id, true))
    scenarios.move_clock(24h * 365)
    amend(signed_in("ann"), signed_in("bo"), id, correct_to(3))
    expect changes(signed_in("ann"), id) == [correct_to(3)]
  })
}

test "if a request is agreed as it's taken back, exactly one of the two happens" {
  play_traded((ann, bo, id) => {
    helpers.ask(ann, id, correct_to(3))
    seen = seen_request(bo, id)
    simulate(only: [], () => {
      replies = tasks.map_index(2, i => {
        if i == 0 {
          bo.post_call(Server.requests.agree(seen))
        } else {
          ann.post_call(Server.requests.take_back(seen))
        }
      })

      expect replies.count(reply => reply.status() == 200) == 1
      expect changes(ann, id).size == (if replies[0].status() == 200 { 1 } else { 0 })
    })
  })
}

test "a change is saved once, even if it's agreed twice, the server crashes or its disk fails" {
  play_traded((ann, bo, id) => {
    helpers.ask(ann, id, correct_to(3))
    agreeing = Server.requests.agree(seen_request(bo, id))
    same_call = bo.with_header("idempotency-key", "first-try")
    _ = simulate(() => same_call.post_call(agreeing))
    same_call.send(agreeing)
    expect bo.send(agreeing) fails e and e.message == "That change has already been agreed."
    expect changes(ann, id) == [correct_to(3)]
  })
}

test "calling off is final, and the trade's record outlasts a restart" {
  play_traded((ann, bo, id) => {
    made = ann.send(Server.trades.of_offer(id)) else never
    wait(24h)
    amend(ann, bo, id, correct_to(3))
    wait(24h)
    amend(bo, ann, id, :call_off)
    kill()
    start([])
    [kept] = joined("cy").send(Server.trades.ledger()) else never
    expect (kept.at, kept.first_amounts.offered, kept.amounts.offered) == (made.at, 30, 3)
    expect kept.is_called_off and changes(ann, id) == [correct_to(3), :call_off]
    expect kept.amendments.map(it => (it.at - made.at).ms() / (24h).ms()) == [1, 2]
    for change in [correct_to(4), :call_off] {
      expect helpers.ask(ann, id, change) fails e and e.message.contains("which is final")
    }
  })
}

// ## Against a plain model

type Who = ann | bo
type Few = Int where 1 <= it <= 3

// An `:amend` is a request that the other person agrees to at once.
type Event = ask(Few, Few) | ask_off | amend(Few, Few) | agree | decline | take_back | tick | untick
type Events = List<(Who, Event)> where it.size <= 14

// Each pair is Ann's and then Bo's. `given` has what each had given in all, after each tick.
data Model {
  owed: [Int; 2] = [2, 1],
  given: [List<Int>; 2] = [[0], [0]],
  asked: (Who, Change)? = none,
  agreed: List<Change> = [],
}

fn Model.ask(edit self, who: Who, change: Change) {
  is_same = change is :correct(to) and [to.offered, to.wanted] == @owed
  if not is_same and not @agreed.has(:call_off) { @asked = (who, change) }
}

fn Model.agree(edit self, who: Who) {
  (asker, change) = copy (@asked else return)
  if asker == who { return }
  @owed = if change is :correct(to) { [to.offered, to.wanted] } else { [0, 0] }
  @agreed.push(change)
  @asked = none
}

// How much more they have to give.
fn Model.short(self, who: Who) -> Int { @owed[Int(who)] - (@given[Int(who)].last() else never) }

// The start of their reminder, if it isn't done.
fn Model.reminder(self, who: Who) -> Text? {
  (short, partner) = (@short(who), if who is :ann { "bo" } else { "ann" })
  if short == 0 { return none }
  if short < 0 { return "Get {-short} ba" }
  "Give {partner} {short} {if short == @owed[Int(who)] { "ba" } else { "more ba" }}"
}

fn answer(by: TestClient, id: Str, event: Event) {
  request = by.send(Server.requests.on_trade(id))?.request else return
  seen = Seen.of(request.position)
  _ = by.post_call(match event {
    :agree => Server.requests.agree(seen)
    :decline => Server.requests.decline(seen)
    else => Server.requests.take_back(seen)
  })
}

test "the record, the rate, the reminders and the badge match a model" (events: Events) {
  set_time_limit(3m)
  play_stocked(() => {
    people = [joined("ann"), joined("bo")]
    id = trade_bars(people[0], people[1], 2)
    pair = helpers.pair_named(people[0], "chocolate", "coffee")
    var model = Model {}
    for (who, event) in events {
      (by, other) = (people[Int(who)], Who.all[1 - Int(who)])
      match event {
        :ask(bars, bags) | :amend(bars, bags) => {
          _ = by.post_call(Server.requests.ask(id, correct_to(bars, bags), ""))
          model.ask(who, correct_to(bars, bags))
          if event is :amend(_, _) {
            answer(people[Int(other)], id, :agree)
            model.agree(other)
          }
        }
        :ask_off => {
          _ = by.post_call(Server.requests.ask(id, :call_off, ""))
          model.ask(who, :call_off)
        }
        :agree => {
          answer(by, id, event)
          model.agree(who)
        }
        :decline | :take_back => {
          answer(by, id, event)
          if model.asked?.0 == (if event is :decline { other } else { who }) { model.asked = none }
        }
        :tick | :untick => {
          (owed, is_done) = (model.owed[Int(who)], model.short(who) == 0)
          by.send(Server.swaps.set_handed_over(id, Seen.of(owed), event is :tick))
          edit given = model.given[Int(who)]
          if event is :tick and not is_done { given.push(owed) }
          if event is :untick and is_done and given.size > 1 { _ = given.pop() }
        }
      }

      expect changes(by, id) == model.agreed
      ratio = by.send(Server.rates.between(pair.offered.id, pair.wanted.id))?.ratio
      expect [ratio?.give else 0, ratio?.get else 0] == model.owed
      for person in Who.all {
        (viewer, due) = (people[Int(person)], model.reminder(person))
        listed = viewer.send(Server.swaps.handovers())
        if due is some(words) {
          expect listed is [it] and it.errand.starts_with(words) and not it.is_done
        } else {
          has_ticked = model.given[Int(person)].size > 1
          expect listed.map(it => it.is_done) == (if has_ticked { [true] } else { [] })
        }

        is_asked = model.asked is some((asker, _)) and asker != person
        expect viewer.send(Server.swaps.to_do_count())
          == [is_asked, due is not none].count(it => it)
      }
    }
  })
}

// ## Through the page

fn buttons(tab: BrowserTab) -> List<Text> { tab.texts(css("main button")) }

test "two people correct a trade, and each reads the change from their own side" with test_tabs {
  play_traded((poster, taker, id) => {
    (ann, bo) = (poster.open_tab("/trades/{id}"), taker.open_tab("/trades/{id}"))
    ann.click("Correct its amounts")
    ann.click("Ask to correct it")
    expect ann.is_visible("Those are the amounts that stand already.")
    ann.type("You give chocolate", each("0", "1000"))
    ann.click("Ask to correct it")
    expect ann.is_visible("Enter a whole number from 1 to 999.")
    ann.type("You give chocolate", "3")
    ann.type("Note", "Cold fingers")
    ann.click("Ask to correct it")
    expect ann.is_visible("Waiting for bo")
    expect buttons(ann) == ["Take it back", "Correct its amounts", "Call it off"]

    wait(2s)
    expect bo.is_visible("Your turn") and bo.is_visible("“Cold fingers”")
    cy = joined("cy").open_tab("/trades/{id}")
    expect cy.count(css(".request")) == 0
    bo.click("Agree")
    exactly = "You'd give 1 bag of coffee, and get 3 bars of chocolate instead of 30."
    expect bo.has_text(css("dialog"), exactly)
    bo.click("Cancel")
    expect changes(poster, id) == []
    bo.click("Agree")
    bo.click("Yes, correct it")
    wait(2s)
    expect buttons(ann) == ["Correct its amounts", "Call it off"]
    expect cy.has_text(css(".record"), "Corrected to 3 bars of chocolate for 1 bag of coffee")
    expect not cy.screen().contains("Cold fingers")
  })
}

test "one declines the other's correction, and they then call the trade off" with test_tabs {
  play_traded((poster, taker, id) => {
    (ann, bo) = (poster.open_tab("/trades/{id}"), taker.open_tab("/trades/{id}"))
    bo.click("Correct its amounts")
    bo.type("You get chocolate", "4")
    bo.type("You give coffee", "2")
    bo.click("Ask to correct it")
    wait(2s)
    expect ann.is_visible(
      "You'd give 4 bars of chocolate instead of 30, and get 2 bags of coffee instead of 1."
    )
    ann.click("Decline")
    wait(2s)
    expect ann.is_visible("You declined.") and bo.is_visible("ann declined.")
    bo.click("Dismiss")
    expect bo.count(css(".asked")) == 0

    ann.click("Call it off")
    ann.click("Ask to call it off")
    wait(2s)
    bo.click("Agree")
    expect bo.has_text(
      css("dialog"),
      "30 bars of chocolate for 1 bag of coffee would no longer count",
    )
    bo.click("Yes, call it off")
    wait(2s)
    expect changes(poster, id) == [:call_off] and buttons(ann) == [] and buttons(bo) == []
  })
}

test "a request that's replaced behind the question isn't agreed" with test_tabs {
  play_traded((ann, bo, id) => {
    helpers.ask(ann, id, correct_to(3))
    tab = bo.open_tab("/trades/{id}")
    tab.click("Agree")
    helpers.ask(ann, id, :call_off)
    wait(2s)
    tab.click("Yes, correct it")
    expect tab.has_text(css("body"), "has changed since") and changes(ann, id) == []
  })
}
