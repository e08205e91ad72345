// The offers and requests in My swaps, and its badge. Its reminders are in reminders.tests.
import test_tabs { css }
import server/scenarios { TestClient, becomes_true, move_clock, start, wait }
import ../share/amounts { Amounts }
import ./haggles
import ./helpers {
  ask, correct_to, counter, errands, invited, joined, play_stocked, position, post, revise,
  seen_request, signed_in, tick, trade_bars, walk_away,
}
import ./offers
import ./people
import ./trades

with scenarios, test_tabs

// ## The order, and what there is to answer

test "My swaps has requests to answer, counters to answer, open offers, notices and own requests" {
  play_stocked(() => {
    (ann, bo, cy) = (joined("ann"), joined("bo"), joined("cy"))
    ask(ann, trade_bars(ann, bo, 30), correct_to(3))
    ask(bo, trade_bars(cy, bo, 40), correct_to(4))
    counter(cy, post(bo, 1, "tea", 1, "honey"), 9, 1)
    _ = post(bo, 2, "tea", 1, "honey")
    (declined, edited) = (post(ann, 3, "tea", 1, "honey"), post(ann, 4, "tea", 1, "honey"))
    for id in [declined, edited] { counter(bo, id, 9, 1) }
    walk_away(ann, declined)
    _ = revise(ann, edited, 5)

    tab = bo.open_tab("/swaps")
    expect tab.texts(css(".request > header strong, .half:first-child strong, .offer .alert")) == [
      "Your trade with ann",
      "1 box",
      "2 boxes",
      "3 boxes",
      was_declined,
      "5 boxes",
      was_edited,
      "Your trade with cy",
    ]
    expect tab.texts(css(".to-do")) == ["4"]
  })
}

test "a counter comes first for the person who has to answer it, and counts on their tab" {
  play_stocked(() => {
    (ann, bo) = (joined("ann"), joined("bo"))
    (anns, bos) = (ann.open_tab("/swaps"), bo.open_tab("/swaps"))
    expect anns.is_visible("You have no offers or counters open.")
      and anns.count(css(".to-do")) == 0

    id = post(ann, 3, "chocolate", 1, "coffee")
    _ = post(ann, 2, "tea", 1, "honey")
    counter(bo, id, 5, 1)
    counter(joined("cy"), id, 4, 1)
    wait(5s)
    expect anns.texts(css(".to-do")) == ["2"] and bos.count(css(".to-do")) == 0
    expect anns.texts(css(".offer a.button")) == ["Answer 2 counters", "Open"]
    expect anns.texts(css(".half strong")) == ["3 bars", "1 bag", "2 boxes", "1 jar"]
    expect bos.texts(css(".offer a.button")) == ["See your counter"]

    counter(ann, id, 4, 1)
    wait(5s)
    expect anns.texts(css(".to-do")) == ["1"] and bos.texts(css(".to-do")) == ["1"]
    walk_away(bo, id)
    expect becomes_true(5s, () => bos.is_visible("You have no offers or counters open."))
  })
}

test "a counter from someone who has left doesn't come first" {
  play_stocked(() => {
    (ann, (bo, bo_id)) = (joined("ann"), invited("bo"))
    counter(bo, post(ann, 3, "chocolate", 1, "coffee"), 5, 1)
    _ = post(ann, 2, "tea", 1, "honey")
    signed_in("admin").send(Server.people.set_disabled(bo_id, true))
    tab = ann.open_tab("/swaps")
    expect tab.texts(css(".half strong")) == ["2 boxes", "1 jar", "3 bars", "1 bag"]
    expect tab.texts(css(".offer a.button")) == ["Open", "Open"] and tab.count(css(".to-do")) == 0
  })
}

type Taker = bo | cy
type Event = counter | counter_back | decline | leave | come_back | withdraw | revise | restart
type Events = List<(Taker, Event)> where it.size <= 8

// A version that an edit has just posted has none.
fn has_haggle(poster: TestClient, id: Str) -> Bool {
  not poster.send(Server.haggles.on_offer(id)).is_empty()
}

// Each taker has countered a different offer of Ann's, so she can try accepting both at the end. An
// event that's refused changes nothing.
test "someone is asked to answer exactly the counters that they can accept" (events: Events) {
  set_time_limit(2m)
  play_stocked(() => {
    (ann, admin) = (joined("ann"), signed_in("admin"))
    var takers = Taker.all.map(it => invited(it.name))
    var ids = takers.map(_ => post(ann, 3, "chocolate", 1, "coffee"))
    for i, id in ids { counter(takers[i].0, id, 5, 1) }
    for (taker, event) in events {
      (id, (client, taker_id)) = (copy ids[Int(taker)], copy takers[Int(taker)])
      match event {
        :counter => _ = counter(client, id, 5, 1) catch _ {}
        :counter_back => if has_haggle(ann, id) {
          _ = counter(ann, id, 4, 1) catch _ {}
        }
        :decline => if has_haggle(ann, id) {
          _ = ann.post_call(Server.haggles.walk_away(position(ann, id)))
        }
        :leave => admin.send(Server.people.set_disabled(taker_id, true))
        :come_back => {
          admin.send(Server.people.set_disabled(taker_id, false))
          takers[Int(taker)].0 = signed_in(taker.name)
        }
        :withdraw => _ = ann.post_call(Server.offers.withdraw(id))
        :revise => ids[Int(taker)] = revise(ann, id, 2) catch _ { continue }
        :restart => start([])
      }
    }

    (board, own) = (ann.send(Server.offers.board()), ann.send(Server.swaps.mine()).open)
    badge = ann.send(Server.swaps.to_do_count())
    her_turn = ids.filter(id => ann.send(Server.haggles.on_offer(id)).any(it => it.turn is :mine))
    accepted = ids.filter(
      id => has_haggle(ann, id)
        and ann.post_call(Server.haggles.accept(position(ann, id))).status() == 200
    )

    expect her_turn == accepted and badge == accepted.size
    for listed in [board, own] {
      expect listed.filter(it => it.turns.has(:mine)).map(it => it.id).sorted() == accepted.sorted()
    }
  })
}

// ## Offers that have been edited

test "an edited offer is in its poster's My swaps once, and not as having ended" {
  play_stocked(() => {
    ann = joined("ann")
    id = revise(ann, revise(ann, post(ann, 30, "chocolate", 1, "coffee"), 4), 3)
    tab = ann.open_tab("/swaps")
    expect tab.texts(css(".half strong")) == ["3 bars", "1 bag"] and tab.count(css(".missed")) == 0

    is_traded = each(true, false)
    if is_traded {
      joined("bo").send(Server.trades.accept_offer(id))
    } else {
      ann.send(Server.offers.withdraw(id))
    }

    wait(5s)
    ended = "3 bars of chocolate for 1 bag of coffee Your offer · Withdrawn"
    expect tab.texts(css(".missed li")) == (if is_traded { [] } else { [ended] })
  })
}

const was_edited = "This offer was edited after you countered. You can counter again."

test "someone whose counter an edit has ended is told, and can counter again" {
  play_stocked(() => {
    (ann, cy) = (joined("ann"), joined("cy"))
    counter(cy, post(ann, 2, "chocolate", 1, "coffee"), 5, 1)
    (anns, cys) = (ann.open_tab("/swaps"), cy.open_tab("/swaps"))
    expect anns.texts(css(".to-do")) == ["1"] and not cys.is_visible(was_edited)
    anns.click("Edit ann's 2 bars of chocolate for 1 bag of coffee")
    expect anns.is_visible("Saving will end 1 counter on this offer.")
    anns.type("You give: amount", "3")
    anns.click("Save")
    wait(5s)
    expect anns.count(css(".to-do")) == 0
    expect cys.is_visible(was_edited) and cys.count(css(".missed, .empty, .to-do")) == 0

    cys.click("Counter: ann's 3 bars of chocolate for 1 bag of coffee")
    cys.type("You get chocolate", "4")
    cys.click("Send counter")
    cys.visit("/swaps")
    expect cys.texts(css(".offer footer")) == ["Accept See your counter"]
    wait(5s)
    anns.click("Answer 1 counter: ann's 3 bars of chocolate for 1 bag of coffee")
    anns.click("Accept these amounts")
    anns.click("Shake on it")
    wait(5s)
    expect errands(ann) == ["Give cy 4 bars of chocolate"]
    expect cys.count(css(".offer, .missed")) == 0
  })
}

test "they're told however many newer offers have ended, and once however many they countered" {
  play_stocked(() => {
    (ann, cy) = (joined("ann"), joined("cy"))
    var id = post(ann, 2, "chocolate", 1, "coffee")
    for bars in [3, 4] {
      counter(cy, id, 9, 1)
      id = revise(ann, id, bars)
    }

    for _ in 0..7 {
      cy.send(Server.offers.withdraw(post(cy, 1, "tea", 1, "honey")))
    }

    _ = revise(ann, id, 5)
    tab = cy.open_tab("/swaps")
    expect tab.texts(css(".half strong")) == ["5 bars", "1 bag"] and tab.is_visible(was_edited)
    expect tab.count(css(".missed li")) == 6
  })
}

test "if the edited offer then goes to someone else, the version that they countered is listed" {
  play_stocked(() => {
    (ann, bo, cy) = (joined("ann"), joined("bo"), joined("cy"))
    id = post(ann, 2, "chocolate", 1, "coffee")
    for taker in [bo, cy] { counter(taker, id, 5, 1) }
    bo.send(Server.trades.accept_offer(revise(ann, id, 3)))
    expect bo.open_tab("/swaps").count(css(".offer, .missed")) == 0
    tab = cy.open_tab("/swaps")
    expect tab.texts(css(".missed li, .offer"))
      == ["2 bars of chocolate for 1 bag of coffee ann's offer · Edited"]
  })
}

test "they're told even if they had taken their counter back, until its poster is disabled" {
  play_stocked(() => {
    ((ann, ann_id), bo, admin) = (invited("ann"), joined("bo"), signed_in("admin"))
    id = post(ann, 3, "chocolate", 1, "coffee")
    counter(bo, id, 5, 1)
    walk_away(bo, id)
    tab = bo.open_tab("/swaps")
    expect tab.count(css(".offer, .missed")) == 0

    _ = revise(ann, id, 4)
    wait(5s)
    expect tab.texts(css(".half strong")) == ["4 bars", "1 bag"] and tab.is_visible(was_edited)

    for is_disabled in [true, false] { admin.send(Server.people.set_disabled(ann_id, is_disabled)) }
    wait(5s)
    expect bo.send(Server.offers.board()).is_empty()
    expect tab.texts(css(".offer, .missed li"))
      == ["3 bars of chocolate for 1 bag of coffee ann's offer · Edited"]
    expect signed_in("ann").open_tab("/swaps").texts(css(".offer, .missed li"))
      == ["4 bars of chocolate for 1 bag of coffee Your offer · Taken down by a steward"]
  })
}

// ## Haggles that the poster has walked away from

const was_declined = "ann declined your counter. You can counter again."
const was_taken_back = "ann took back their own counter. You can counter again."

test "someone whose counter is declined is told, until they counter again" {
  play_stocked(() => {
    (ann, bo, cy) = (joined("ann"), joined("bo"), joined("cy"))
    id = post(ann, 3, "chocolate", 1, "coffee")
    (bos, cys) = (bo.open_tab("/swaps"), cy.open_tab("/swaps"))
    cys_before = cys.screen()
    counter(bo, id, 5, 1)
    walk_away(ann, id)
    wait(5s)
    expect bos.texts(css(".offer .alert")) == [was_declined] and bos.count(css(".offer")) == 1
    expect bos.count(css(".empty, .to-do, .missed")) == 0 and cys.screen() == cys_before

    bos.click("Counter: ann's 3 bars of chocolate for 1 bag of coffee")
    bos.click("Try other amounts")
    bos.type("You get chocolate", "4")
    bos.click("Send counter")
    bos.visit("/swaps")
    expect bos.texts(css(".offer footer")) == ["Accept See your counter"]
    walk_away(bo, id)
    wait(5s)
    expect bos.count(css(".offer")) == 0 and bos.is_visible("You have no offers or counters open.")
  })
}

test "so is someone whose poster takes back her own, until the offer ends or is edited" {
  play_stocked(() => {
    (ann, bo) = (joined("ann"), joined("bo"))
    id = post(ann, 3, "chocolate", 1, "coffee")
    counter(bo, id, 5, 1)
    counter(ann, id, 4, 1)
    walk_away(ann, id)
    tab = bo.open_tab("/swaps")
    expect tab.texts(css(".offer .alert")) == [was_taken_back]

    is_edited = each(false, true)
    if is_edited { _ = revise(ann, id, 2) } else { ann.send(Server.offers.withdraw(id)) }
    wait(5s)
    ended = "3 bars of chocolate for 1 bag of coffee ann's offer · Withdrawn"
    expect tab.texts(css(".offer .alert, .missed li"))
      == [if is_edited { was_edited } else { ended }]
    expect tab.count(css(".offer")) == (if is_edited { 1 } else { 0 })
  })
}

type Turnabout = he_counters | she_counters | he_walks_away | she_walks_away | she_edits
type Turnabouts = List<Turnabout> where it.size <= 8

// Cy's counters are always declined, which is no business of Bo's.
test "an open offer only leaves its taker's My swaps if they walked away" (steps: Turnabouts) {
  set_time_limit(2m)
  play_stocked(() => {
    (ann, bo, cy) = (joined("ann"), joined("bo"), joined("cy"))
    var id = post(ann, 3, "chocolate", 1, "coffee"), latest = Turnabout.he_walks_away
    tab = bo.open_tab("/swaps")
    for step in [Turnabout.he_counters] + steps + [Turnabout.she_walks_away] {
      his = position(bo, id)
      (has_begun, is_standing) = (his.value.move_count > 0, his.value.standing is not none)
      match step {
        :he_counters => counter(bo, id, 5, 1)
        :she_counters if has_begun =>
          ann.send(Server.haggles.counter(his, Amounts { offered: 4, wanted: 1 }, ""))
        :he_walks_away if is_standing => walk_away(bo, id)
        :she_walks_away if is_standing => ann.send(Server.haggles.walk_away(his))
        :she_edits => id = revise(ann, id, 3)
        else => continue
      }

      counter(cy, id, 6, 1)
      ann.send(Server.haggles.walk_away(position(cy, id)))
      wait(5s)
      notices: List<Text> = match step {
        :she_walks_away => [if latest is :he_counters { was_declined } else { was_taken_back }]
        :she_edits => [was_edited]
        else => []
      }

      is_listed = step is not :he_walks_away
      expect (tab.count(css(".offer")), tab.count(css(".empty")))
        == (if is_listed { (1, 0) } else { (0, 1) })
      expect tab.texts(css(".offer .alert")) == notices
      expect tab.count(css(".to-do")) == (if step is :she_counters { 1 } else { 0 })
      latest = step
    }
  })
}

// ## Requests

test "a request comes first for the person who has to answer it, and counts on their tab" {
  play_stocked(() => {
    (ann, bo, cy) = (joined("ann"), joined("bo"), joined("cy"))
    id = trade_bars(ann, bo, 30)
    for poster in [ann, bo] { counter(cy, post(poster, 2, "tea", 1, "honey"), 5, 1) }
    (anns, bos) = (ann.open_tab("/swaps"), bo.open_tab("/swaps"))
    expect bos.texts(css(".to-do")) == ["2"]
    ask(ann, id, correct_to(3))
    wait(5s)
    expect anns.texts(css(".to-do")) == ["2"] and bos.texts(css(".to-do")) == ["3"]
    expect anns.texts(css(".tiles a.button")) == ["Answer 1 counter", "See the request"]
    expect bos.texts(css(".tiles a.button")) == ["Answer the request", "Answer 1 counter"]

    bos.click("Answer the request: ann's 30 bars of chocolate for 1 bag of coffee")
    bos.click("Decline")
    bos.click(css("nav a[href='/swaps']"))
    wait(5s)
    expect bos.texts(css(".to-do")) == ["2"] and bos.count(css(".request")) == 0
    expect anns.is_visible("bo declined.") and anns.texts(css(".to-do")) == ["2"]
    anns.click("Open the trade: ann's 30 bars of chocolate for 1 bag of coffee")
    expect anns.address() == "/trades/{id}"
  })
}

test "a request is on hold while either person has left" {
  play_stocked(() => {
    (ann, (bo, bo_id), admin) = (joined("ann"), invited("bo"), signed_in("admin"))
    id = trade_bars(ann, bo, 3)
    tick(ann, ann.send(Server.swaps.handovers())[0], true)
    button = each("Decline", "Take it back")
    ask(if button == "Decline" { bo } else { ann }, id, :call_off)
    (swaps, tab) = (ann.open_tab("/swaps"), ann.open_tab("/trades/{id}"))
    expect tab.count(css(".to-do")) == (if button == "Decline" { 1 } else { 0 })

    admin.send(Server.people.set_disabled(bo_id, true))
    wait(5s)
    expect tab.count(css(".to-do")) == 0 and tab.texts(css("main button")) == [button]
    for screen in [swaps, tab] {
      expect screen.texts(css(".request .badge")) == ["bo has left"]
    }

    expect swaps.texts(css(".tiles a")) == ["See the request"]
    expect ask(ann, id, correct_to(2)) fails e and e.message.contains("left the crew")
    expect ann.send(Server.requests.agree(seen_request(ann, id))) fails e
      and e.message.contains(if button == "Decline" { "left the crew" } else { "your own" })

    tab.click(button)
    expect tab.count(css("main button")) == 0 and ann.send(Server.requests.mine()).is_empty()
  })
}

test "and it can be agreed once they're back" {
  play_stocked(() => {
    (ann, (bo, bo_id), admin) = (joined("ann"), invited("bo"), signed_in("admin"))
    id = trade_bars(ann, bo, 3)
    tick(ann, ann.send(Server.swaps.handovers())[0], true)
    ask(bo, id, :call_off)
    for is_disabled in [true, false] { admin.send(Server.people.set_disabled(bo_id, is_disabled)) }
    tab = ann.open_tab("/trades/{id}")
    expect tab.texts(css(".to-do")) == ["1"]
    tab.click("Agree")
    tab.click("Yes, call it off")
    expect errands(ann) == ["Get 3 bars of chocolate back from bo"]
  })
}

// ## Ended with no trade for you

test "someone can see what became of an offer or a counter that got them no trade" {
  play_stocked(() => {
    (ann, bo) = (joined("ann"), joined("bo"))
    _ = post(bo, 2, "tea", 1, "honey")
    id = post(ann, 3, "chocolate", 1, "coffee")
    counter(bo, id, 5, 1)
    joined("cy").send(Server.trades.accept_offer(id))
    wait(168h)
    expect bo.open_tab("/swaps").texts(css(".missed li")) == [
      "2 boxes of tea for 1 jar of honey Your offer · Ran out",
      "3 bars of chocolate for 1 bag of coffee ann's offer · Traded",
    ]
    expect ann.send(Server.swaps.mine()).missed.is_empty()
    expect ann.send(Server.swaps.to_do_count()) == 1  // That's her trade, and not Bo's counter.
  })
}

test "only six of those are listed, and an older offer that's open still is" {
  play_stocked(() => {
    ann = joined("ann")
    still_open = post(ann, 9, "tea", 1, "honey")
    for bars in 1..=8 {
      ann.send(Server.offers.withdraw(post(ann, bars, "chocolate", 1, "tea")))
    }

    listed = ann.send(Server.swaps.mine())
    expect listed.missed.map(offer => offer.amounts.offered) == [8, 7, 6, 5, 4, 3]
    expect listed.open.map(offer => offer.id) == [still_open]
  })
}

fn missed_bars(viewer: TestClient) -> List<Int> {
  viewer.send(Server.swaps.mine()).missed.map(offer => offer.amounts.offered)
}

type End = taken_down | runs_out | accepted

test "an old offer that has just ended comes first among them" {
  play_stocked(() => {
    (ann, bo, cy, (sam, _)) = (joined("ann"), joined("bo"), joined("cy"), invited("sam", :steward))
    first = post(ann, 9, "chocolate", 1, "coffee", term: :four_weeks)
    counter(cy, first, 20, 1)
    for bars in 1..=6 {
      wait(1m)
      id = post(ann, bars, "chocolate", 1, "coffee")
      counter(cy, id, 20, 1)
      ann.send(Server.offers.withdraw(id))
    }

    wait(1m)
    end = each(End.taken_down, :runs_out, :accepted)
    match end {
      :taken_down => sam.send(Server.offers.withdraw(first))
      :runs_out => move_clock(672h)
      :accepted => bo.send(Server.trades.accept_offer(first))
    }

    for _ in 0..2 {
      expect missed_bars(cy) == [9, 6, 5, 4, 3, 2]
      expect missed_bars(ann)
        == (if end is :accepted { [6, 5, 4, 3, 2, 1] } else { [9, 6, 5, 4, 3, 2] })
      start([])
    }

    expect cy.open_tab("/swaps").texts(css(".missed a"))[0]
      == "9 bars of chocolate for 1 bag of coffee"
  })
}

type Hour = Int where 0 <= it <= 80
type Index = Int where 0 <= it <= 7

type Fate =
  | post
  | revise(Index)
  | withdraw(Index)
  | take_down(Index)
  | accept(Index)
  | leave_and_return

type Fates = List<(Hour, Fate)> where it.size <= 8

// Eight offers, which close out of order, and of which the first two then end the other way round.
const opening: List<(Hour, Fate)> = [
  (5, :post), (3, :post), (4, :post), (0, :post), (2, :post), (1, :post), (6, :post), (0, :post),
  (9, :withdraw(0)), (8, :accept(1)), (7, :revise(2)),
]

// An offer's latest version. `ends` is the clock's hour, and then the step, which is a later
// second.
data Listing { id: Text, bars: Int, ends: (Int, Int), is_bos: Bool = false }

// Ann posts for a day, and Cy counters each first version. The clock is set to any hour before each
// step. Her leaving ends all that are open at once, which makes a tie.
test "the six that ended last are listed, however they ended and whatever the clock did" (
  fates: Fates,
) {
  set_time_limit(3m)
  play_stocked(() => {
    (bo, cy, admin, (_, ann_id)) = (joined("bo"), joined("cy"), signed_in("admin"), invited("ann"))
    var ann = signed_in("ann"), model = List<Listing>(), clock = 0
    for step, (hour, fate) in opening + fates + [(25, Fate.leave_and_return)] {
      wait(1s)
      move_clock(1h * (hour - clock))
      clock = hour
      open_ids = cy.send(Server.offers.board()).map(it => it.id)
      match fate {
        :post => {
          id = post(ann, step + 1, "chocolate", 1, "coffee", term: :day)
          counter(cy, id, 99, 1)
          model.push(Listing { id, bars: step + 1, ends: (hour + 24, step) })
        }
        :leave_and_return => {
          for is_off in [true, false] { admin.send(Server.people.set_disabled(ann_id, is_off)) }
          ann = signed_in("ann")
          for edit it in model {
            if open_ids.has(it.id) { it.ends = (hour, step) }
          }
        }
        :revise(index) | :withdraw(index) | :take_down(index) | :accept(index) => {
          at = index % model.size
          was = copy model[at]
          if not open_ids.has(was.id) { continue }
          model[at] = Listing { ..was, ends: (hour, step), is_bos: fate is :accept(_) }
          match fate {
            :withdraw(_) => ann.send(Server.offers.withdraw(was.id))
            :take_down(_) => admin.send(Server.offers.withdraw(was.id))
            :accept(_) => bo.send(Server.trades.accept_offer(was.id))
            else => {
              _ = model.remove(at)
              model.push(Listing {
                ..was,
                id: revise(ann, was.id, was.bars),
                ends: (hour + 168, step),
              })
            }
          }
        }
      }

      // The model is in the order of posting, which a tie keeps until it's reversed.
      still_open = cy.send(Server.offers.board()).map(it => it.id)
      ended = model.filter(it => not still_open.has(it.id)).sorted_by(it => it.ends).reversed()
      for (viewer, all) in [(copy cy, copy ended), (copy ann, ended.filter(it => not it.is_bos))] {
        expect missed_bars(viewer) == all[..min(6, all.size)].map(it => it.bars)
      }
    }
  })
}
