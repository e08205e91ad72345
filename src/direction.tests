// A browser keeps a sentence in order if whatever reads from right to left is inside an isolate,
// from U+2068 to U+2069. These tests look for anything that isn't. test/drawn.py checks the
// drawing.
import calls { Edit }
import test_tabs { BrowserTab, css }
import unicode
import server/scenarios { becomes_true }
import ../share/amounts { Amounts }
import ../share/good { Details, Good, Pair }
import ./account
import ./goods
import ./haggles
import ./helpers {
  amend, ask, chars_with, correct_to, counter, joined, play, position, post, signed_in, trade,
  walk_away,
}
import ./offers

// What's left of a line without its isolates. It's none if one of them isn't closed, or has
// something inside that could end it early or take the space beside it.
fn outside_isolates(line: Str) -> Text? {
  parts = line.split_text("\u{2068}").list()
  var outside = Text(parts[0])
  for part in parts[1..] {
    (inside, some(rest)) = part.cut_text("\u{2069}") else return none
    if inside != inside.trim() or has_hidden(inside) { return none }
    outside.add(rest)
  }

  if has_hidden(outside) { none } else { outside }
}

fn has_hidden(text: Str) -> Bool {
  hidden = ["Cc", "Zl", "Zp", "Bidi_Control"].flat_map(it => chars_with(it))
  hidden.any(c => text.contains("{c}"))
}

fn in_a_sentence(word: Str) -> Text {
  good = Good {
    id: "",
    details: Details { name: word, unit: word, units: word, picture: :parcel },
    is_retired: false,
  }

  Pair { offered: good, wanted: good }.describe(Amounts { offered: 3, wanted: 1 })
}

// An earlier release may have saved any of these.
table Piece      | text: Str {
  latin          | "o"
  digit          | "2"
  space          | " "
  bracket        | "("
  hebrew         | "נ"
  arabic_digit   | "٢"
  right_mark     | "\u{200f}"
  arabic_mark    | "\u{61c}"
  right_override | "\u{202e}"
  right_isolate  | "\u{2067}"
  end_of_isolate | "\u{2069}"
  line_feed      | "\n"
  next_line      | "\u{85}"
  new_paragraph  | "\u{2029}"
}

type Pieces = List<Piece> where it.size <= 7

test "whatever a word was saved with, the sentence around it keeps its order" (
  a: Pieces,
  b: Pieces,
) {
  word = "{a.map(it => it.text).join("")}x{b.map(it => it.text).join("")}"
  outside = outside_isolates(in_a_sentence(word)) else panic("an isolate is broken")
  if word.contains("נ") or word.contains("٢") {
    expect outside == "3  of  for 1  of "
  } else {
    expect outside.starts_with("3 ")
      and outside.contains(" for 1 ")
      and outside.char_count() == outside.size
  }
}

test "so it does for every letter and digit of the scripts that read from right to left" {
  script = each(
    "Hebrew",
    "Arabic",
    "Syriac",
    "Thaana",
    "Nko",
    "Samaritan",
    "Mandaic",
    "Adlam",
    "Hanifi_Rohingya",
    "Phoenician",
    "Garay",
  )
  for c in chars_with(script).filter(it => unicode.is_letter(it) or unicode.is_digit(it)) {
    expect in_a_sentence("{c}").starts_with("3 \u{2068}{c}\u{2069} of ")
  }
}

// Every name and unit in the next test has this letter, though none begins with it as an avatar
// does.
const nun = "נ"

fn expect_in_order(tab: BrowserTab) {
  expect tab.screen().contains(nun)
  tips = if tab.count(css(".dot")) == 1 { tab.attribute(css(".dot"), "data-tip") } else { none }
  for text in tab.texts(css("body, dialog, option")) + [tab.title(), tips else ""] {
    expect outside_isolates(text)?.contains(nun) == false
  }
}

test "no screen, question or notice has a name or a unit loose in its words"
    with scenarios, test_tabs {
  play(() => {
    (admin, bo, (figs, dates, plums)) =
      (signed_in("admin"), joined("bo"), ("תאנים 1", "ענבים 2", "בננות 3"))
    _ = admin.send(Server.account.rename(Edit.of("Admin", "חנה 1")))
    _ = bo.send(Server.account.rename(Edit.of("bo", "דנה 2")))
    [figs_id, dates_id, plums_id] = [figs, dates, plums].map(name => {
      admin.send(Server.goods.add(Details { name, unit: "מנה", units: "מנות", picture: :parcel }))
    }) else never

    trade(bo, admin, 1, dates, 2, plums)
    [traded, ended, declined, open] =
      [3, 4, 5, 6].map(count => post(bo, count, figs, 1, dates)) else never
    for id in [traded, ended, declined, open] { counter(admin, id, 9, 1) }
    bo.send(Server.haggles.accept(position(bo, traded)))
    bo.send(Server.offers.withdraw(ended))
    walk_away(bo, declined)
    counter(bo, open, 8, 1)
    amend(admin, bo, traded, correct_to(7))
    ask(bo, traded, correct_to(8))
    own = post(admin, 2, figs, 1, plums)

    tab = admin.open_tab("/ledger")
    tab.type("Search people and goods", "7 מנות of תאנים")
    expect becomes_true(5s, () => tab.count(css("tbody tr a")) == 1)

    for (path, buttons) in [
      ("/", ["Post an offer"]),
      ("/swaps", []),
      ("/ledger", []),
      ("/rates?good={figs_id}", []),
      ("/rates/{figs_id}/{dates_id}", []),
      ("/rates/{figs_id}/{plums_id}", []),
      ("/goods", ["Edit"]),
      ("/people", ["Disable"]),
      ("/offers/{own}", ["Edit"]),
      ("/offers/{own}", ["Withdraw"]),
      ("/offers/{declined}", ["Try other amounts"]),
      ("/offers/{traded}", []),
      ("/trades/{traded}", ["Correct its amounts", "Agree"]),
      ("/offers/{open}", ["Accept these amounts", "Shake on it"]),
    ] {
      tab.visit(path)
      expect_in_order(tab)
      for label in buttons {
        tab.click(
          css(
            ":is(main > header, li:first-child, li:has(.who), article, dialog) button",
            text: label,
          )
        )
        expect_in_order(tab)
      }
    }
  })
}
