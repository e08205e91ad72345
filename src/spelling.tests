// Which names and units are refused, wherever they're typed.
import calls { Edit }
import test_tabs
import server/scenarios
import ../share/good { Details }
import ./account
import ./goods
import ./helpers {
  chars_with, disguises, good_named, invited, joined, play, play_stocked, signed_in,
}
import ./people
import ./rows
import ./state { State }

const person_has_it = "Someone on the crew already has that name."
const good_has_it = "There's already a good with that name."
const hidden = "That has hidden characters in it. Type it afresh."
const jerky = Details { name: "jerky", unit: "strip", units: "strips", picture: :meat }

// ## A person's name that's taken

test "someone can change their name, but not to another's" with scenarios, test_tabs {
  play(() => {
    (ann, _) = (joined("ann"), joined("bo"))
    tab = ann.open_tab("/account")
    tab.type("Your name on the board", " BO")
    tab.click("Change name")
    expect tab.is_visible(person_has_it)
    tab.type("Your name on the board", "Ann Larsen")
    tab.click("Change name")
    expect ann.send(Server.account.my_name()) == "Ann Larsen"
    expect signed_in("admin")
        .send(Server.people.invite("ann larsen", "al@example.com", :crew)) fails e
      and e.message == person_has_it
  })
}

// A browser draws each of these just as it does "Ann Larsen".
test "nor to one that looks just like another's" with scenarios {
  play(() => {
    (ann, bo) = (joined("ann"), joined("bo"))
    _ = ann.send(Server.account.rename(Edit.of("ann", "Ann Larsen")))
    for name in ["Ann  Larsen", "Ann\u{a0}Larsen", "Ann Larsen\u{200b}", "Ann Lar\u{ad}sen"] {
      expect bo.send(Server.account.rename(Edit.of("bo", name))) fails e
        and e.message == person_has_it
      expect signed_in("admin").send(Server.people.invite(name, "al@example.com", :crew)) fails e
        and e.message == person_has_it
    }
  })
}

fn may_be_called(name: Str) -> Bool {
  var db = State {}
  db.names.insert("ann", "Ann Larsen")
  account.check_name(db, "bo", name) catch _ { return false }
  true
}

test "no space, invisible character or change of typeface makes a taken name free" {
  expect disguises("Ann", "Larsen").first_where(name => may_be_called(name)) is none
  expect not may_be_called(each("Ａｎｎ Larsen", "𝖠𝗇𝗇 Larsen"))
}

test "a name that looks different is free, in any script" {
  name = each("Anna Larsen", "Ann Larsén", "Ann Larsen 2", "李娜", "علی\u{200c}رضا", "👩\u{200d}🔬")
  expect may_be_called(name)
}

// ## A good's name that's taken

test "two goods can't share a name, however it's typed" with scenarios, test_tabs {
  play(() => {
    admin = signed_in("admin")
    admin.send(Server.goods.add_usual_treats())
    tab = admin.open_tab("/goods")
    tab.click("Edit tea")
    tab.type("Name", " COFFEE")
    tab.click("Save")
    expect tab.is_visible(good_has_it)
    expect admin.send(Server.goods.add(Details { ..jerky, name: "Tea " })) fails e
      and e.message == good_has_it
  })
}

// Their trades would be split between two rates, with nothing to show which was which.
test "nor can they have names that look the same" with scenarios {
  play(() => {
    admin = signed_in("admin")
    _ = admin.send(Server.goods.add(Details { ..jerky, name: "hot  sauce" }))
    admin.send(Server.goods.add_usual_treats())
    expect admin.send(Server.goods.list()).size == 8
    for name in ["hot sauce", "wool\u{a0}socks", "tea\u{200b}"] {
      expect admin.send(Server.goods.add(Details { ..jerky, name })) fails e
        and e.message == good_has_it
    }
  })
}

fn is_free(name: Str) -> Bool {
  var db = State {}
  db.goods.insert("listed", rows.Good { details: Details { ..jerky, name: "hot sauce" } })
  goods.check_name_is_free(db, "new", name) catch _ { return false }
  true
}

test "no space or invisible character makes a listed good's name free" {
  expect disguises("hot", "sauce").first_where(name => is_free(name)) is none
  expect is_free(each("hot sauces", "soy sauce"))
}

// ## Hidden characters

// Tries each word in every place where a name or a unit is typed.
fn expect_refused_everywhere(words: [Text]) {
  play(() => {
    (admin, bo) = (signed_in("admin"), joined("bo"))
    id = admin.send(Server.goods.add(jerky))
    for word in words {
      expect bo.send(Server.account.rename(Edit.of("bo", word))) fails e and e.message == hidden
      expect admin.send(Server.people.invite(word, "al@example.com", :crew)) fails e
        and e.message == hidden
      tofu = Details { ..jerky, name: "tofu" }
      for details in [
        Details { ..tofu, name: word },
        Details { ..tofu, unit: word },
        Details { ..tofu, units: word },
      ] {
        expect admin.send(Server.goods.add(details)) fails e and e.message == hidden
        expect admin.send(Server.goods.update(id, Edit.of(jerky, details))) fails e
          and e.message == hidden
      }
    }

    expect admin.send(Server.people.list()).map(it => it.name) == ["Admin", "bo"]
    expect admin.send(Server.goods.list()).map(it => it.details) == [jerky]
  })
}

test "a tab or a line break is refused in any name or unit, and nothing is saved" with scenarios {
  breaks = ['\t', '\n', '\r', '\u{b}', '\u{c}', '\u{85}', '\u{2028}', '\u{2029}']
  expect_refused_everywhere(breaks.map(c => "Jo{c}Ann"))
}

test "so is a direction mark" with scenarios {
  expect_refused_everywhere(['\u{200e}', '\u{200f}', '\u{61c}'].map(c => "Bo 2{c}"))
}

fn is_accepted(word: Str) -> Bool {
  check_legible(word, "name") catch _ { return false }
  true
}

// This goes by Unicode's own lists, and tries every character that there is.
test "between two letters, just the controls, line breaks and direction controls are refused" {
  set_time_limit(2m)
  listed = ["Cc", "Zl", "Zp", "Bidi_Control"].flat_map(it => chars_with(it))
  expect chars_with("Assigned").filter(c => not is_accepted("a{c}b")) == listed.sorted()
}

test "no name is invisible, or has a character that reorders or hides what follows it" {
  expect chars_with("Default_Ignorable_Code_Point").first_where(c => may_be_called("{c}")) is none
  controls = chars_with("Bidi_Control") + chars_with("Cc")
  expect controls.filter(c => may_be_called("Bo{c} Lund")) == []
}

// The last is drawn as "ann", and turns the "12 bars" that follow it into "srab 21".
test "nobody is renamed to something that's invisible, or is drawn backward" with scenarios {
  play(() => {
    bo = joined("bo")
    for name in ["\u{200e}", "\u{3164}", "\u{202e}nna"] {
      expect bo.send(Server.account.rename(Edit.of("bo", name))) fails e and e.message == hidden
    }
  })
}

test "no good is given words that are invisible, or are drawn backward" with scenarios {
  play(() => {
    admin = signed_in("admin")
    for details in [
      Details { ..jerky, name: "\u{200e}" },
      Details { ..jerky, units: "\u{202e}s" },
    ] {
      expect admin.send(Server.goods.add(details)) fails e and e.message == hidden
    }
  })
}

test "a tab after a person's name is refused, and one after a good's is trimmed" with scenarios {
  play_stocked(() => {
    (_, bo, (sam, _)) = (joined("ann"), joined("bo"), invited("sam", :steward))
    expect bo.send(Server.account.rename(Edit.of("bo", "ann\t"))) fails e and e.message == hidden
    expect bo.send(Server.account.rename(Edit.of("bo", "A nn"))) fails e
      and e.message == person_has_it
    expect sam.send(Server.goods.add(Details { ..jerky, name: "tea\t" })) fails e
      and e.message == good_has_it
    id = sam.send(Server.goods.add(Details { ..jerky, name: "jam\t" }))
    expect good_named(sam, "jam").id == id
  })
}

test "a space, an accent, a Persian half-space and a Hebrew name are still allowed" with scenarios {
  play(() => {
    (admin, bo, word) =
      (signed_in("admin"), joined("bo"), each("Jo Ann", "Zoë", "דנה 2", "علی\u{200c}رضا"))
    expect bo.send(Server.account.rename(Edit.of("bo", word))) == word
    admin.send(Server.people.invite("{word} Lund", "al@example.com", :crew))
    _ = admin.send(Server.goods.add(Details { ..jerky, name: word, unit: word, units: word }))
  })
}
