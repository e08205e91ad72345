import calls { Edit }
import server/scenarios
import ../share/good { Details }
import ./account
import ./goods
import ./helpers { chars_with, good_named, invited, joined, play, play_stocked, signed_in }
import ./people

const hidden = "That has hidden characters in it. Type it afresh."
const jerky = Details { name: "jerky", unit: "strip", units: "strips", picture: :meat }

// Tries each word in every place where a name or a unit is typed.
fn expect_refused_everywhere(words: [Text]) {
  play(() => {
    (admin, bo) = (signed_in("admin"), joined("bo"))
    id = admin.send(Server.goods.add(jerky))
    for word in words {
      expect bo.send(Server.account.rename(Edit.of("bo", word))) fails e and e.message == hidden
      expect admin.send(Server.people.invite(word, "al@example.com", :crew)) fails e
        and e.message == hidden
      tofu = Details { ..jerky, name: "tofu" }
      for details in [
        Details { ..tofu, name: word },
        Details { ..tofu, unit: word },
        Details { ..tofu, units: word },
      ] {
        expect admin.send(Server.goods.add(details)) fails e and e.message == hidden
        expect admin.send(Server.goods.update(id, Edit.of(jerky, details))) fails e
          and e.message == hidden
      }
    }

    expect admin.send(Server.people.list()).map(it => it.name) == ["Admin", "bo"]
    expect admin.send(Server.goods.list()).map(it => it.details) == [jerky]
  })
}

test "a tab or a line break is refused in any name or unit, and nothing is saved" with scenarios {
  breaks = ['\t', '\n', '\r', '\u{b}', '\u{c}', '\u{85}', '\u{2028}', '\u{2029}']
  expect_refused_everywhere(breaks.map(c => "Jo{c}Ann"))
}

test "so is a direction mark" with scenarios {
  expect_refused_everywhere(['\u{200e}', '\u{200f}', '\u{61c}'].map(c => "Bo 2{c}"))
}

fn is_accepted(word: Str) -> Bool {
  check_legible(word, "name") catch _ { return false }
  true
}

// This goes by Unicode's own lists, and tries every character that there is.
test "between two letters, just the controls, line breaks and direction controls are refused" {
  set_time_limit(2m)
  listed = ["Cc", "Zl", "Zp", "Bidi_Control"].flat_map(it => chars_with(it))
  expect chars_with("Assigned").filter(c => not is_accepted("a{c}b")) == listed.sorted()
}

test "a space, an accent, a Persian half-space and a Hebrew name are still allowed" with scenarios {
  play(() => {
    (admin, bo, word) =
      (signed_in("admin"), joined("bo"), each("Jo Ann", "Zoë", "דנה 2", "علی\u{200c}رضا"))
    expect bo.send(Server.account.rename(Edit.of("bo", word))) == word
    admin.send(Server.people.invite("{word} Lund", "al@example.com", :crew))
    _ = admin.send(Server.goods.add(Details { ..jerky, name: word, unit: word, units: word }))
  })
}

test "a tab after a person's name is refused, and one after a good's is trimmed" with scenarios {
  play_stocked(() => {
    (_, bo, (sam, _)) = (joined("ann"), joined("bo"), invited("sam", :steward))
    expect bo.send(Server.account.rename(Edit.of("bo", "ann\t"))) fails e and e.message == hidden
    expect bo.send(Server.account.rename(Edit.of("bo", "A nn"))) fails e
      and e.message == "Someone on the crew already has that name."
    expect sam.send(Server.goods.add(Details { ..jerky, name: "tea\t" })) fails e
      and e.message == "There's already a good with that name."
    id = sam.send(Server.goods.add(Details { ..jerky, name: "jam\t" }))
    expect good_named(sam, "jam").id == id
  })
}
