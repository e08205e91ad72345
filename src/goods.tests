import test_tabs { css, role }
import server/scenarios { anonymous }
import ./helpers { good_named, invited, joined, play, post, signed_in }

const jerky = Details { name: "jerky", unit: "strip", units: "strips", picture: :meat }

test "a new server has no goods, and shows its list only to the crew" with scenarios, test_tabs {
  play(() => {
    expect joined("ann").open_tab("/").has_text(css("main"), "There are no goods yet")
    expect anonymous().send(Server.goods.list()) fails e and e.kind is :signed_out
  })
}

test "a steward adds a good, corrects it, retires it and brings it back" with scenarios, test_tabs {
  play(() => {
    tab = invited("sam", :steward).0.open_tab("/")
    tab.click("Goods")
    tab.click("Add a good")
    tab.type("Name", " jerkey ")
    tab.type("Unit", "strip")
    tab.type("Plural", "strips")
    tab.click("meat")
    tab.click("Add")
    expect tab.texts(css(".good-tile hgroup")) == ["Jerkey By the strip"]

    tab.click("Edit jerkey")
    tab.type("Name", "jerky")
    tab.click("Save")
    tab.click("Retire jerky")
    expect tab.texts(css(".good-tile hgroup")) == ["Jerky Retired"]
    tab.click("Bring back jerky")
    expect tab.texts(css(".good-tile hgroup")) == ["Jerky By the strip"]
    expect good_named(signed_in("admin"), "jerky").details == jerky
  })
}

test "the usual treats are added once, in alphabetical order" with scenarios, test_tabs {
  play(() => {
    admin = signed_in("admin")
    tab = admin.open_tab("/goods")
    tab.click("Start with the usual treats")
    admin.send(Server.goods.add_usual_treats())
    expect tab.texts(css(".good-tile h2"))
      == ["Chocolate", "Coffee", "Cookies", "Honey", "Hot sauce", "Noodles", "Tea", "Wool socks"]
  })
}

test "the crew can't keep the list, by the page or without it" with scenarios, test_tabs {
  play(() => {
    (id, ann) = (signed_in("admin").send(Server.goods.add(jerky)), joined("ann"))
    expect not ann.open_tab("/").is_visible(role(:link, "Goods"))
    expect not ann.open_tab("/goods").is_visible("Add a good")
    expect ann.send(Server.goods.add(Details { ..jerky, name: "gold" })) fails e
      and e.kind is :forbidden
    expect ann.send(Server.goods.update(id, Edit.of(jerky, jerky))) fails e and e.kind is :forbidden
    expect ann.send(Server.goods.set_retired(id, true)) fails e and e.kind is :forbidden
    expect ann.send(Server.goods.add_usual_treats()) fails e and e.kind is :forbidden
  })
}

test "once a good has been offered, only its picture can change" with scenarios, test_tabs {
  play(() => {
    admin = signed_in("admin")
    admin.send(Server.goods.add_usual_treats())
    id = admin.send(Server.goods.add(jerky))
    _ = post(joined("ann"), 1, "tea", 2, "jerky")
    for details in [Details { ..jerky, name: "tofu" }, Details { ..jerky, units: "crates" }] {
      expect admin.send(Server.goods.update(id, Edit.of(jerky, details))) fails e
        and e.message == "This has been in an offer, so only its picture can change now."
    }

    tab = admin.open_tab("/goods")
    tab.click("Edit jerky")
    expect tab.attribute("Name", "readonly") is not none
    tab.click("can")
    tab.click("Save")
    expect good_named(admin, "jerky").details == Details { ..jerky, picture: :can }
  })
}
