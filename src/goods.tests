import test_tabs
import server/scenarios { anonymous }
import ./account { joined }
import ./main { play }

test "a new server has no goods, and shows its list only to the crew" with scenarios, test_tabs {
  play(() => {
    expect joined("ann").open_tab("/").is_visible("There are no goods yet.")
    expect anonymous().send(Server.goods.list()) fails e and e.kind is :signed_out
  })
}
