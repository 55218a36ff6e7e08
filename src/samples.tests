import test_tabs { css }
import server/scenarios
import ./account { signed_in }
import ./main { play }
import ./people { invited }

with scenarios, test_tabs

test "an admin loads the samples, once, and a reviewer can't" {
  play(() => {
    (admin, (reviewer, _)) = (signed_in("admin"), invited("bo", :reviewer))
    expect not reviewer.open_tab("/desk").is_visible("Load the sample awards")
    expect reviewer.send(Server.samples.load()) fails e and e.kind is :forbidden

    tab = admin.open_tab("/desk")
    tab.click("Load the sample awards")
    expect tab.texts(css(".stats dd")) == ["4 reports", "$12,800.00", "$5,037.20", "$200.00"]
    expect Set.of(tab.texts(css("tbody .badge"))).size == 6
    expect admin.send(Server.samples.load()) fails e
      and e.message == "The samples can only be loaded into an empty book."
  })
}
