import test_tabs { css }
import server/scenarios
import ./account { signed_in }
import ./main { play }

with scenarios

test "a reviewer enters an award, and it's listed" with test_tabs {
  play(() => {
    tab = signed_in("admin").open_tab("/desk")
    tab.click("New award")
    tab.type("Grantee", "Riverside Choir")
    tab.type("What it's for", "Spring concert")
    tab.type("Award", each("1200.5", "1,200.50"))
    tab.type("Report due", "2027-04-30")
    tab.click("Enter the award")
    expect tab.screen().contains("$1,200.50") and tab.count(css("dialog")) == 0
  })
}
