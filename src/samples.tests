import test_tabs { css }
import server/scenarios
import ./account { signed_in }
import ./main { play }
import ./people { invited }

with scenarios, test_tabs

test "an admin loads the samples, once, and a reviewer can't" {
  play(() => {
    (admin, (reviewer, _)) = (signed_in("admin"), invited("bo", :reviewer))
    expect not reviewer.open_tab("/desk").is_visible("Load the sample awards")
    expect reviewer.send(Server.samples.load()) fails e and e.kind is :forbidden

    tab = admin.open_tab("/desk")
    tab.click("Load the sample awards")
    expect tab.texts(css(".stats dd")) == ["4 reports", "$12,800.00", "$5,037.20", "$200.00"]
    expect Set.of(tab.texts(css("tbody .badge"))).size == 6
    expect admin.send(Server.samples.load()) fails e
      and e.message == "The samples can only be loaded into an empty book."
  })
}

test "“Match…” stays beside “Note…”, even on a line whose buttons fill their row" {
  play(() => {
    admin = signed_in("admin")
    admin.send(Server.samples.load())
    tab = admin.open_tab("/desk/grants/2")
    for width in [320, 390, 720, 900, 1100, 1200, 1280, 1440] {
      tab.resize(width, 800)
      for number in 1..=6 {
        note = tab.bounding_box("Add a note to line {number}")
        matching = tab.bounding_box("Match line {number}")
        expect (width, number, matching.y) == (width, number, note.y) and matching.x > note.x
      }
    }
  })
}
