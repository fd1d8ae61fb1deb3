// Follows the example in README.md, step by step.
import test_tabs { css, open_tab }
import server/scenarios
import ./account { join_by_form }
import ./main { play }
import ./screens { grid, paste }
import ./sunday_club { march, wait_until }

test "Ann and Bo play a pool of one week" with scenarios, test_tabs {
  set_time_limit(2m)
  play(() => {
    ann = open_tab("/", browser: "Ann's")
    join_by_form(ann, "Ann")
    ann.click("Start a pool")
    ann.type("Pool name", "Sunday Club")
    ann.click("Start the pool")

    ann.click("Games")
    ann.click("Add a week")
    ann.type("Picks lock at", "2027-03-01T10:05")
    ann.click("Add the week")
    paste(ann, "Chicago Bears at Lions\nBills v Jets")
    expect ann.texts(css(".game-row p")) == ["Bears at Lions", "Jets at Bills"]
    expect ann.texts(css(".ignored li")) == ["“Chicago” before Bears"]

    ann.click("Pool")
    ann.click("Copy link")
    code = ann.copied()?.cut_last('/').1 else panic("the link was copied")
    bo = open_tab("/join/{code}", browser: "Bo's")
    join_by_form(bo, "Bo")
    bo.click("Join this pool")

    for (tab, team) in [(bo, "Lions"), (ann, "Bears")] {
      tab.click("My picks")
      tab.click("{team} in week 1")
    }

    ann.click("Standings")
    expect grid(ann) == ["Ann (you) Alive | Bears", "Bo Alive | Picked"]
    for tab in [ann, bo] { tab.close() }

    wait_until(march(1, 10, 5))
    later = open_tab("/", browser: "Ann's")
    later.click("Sunday Club")
    later.click("Games")
    expect later.is_visible("Result due")
    later.click("Bears won")
    later.click("Standings")
    expect later.is_visible("Ann is the last fan standing")
  })
}
