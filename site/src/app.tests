// The whole game, played from start to finish and at random.
import test_tabs { css, open_tab }
import ./player { open_quietly, perform_at_once, surtitle }
import ./season { nights }

with test_tabs

test "a whole season can be played, from the first night to the bow" {
  set_time_limit(120s)
  tab = open_quietly()
  for number, night in nights {
    expect tab.texts(css(".night")) == ["Night {number + 1} of 15"]
    perform_at_once(tab, night.solution.text())
    expect surtitle(tab) == "Bravo! “{night.review}”"
    tab.click(if number < 14 { "Next night" } else { "Take a bow" })
  }

  expect tab.has_text(css(".tally"), "Every audience went home happy")
  expect tab.count(css(".ticket.pleased")) == 15
}

test "nothing that's clicked at random breaks the page" {
  set_time_limit(120s)
  open_tab("/").run_random_steps(60)
}
