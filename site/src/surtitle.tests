import test_tabs { BrowserTab, css, open_tab, wait }
import ./helpers { for_every_punctuation }
import ./player { choose_night, first_night_of, perform_at_once, surtitle }
import ./season { Play, nights, plays }

with test_tabs

// Text that's cut off shows itself by scrolling in its box.
fn is_cut_off(tab: BrowserTab) -> Bool {
  (box, heading) = (css(".surtitle p"), css(".surtitle strong"))
  before = tab.bounding_box(heading).y - tab.bounding_box(box).y
  tab.scroll_by(box, 0.0, 40.0)
  wait(500ms)
  (tab.bounding_box(heading).y - tab.bounding_box(box).y - before).abs() > 1.0
}

test "on a small phone, the reason for a stop can be read to its end" {
  tab = open_tab("/")
  tab.resize(320, 640)
  choose_night(tab, 10)
  perform_at_once(tab, "cook fools seal. king, guards, cook, duck, fools, crown seal guards, duck.")
  expect surtitle(tab).ends_with("but the cook is in the pot.")
  expect not is_cut_off(tab)
}

// The scripts that give the play's longest reason for a stop, and its longest ending.
fn wordiest_scripts(play: Play) -> List<Text> {
  var longest = [(0, Text()), (0, Text())]
  for_every_punctuation(play.draft, script => {
    show = play.perform(script)
    (kind, text) = match show.stop {
      some(stop) => (0, narration.of_reason(stop.reason))
      none => (1, narration.of_facts(stage.facts_of(show.last_stage())))
    }

    if text.size > longest[kind].0 { longest[kind] = (text.size, script.text()) }
  })

  longest.map(((_, script)) => script)
}

test "the longest that can be said after each play shows in full, clear of the script" {
  set_time_limit(120s)
  tab = open_tab("/")
  for number, play in plays {
    choose_night(tab, first_night_of(number))
    for script in wordiest_scripts(play) {
      perform_at_once(tab, script)

      // These are the narrowest windows for each of the page's layouts.
      for width in [320, 620, 960] {
        tab.resize(width, 1600)
        expect not is_cut_off(tab)
        text = tab.bounding_box(css(".surtitle p"))
        expect text.y > tab.bounding_box(css(".theater")).y
        expect not text.overlaps(tab.bounding_box(css(".desk")))
      }
    }
  }
}
