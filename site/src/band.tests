import test_tabs { open_tab, wait }
import ./player { gap, perform_at_once, surtitle }

data FakeSpeaker {}

FakeSpeaker is Speaker {
  fn play(self, _tune: [Int]) {}

  fn hush(self) {}
}

with test_tabs, Speaker = FakeSpeaker {}

fn tunes_heard() -> List<List<Int>> { Speaker.play.calls.map(call => call.args.tune) }

test "with the sound on, there's a tune for each deed and for the verdict" {
  tab = open_tab("/")
  tab.press_in(gap(0), ",")
  tab.click("Perform")
  wait(20s)
  expect tunes_heard()
    == [[3, -4], [-9, -2, -2], [-9, -2, -2], [-2, 3, 7, 10, 10, 7, 10, 15, 15, 15]]
}

test "with the sound off, no note is played for a deed or for the verdict" {
  tab = open_tab("/")
  tab.click("Turn sound off")
  tab.press_in(gap(0), ",")
  tab.click("Perform")
  wait(20s)
  expect surtitle(tab).starts_with("Bravo!") and tunes_heard().is_empty()
}

test "with the sound off, no verdict is heard, even if the play is skipped" {
  tab = open_tab("/")
  for is_muted in [false, true] {
    if is_muted { tab.click("Turn sound off") }

    // These are a triumph, a wrong ending and a stop.
    for script in [
      "guards, cook duck. king guards crown, duck.",
      "guards cook duck. king guards crown, duck.",
      "guards cook duck. king guards crown duck.",
    ] {
      before = tunes_heard().size
      perform_at_once(tab, script)
      expect tunes_heard().size - before == if is_muted { 0 } else { 1 }
    }
  }
}

test "turning the sound off cuts off the fanfare" {
  tab = open_tab("/")
  perform_at_once(tab, "guards, cook duck. king guards crown, duck.")
  expect tunes_heard().size == 1 and Speaker.hush.calls.is_empty()
  tab.click("Turn sound off")
  expect Speaker.hush.calls.size == 1
}

test "whenever a tab turns the sound off, every tab is hushed until it's turned on again" {
  (time, switcher) = (each(0s, 1600ms, 4s, 7400ms), each(0, 1))
  tabs = [open_tab("/"), open_tab("/")]
  tabs[0].click("Perform")
  wait(time)
  heard = tunes_heard().size
  tabs[switcher].click("Turn sound off")
  wait(10ms)
  expect Speaker.hush.calls.size == tabs.size
  wait(20s)
  expect tunes_heard().size == heard

  // The draft has three deeds and a verdict.
  tabs[switcher].click("Turn sound on")
  tabs[0].click("Perform")
  wait(20s)
  expect tunes_heard().size == heard + 4 and Speaker.hush.calls.size == tabs.size
}

test "the sound stays off once it's turned off" {
  tab = open_tab("/")
  tab.click("Turn sound off")
  tab.reload()
  tab.click("Turn sound on")
  expect tab.is_visible("Turn sound off")
}
