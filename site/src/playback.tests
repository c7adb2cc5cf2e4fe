// A performance is played back deed by deed, until it ends or something breaks it off.
import test_tabs { BrowserTab, css, open_tab, wait }
import ./narration
import ./player { choose_night, gap, open_quietly, perform_at_once, punctuate, surtitle }
import ./season { nights, plays }
import ./words

with test_tabs

fn stage_label(tab: BrowserTab) -> Text { tab.attribute(css(".theater"), "aria-label") else "" }

test "the actors perform each deed in turn, and nothing happens before its time" {
  tab = open_tab("/")
  tab.click("Perform")
  wait(1s)
  expect surtitle(tab) == "The guards cook the duck."
  expect tab.texts(css(".cell.current .word")) == ["GUARDS", "COOK", "DUCK"]
  expect tab.count(css(".actor-duck.in-boards")) == 1
    and tab.count(css(".actor-guards .acting")) == 1
  wait(1s)
  expect tab.count(css(".actor-duck.in-pot")) == 1 and tab.texts(css(".noise")) == ["Splash!"]
  wait(2s)
  expect surtitle(tab) == "The king guards the crown."
  expect tab.texts(css(".reading .current")) == ["The king guards the crown and the duck."]
  expect tab.count(css(".shield[data-guardian=king][data-ward=crown]")) == 1
  expect tab.count(css(".shield")) == 1
  wait(4s)
  expect surtitle(tab)
    == "Not the ending they wanted. The duck is in the pot. The king has the crown."
  expect tab.texts(css(".request .denied")) == ["No"]
    and tab.count(css("li:last-child .granted")) == 1
  expect tab.count(css(".tomato")) > 0 and tab.count(css(".rose")) == 0
}

// Checks where each actor is drawn, who crouches, and every shield.
fn expect_drawn(tab: BrowserTab, tonights_play: season.Play, expected: stage.Stage) {
  expect stage_label(tab) == "The stage. {narration.of_facts(stage.facts_of(expected))}"
  for actor in tonights_play.cast() {
    expect tab.count(css(".actor-{actor.name}.in-{expected.place_of(actor).name}")) == 1
    expect (tab.count(css(".actor-{actor.name} .ducking")) == 1) == expected.is_ducking(actor)
  }

  for word in words.Word.all {
    ward = word.thing else continue
    shield = ".shield[data-ward={word.name}]"
    match expected.guardian_of(ward) {
      some(guardian) => expect tab.count(css("{shield}[data-guardian={guardian.name}]")) == 1
      none => expect tab.count(css(shield)) == 0
    }
  }
}

test "every night's solution is played back beat for beat, as it was worked out" {
  set_time_limit(120s)
  tab = open_quietly()
  for tonight in nights {
    tonights_play = plays[tonight.play]
    expected = tonights_play.perform(tonight.solution)
    punctuate(tab, tonight.solution.text())
    tab.click("Perform")
    expect_drawn(tab, tonights_play, expected.opening)

    // Each look comes a little after a half of a beat has begun.
    wait(time_to_take_places + 300ms)
    for at, next in expected.beats {
      line = tonight.solution.sentences()[next.line]
      expect surtitle(tab) == narration.of_beat(next)
      expect tab.texts(css(".cell.current .word"))
        == line.tokens.map(token => token.word.name.upper_ascii())
      expect_drawn(tab, tonights_play, expected.stage_at(at))
      wait(time_to_approach)
      expect_drawn(tab, tonights_play, next.after)
      wait(time_to_land)
    }

    expect surtitle(tab) == "Bravo! “{tonight.review}”"
    expect_drawn(tab, tonights_play, expected.last_stage())
    if tab.is_visible("Next night") { tab.click("Next night") }
  }
}

test "one comma saves the duck, and pleases the first audience" {
  tab = open_tab("/")
  expect tab.texts(css(".wish")) == ["The duck is free.", "The king has the crown."]
  tab.click(gap(0))
  tab.click("Perform")
  wait(8s)
  expect surtitle(tab) == "Bravo! “Never has so much been owed to one comma.”"
  expect tab.count(css(".actor-cook .ducking")) == 1 and tab.count(css(".actor-duck .ducking")) == 0
  expect tab.count(css(".granted")) == 2 and tab.count(css(".rose")) > 0
}

test "an impossible action stops the play, and says why" {
  tab = open_tab("/")
  perform_at_once(tab, "guards cook duck, king, guards, crown, duck.")
  expect surtitle(tab) == "The play stops. DUCK is in the same list twice."
  perform_at_once(tab, "guards cook duck, king, guards. crown, duck.")
  expect surtitle(tab)
    == "The play stops. The guards try to cook the guards, but the guards can’t be on both ends of that."
  expect stage_label(tab)
    == "The stage. The king and the duck are in the pot. The king has the crown."
  expect tab.count(css(".placard")) == 1 and tab.count(css(".granted, .denied")) == 0
}

test "changing a mark in the middle of the play sets the stage back, and the play doesn't go on" {
  tab = open_tab("/")
  tab.click("Perform")
  wait(5s)
  tab.click(gap(0))
  tab.click(gap(0))
  wait(20s)
  expect stage_label(tab) == "The stage. The king has the crown."
  expect tab.is_visible("Perform") and tab.count(css(".placard, .shield, .current")) == 0
}

test "a second performance starts from the opening, and a skipped one stays over" {
  tab = open_tab("/")
  perform_at_once(tab, "guards cook duck. king, guards crown duck.")
  wait(2s)
  expect stage_label(tab) == "The stage. The duck is in the pot. The duck has the crown."
  tab.click("Perform")
  expect stage_label(tab) == "The stage. The king has the crown."
}

test "the line at which the play stopped is lit, in the script and in its reading" {
  tab = open_tab("/")
  perform_at_once(tab, "guards cook duck. king guards crown duck.")
  expect tab.texts(css(".cell.current .word")) == ["KING", "GUARDS", "CROWN", "DUCK"]
  expect tab.count(css(".reading li:nth-child(2).current")) == 1
}

test "an ending counts only for the audience that saw it to the end" {
  tab = open_tab("/")
  perform_at_once(tab, "guards cook duck, king. guards crown duck.")
  tab.click(gap(0))
  tab.click("Reset")
  tab.click(gap(0))
  tab.click("Perform")
  wait(3s)
  choose_night(tab, 4)
  wait(30s)
  expect tab.texts(css(".wish")) == ["The cook is free.", "The duck has the crown."]
  expect tab.count(css(".actor-cook.in-cage")) == 1
  tab.click("Program")
  expect tab.count(css(".ticket")) == 15 and tab.count(css(".ticket.pleased")) == 0
}
