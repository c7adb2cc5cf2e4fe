import test_tabs { BrowserTab, css, open_tab, role, wait }
import ./helpers {
  duck_soup, duck_soup_solution, fourteen_words, jailbreak, jailbreak_solution, written,
}
import ./player {
  choose_night, delete_play, edit_play, fill_in, gap, open_quietly, open_with, open_workshop,
  own_titles, perform_at_once, plays_key, punctuate, save_of, set_opening, shown_script, standing,
  surtitle, take_hints, write_play,
}
import ./puzzle { Outline }

with test_tabs

const no_ending = "This play has no ending, however it’s punctuated. The draft stops at sentence"

fn in_workshop() -> BrowserTab {
  tab = open_quietly()
  open_workshop(tab)
  tab
}

fn figures(tab: BrowserTab) -> Text { tab.texts(css(".figures dd")).join(" ") }

// Presses Put it on, and returns the reason that nothing came of it.
fn refusal(tab: BrowserTab) -> Text {
  before = tab.stored(:local, plays_key)
  tab.click("Put it on")
  expect tab.stored(:local, plays_key) == before
  tab.texts(role(:alert)).join("").strip_prefix("It can’t be put on. ") else "no refusal"
}

test "Jailbreak is written, put on, and solved by four hints" {
  set_time_limit(120s)
  tab = in_workshop()
  expect figures(tab) == "– – –"
  fill_in(tab, jailbreak)
  expect figures(tab) == "5 2 4" and tab.is_visible("It’s ready for an audience.")
  tab.click("Put it on")
  expect tab.count(css("dialog")) == 0 and shown_script(tab) == jailbreak.draft
  expect standing(tab) == "Jailbreak, Your play, no star, Endings 0/5"
  hints = take_hints(tab)
  expect hints[0] == "gap-2 The prompter whispers: “Try a comma between SEAL and DUCK.”"
  expect hints.size == 4 and shown_script(tab) == jailbreak_solution
  tab.click("Perform")
  wait(1m)
  expect surtitle(tab).starts_with("Bravo!")
  expect standing(tab) == "Jailbreak, Your play, star, Endings 1/5"
  tab.reload()
  expect standing(tab) == "Jailbreak, Your play, star, Endings 1/5"
  tab.click("Program")
  expect tab.has_text(css(".tally"), "You’ve pleased 0 of 15 audiences.")
  tab.click("Write a play")
  expect tab.value("Title") == "" and tab.value("Draft") == ""
}

test "a play that can't be solved, or needs no solving, is refused" {
  tab = in_workshop()
  fill_in(tab, jailbreak)
  tab.type("Wish 2", "The fools are in the pot.")
  expect figures(tab) == "5 0 –"
  expect refusal(tab) == "No punctuation grants all that the audience wishes."
  tab.type("Wish 2", "No wish")
  expect tab.count(role(:alert)) == 0
  tab.type("Wish 1", "The duck has the crown.")
  expect refusal(tab) == "The draft already grants the wishes, so there’s nothing to solve."
  fill_in(tab, jailbreak)
  set_opening(tab, :is_in(:guards, :cage))
  expect figures(tab) == "0 0 –"
  expect refusal(tab)
    == "{no_ending} 1. The guards try to crown the seal, but the guards are in the cage."
}

test "with or without a wish, a play with no ending is told where its draft stops, and why" {
  (draft, why) = each(
    (
      "GUARDS COOK KING. KING HOUNDS QUEEN",
      "2. The king tries to hound the queen, but the king is in the pot.",
    ),
    ("KING QUEEN KING", "1. QUEEN is only a thing, and an action has to go here."),
  )
  tab = in_workshop()
  tab.type("Draft", draft)
  expect figures(tab) == "0 – –" and tab.texts(css(".advice")) == ["{no_ending} {why}"]
  expect refusal(tab) == "{no_ending} {why}"
  for wish in ["Wish 1", "Wish 2"] {
    tab.type(wish, "The king is free.")
    expect tab.texts(css(".advice")) == ["{no_ending} {why}"]
  }
}

test "a draft that stops, but could be punctuated to an ending, is asked for a wish" {
  tab = in_workshop()
  tab.type("Draft", "GUARDS. COOK DUCK")
  expect refusal(tab) == "The audience needs at least one wish."
}

test "each broken limit is refused with its own reason" {
  tab = in_workshop()
  expect refusal(tab) == "The draft has no words yet."
  tab.type("Draft", "GUARDS DUCK")
  expect refusal(tab) == "The draft is too short. It has 2 words, and needs at least 3."
  tab.type("Draft", "GUARDS COOK GOOSE")
  expect refusal(tab) == "GOOSE isn’t in the theater’s vocabulary."
  tab.type("Draft", "GUARDS CROWN COOK. DUCK FOOLS KING. SEAL, DUCK FREE QUEEN.")
  expect refusal(tab) == "The draft names 7 different actors, and the stage holds 6 at most."
  tab.type("Draft", "GUARDS COOK DUCK")
  expect refusal(tab) == "The audience needs at least one wish." and figures(tab) == "2 – –"
  for wish in ["Wish 1", "Wish 3"] { tab.type(wish, "The duck is free.") }
  expect refusal(tab) == "Two of the wishes are the same."
  tab.type("Wish 1", "No wish")
  expect refusal(tab) == "The play needs a title."
  tab.type("Title", "W".repeat(31))
  expect refusal(tab) == "The title is too long. Its sign holds 30 characters at most."
}

test "a draft of fourteen words with no marks is put on, and a fifteenth is refused" {
  set_time_limit(120s)
  tab = in_workshop()
  tab.type("Title", "The Long Night")
  tab.type("Draft", written(fourteen_words).bare_text())
  tab.type("Wish 1", "The guards are in the pot.")
  tab.type("Wish 2", "The fools are free.")
  expect figures(tab) == "22 1 7"
  tab.click("SEAL")
  expect refusal(tab) == "The draft is too long. It has 15 words, and may have 14 at most."
  tab.click("Take back")
  tab.click("Put it on")
  expect take_hints(tab).size == 7
  expect shown_script(tab)
    == "cook guards duck, seal, hounds, fools. duck guards seal, crown. hounds cook guards, duck."
}

test "words and marks are tapped in, and only what they name is offered and pictured" {
  tab = in_workshop()
  for button in ["GUARDS", "Comma", "CROWN", "DUCK", "Period", "RINGS"] { tab.click(button) }
  expect tab.value("Draft") == "GUARDS, CROWN DUCK. RINGS"
  expect tab.texts(css(".setting b")) == ["DUCK", "GUARDS", "CROWN", "RINGS"]
  expect tab.count(css("[aria-label='Wish 1'] option")) == 1 + 2 * 6
  expect tab.attribute(css(".model"), "aria-label")
    == "The opening. Everyone is free and empty-handed."
  set_opening(tab, :is_in(:duck, :pot))
  set_opening(tab, :has(:guards, :rings))
  tab.type("Wish 1", "The duck has the rings.")
  tab.click("Seaside")
  expect tab.count(css(".model .actor-duck.in-pot, .model .cloth-seaside, .model .prop-rings")) == 3
  expect tab.attribute(css(".model"), "aria-label")
    == "The opening. The duck is in the pot. The guards have the rings."
  tab.click("Take back")
  expect tab.attribute(css(".model"), "aria-label") == "The opening. The duck is in the pot."
  expect tab.count(css(".model .prop-rings")) == 0 and tab.value("Wish 1") == ""
  tab.click("RINGS")
  expect tab.value("Wish 1") == "The duck has the rings."
  expect tab.value("Who has the rings") == "guards"
}

test "unfinished work survives closing and reloading, until it's thrown away" {
  tab = in_workshop()
  fill_in(tab, jailbreak)
  tab.type("Draft", "{jailbreak.draft} goo")
  before = tab.screen()
  tab.press("escape")
  tab.reload()
  open_workshop(tab)
  expect tab.screen() == before and tab.is_checked("Courtyard")
  tab.click("Start afresh")
  tab.click("Cancel")
  expect tab.screen() == before
  tab.click("Start afresh")
  tab.click("Throw it away")
  expect tab.value("Draft") == "" and tab.is_disabled("Start afresh")
}

test "a play that couldn't be saved is still in the workshop after a reload" {
  tab = in_workshop()
  fill_in(tab, duck_soup)
  tab.set_storage_full(true)
  tab.click("Put it on")
  expect standing(tab) == "Duck Soup, Your play, no star, Endings 0/2"
  tab.reload()
  open_workshop(tab)
  expect tab.value("Draft") == duck_soup.draft
}

test "putting on a play that's there already goes to it, and keeps its progress" {
  tab = open_quietly()
  write_play(tab, duck_soup)
  perform_at_once(tab, duck_soup_solution)
  choose_night(tab, 6)
  write_play(tab, duck_soup)
  expect standing(tab) == "Duck Soup, Your play, star, Endings 1/2"
  expect own_titles(tab) == ["Duck Soup"]
}

test "two tabs each add a play, and writing in one doesn't stop the performance in the other" {
  set_time_limit(120s)
  (one, other) = (open_quietly(), open_tab("/"))
  write_play(one, duck_soup)
  one.click(gap(0))
  one.click("Perform")
  open_workshop(other)
  fill_in(other, jailbreak)
  wait(1m)
  expect standing(one) == "Duck Soup, Your play, star, Endings 1/2"
  other.click("Put it on")
  expect standing(one) == "Jailbreak, Your play, no star, Endings 0/5"
  expect own_titles(one) == ["Duck Soup", "Jailbreak"]
}

test "a second Duck Soup keeps its star through a new name, and starts over for a new wish" {
  set_time_limit(120s)
  tab = in_workshop()
  fill_in(tab, duck_soup)
  expect figures(tab) == "2 1 1"
  tab.click("Put it on")
  perform_at_once(tab, duck_soup_solution)
  expect standing(tab) == "Duck Soup, Your play, star, Endings 1/2"
  choose_night(tab, 1)
  expect standing(tab) == "Duck Soup, Night 1 of 15, no star, Endings 0/5"
  expect shown_script(tab) == duck_soup.draft

  edit_play(tab, "Duck Soup")
  tab.type("Title", "Duck Stew")
  tab.click("Forest")
  tab.click("Put it on")
  expect standing(tab) == "Duck Stew, Your play, star, Endings 1/2"
  expect shown_script(tab) == duck_soup_solution and tab.count(css(".cloth-forest")) == 1

  edit_play(tab, "Duck Stew")
  tab.type("Wish 2", "The duck has the crown.")
  tab.click("Put it on")
  tab.click("Cancel")
  expect standing(tab) == "Duck Stew, Your play, star, Endings 1/2"
  tab.click("Put it on")
  tab.click("Start it over")
  expect standing(tab) == "Duck Stew, Your play, no star, Endings 0/2"
  expect shown_script(tab) == duck_soup.draft and tab.count(css(".wish")) == 2
  expect own_titles(tab) == ["Duck Stew"]
}

test "putting on an edit stops the performance behind the workshop, which earns nothing" {
  tab = open_with([jailbreak])
  punctuate(tab, jailbreak_solution)
  tab.click("Perform")
  edit_play(tab, "Jailbreak")
  wait(8s)
  tab.type("Draft", "guards cook duck")
  tab.click("Put it on")
  tab.click("Start it over")
  wait(1m)
  expect standing(tab) == "Jailbreak, Your play, no star, Endings 0/2"
  expect shown_script(tab) == "guards cook duck." and tab.is_visible("Perform")
}

test "an edit that would make two plays identical is refused" {
  tab = open_with([jailbreak, Outline { ..jailbreak, title: "Sequel" }])
  edit_play(tab, "Sequel")
  tab.type("Title", " Jailbreak ")
  expect refusal(tab) == "Another of your plays is exactly the same."
}

test "unfinished changes to a play are kept apart from the play, and from other unfinished work" {
  tab = open_with([jailbreak, duck_soup])
  open_workshop(tab)
  tab.type("Title", "Something New")
  tab.click("Close")
  edit_play(tab, "Jailbreak")
  tab.type("Title", "Jailbroken")
  tab.reload()
  expect own_titles(tab) == ["Jailbreak", "Duck Soup"]
  edit_play(tab, "Duck Soup")
  expect tab.value("Draft") == "GUARDS COOK DUCK. KING GUARDS CROWN, DUCK."
  tab.click("Put it on")
  edit_play(tab, "Jailbreak")
  expect tab.value("Title") == "Jailbroken"
  tab.click("Discard changes")
  tab.click("Throw it away")
  expect tab.value("Title") == "Jailbreak"
  tab.click("Close")
  open_workshop(tab)
  expect tab.value("Title") == "Something New"
}

test "the workshop closes when another tab deletes its play" {
  (tab, other) = (open_with([jailbreak]), open_tab("/"))
  edit_play(tab, "Jailbreak")
  tab.type("Wish 2", "No wish")
  tab.click("Put it on")
  delete_play(other, "Jailbreak")
  wait(1s)
  expect tab.count(css("dialog")) == 0 and own_titles(tab).is_empty()
}

test "a tab that missed an edit still asks before a new title would undo it" {
  tab = open_with([duck_soup])
  edit_play(tab, "Duck Soup")
  tab.type("Title", "Duck Stew")
  tab.store(:local, plays_key, save_of([jailbreak]), is_heard: false)
  tab.click("Put it on")
  expect tab.is_visible("Start this play over?")
  expect tab.stored(:local, plays_key) == some(save_of([jailbreak]))
}

test "every ending is pictured as the play is edited, and none earns a postcard" {
  tab = in_workshop()
  tab.click("Picture every ending")
  expect tab.is_visible("There are no endings to picture yet.")
  fill_in(tab, duck_soup)
  expect tab.texts(css(".gallery b")).sorted()
    == ["The duck has the crown.", "The duck is in the pot. The duck has the crown."]
  expect tab.count(css(".gallery .actor-duck.in-pot")) == 1
  tab.type("Who has the crown", "the king")
  expect tab.count(css(".gallery li")) == 5
  tab.click("Put it on")
  expect standing(tab) == "Duck Soup, Your play, no star, Endings 0/5"
  choose_night(tab, 1)
  expect standing(tab) == "Duck Soup, Night 1 of 15, no star, Endings 0/5"
}

test "a play can be written and put on by keyboard" {
  tab = open_quietly()
  tab.press_in("Program", "enter")
  tab.press_in("Write a play", "enter")
  expect tab.is_focused("Title")
  for key in ["O", "k", "tab", "right", "tab"] + List.filled(6, "tab") + ["enter"] {
    tab.press(key)
  }

  for word in ["COOK", "DUCK"] { tab.press_in(word, "space") }
  expect tab.value("Draft") == "GUARDS COOK DUCK" and tab.is_checked("Courtyard")

  // The first wishes that are offered are about the cook's four places.
  tab.focus("Take back")
  for key in List.filled(4, "tab") + List.filled(5, "down") { tab.press(key) }
  expect tab.value("Wish 1") == "The duck is free."
  for key in ["tab", "tab", "tab", "enter"] { tab.press(key) }
  expect standing(tab) == "Ok, Your play, no star, Endings 0/2"
}

test "the workshop fits any window, and its vocabulary stays put as it's tapped" {
  set_time_limit(120s)
  (width, height) = each((320, 1400), (768, 1024), (1280, 800))
  tab = in_workshop()
  tab.resize(width, height)
  tab.type("Title", "W".repeat(30))
  wait(1s)
  before = tab.bounding_box("Take back")
  for word in written(fourteen_words).bare_text().upper_ascii().words() { tab.click(word) }
  expect tab.bounding_box("Take back") == before
  boxes = css("html, dialog, dialog > div, dialog section")
  tab.click("Picture every ending")
  expect not tab.overflows_horizontally(boxes)
  expect tab.bounding_box(css(".gallery li:first-child")).y < F64(height) / 2.0
  tab.type("Draft", "W".repeat(60))
  tab.click("Put it on")
  expect not tab.overflows_horizontally(boxes)
}

test "nothing that's clicked or typed at random in the workshop breaks the page" {
  set_time_limit(120s)
  tab = open_with([jailbreak, duck_soup])
  edit_play(tab, "Jailbreak")
  tab.run_random_steps(60)
}
