import test_tabs { css, open_tab, wait }
import ./helpers { duck_soup, duck_soup_solution, jailbreak, jailbreak_solution }
import ./player {
  address_of, all_that_is_saved, choose_night, delete_play, open_quietly, open_with, open_workshop,
  own_titles, perform_at_once, share, shown_script, standing, surtitle,
}

with test_tabs

fn address_in(whole_link: Str) -> Text { "/#{whole_link.cut('#').1 else panic("no fragment")}" }

test "a link takes the play to a friend, once, and without its progress" {
  set_time_limit(120s)
  author = open_with([jailbreak])
  (unsolved, sent) = (author.screen(), share(author, "Share"))
  expect sent.starts_with("http")
  perform_at_once(author, jailbreak_solution)
  author.click("Program")
  expect share(author, "Share Jailbreak") == sent

  friend = open_tab(address_in(sent), browser: "friend")
  friend.click("Turn sound off")
  expect friend.screen() == unsolved and friend.count(css(".cloth-courtyard")) == 1
  expect standing(friend) == "Jailbreak, Your play, no star, Endings 0/5"
  perform_at_once(friend, jailbreak_solution)
  choose_night(friend, 3)
  friend.visit(address_in(sent))
  expect standing(friend) == "Jailbreak, Your play, star, Endings 1/5"
  expect own_titles(friend) == ["Jailbreak"]

  delete_play(friend, "Jailbreak")
  friend.reload()
  expect own_titles(friend).is_empty() and friend.is_visible("Night 3 of 15")
}

test "a link to a play that's there, with its wishes in another order, goes to that one" {
  tab = open_with([jailbreak, duck_soup])
  perform_at_once(tab, jailbreak_solution)
  choose_night(tab, 1)
  other = open_tab(address_of(Outline { ..jailbreak, wishes: jailbreak.wishes.reversed() }))
  for each_tab in [tab, other] {
    expect standing(each_tab) == "Jailbreak, Your play, star, Endings 1/5"
  }

  expect own_titles(tab) == ["Jailbreak", "Duck Soup"]
}

test "a link that's opened over the workshop shows its play, and the unfinished work is kept" {
  tab = open_quietly()
  open_workshop(tab)
  tab.type("Title", "Mine")
  title = "“Fin” <b>100%</b> & #1 🦆"
  tab.visit(address_of(Outline { ..jailbreak, title }))
  expect tab.count(css("dialog")) == 0 and tab.texts(css(".title")) == [title]
  expect tab.address() == "/" and shown_script(tab) == jailbreak.draft
  open_workshop(tab)
  expect tab.value("Title") == "Mine"
}

test "a link that's cut short, or whose play is refused, says why and changes nothing" {
  whole = address_of(jailbreak)
  (address, reason) = each(
    (Text(whole[..whole.size / 2]), "This link can’t be read. Some of it may be missing."),
    (
      address_of(Outline { ..jailbreak, wishes: [:has(:queen, :crown)] }),
      "This link’s play can’t be put on. No punctuation grants all that the audience wishes.",
    ),
    (
      address_of(Outline { ..jailbreak, title: "" }),
      "This link’s play can’t be put on. The play needs a title.",
    ),
  )
  first = open_with([duck_soup])
  choose_night(first, 1)
  before = all_that_is_saved(first)
  tab = open_tab(address)
  wait(1m)
  expect tab.has_text(css(".toast"), reason) and all_that_is_saved(tab) == before
  perform_at_once(tab, duck_soup_solution)
  expect surtitle(tab).starts_with("Bravo!") and tab.is_visible("Night 1 of 15")
  tab.reload()
  expect tab.count(css(".toast")) == 0
}

test "the Program and a link fit a small phone, with the widest title" {
  title = "W".repeat(30)
  tab = open_with([Outline { ..jailbreak, title }])
  tab.resize(320, 640)
  tab.click("Program")
  boxes = css("html, dialog, dialog > *, dialog li")
  expect not tab.overflows_horizontally(boxes)
  tab.click("Share {title}")
  expect not tab.overflows_horizontally(boxes)
}
