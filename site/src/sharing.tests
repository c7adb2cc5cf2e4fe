import clock { FakeRandom }
import test_tabs { BrowserTab, css, open_tab, role, wait }
import ./helpers { duck_soup, duck_soup_solution, jailbreak, jailbreak_solution }
import ./player {
  address_of, choose_night, choose_own_play, delete_play, open_quietly, open_with, open_workshop,
  own_titles, perform_at_once, plays_key, punctuate, save_of, share, shown_script, standing,
  surtitle,
}

with test_tabs

fn address_in(whole_link: Str) -> Text { "/#{whole_link.cut('#').1 else panic("no fragment")}" }

test "a link takes the play to a friend, once, and without its progress" {
  set_time_limit(120s)
  author = open_with([jailbreak])
  (unsolved, sent) = (author.screen(), share(author, "Share"))
  expect sent.starts_with("http")
  perform_at_once(author, jailbreak_solution)
  author.click("Program")
  expect share(author, "Share Jailbreak") == sent

  friend = open_tab(address_in(sent), browser: "friend")
  friend.click("Turn sound off")
  expect friend.screen() == unsolved and friend.count(css(".cloth-courtyard")) == 1
  expect standing(friend) == "Jailbreak, Your play, no star, Endings 0/5"
  perform_at_once(friend, jailbreak_solution)
  choose_night(friend, 3)
  friend.visit(address_in(sent))
  expect standing(friend) == "Jailbreak, Your play, star, Endings 1/5"
  expect own_titles(friend) == ["Jailbreak"]

  delete_play(friend, "Jailbreak")
  friend.reload()
  expect own_titles(friend).is_empty() and friend.is_visible("Night 3 of 15")
}

test "a link to a play that's there, with its wishes in another order, goes to that one" {
  tab = open_with([jailbreak, duck_soup])
  perform_at_once(tab, jailbreak_solution)
  choose_night(tab, 1)
  other = open_tab(address_of(Outline { ..jailbreak, wishes: jailbreak.wishes.reversed() }))
  for each_tab in [tab, other] {
    expect standing(each_tab) == "Jailbreak, Your play, star, Endings 1/5"
  }

  expect own_titles(tab) == ["Jailbreak", "Duck Soup"]
}

test "a link that's opened over the workshop shows its play, and the unfinished work is kept" {
  tab = open_quietly()
  open_workshop(tab)
  tab.type("Title", "Mine")
  title = "“Fin” <b>100%</b> & #1 🦆"
  tab.visit(address_of(Outline { ..jailbreak, title }))
  expect tab.count(css("dialog")) == 0 and tab.texts(css(".title")) == [title]
  expect tab.address() == "/" and shown_script(tab) == jailbreak.draft
  open_workshop(tab)
  expect tab.value("Title") == "Mine"
}

fn all_that_is_saved(tab: BrowserTab) -> List<(Text, Text?)> {
  tab.stored_keys(:local).sorted().map(key => (key, tab.stored(:local, key)))
}

const soup = Outline { ..duck_soup, title: "Soup" }

// Tabs that hear of each other's saves only when they `catch_up`. Each is in a browser of its own.
data SlowTabs { tabs: List<BrowserTab>, agreed: Map<Text, Text?> = Map() }

fn slow_tabs(count: Size) -> SlowTabs {
  tabs = List.filled_by(count, at => open_tab("/", browser: "slow {at}"))
  tabs[0].click("Turn sound off")
  var slow = SlowTabs { tabs }
  slow.catch_up()
  slow
}

// Where several have saved under one key, the save of the tab at `winner` or just before it stands.
fn SlowTabs.catch_up(edit self, winner: Int = 0) {
  before = copy @agreed
  for turn in 1..=@tabs.size {
    tab = @tabs[(winner + turn) % @tabs.size]
    for key in before.keys() + tab.stored_keys(:local) {
      saved = tab.stored(:local, key)
      if saved != (before.get(key) else none) { @agreed[key] = saved }
    }
  }

  for tab in @tabs {
    for key, saved in @agreed {
      if tab.stored(:local, key) != saved { tab.store(:local, key, saved) }
    }
  }
}

fn SlowTabs.expect_plays(self, titles: [Text]) {
  for tab in @tabs {
    expect own_titles(tab).sorted() == titles
    tab.reload()
    expect own_titles(tab).sorted() == titles
  }
}

test "two links that are opened at once both add their plays, and one that's deleted stays so" {
  var slow = slow_tabs(2)
  for at, outline in [jailbreak, soup] { slow.tabs[at].visit(address_of(outline)) }
  slow.catch_up(winner: each(0, 1))
  for tab in slow.tabs { expect own_titles(tab).sorted() == ["Jailbreak", "Soup"] }
  if each(false, true) { slow.expect_plays(["Jailbreak", "Soup"]) }
  delete_play(slow.tabs[each(0, 1)], "Soup")
  slow.catch_up()
  slow.expect_plays(["Jailbreak"])
}

test "a link that's opened in two tabs at once adds its play once" {
  var slow = slow_tabs(2)
  for tab in slow.tabs { tab.visit(address_of(jailbreak)) }
  slow.catch_up(winner: each(0, 1))
  slow.expect_plays(["Jailbreak"])
}

test "links' plays are listed as they came, and deleting them leaves nothing of them saved" {
  tab = open_quietly()
  titles: List<Text> = ["E", "B", "D", "A", "C"]
  for title in titles + ["B"] { tab.visit(address_of(Outline { ..duck_soup, title })) }
  tab.reload()
  expect own_titles(tab) == titles and tab.texts(css(".theater .title")) == ["B"]
  for title in titles { delete_play(tab, title) }
  expect not all_that_is_saved(tab).any(((_, saved)) => saved?.contains("guards") else false)
  tab.visit(address_of(Outline { ..duck_soup, title: "B" }))
  expect own_titles(tab) == ["B"]
}

test "a link stops a performance in another tab, which goes to its play" {
  tab = open_quietly()
  punctuate(tab, duck_soup_solution)
  tab.click("Perform")
  wait(3s)
  _ = open_tab(address_of(soup))
  wait(1m)
  expect standing(tab) == "Soup, Your play, no star, Endings 0/2" and tab.is_visible("Perform")
}

test "with storage full, a link's play can be played until a reload, and the page says so" {
  tab = open_quietly()
  tab.set_storage_full(true)
  tab.visit(address_of(soup))
  expect tab.count(role(:alert)) == 1
  perform_at_once(tab, duck_soup_solution)
  expect standing(tab) == "Soup, Your play, star, Endings 1/2"
  tab.set_storage_full(false)
  tab.visit(address_of(jailbreak))
  expect own_titles(tab) == ["Soup", "Jailbreak"]
  tab.reload()
  expect own_titles(tab) == ["Jailbreak"]
}

test "a tab that has slept through a play's deletion adds it afresh from its link" {
  tab = open_with([soup])
  perform_at_once(tab, duck_soup_solution)
  tab.store(:local, plays_key, save_of([]), is_heard: false)
  tab.visit(address_of(soup))
  expect standing(tab) == "Soup, Your play, no star, Endings 0/2"
}

test "a link goes to its play a second time, even if a new tab draws the same UUID" {
  for _ in 0..2 {
    with Random = FakeRandom() {
      tab = open_tab(address_of(soup))
      expect standing(tab) == "Soup, Your play, no star, Endings 0/2"
      choose_night(tab, 1)
    }
  }
}

const soups: List<Outline> = ["A", "B", "C"].map(title => Outline { ..duck_soup, title })

// Only the first tab solves or deletes a play, since two such saves at once may still lose one.
type Errand = rest | solve(play: u8) | delete(play: u8) | all_go_to_season

// Each tab may open one of `soups`, and the errand follows, all before any hears of the others.
data Rush { links: [u8?; 3], errand: Errand, winner: u8 }

type Rushes = List<Rush> where it.size <= 3

// A generated run draws its random numbers too, and would give two tabs the same UUID.
test "whatever tabs do at once, a link adds its play once, and undoes no star or deletion" (
  rushes: Rushes,
) with Random = FakeRandom() {
  set_time_limit(120s)
  var slow = slow_tabs(3)
  var has_star = Map<Text, Bool>()
  for rush in rushes {
    opened = rush.links.map(link => link.map(number => soups[Int(number) % soups.size]))
    for at, link in opened {
      outline = link else continue
      slow.tabs[at].visit(address_of(outline))
      expect slow.tabs[at].texts(css(".theater .title")) == [outline.title]
      _ = has_star.get_or_insert(outline.title, false)
    }

    (tab, listed) = (slow.tabs[0], own_titles(slow.tabs[0]))
    match rush.errand {
      :solve(play) if not listed.is_empty() => {
        at = Int(play) % listed.size
        choose_own_play(tab, at + 1)
        perform_at_once(tab, duck_soup_solution)
        has_star[listed[at]] = true
      }
      :delete(play) if not listed.is_empty() => {
        title = listed[Int(play) % listed.size]

        // It can't be said whether another tab's link to the same play came before or after.
        if not opened[1..].any(link => link?.title == some(title)) {
          delete_play(tab, title)
          _ = has_star.swap_remove(title)
        }
      }
      :all_go_to_season => for each_tab in slow.tabs { choose_night(each_tab, 1) }
      else => {}
    }

    slow.catch_up(winner: Int(rush.winner))
    for each_tab in slow.tabs {
      expect standing(each_tab) == standing(tab)
      each_tab.click("Program")
      expect each_tab.texts(css(".own-plays b")).sorted() == has_star.keys().sorted()
      expect each_tab.texts(css(".own-plays .pleased b")).sorted()
        == has_star.keys().filter(title => has_star[title]).sorted()
      each_tab.click("Close")
    }
  }

  slow.tabs[0].reload()
  expect own_titles(slow.tabs[0]).sorted() == has_star.keys().sorted()
}

test "a link that's cut short, or whose play is refused, says why and changes nothing" {
  whole = address_of(jailbreak)
  (address, reason) = each(
    (Text(whole[..whole.size / 2]), "This link can’t be read. Some of it may be missing."),
    (
      address_of(Outline { ..jailbreak, wishes: [:has(:queen, :crown)] }),
      "This link’s play can’t be put on. No punctuation grants all that the audience wishes.",
    ),
    (
      address_of(Outline { ..jailbreak, title: "" }),
      "This link’s play can’t be put on. The play needs a title.",
    ),
  )
  first = open_with([duck_soup])
  choose_night(first, 1)
  before = all_that_is_saved(first)
  tab = open_tab(address)
  wait(1m)
  expect tab.has_text(css(".toast"), reason) and all_that_is_saved(tab) == before
  perform_at_once(tab, duck_soup_solution)
  expect surtitle(tab).starts_with("Bravo!") and tab.is_visible("Night 1 of 15")
  tab.reload()
  expect tab.count(css(".toast")) == 0
}

test "the Program and a link fit a small phone, with the widest title" {
  title = "W".repeat(30)
  tab = open_with([Outline { ..jailbreak, title }])
  tab.resize(320, 640)
  tab.click("Program")
  boxes = css("html, dialog, dialog > *, dialog li")
  expect not tab.overflows_horizontally(boxes)
  tab.click("Share {title}")
  expect not tab.overflows_horizontally(boxes)
}
