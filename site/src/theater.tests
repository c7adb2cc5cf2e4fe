import test_tabs { BrowserTab, css, open_tab, wait }
import ./helpers { jailbreak }
import ./player {
  choose_night, middle_of, open_quietly, open_with, open_workshop, perform_at_once, set_opening,
}
import ./puzzle { Outline }
import ./season { nights }
import ./stage { Fact, Place }

with test_tabs

// A pointer reaches a point of a cutout only if nothing else is drawn over it there.
fn expect_parts_to_show(tab: BrowserTab, cutout: Str, parts: Str, fractions: [F64]) {
  whole = tab.bounding_box(css(cutout))
  for part in tab.bounding_boxes(css("{cutout} .paper {parts}")) {
    for across in fractions {
      (x, y) = (part.x + part.width * across, part.y + part.height / 2.0)
      expect tab.point_at(css(cutout), x - whole.x, y - whole.y) succeeds
    }
  }
}

// This tries each eye, and each of a prop's jewels.
fn expect_all_to_show(tab: BrowserTab, picture: Str, cast: [Actor], props: [Prop]) {
  wait(2s)
  for actor in cast {
    expect_parts_to_show(tab, "{picture} .actor-{actor.name}", ".eyes", [0.2, 0.8])
  }

  for prop in props {
    expect_parts_to_show(tab, "{picture} .prop-{prop.name}", ":is(.red, .sky, .white)", [0.5])
  }
}

// The first cast is the widest, and the second has the tallest and the shortest.
const casts: List<List<Actor>> = [
  [:cook, :duck, :guards, :fools, :hounds, :bears],
  [:king, :queen, :cook, :duck, :seal, :hounds],
]

// A workshop whose draft names the cast and both props.
fn workshop_with(cast: [Actor]) -> BrowserTab {
  tab = open_quietly()
  open_workshop(tab)
  tab.type("Draft", "crown rings {cast.map(actor => "{actor.name}").join(" ")}")
  tab
}

test "with six in the cage, the pot or the wings, every face and held prop shows" {
  set_time_limit(120s)
  (cast, place) = (casts[each(0, 1)], each(Place.cage, Place.pot, Place.wings))
  tab = workshop_with(cast)
  for actor in cast { set_opening(tab, :is_in(actor, place)) }
  set_opening(tab, :has(:cook, :crown))
  set_opening(tab, :has(:hounds, :rings))
  expect_all_to_show(tab, ".model", cast, Prop.all)
}

test "one who leans in from the wings shows above the tallest in the pot, whoever has the crown" {
  set_time_limit(120s)
  tab = workshop_with(casts[0])
  set_opening(tab, :is_in(:cook, :pot))
  for leaning in [Actor.duck, :guards, :hounds] {
    set_opening(tab, :is_in(leaning, :wings))
    set_opening(tab, :has(leaning, :rings))
    for crowned in [leaning, :cook] {
      set_opening(tab, :has(crowned, :crown))
      expect_all_to_show(tab, ".model", [:cook], Prop.all)

      // Only the middle of the box round a tilted face is sure to be on it.
      expect_parts_to_show(tab, ".model .actor-{leaning.name}", ".eyes", [0.5])
    }

    set_opening(tab, :is_in(leaning, :boards))
  }
}

test "a face shows when its owner is ducking in the cage or the pot" {
  set_time_limit(120s)
  place = each(Place.cage, Place.pot)
  outline = Outline {
    ..jailbreak,
    draft: "king duck duck duck fools seal.",
    opening: [:is_in(:seal, place)],
    wishes: [:is_in(:seal, :boards)],
  }

  tab = open_with([outline])
  perform_at_once(tab, "king, duck duck. duck fools seal.")
  expect tab.count(css(".actor-duck.in-{place.name} .ducking")) == 1
  expect_all_to_show(tab, ".theater", [:duck], [])
}

test "every face in a full cage shows when its owner bears a shield" {
  set_time_limit(120s)
  caged: List<Actor> = [:cook, :guards, :fools, :hounds, :bears]
  outline = Outline {
    ..jailbreak,
    draft: "king guards cook guards fools hounds bears.",
    opening: caged.map(actor => Fact.is_in(actor, :cage)),
    wishes: [:is_in(:king, :boards)],
  }

  tab = open_with([outline])
  perform_at_once(tab, "king guards cook, guards, fools, hounds, bears.")
  expect tab.count(css(".in-cage .shield")) == 5
  expect_all_to_show(tab, ".theater", caged, [])
}

// How far across the window the middle of a cutout is.
fn x_of(tab: BrowserTab, cutout: Str) -> F64 { middle_of(tab.bounding_box(css("{cutout} .ink"))).0 }

test "the crown is drawn on whoever has it, and the duck is drawn in the pot" {
  tab = open_tab("/")
  expect (x_of(tab, ".prop-crown") - x_of(tab, ".actor-king")).abs() < 10.0
  perform_at_once(tab, "guards cook duck. king, guards crown duck.")
  wait(2s)
  theater = tab.bounding_box(css(".theater"))
  pot = theater.x + theater.width * 0.846
  expect (x_of(tab, ".actor-duck") - pot).abs() < 10.0
  expect (x_of(tab, ".prop-crown") - pot).abs() < 20.0
}

test "the rings hang from a thread until they're borne, and go their own way from the crown" {
  tab = open_tab("/")
  choose_night(tab, 15)
  expect tab.count(css(".thread")) == 1
  perform_at_once(tab, nights[14].solution.text())
  wait(2s)
  expect tab.count(css(".thread")) == 0
  expect (x_of(tab, ".prop-crown") - x_of(tab, ".actor-duck")).abs() < 30.0
  expect (x_of(tab, ".prop-rings") - x_of(tab, ".actor-seal")).abs() < 30.0
  expect (x_of(tab, ".actor-duck") - x_of(tab, ".actor-seal")).abs() > 60.0
}

test "an actor who has ducked is drawn lower" {
  tab = open_tab("/")
  standing = tab.bounding_box(css(".actor-cook .ink")).height
  perform_at_once(tab, "guards, cook duck. king guards crown, duck.")
  wait(2s)
  expect tab.bounding_box(css(".actor-cook .ink")).height < standing * 0.7
}
