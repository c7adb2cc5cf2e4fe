// What's on tonight, in one shape for a night of the season and for a play of your own.
import ./endings { Hint }
import ./repertoire { OwnPlay }
import ./script { Script }
import ./season { Night, Play, nights, plays }
import ./stage { Fact }

pub data Audience { name: Text, request: Text, wishes: List<Fact>, review: Text }

pub type Source = night(Night) | own_play(OwnPlay)

pub data Bill { source: Source, play: Play, audience: Audience, ending_count: Int }

pub fn of_night(number: Int) -> Bill {
  night = nights[number]
  Bill {
    source: :night(night),
    play: plays[night.play],
    audience: Audience {
      name: night.audience,
      request: night.request,
      wishes: night.wishes,
      review: night.review,
    },
    ending_count: endings.ending_counts[night.play],
  }
}

pub fn of_own_play(own: OwnPlay) -> Bill {
  Bill {
    source: :own_play(own),
    play: own.puzzle.play,
    audience: Audience {
      name: "The Playwright’s Friends",
      request: "We were promised a different ending.",
      wishes: own.puzzle.outline.wishes,
      review: "Author! Author!",
    },
    ending_count: own.puzzle.ending_count,
  }
}

pub fn Bill.hint(self, script: Script, pins: [Int]) -> Hint? {
  match @source {
    :night(night) =>
      endings.hint(script, pins, endings.run_throughs_by_play[night.play], night.wishes)
    :own_play(own) => own.puzzle.hint(script, pins)
  }
}
