import ./helpers { for_every_punctuation }
import ./stage { Place, Stage }

test "each play's draft runs to its end, and pleases none of its audiences" {
  for night in nights {
    show = plays[night.play].perform(plays[night.play].draft)
    expect show.stop is none and not show.grants(night.wishes)
  }
}

test "the script that pleased one audience doesn't please the next" {
  for at in 1..nights.size {
    (last_night, tonight) = (nights[at - 1], nights[at])
    if last_night.play != tonight.play { continue }
    expect not plays[tonight.play].perform(last_night.solution).grants(tonight.wishes)
  }
}

test "openings and wishes are only about what's on stage" {
  for night in nights {
    play = plays[night.play]
    for fact in play.opening + night.wishes {
      match fact {
        :is_in(actor, _) => expect play.cast().has(actor)
        :has(actor, prop) => expect play.cast().has(actor) and play.props().has(prop)
      }
    }
  }
}

// Whom a thing goes with, where they are, and which props they have.
fn situation(stage: Stage, thing: Thing) -> (Actor, Place, List<Prop>)? {
  actor = match thing {
    :actor(itself) => itself
    :prop(prop) => try stage.holder_of(prop)
  }

  (actor, stage.place_of(actor), Prop.all.filter(prop => stage.holder_of(prop) == some(actor)))
}

// Guarding has three exceptions, but the second play's blurb doesn't give them. A new play that
// reaches one fails here.
test "no punctuation in the season lets anyone else touch what's guarded" {
  set_time_limit(120s)
  var guarded_beats = 0
  for play in plays {
    things = play.cast().map(it => Thing.actor(it)) + play.props().map(it => Thing.prop(it))
    for_every_punctuation(play.draft, script => {
      show = play.perform(script)
      for at, beat in show.beats {
        before = show.stage_at(at)
        for ward in things {
          guardian = before.guardian_of(ward) else continue
          if beat.deed.doers.has(:actor(guardian)) or beat.deed.doers.has(ward) { continue }
          expect situation(beat.after, ward) == situation(before, ward)
          guarded_beats += 1
        }
      }
    })
  }

  expect guarded_beats > 0
}

expect plays[0].cast() == [:king, :cook, :duck, :guards]
expect plays[4].props() == [:crown, :rings]
