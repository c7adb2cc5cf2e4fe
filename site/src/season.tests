test "each play's draft runs to its end, and pleases none of its audiences" {
  for night in nights {
    show = plays[night.play].perform(plays[night.play].draft)
    expect show.stop is none and not show.grants(night.wishes)
  }
}

test "the script that pleased one audience doesn't please the next" {
  for at in 1..nights.size {
    (last_night, tonight) = (nights[at - 1], nights[at])
    if last_night.play != tonight.play { continue }
    expect not plays[tonight.play].perform(last_night.solution).grants(tonight.wishes)
  }
}

test "openings and wishes are only about what's on stage" {
  for night in nights {
    play = plays[night.play]
    for fact in play.opening + night.wishes {
      match fact {
        :is_in(actor, _) => expect play.cast().has(actor)
        :has(actor, prop) => expect play.cast().has(actor) and play.props().has(prop)
      }
    }
  }
}

expect plays[0].cast() == [:king, :cook, :duck, :guards]
expect plays[4].props() == [:crown, :rings]
