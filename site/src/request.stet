// What tonight's audience wants, and once the play is over, which of that it got.
import icons { Icon }
import ./cutouts { Portrait }
import ./house
import ./narration
import ./own_plays
import ./playback
import ./puzzle { Outline }
import ./stage { Fact }

pub view Request(on.share: Outline) {
  <section class="request sheet">
    if house.own_id is some(id) {
      <button class="small" on.click={on.share(own_plays.entries[id].outline)}>
        <Icon name={icons.link}/>"Share"
      </button>
    }
    <h2>"In the audience tonight"</h2>
    <h3>{house.bill.audience.name}</h3>
    <blockquote>"“{house.bill.audience.request}”"</blockquote>
    <ul aria-label="The ending that they want">
      for at, wish in house.bill.audience.wishes key at { <Wish wish={wish}/> }
    </ul>
  </section>
}

view Wish(wish: Fact) {
  (:is_in(actor, _) | :has(actor, _)) = wish
  is_judged = playback.verdict is some(:triumph | :wrong_ending)

  <li>
    <span class="face"><Portrait thing={:actor(actor)}/></span>
    <span class="wish">{narration.of_fact(wish)}</span>
    if is_judged {
      if playback.scene.stage.shows(wish) {
        <span class="granted"><Icon name={icons.check}/>"Yes"</span>
      } else {
        <span class="denied"><Icon name={icons.x}/>"No"</span>
      }
    }
  </li>
}
