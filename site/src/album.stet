// A postcard of each ending of tonight's play that the player has seen.
import ./blocking { Scene }
import ./endings { RunThrough }
import ./house
import ./leaflet { Leaflet }
import ./narration
import ./scenery
import ./season { Backdrop }
import ./stage
import ./theater { Tableau }
import ./words { Actor, Prop }

pub view Album(on.close) {
  <Leaflet title="The endings of {house.play.title}" on.close={on.close()}>
    <p class="tally">
      "You’ve seen {house.album.size} of {house.bill.ending_count}. "
      if house.album.is_empty() {
        "Any performance that runs to its end earns a postcard, even if it’s booed."
      } else {
        "Choose a postcard to get its punctuation back."
      }
    </p>
    <div class="postcards">
      for at, run in house.album key at {
        <Postcard
          run={run}
          on.choose={
            house.restore(run.script)
            on.close()
          }
        />
      }
      for _ in house.album.size..house.bill.ending_count {
        <div class="unseen" role="img" aria-label="An ending that you haven’t seen">"?"</div>
      }
    </div>
  </Leaflet>
}

view Postcard(run: RunThrough, on.choose) {
  <button class="plain postcard" on.click={on.choose()}>
    <Picture
      run={run}
      backdrop={house.play.backdrop}
      cast={house.play.cast()}
      props={house.play.props()}
    />
  </button>
}

// The workshop's pictures of a play's endings, which are only to look at.
pub view Gallery(runs: [RunThrough], backdrop: Backdrop, cast: [Actor], props: [Prop]) {
  <ul class="postcards gallery" aria-label="Every ending">
    for at, run in runs key at {
      <li class="postcard">
        <Picture run={run} backdrop={backdrop} cast={cast} props={props}/>
      </li>
    }
  </ul>
}

view Picture(run: RunThrough, backdrop: Backdrop, cast: [Actor], props: [Prop]) {
  scene = Scene { cast, stage: stage.set_up(run.ending) }

  <svg viewBox="50 60 900 350" aria-hidden="true">
    <Tableau backdrop={backdrop} props={props} scene={scene}/><scenery.Curtains/>
  </svg>
  <b>{narration.of_facts(run.ending)}</b>
  <small>{run.script.text().upper_ascii()}</small>
}
