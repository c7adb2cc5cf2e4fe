// A postcard of each ending of tonight's play that the player has seen.
import ./blocking { Scene }
import ./endings { Reading }
import ./house
import ./leaflet { Leaflet }
import ./narration
import ./scenery
import ./stage
import ./theater { Tableau }

pub view Album(on.close) {
  <Leaflet title="The endings of {house.play.title}" on.close={on.close()}>
    <p class="tally">
      "You’ve seen {house.album.size} of {house.ending_count}. "
      if house.album.is_empty() {
        "Any performance that runs to its end earns a postcard, even if it’s booed."
      } else {
        "Choose a postcard to get its punctuation back."
      }
    </p>
    <div class="postcards">
      for at, reading in house.album key at {
        <Postcard
          reading={reading}
          on.choose={
            house.rewrite(reading.script)
            on.close()
          }
        />
      }
      for _ in house.album.size..house.ending_count {
        <div class="unseen" role="img" aria-label="An ending that you haven’t seen">"?"</div>
      }
    </div>
  </Leaflet>
}

view Postcard(reading: Reading, on.choose) {
  scene = Scene { cast: house.play.cast(), stage: stage.set_up(reading.ending) }

  <button class="plain postcard" on.click={on.choose()}>
    <svg viewBox="50 60 900 350" aria-hidden="true">
      <Tableau backdrop={house.play.backdrop} props={house.play.props()} scene={scene}/>
      <scenery.Curtains/>
    </svg>
    <b>{narration.of_ending(reading.ending)}</b>
    <small>{reading.script.text().upper_ascii()}</small>
  </button>
}
