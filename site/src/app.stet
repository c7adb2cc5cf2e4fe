import ./blocking { Scene }
import ./season
import ./stage
import ./theater { Theater }

view Page() {
  <main>
    <h1>"Tonight’s Ending"</h1>
    for at, play in season.plays key at {
      <Theater play={play} scene={Scene { cast: play.cast(), stage: stage.set_up(play.opening) }}/>
    }
  </main>
}
