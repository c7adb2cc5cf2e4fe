// How to play, and what tonight's words mean.
import ./cutouts { Portrait }
import ./house
import ./leaflet { Leaflet }
import ./narration
import ./tracks { VerbIcon }
import ./words { Word }

pub view Handbook(on.close) {
  live words = Word.all.filter(word => house.script.tokens.any(token => token.word == word))

  <Leaflet title="How to play" on.close={on.close()}>
    <div class="pages">
      <section>
        <p>
          "Give tonight’s audience the ending that it asks for. You can’t touch the words, but you can "
          "click any gap to change its mark, or drag a mark to another gap."
        </p>
        <p>
          "A sentence runs along three tracks: "
          <b>"who"</b> ", "
          <b>"does"</b>
          " and "
          <b>"to whom"</b> "."
        </p>
        <dl>
          <dt>"GUARDS COOK DUCK."</dt>
          <dd>"With no mark, each word drops a track. The duck is cooked."</dd>
          <dt>"GUARDS, COOK DUCK."</dt>
          <dd>"A comma stays on the track. The guards and the cook both duck."</dd>
          <dt>"GUARDS CROWN, COOK DUCK."</dt>
          <dd>"Actions can be listed too. The duck is crowned, and then cooked."</dd>
        </dl>
        <p>
          "As in English, an action that ends in S has one doer, and the others have several. An "
          "impossible action stops the play: a duck in the pot can’t guard anyone, and the guards "
          "can’t cook themselves."
        </p>
        <p>
          "When you’re sure of a mark or a blank, click the pin above it, or press " <kbd>"P"</kbd>
          " on its gap. Until you take the pin out, that gap can’t change, Reset leaves it alone, and "
          "hints work around it."
        </p>
        <p class="keys">
          "On a keyboard, " <kbd>"←"</kbd> " and " <kbd>"→"</kbd> " go from gap to gap, and "
          <kbd>","</kbd> " " <kbd>"."</kbd> " and " <kbd>"Backspace"</kbd> " set the mark."
        </p>
      </section>
      <section>
        <h3>"Tonight’s words, as things and as actions"</h3>
        <ul>
          for word in @words key word { <Entry word={word}/> }
        </ul>
      </section>
      <section>
        <h3>"What ducking doesn’t stop"</h3>
        <p>
          "Ducking protects only against a deed that’s aimed at the ducker. A ducker still loses the "
          "crown when someone else is crowned, or a prop when someone bears it away, and goes on "
          "ducking."
        </p>
      </section>
      <section>
        <h3>"What guarding doesn’t stop"</h3>
        <p>
          "A free guardian keeps others from touching what’s guarded, with three exceptions. The bell "
          "calls a guarded actor back from the wings. A guarded actor can lose a prop that isn’t "
          "guarded itself. A guarded prop goes wherever its holder is sent."
        </p>
      </section>
    </div>
  </Leaflet>
}

view Entry(word: Word) {
  <li>
    <b>{narration.capitals(word)}</b>
    <span class="thing">
      if word.thing is some(thing) { <Portrait thing={thing}/> }
    </span>
    if word.verb is some(verb) {
      <span class="action" data-track="actions"><VerbIcon verb={verb}/></span>
      <span>{narration.meaning(verb)}</span>
    } else {
      <span></span>
      <i>"Never an action."</i>
    }
  </li>
}
