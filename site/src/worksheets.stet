// The workshop's fields. In each view, `id` says whose manuscript `work` is.
import icons { Icon }
import ./blocking { Scene }
import ./cutouts { Portrait }
import ./manuscript { Manuscript }
import ./narration
import ./puzzle { fewest_words, longest_title, most_actors, most_wishes, most_words }
import ./scenery
import ./script { Mark }
import ./season { Backdrop }
import ./stage { Fact, Place }
import ./theater { Tableau }
import ./words { Actor, Prop, Thing, Word }
import ./workbench

pub view Draft(id: Text?, work: Manuscript) {
  <section>
    <h3>"The play"</h3>
    <div class="field">
      <label for="play-title">"Title"</label>
      <small id="title-limit">
        "{puzzle.title_length(work.tidy_title())} of {longest_title} characters"
      </small>
      <input
        id="play-title"
        aria-describedby="title-limit"
        autocomplete="off"
        autofocus
        value={work.title}
        on.input={workbench.change(id, it => it.title = copy value)}
      />
    </div>
    <div class="backdrops" role="radiogroup" aria-label="Backdrop">
      for backdrop in Backdrop.all {
        <label>
          <input
            type="radio"
            name="backdrop"
            checked={work.backdrop == backdrop}
            on.change={workbench.change(id, it => it.backdrop = backdrop)}
          />
          <svg viewBox="240 90 540 310" aria-hidden="true">
            <scenery.Backcloth backdrop={backdrop}/>
          </svg>
          {narration.capitalized(backdrop.name)}
        </label>
      }
    </div>
    <div class="field">
      <label for="play-draft">"Draft"</label>
      <small id="draft-limit">
        "{fewest_words} to {most_words} words, up to {most_actors} actors"
      </small>
      <textarea
        id="play-draft"
        aria-describedby="draft-limit"
        autocapitalize="characters"
        autocomplete="off"
        spellcheck="false"
        value={work.draft}
        on.input={workbench.change(id, it => it.draft = copy value)}
      ></textarea>
    </div>
    <Vocabulary id={id}/>
  </section>
}

view Vocabulary(id: Text?) {
  <div class="vocabulary" role="group" aria-label="Add to the draft">
    for word in Word.all {
      <button
        class="plain"
        data-tip={narration.of_word(word)}
        on.click={workbench.change(id, it => it.add_word(word))}
      >
        {narration.capitals(word)}
      </button>
    }
    for mark in [Mark.comma, :period] {
      <button
        class="plain mark"
        aria-label={narration.capitalized(mark.name)}
        on.click={workbench.change(id, it => it.add_mark(mark))}
      >
        {mark.symbol}
      </button>
    }
    <button class="plain take-back" on.click={workbench.change(id, it => it.take_back())}>
      <Icon name={icons.delete}/>"Take back"
    </button>
  </div>
}

pub view Opening(id: Text?, work: Manuscript) {
  live scene = Scene { cast: work.cast(), stage: work.stage() }

  <section>
    <h3>"The opening"</h3>
    <svg
      class="model"
      viewBox="0 0 1000 430"
      role="img"
      aria-label="The opening. {narration.of_facts(stage.facts_of(@scene.stage))}"
    >
      <Tableau backdrop={work.backdrop} props={work.props()} scene={@scene}/>
      <scenery.Curtains/>
      <scenery.Proscenium title={work.tidy_title()}/>
    </svg>
    if @scene.cast.is_empty() { <p>"Whoever the draft names will come on stage."</p> }
    <div class="settings">
      for actor in @scene.cast {
        <Setting thing={:actor(actor)}>
          <select
            aria-label="Where {narration.the_actor(actor)} {narration.is_or_are(actor.is_plural)}"
            value={@scene.stage.place_of(actor)}
            on.change={workbench.change(id, it => it.place(actor, value))}
          >
            for place in Place.all {
              <option value={place.name}>{narration.whereabouts(place)}</option>
            }
          </select>
        </Setting>
      }
      for prop in work.props() {
        <Setting thing={:prop(prop)}>
          <select
            aria-label="Who has the {prop.name}"
            value={@scene.stage.holder_of(prop).map(holder => "{holder.name}") else ""}
            on.change={workbench.change(id, it => it.give(prop, Actor.from_name(value)))}
          >
            <option value="">"nobody"</option>
            for actor in @scene.cast {
              <option value={actor.name}>{narration.the_actor(actor)}</option>
            }
          </select>
        </Setting>
      }
    </div>
  </section>
}

view Setting(thing: Thing, children: view()) {
  <div class="setting">
    <span class="face"><Portrait thing={thing}/></span>
    <b aria-hidden="true">{narration.capitals(thing.word())}</b>
    children()
  </div>
}

fn wishes_about(actor: Actor, props: [Prop]) -> List<Fact> {
  Place.all.map(place => Fact.is_in(actor, place)) + props.map(prop => Fact.has(actor, prop))
}

pub view Wishes(id: Text?, work: Manuscript) {
  live offered = work.cast().flat_map(actor => wishes_about(actor, work.props()))

  fn choose(at: Size, wording: Str) {
    wish = @offered.first_where(it => narration.of_fact(it) == wording)
    workbench.change(id, it => it.wishes[at] = wish)
  }

  <section class="wishes">
    <h3>"What the audience wishes"</h3>
    for at in 0..most_wishes {
      <select
        aria-label="Wish {at + 1}"
        value={work.wish(at).map(narration.of_fact) else ""}
        on.change={choose(at, value)}
      >
        <option value="">"No wish"</option>
        for actor in work.cast() {
          <optgroup label={narration.capitals(actor.word)}>
            for wording in wishes_about(actor, work.props()).map(narration.of_fact) {
              <option value={wording}>{wording}</option>
            }
          </optgroup>
        }
      </select>
    }
  </section>
}
