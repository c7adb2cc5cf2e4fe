// Where a play is written or edited, with a report on it that keeps up.
import icons { Icon }
import widgets/dialog
import ./album { Gallery }
import ./endings { RunThrough }
import ./leaflet { Leaflet }
import ./manuscript { Manuscript, Objection, Report }
import ./narration
import ./own_plays
import ./puzzle { Puzzle }
import ./workbench
import ./worksheets { Draft, Opening, Wishes }

// Returns false if the playwright would rather keep the play's progress. It fails if the play has a
// twin.
fn save(id: Text?, finished: Puzzle) -> Bool {
  edited = id else {
    own_plays.add(finished)
    return true
  }

  own_plays.revise(edited, finished) catch :would_start_over {
    if not await dialog.confirm(
      "Start this play over?",
      detail: "With these changes it’s a new puzzle, so it loses its punctuation, its star and its postcards.",
      accept: "Start it over",
      is_destructive: true,
    ) {
      return false
    }

    own_plays.revise(edited, finished, may_start_over: true)
  }

  true
}

// `id` is the play that's being edited, or none for a new one.
pub view Workshop(id: Text?, on.close) {
  // The manuscript that was last refused, and why.
  var refused: (Manuscript, Objection)? = none

  live work = workbench.manuscript_for(id)
  live assessment = @work.assess()

  action put_on() {
    skip if running

    finished = match @assessment.ruling {
      :ready(puzzle) => puzzle
      :refused(objection) => return refuse(objection)
    }

    is_on = (await save(id, finished)) catch :has_a_twin { return refuse(:twin) }
    if is_on {
      // If the browser had no room for the play, the manuscript is all that will outlast a reload.
      if own_plays.are_saved { workbench.discard(id) }
      await on.close()
    }
  }

  fn refuse(objection: Objection) { @refused = (@work, objection) }

  task close_if_deleted_elsewhere {
    run while id is some(key) and not own_plays.entries.has(key)

    put_on.stop()
    start_afresh.stop()
    on.close()
  }

  action start_afresh() {
    skip if running

    if await dialog.confirm(
      "Throw this unfinished work away?",
      accept: "Throw it away",
      is_destructive: true,
    ) {
      workbench.discard(id)
      Window.focus("play-title")
    }
  }

  <Leaflet title="The workshop" on.close={on.close()}>
    <div class="worksheets">
      <Draft id={id} work={@work}/>
      <Opening id={id} work={@work}/>
      <Wishes id={id} work={@work}/>
      <section class="report">
        <h3>"The stage manager’s report"</h3>
        <div class="findings" role="status">
          <Figures report={@assessment.report}/>
          if @refused is some((tried, objection)) and tried == @work {
            <p class="refusal" role="alert">
              <b>"It can’t be put on."</b> " {narration.of_objection(objection)}"
            </p>
          } else {
            <p class="advice">
              match @assessment.ruling {
                :ready(_) => "It’s ready for an audience."
                :refused(objection) => "{narration.of_objection(objection)}"
              }
            </p>
          }
        </div>
        <div class="buttons">
          <button class="put-on" on.click={put_on()}><Icon name={icons.drama}/>"Put it on"</button>
          <button disabled={@work == workbench.unchanged(id)} on.click={start_afresh()}>
            if id is none { "Start afresh" } else { "Discard changes" }
          </button>
        </div>
      </section>
    </div>
    <Endings work={@work} runs={@assessment.report?.endings else []}/>
  </Leaflet>
}

view Endings(work: Manuscript, runs: [RunThrough]) {
  var is_open = false

  live cast = work.cast()
  live props = work.props()

  fn toggle() {
    @is_open = not @is_open
    if not @is_open { return }
    await next_draw()
    Window.scroll_to("every-ending")
  }

  <section id="every-ending" class="endings">
    <button class="ghost" aria-expanded={@is_open} on.click={await toggle()}>
      <Icon name={icons.images}/>"Picture every ending"
      <Icon name={if @is_open { icons.chevron_up } else { icons.chevron_down }}/>
    </button>
    if @is_open and runs.is_empty() {
      <p>"There are no endings to picture yet."</p>
    } else if @is_open {
      <Gallery runs={runs} backdrop={work.backdrop} cast={@cast} props={@props}/>
    }
  </section>
}

view Figures(report: Report?) {
  <dl class="figures">
    <Figure label="Endings" number={report?.endings.size}/>
    <Figure label="Punctuations that grant the wishes" number={report?.winners}/>
    <Figure label="Fewest marks to change" number={report?.fewest_changes}/>
  </dl>
}

view Figure(label: Str, number: Int?) {
  <div><dt>{label}</dt><dd>{number.map(it => "{it}") else "–"}</dd></div>
}
