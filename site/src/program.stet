// The season's program, from which any night can be chosen, and the player's own plays.
import icons { Icon }
import widgets/dialog
import ./house
import ./leaflet { Leaflet }
import ./own_plays
import ./puzzle { Outline }
import ./repertoire { Entry }
import ./saved_season
import ./season { Night, nights, plays }
import ./workbench

// `on.write` asks for the workshop, with the id of the play to edit, or none for a new one.
pub view Program(on.close, on.write: Text?, on.share: Outline) {
  live pleased = saved_season.progress.pleased_count()

  <Leaflet title="This season’s program" on.close={on.close()}>
    <p class="tally">
      if @pleased == nights.size {
        "Every audience went home happy, and you never changed a word. Bravo!"
      } else {
        "You’ve pleased {@pleased} of {nights.size} audiences. Take the nights in any order."
      }
    </p>
    for play_number, play in plays key play_number {
      <h3>{play.title}</h3>
      <div class="tickets">
        for number, night in nights key number {
          if night.play != play_number { continue }
          <Ticket
            number={number}
            night={night}
            on.choose={
              house.go_to_night(number)
              on.close()
            }
          />
        }
      </div>
    }
    <OwnPlays on.choose={on.close()} on.write={on.write(value)} on.share={on.share(value)}/>
  </Leaflet>
}

view OwnPlays(on.choose, on.write: Text?, on.share: Outline) {
  live ids = own_plays.entries.keys().filter(id => own_plays.entries[id].outline.is_playable())

  action delete(id: Text, title: Text) {
    skip if running

    if await dialog.confirm(
      "Delete “{title}”?",
      detail: "Its star and its postcards go with it.",
      accept: "Delete it",
      is_destructive: true,
    ) {
      own_plays.delete(id)
      workbench.discard(id)
      Window.focus("write-a-play")
    }
  }

  <section class="own-plays" aria-labelledby="your-plays">
    <div class="heading">
      <h3 id="your-plays">"Your plays"</h3>
      <button id="write-a-play" class="write" on.click={on.write(none)}>
        <Icon name={icons.feather}/>"Write a play"
      </button>
    </div>
    if @ids.is_empty() {
      <p>"You have none yet. Write one, and send it to a friend."</p>
    }
    <ul class="tickets">
      for id in @ids {
        entry = own_plays.entries[id]
        title = entry.outline.title
        <li>
          <OwnTicket
            id={id}
            entry={entry}
            on.choose={
              own_plays.go_to(id)
              on.choose()
            }
          />
          <div class="errands">
            <button
              class="ghost small"
              aria-label="Share {title}"
              on.click={on.share(entry.outline)}
            >
              <Icon name={icons.link}/>"Share"
            </button>
            <button class="ghost small" aria-label="Edit {title}" on.click={on.write(id)}>
              <Icon name={icons.pencil}/>"Edit"
            </button>
            <button class="ghost small" aria-label="Delete {title}" on.click={delete(id, title)}>
              <Icon name={icons.trash}/>"Delete"
            </button>
          </div>
        </li>
      }
    </ul>
  </section>
}

// Two plays may have one title, so a ticket gives the draft too.
view OwnTicket(id: Str, entry: Entry, on.choose) {
  <button
    class="plain ticket"
    class.pleased={entry.progress.has_star()}
    aria-current={house.own_id == some(id)}
    on.click={on.choose()}
  >
    <span class="stub">
      if entry.progress.has_star() {
        <span class="earned" role="img" aria-label="Pleased"><Icon name={icons.star}/></span>
      } else {
        <Icon name={icons.feather}/>
      }
    </span>
    <span><b>{entry.outline.title}</b><small>{entry.outline.draft.upper_ascii()}</small></span>
  </button>
}

view Ticket(number: Int, night: Night, on.choose) {
  is_pleased = saved_season.progress.pleased.has(number)

  <button
    id="night-{number + 1}"
    class="plain ticket"
    class.pleased={is_pleased}
    aria-current={house.own_id is none and number == saved_season.night_number}
    on.click={on.choose()}
  >
    <span class="stub">{number + 1}</span>
    <span>
      <b>{night.audience}</b>
      if is_pleased { <q><Icon name={icons.star}/>{night.review}</q> }
    </span>
  </button>
}
