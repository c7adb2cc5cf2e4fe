// The season's program, from which any night can be chosen.
import icons { Icon }
import ./house
import ./leaflet { Leaflet }
import ./season { Night, nights, plays }

pub view Program(on.close) {
  live pleased = house.progress.pleased_count()

  <Leaflet title="This season’s program" on.close={on.close()}>
    <p class="tally">
      if @pleased == nights.size {
        "Every audience went home happy, and you never changed a word. Bravo!"
      } else {
        "You’ve pleased {@pleased} of {nights.size} audiences. Take the nights in any order."
      }
    </p>
    for play_number, play in plays key play_number {
      <h3>{play.title}</h3>
      <div class="tickets">
        for number, night in nights key number {
          if night.play != play_number { continue }
          <Ticket
            number={number}
            night={night}
            on.choose={
              house.go_to_night(number)
              on.close()
            }
          />
        }
      </div>
    }
  </Leaflet>
}

view Ticket(number: Int, night: Night, on.choose) {
  is_pleased = house.progress.pleased.has(number)

  <button
    id="night-{number + 1}"
    class="plain ticket"
    class.pleased={is_pleased}
    aria-current={number == house.night_number}
    on.click={on.choose()}
  >
    <span class="stub">{number + 1}</span>
    <span>
      <b>{night.audience}</b>
      if is_pleased { <q><Icon name={icons.star}/>{night.review}</q> }
    </span>
  </button>
}
