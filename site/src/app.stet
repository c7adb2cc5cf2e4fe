import icons { Icon }
import router
import widgets/dialog
import widgets/floating
import widgets/toasts
import widgets/tooltips
import ./album { Album }
import ./band { Speaker, WebAudio }
import ./carrying
import ./desk { Desk }
import ./handbook { Handbook }
import ./house
import ./own_plays
import ./playback
import ./presses
import ./program { Program }
import ./puzzle { Outline }
import ./reading { Reading }
import ./request { Request }
import ./saved_season
import ./season { nights }
import ./sharing { Share }
import ./surtitle { Surtitle }
import ./theater { Theater }
import ./workshop { Workshop }

with Speaker = WebAudio {}

// No tune begins while the sound is off.
claim before Speaker.play(_) { not band.is_muted }

// A play is deleted, or starts over, only once the player has said yes.
claim before own_plays.delete(_) { dialog.confirm returned true }

claim before own_plays.revise(_, _, may_start_over) {
  not may_start_over or dialog.confirm returned true
}

type OpenLeaflet = program | handbook | album | workshop(id: Text?) | share(Outline)

var leaflet: OpenLeaflet? = none

task open_links {
  restart on router.fragment()

  if sharing.open_link() { @leaflet = none }
}

task watch_presses {
  presses.drop_second_halves()
  presses.forbid_dragging_text()
}

view Page() {
  <div class="house light" on.keydown.escape={carrying.call_off()}>
    <Masthead/>
    <main class.prompting={playback.phase is :prompting(_)}>
      <div id="auditorium" class="auditorium">
        // A new key draws the curtains back again for each night.
        <Theater
          key={house.own_id else "{saved_season.night_number}"}
          play={house.play}
          scene={playback.scene}
          effect={playback.effect}
          verdict={playback.verdict}
        />
        <Surtitle on.end_of_season={@leaflet = :program}/>
      </div>
      <div class="papers">
        <Request on.share={@leaflet = :share(value)}/>
        <Reading/>
      </div>
      <Desk/>
    </main>
    match @leaflet {
      some(:program) => <Program
        on.close={@leaflet = none}
        on.write={@leaflet = :workshop(value)}
        on.share={@leaflet = :share(value)}
      />
      some(:handbook) => <Handbook on.close={@leaflet = none}/>
      some(:album) => <Album on.close={@leaflet = none}/>
      some(:workshop(id)) => <Workshop id={id} on.close={@leaflet = none}/>
      some(:share(outline)) => <Share outline={outline} on.close={@leaflet = none}/>
      none => {}
    }
    <toasts.ToastList/>
    <dialog.ConfirmDialog/>
    <tooltips.Tooltips
      popup_class="word-tip"
      placement={floating.Placement { side: :top, align: :center }}
    />
  </div>
}

view Masthead() {
  live tonight = saved_season.night_number
  live is_season = house.own_id is none

  <header class="masthead">
    <h1>"Tonight’s Ending"</h1>
    <nav aria-label="Nights">
      <button
        class="ghost icon"
        aria-label={if @is_season { "The night before" } else { "Leave this play for the season" }}
        disabled={@is_season and @tonight == 0}
        on.click={if @is_season { house.go_to_night(@tonight - 1) } else { house.go_to_season() }}
      >
        <Icon name={icons.chevron_left}/>
      </button>
      <span class="night">
        if @is_season { "Night {@tonight + 1} of {nights.size}" } else { "Your play" }
      </span>
      if house.has_star {
        <span class="star" role="img" aria-label="Pleased"><Icon name={icons.star}/></span>
      } else {
        <span class="no-star"><Icon name={icons.star}/></span>
      }
      <button
        class="ghost icon"
        aria-label="The night after"
        disabled={not @is_season or @tonight == nights.size - 1}
        on.click={house.go_to_night(@tonight + 1)}
      >
        <Icon name={icons.chevron_right}/>
      </button>
    </nav>
    <div class="tools">
      <button class="ghost" on.click={@leaflet = :handbook}>
        <Icon name={icons.book_open}/>"How to play"
      </button>
      <button id="album" class="ghost" on.click={@leaflet = :album}>
        <Icon name={icons.images}/>"Endings {house.album.size}/{house.bill.ending_count}"
      </button>
      <button class="ghost" on.click={@leaflet = :program}>
        <Icon name={icons.ticket}/>"Program"
      </button>
      <button
        class="ghost icon"
        aria-label={if band.is_muted { "Turn sound on" } else { "Turn sound off" }}
        on.click={band.toggle_sound()}
      >
        if band.is_muted { <Icon name={icons.volume_x}/> } else { <Icon name={icons.volume_2}/> }
      </button>
    </div>
  </header>
}
