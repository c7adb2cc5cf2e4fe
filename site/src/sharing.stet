// Gives out links to the player's own plays, and opens those that come in.
import browser
import icons { Icon }
import router
import widgets/toasts
import ./leaflet { Leaflet }
import ./link
import ./narration
import ./own_plays
import ./puzzle { Outline }

// Adds the play that's in the page's address, if there is one, and returns whether it's now
// showing.
pub fn open_link() -> Bool {
  fragment = router.fragment()
  if not link.is_for_a_play(fragment) { return false }

  // Otherwise a reload would open it again.
  router.replace("/")
  outline = link.outline_in(fragment)
    else return turn_away("This link can’t be read. Some of it may be missing.")

  sent = puzzle.vet(outline) catch refusal {
    return turn_away("This link’s play can’t be put on. {narration.of_refusal(refusal)}")
  }

  own_plays.add_from_link(sent)
  true
}

fn turn_away(reason: Str) -> Bool {
  toasts.show(reason, kind: :error, duration: 0s)
  false
}

pub view Share(outline: Outline, on.close) {
  var address = "{window.origin}/#{link.fragment_for(outline)}"
  var notice = ""

  action copy_link() {
    skip if running

    @notice = ""
    @notice = if await Clipboard.write(@address) {
      "The link is copied."
    } else {
      "This browser wouldn’t copy the link, so select it and copy it yourself."
    }
  }

  task copy_at_once { copy_link() }

  <Leaflet title="Share “{outline.title}”" on.close={on.close()}>
    <div class="share">
      <p>"Whoever opens this link gets the whole play, but not your solution or your progress."</p>
      <textarea aria-label="Link" readonly value={@address}></textarea>
      <button autofocus on.click={copy_link()}><Icon name={icons.clipboard_copy}/>"Copy"</button>
      <p role="status">{@notice}</p>
    </div>
  </Leaflet>
}
