// The script, where the player changes the marks.
import icons { Icon }
import ./carrying
import ./grammar { Track }
import ./house
import ./narration
import ./playback
import ./script { Mark, Sentence, Token }
import ./sightlines
import ./tracks

table next_mark(mark: Mark) -> Mark {
  :blank  => :comma
  :comma  => :period
  :period => :blank
}

// A word of the script, and how it's being read.
data Cell { line: Int, token: Token, track: Track, is_blamed: Bool }

fn cells_of(line: Int, sentence: Sentence) -> List<Cell> {
  blamed = blamed_word(sentence)
  List.filled_by(sentence.tokens.size, at => Cell {
    line,
    token: sentence.tokens[at],
    track: grammar.track_of(sentence.tokens, at),
    is_blamed: blamed == some(at),
  })
}

fn blamed_word(sentence: Sentence) -> Int? {
  _ = grammar.parse(sentence.tokens) catch nonsense { return nonsense.at }
  none
}

pub view Desk() {
  live sentences = house.script.sentences()
  live cells =
    List.filled_by(@sentences.size, line => cells_of(line, @sentences[line])).flat_map(row => row)

  <section class="desk sheet" aria-label="The script">
    <tracks.Labels/>
    // A gap that heard moves itself would hold on to the pointer even when it's blank.
    <div class="script" style.--words={@cells.size} on.pointermove={carrying.follow(event)}>
      for at, cell in @cells key at {
        <div class="cell" class.current={playback.current_line == some(cell.line)}>
          <span
            class="word"
            class.blamed={cell.is_blamed}
            data-track={cell.track.name}
            data-tip={narration.of_word(cell.token.word)}
          >
            {narration.capitals(cell.token.word)}
          </span>
          if house.script.has_gap(at) {
            <Gap gap={at} token={cell.token}/>
            <Pin gap={at} token={cell.token}/>
          } else {
            <span class="last-period">"."</span>
          }
          <tracks.Station word={cell.token.word} track={cell.track} is_blamed={cell.is_blamed}/>
          <tracks.Points track={cell.track} mark={cell.token.mark}/>
        </div>
      }
    </div>
    <footer>
      <ul class="legend">
        <li><span class="sample"></span>"drops to the next track"</li>
        <li><span class="sample filled">","</span>"stays on it, like “and”"</li>
        <li><span class="sample filled">"."</span>"starts over at the top"</li>
      </ul>
      <button class="small" on.click={await ask_for_hint()}>
        <Icon name={icons.lightbulb}/>"Hint"
      </button>
      <button class="small" disabled={not house.can_reset} on.click={house.reset()}>
        <Icon name={icons.rotate_ccw}/>"Reset"
      </button>
    </footer>
  </section>
  <CarriedMark/>
}

fn ask_for_hint() {
  playback.ask_prompter()
  if playback.phase is :prompting(some(hint)) { await sightlines.show_hint(hint) }
}

view CarriedMark() {
  token = house.script.tokens.get(carrying.source else return) else return

  <span
    class="carried filled"
    aria-hidden="true"
    style.left="{carrying.pointer.x}px"
    style.top="{carrying.pointer.y}px"
  >
    {token.mark.symbol}
  </span>
}

view Gap(gap: Int, token: Token) {
  live is_pinned = house.pins.has(gap)
  live state = if @is_pinned { "{token.mark.name}, pinned" } else { "{token.mark.name}" }

  fn step() { house.set_mark(gap, next_mark(token.mark)) }

  <button
    id="gap-{gap}"
    class="plain gap"
    class.filled={token.mark != :blank}
    class.pinned={@is_pinned}
    class.hinted={playback.phase is :prompting(some(:change(change))) and change.gap == gap}
    class.lifted={carrying.source == some(gap)}
    class.aimed-at={carrying.destination == some(gap)}
    aria-label="After word {gap + 1}, {narration.capitals(token.word)}: {@state}"
    on.click={if not carrying.is_echo_of_release(event) { step() }}
    on.pointerdown={carrying.pick_up(gap, event)}
    on.pointerup={if carrying.release(event) { step() }}
    on.pointercancel={carrying.lose_grip(event)}
    on.keydown={press_key(gap, event)}
  >
    {token.mark.symbol}
  </button>
}

// Tab passes a pin by, since P on its gap does the same. A click gives it the focus all the same,
// so it takes its gap's keys.
view Pin(gap: Int, token: Token) {
  <button
    id="pin-{gap}"
    class="plain pin"
    class.hinted={playback.phase == :prompting(some(:unpin(gap)))}
    tabindex="-1"
    aria-label="Pin after word {gap + 1}, {narration.capitals(token.word)}"
    aria-pressed={house.pins.has(gap)}
    on.click={house.toggle_pin(gap)}
    on.keydown={press_key(gap, event)}
  >
    <Icon name={icons.pin}/>
  </button>
}

fn press_key(gap: Int, key: KeyEvent) {
  if key.ctrl or key.alt or key.meta { return }
  match key.key {
    "," => house.set_mark(gap, :comma)
    "." => house.set_mark(gap, :period)
    "Backspace" | "Delete" => house.set_mark(gap, :blank)
    "p" | "P" => if not key.repeat { house.toggle_pin(gap) }
    "ArrowLeft" => focus_gap(gap - 1)
    "ArrowRight" => focus_gap(gap + 1)
    else => return
  }

  key.prevent_default()
}

fn focus_gap(gap: Int) {
  if house.script.has_gap(gap) { Window.focus("gap-{gap}") }
}
