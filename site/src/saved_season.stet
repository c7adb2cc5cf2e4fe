// Keeps the season's progress in the browser.
import storage
import ./playback
import ./progress { Progress }

live slot = storage.slot("tonights-ending", Progress {}, on.outside_change: playback.clear_stage())

pub live progress = @slot.value
pub live night_number = @progress.tonight()

pub fn change(make_change: pure fn(edit Progress)) { @slot.change(make_change) }
