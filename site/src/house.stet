// The page's state: which night it is, and how its script is punctuated.
import ./blocking { Scene }
import ./script { Mark }
import ./season { nights, plays }
import ./stage

pub live night = nights[0]
pub live play = plays[@night.play]
pub var script = plays[0].draft

pub live scene = Scene { cast: @play.cast(), stage: stage.set_up(@play.opening) }

pub fn set_mark(gap: Int, mark: Mark) { @script.set_mark(gap, mark) }

pub fn restore_draft() { @script = @play.draft }
