// Which dialog is open. Opening one pauses the clock.
import ../playback

pub type Dialog = sundays | report | help | new_step | retime(index: Size) | sheet
pub var shown: Dialog? = none

pub fn open(chosen: Dialog) {
  playback.pause()
  @shown = chosen
}

pub fn close() { @shown = none }
