// Plays the chosen order's walk, so that its tote can be watched filling up.
import ./planner
import ./walk

const metres_a_second = 14.0

pub var is_playing = false
var walked = 0.0

pub live progress = walk.progress(walk.round_trip(planner.shown_tote.bays), @walked)

// The chosen order's tote, with only what's been picked so far.
pub live tote = if @is_playing {
  planner.shown_tote.after_picks(@progress.legs_done)
} else {
  planner.shown_tote
}

pub fn toggle() {
  @is_playing = not @is_playing
  @walked = 0.0
}

task play {
  run while @is_playing
  restart on planner.shown_tote

  @walked = 0.0
  var last_frame = await Window.next_frame()
  while @walked < F64(planner.shown_tote.metres()) {
    now = await Window.next_frame()

    // A hidden tab gets no frames, and the picker shouldn't leap ahead when it's shown again.
    @walked += min(now - last_frame, 250.0) / 1000.0 * metres_a_second
    last_frame = now
  }

  @is_playing = false
}
