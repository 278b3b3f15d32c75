// Plays the chosen order's walk, so that its totes can be watched filling up.
import ./planner
import ./walk

const metres_a_second = 14.0

pub var is_playing = false
var walked = 0.0

pub live progress = walk.progress(walk.round_trip(planner.chosen_trolley.stops), @walked)

// The chosen order's totes, with only what's been picked so far.
pub live totes = if @is_playing {
  planner.chosen_trolley.totes_after(@progress.legs_done)
} else {
  planner.chosen_trolley.totes
}

pub fn toggle() {
  @is_playing = not @is_playing
  @walked = 0.0
}

task play {
  run while @is_playing
  restart on planner.chosen_name, planner.chosen_trolley

  @walked = 0.0
  var last_frame = await Window.next_frame()
  while @walked < F64(planner.chosen_trolley.metres()) {
    now = await Window.next_frame()

    // A hidden tab gets no frames, and the picker shouldn't leap ahead when it's shown again.
    @walked += min(now - last_frame, 250.0) / 1000.0 * metres_a_second
    last_frame = now
  }

  @is_playing = false
}
