// The bars above and below the picture, and the keys that do the same jobs.
import icons { Icon }
import widgets/shortcuts { Command }
import ../rules/day
import ./glovebox { Glovebox }
import ./printing { SavePicture }
import ./sending { CopyLink }
import ./trip
import ./viewpoint

pub type Action =
  | pause
  | hurry
  | whole_day
  | earlier
  | later
  | breakfast
  | now
  | story_before
  | story_after

// As a constant, this would leave the page's claims to prove that each key is well spelled.
pub fn commands() -> List<Command<Action>> {
  [
    Command { id: Action.pause, label: "Pause", keys: "p" },
    Command { id: Action.hurry, label: "Drive faster", keys: "f" },
    Command { id: Action.whole_day, label: "The whole day", keys: "d" },
    Command { id: Action.earlier, label: "Scroll back", keys: "left" },
    Command { id: Action.later, label: "Scroll on", keys: "right" },
    Command { id: Action.breakfast, label: "Go to the start", keys: "home" },
    Command { id: Action.now, label: "Back to the car", keys: "end" },
    Command { id: Action.story_before, label: "The story before", keys: "up" },
    Command { id: Action.story_after, label: "The story after", keys: "down" },
  ]
}

pub fn perform(chosen: Action) {
  match chosen {
    :pause => trip.toggle_pause()
    :hurry => trip.toggle_hurry()
    :whole_day => viewpoint.toggle_whole_day()
    :earlier => viewpoint.fling(-1.2)
    :later => viewpoint.fling(1.2)
    :breakfast => viewpoint.slide_to(0)
    :now => viewpoint.follow_car()
    :story_before => viewpoint.point_at_next(false)
    :story_after => viewpoint.point_at_next(true)
  }
}

pub view Dashboard(on.another_road) {
  <header>
    <h1>"My Turn by the Window"</h1>
    <p class="whereabouts">"{day.clock(trip.today.number())}, {whereabouts()}"</p>
    <div class="keepsakes"><Glovebox/><CopyLink/><SavePicture/></div>
    <button
      class="ghost icon"
      aria-label="Pause"
      aria-pressed={trip.is_paused}
      data-tip="Pause"
      data-tip-keys="P"
      on.click={perform(:pause)}
    >
      <Icon name={icons.pause}/>
    </button>
    <button
      class="ghost icon"
      aria-label="Drive faster"
      aria-pressed={trip.is_hurrying}
      data-tip="Drive faster"
      data-tip-keys="F"
      on.click={perform(:hurry)}
    >
      <Icon name={icons.fast_forward}/>
    </button>
    <button
      class="ghost icon"
      aria-label="Start again on another road"
      data-tip="Start again on another road"
      on.click={on.another_road()}
    >
      <Icon name={icons.signpost}/>
    </button>
  </header>
}

fn whereabouts() -> Text {
  if trip.today.has_arrived() { return "at Nan's, and all asleep" }
  if trip.today.is_at_pumps() { return "stopped for petrol" }
  trip.today.here().stretch.land.whereabouts
}

pub view Timeline() {
  <div class="timeline">
    <Icon name={icons.sunrise}/>
    <input
      type="range"
      aria-label="Scroll through the day"
      min="0"
      max={viewpoint.slider_steps}
      value={viewpoint.slider}
      on.input={viewpoint.slide_to(value)}
    />
    <button
      class="small"
      class.primary={not viewpoint.is_following}
      disabled={viewpoint.is_following}
      on.click={perform(:now)}
    >
      "Back to the car"
    </button>
    <button class="small" aria-pressed={viewpoint.shows_whole_day} on.click={perform(:whole_day)}>
      "The whole day"
    </button>
  </div>
}
