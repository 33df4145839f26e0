// The end of the road.
import icons { Icon }
import ./opening
import ./roadside { Roadside }
import ./trip
import ./viewpoint

pub view Arrival(on.another_road) {
  <Roadside at={:nans} aria-label="The end of the journey">
    <h2><Icon name={icons.moon}/>"We're here"</h2>
    <p>"All three will have to be carried in. They'll never agree about what they saw."</p>
    <button class="primary small" on.click={viewpoint.toggle_whole_day()}>
      "Spread out the paper"
    </button>
    <button class="small" on.click={opening.open_new_day(trip.today.seed)}>
      "Drive the same road again"
    </button>
    <button class="small" on.click={on.another_road()}>"Try a different road"</button>
  </Roadside>
}
