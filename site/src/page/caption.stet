// The line under the picture, which tells the story of whatever the viewer points at.
import ../rules/day
import ../rules/story
import ./trip
import ./viewpoint

const hint = "Whoever sits in the middle can't see out, and paints what the others call. Point at a picture for its story, or press ↑ or ↓."

pub view Caption() {
  <p class="caption">{pointed_story() else hint}</p>
}

fn pointed_story() -> Text? {
  (number, seat) = try viewpoint.pointed_picture()
  "{day.clock(number)}: {story.tell(trip.today, number, seat)}"
}
