// The children's names and speech bubbles, which lie over the back seat.
import ../art/geometry { Rect }
import ../rules/seating { Seat }
import ../screen/framing { seat_area }
import ./trip
import ./viewpoint

pub view Voices() {
  car = viewpoint.frame.car else return

  for seat in Seat.all {
    area = seat_area(car, seat)
    <Voice
      seat={seat}
      percent={Rect {
        low: area.low / viewpoint.frame.size * 100,
        high: area.high / viewpoint.frame.size * 100,
      }}
    />
  }
}

view Voice(seat: Seat, percent: Rect) {
  live child = trip.today.seating.child_in(seat)
  live words = trip.words_of(@child)

  <div
    class="seat {@child.name}"
    style.top="{F64(percent.low.y)}%"
    style.width="{F64(percent.size().x)}%"
    style.height="{F64(percent.size().y)}%"
  >
    <span class="name">"{@child.title}, {@child.age}"</span>
    if @words is some(words) {
      <q class="bubble" class.snore={trip.mood_of(@child) == :asleep} key={words}>{words}</q>
    }
  </div>
}
