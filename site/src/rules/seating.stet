// Who sits where on the back seat.
import ./children { Child }

// The seats are in the order of their bands on the paper, from the top.
pub table Seat | label: Str {
  left         | "Left window"
  middle       | "Middle"
  right        | "Right window"
}

pub data Seating { left: Child, middle: Child, right: Child }
  where left != middle and middle != right and left != right

// The youngest starts in the middle, as the youngest always does.
pub const at_breakfast = Seating { left: :nora, middle: :pip, right: :theo }

// This is none unless the list has each child once.
pub fn Seating.from_order(order: [Child]) -> Seating? {
  claim every seating: Seating { (result == seating) == (seating.order() == order) }

  [left, middle, right] = order else return none
  if left == middle or middle == right or left == right { return none }
  Seating { left, middle, right }
}

pub fn Seating.order(self) -> List<Child> { [@left, @middle, @right] }

pub fn Seating.child_in(self, seat: Seat) -> Child {
  // The bands run from the top in the order that the viewer drags the children into.
  claim result == @order()[Int(seat)]

  match seat {
    :left => @left
    :middle => @middle
    :right => @right
  }
}

pub fn Seating.seat_of(self, child: Child) -> Seat {
  // Nobody is left behind at a petrol station, and nobody has two seats.
  claim every seat: Seat { (@child_in(seat) == child) == (seat == result) }

  if child == @left { :left } else if child == @middle { :middle } else { :right }
}

// The child in the middle fights their way to a window. Whoever loses it either takes the middle,
// or shoves the third child into it.
pub fn Seating.after_squabble(self, wins_left: Bool, loser_shoves: Bool) -> Seating {
  claim result.seat_of(@middle) != :middle

  (loser, third) = if wins_left { (@left, @right) } else { (@right, @left) }
  (middle, far_side) = if loser_shoves { (third, loser) } else { (loser, third) }
  if wins_left { return Seating { left: @middle, middle, right: far_side } }
  Seating { left: far_side, middle, right: @middle }
}
