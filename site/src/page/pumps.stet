// A petrol stop, where the viewer settles who sits where, or lets the children fight it out.
import browser
import icons { Icon }
import tab
import extra/sortable { Move, Sortable }
import ../rules/children { Child }
import ../rules/seating { Seating }
import ./front_seat
import ./glovebox
import ./roadside { Roadside }
import ./trip

const patience_seconds = 20

pub view Pumps() {
  // This card goes whenever the viewer looks away, so it's the journey that remembers their hand.
  var seconds_left = patience_seconds
  live is_within_reach = tab.visible and not front_seat.is_choosing and not glovebox.is_showing

  task regain_patience {
    run while not @is_within_reach

    @seconds_left = patience_seconds
  }

  task lose_patience {
    run while @is_within_reach and not trip.today.is_in_hand and not trip.is_paused

    while @seconds_left > 0 {
      await sleep(1s)
      @seconds_left -= 1
    }

    trip.squabble()
  }

  <Roadside
    at={:pumps}
    aria-label="Petrol stop"
    on.mount={hear_presses(element)}
    on.pointermove={trip.take_hand()}
    on.focusin={trip.take_hand()}
  >
    <h2><Icon name={icons.fuel}/>"Who sits where?"</h2>
    <Sortable
      items={trip.today.seating.order()}
      id={child => child}
      name={child => child.title}
      label="The back seat"
      on.move={
        trip.take_hand()
        reseat(value)
      }
    >
      view row(child) {
        <span class="sitter {child.name}">
          <span><strong>{child.title}</strong><small>{child.paints_in}</small></span>
          <small>{trip.today.seating.seat_of(child).label}</small>
        </span>
      }
    </Sortable>
    <div class="row">
      <button class="primary small" on.click={trip.drive_on()}>"Drive on"</button>
      <button class="small" on.click={trip.squabble()}>"Let them squabble"</button>
    </div>
    <small class="muted">
      "Drag them into order"
      if not trip.today.is_in_hand { ", or they'll squabble in {@seconds_left} s" }
      "."
    </small>
  </Roadside>
}

// A row keeps its presses to itself, so the card has to hear them on their way in.
fn hear_presses(card: HTMLElement) { card.on_pointerdown(_ => trip.take_hand(), capture: true) }

fn reseat(move: Move<Child>) {
  var order = trip.today.seating.order()
  move.apply(edit order, child => child)
  trip.change_seats(Seating.from_order(order) else panic("a move lost a child"))
}
