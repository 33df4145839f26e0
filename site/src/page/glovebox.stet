// The list of kept days, where the viewer opens one or throws one away.
import icons { Icon }
import locale
import storage
import widgets/dialog { Dialog }
import ../rules/day
import ../rules/diary { Diary }
import ./keeping
import ./kept_days { Kept }
import ./opening
import ./trip

// The list is modal, so the car and a stop's count wait for it.
pub var is_showing = false

pub view Glovebox() {
  <button class="small ghost" on.click={@is_showing = true}>
    <Icon name={icons.archive}/>
    "Glovebox"
  </button>
  if @is_showing { <Days/> }
}

pub fn ask_to_throw_away(kept: Kept) {
  if await dialog.confirm(
    "Throw this day away?",
    detail: "{name_of(kept.diary)}. Its painting will be gone for good.",
    accept: "Throw it away",
    decline: "Keep it",
    is_destructive: true,
  ) {
    keeping.throw_away(kept.id)
  }
}

view Days() {
  var days = kept_days.all()
  live other_tabs = storage.watch(kept_days.prefix, on.outside_change: @days = kept_days.all())

  fn open(kept: Kept) {
    opening.open_from_glovebox(kept.id)
    @is_showing = false
  }

  <Dialog class="glovebox" aria-label="Kept days" on.close={@is_showing = false}>
    <div class="row">
      <h2>"Glovebox"</h2>
      <button class="ghost icon end" aria-label="Close" on.click={@is_showing = false}>
        <Icon name={icons.x}/>
      </button>
    </div>
    if @days.is_empty() {
      <p class="empty">"Nothing yet. A day is kept from 9:15 am."</p>
    }
    <ul class="list" tabindex="-1">
      for kept in @days {
        <li>
          <div class="kept-day">
            <strong>{name_of(kept.diary)}</strong>
            <small>"Begun {locale.moment_date(kept.diary.begun)}"</small>
            <small>
              "In the middle: {kept.diary.seatings.map(seats => seats.middle.title).join(", ")}"
            </small>
          </div>
          is_ours = kept.id == keeping.open_id
          if is_ours and trip.diary.has_all_of(kept.diary) {
            <span class="badge">"Open now"</span>
          } else {
            <button class="small" aria-label="Open {name_of(kept.diary)}" on.click={open(kept)}>
              "Open"
            </button>
          }
          if not is_ours {
            <button
              class="small ghost"
              aria-label="Throw away {name_of(kept.diary)}"
              on.click={
                await ask_to_throw_away(kept)
                @days = kept_days.all()
              }
            >
              "Throw away"
            </button>
          }
        </li>
      }
    </ul>
  </Dialog>
}

fn name_of(diary: Diary) -> Text {
  name = "Road {diary.seed}, {day.clock(diary.number())}"
  if diary.is_finished() { "{name}, at Nan's" } else { name }
}
