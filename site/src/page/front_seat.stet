// The viewer can call a word out too, whether or not the thing is there.
import text_search
import widgets/combobox { Listbox }
import widgets/dialog { Dialog }
import ../rules/route { Sight }
import ../rules/talk { Phrase }
import ../rules/words { Land, Word }
import ./trip
import ./viewpoint

// The buttons offer landmarks, which are listed a land at a time.
const suggestions = Land.all.flat_map(land => route.landmarks(land))
const buttons = 3

// Starting here has them offer "Fork!", "Ferry!" and "Chairlift!" when the page loads.
const first_suggestion = 9

// This has no factor in common with the list's size, so a button offers every word before it
// repeats one.
const step_per_call = 5

const every_word = Word.all.sorted_by(word => word.spelling)

// The list of every word is modal, so nothing else can be reached while it's open.
pub var is_choosing = false

fn shouted(word: Word) -> Text { Phrase.sight(Sight { word }).text() }

// The buttons are spread evenly round the list, so their words are from different lands.
fn suggestion(button: Int, calls_made: Int) -> Word {
  start = first_suggestion + button * suggestions.size / buttons
  suggestions[(start + calls_made * step_per_call) % suggestions.size]
}

pub view FrontSeat() {
  var calls_made = 0
  live listener = trip.today.seating.middle

  fn call_out(word: Word) {
    trip.call_out(word)
    viewpoint.follow_car()
    @calls_made += 1
    @is_choosing = false
  }

  <div class="front-seat">
    if trip.today.is_hushed() {
      <span>"Hush. Let them sleep."</span>
    } else if trip.today.prompt() is some(word) {
      <span role="status">"{@listener.title} will hear “{shouted(word)}” after this picture."</span>
    } else {
      <span class="wide-only">"Call out:"</span>
      for button in 0..buttons {
        word = suggestion(button, @calls_made)
        <button class="small" on.click={call_out(word)}>{shouted(word)}</button>
      }
      <button class="small ghost" on.click={@is_choosing = true}>"More…"</button>
    }
    if @is_choosing { <WordList on.pick={call_out(value)}/> }
  </div>
}

// The words that have `typed` in them, with any that's typed in full first.
fn matching(typed: Str) -> List<Word> {
  wanted = text_search.fold(typed.trim())
  every_word
    .filter(word => text_search.contains(shouted(word), wanted))
    .sorted_by(word => wanted != word.spelling and wanted != "{word.spelling}!")
}

view WordList(on.pick: Word) {
  var typed = ""
  live words = matching(@typed)
  live list = combobox.choices(@words, mode: :always_open, on.pick: on.pick(value))

  <Dialog
    class="word-list"
    aria-label="Call a word out"
    on.close={@is_choosing = false}
    on.keydown={_ = @list.press(event)}
  >
    <input
      role="combobox"
      aria-label="Find a word"
      placeholder="Find a word"
      autocomplete="off"
      autofocus
      aria-autocomplete="list"
      aria-expanded={@list.is_showing}
      aria-controls={@list.id}
      aria-activedescendant={@list.active_id}
      value={@typed}
      on.input={
        @typed = value
        @list.start_over()
      }
    />
    // A call can't be taken back, and its row may have been scrolled out of sight.
    if @list.active is some(index) { <p>"Enter calls “{shouted(@list.listed[index])}”"</p> }
    <Listbox list={@list} no_options="No matches" popup_label="Words">
      view row(word) { {shouted(word)} }
    </Listbox>
  </Dialog>
}
