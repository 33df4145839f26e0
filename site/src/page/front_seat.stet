// The viewer can call a word out too, whether or not the thing is there.
import widgets/shortcuts { Command, Palette }
import ../rules/route { Sight }
import ../rules/talk { Phrase }
import ../rules/words { Land, Word }
import ./trip
import ./viewpoint

const suggestions = Land.all.flat_map(land => route.landmarks(land))

const every_word = Word.all
  .map(word => Command { id: word, label: shouted(word) })
  .sorted_by(command => command.label[..])

// The list of every word is modal, so nothing else can be reached while it's open.
pub var is_choosing = false

fn shouted(word: Word) -> Text { Phrase.sight(Sight { word }).text() }

pub view FrontSeat() {
  var calls_made = 0
  live listener = trip.today.seating.middle

  fn call_out(word: Word) {
    trip.call_out(word)
    viewpoint.follow_car()
    @calls_made += 1
    @is_choosing = false
  }

  <div class="front-seat">
    if trip.today.is_hushed() {
      <span>"Hush. Let them sleep."</span>
    } else if trip.today.prompt() is some(word) {
      <span role="status">"{@listener.title} will hear “{shouted(word)}” after this picture."</span>
    } else {
      <span class="wide-only">"Call out:"</span>
      for third in 0..3 {
        word = suggestions[(9 + third * suggestions.size / 3 + @calls_made * 5) % suggestions.size]
        <button class="small" on.click={call_out(word)}>{shouted(word)}</button>
      }
      <button class="small ghost" on.click={@is_choosing = true}>"More…"</button>
    }
    if @is_choosing {
      <Palette commands={every_word} on.run={call_out(value)} on.close={@is_choosing = false}/>
    }
  </div>
}
