// The button that copies a link to the day so far.
import browser
import icons { Icon }
import widgets/toasts
import ./trip

pub view CopyLink() {
  // What follows the # is never sent to a server.
  action copy_link() {
    skip if running

    if await Clipboard.write("{window.origin}/#{trip.diary.code()}") {
      toasts.show("Copied a link to the day so far.", kind: :success)
    } else {
      toasts.show("This browser wouldn't copy the link.", kind: :warning)
    }
  }

  <button
    class="small ghost"
    aria-label="Copy a link"
    data-tip="Copy a link"
    on.click={copy_link()}
  >
    <Icon name={icons.link}/>
    <span class="if-room">"Copy a link"</span>
  </button>
}
