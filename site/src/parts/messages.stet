// What has gone wrong with the saved game. A message takes room of its own, and covers nothing.
import ../state/saved

pub view Messages() {
  <div class="messages">
    if saved.was_damaged {
      <Message text="Some of your saved game couldn't be read."/>
    }
    if saved.has_failed {
      <Message text="Your changes couldn't be saved on this device."/>
    }
  </div>
}

view Message(text: Str) {
  var is_dismissed = false

  if not @is_dismissed {
    <div class="message">
      <p role="alert">{text}</p>
      <button class="link" on.click={@is_dismissed = true}>"Dismiss"</button>
    </div>
  }
}
