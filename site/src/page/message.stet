// The passing message. There's one at a time, so a new one takes the place of the last.
import ./dialogs

var sentence: Text? = none
pub live is_showing = @sentence is not none

// It's shown in the place of the suggestions. But the list of routes can cover those, so while
// that's open it has the message.
pub live is_in_guide = @is_showing and dialogs.current is not some(:routes)

pub action say(words: Text) {
  restart if running

  @sentence = words
  await sleep(5s)
  @sentence = none
}

pub view Message() {
  if @sentence is some(sentence) { <p class="message" role="alert">{sentence}</p> }
}
