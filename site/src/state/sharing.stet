// Takes a piece out of the page, as a link or as numbers.
import browser
import widgets/toasts
import ./studio

pub fn copy_numbers() { copy_text(studio.pattern.numbers(), "the pattern") }

pub fn copy_link() {
  here = window.location.origin + window.location.pathname
  copy_text("{here}?piece={studio.piece.code()}", "a link to this piece")
}

action copy_text(text: Text, what: Text) {
  overlap if running

  if await Clipboard.write(text) {
    toasts.show("Copied {what}.", kind: :success)
  } else {
    toasts.show("This browser wouldn’t copy {what}. Here it is: {text}", kind: :error, duration: 0s)
  }
}
