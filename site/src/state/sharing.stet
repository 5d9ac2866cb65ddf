// Takes what's on the stage out of the page, as numbers, a link or a sound file.
import browser
import widgets/toasts
import ../rules/piece { Piece }
import ../sound/wav { wav_of }
import ./program
import ./studio

pub fn copy_numbers() { copy_text(program.show.numbers(), "the pattern") }

fn here() -> Text { window.location.origin + window.location.pathname }

pub fn link_to(piece: Piece) -> Text { "{here()}?piece={piece.code()}" }

pub fn copy_link() {
  if program.run is some(run) {
    copy_text("{here()}?routine={run.routine.code()}", "a link to this routine")
  } else {
    copy_text(link_to(studio.piece), "a link to this piece")
  }
}

pub fn download_sound() {
  Files.download(Files.from_bytes("{program.file_name}.wav", "audio/wav", wav_of(program.show)))
}

action copy_text(text: Text, what: Text) {
  overlap if running

  if await Clipboard.write(text) {
    toasts.show("Copied {what}.", kind: :success)
  } else {
    toasts.show("This browser wouldn’t copy {what}. Here it is: {text}", kind: :error, duration: 0s)
  }
}
