// The buttons that keep the piece, or take what's on the stage out of the page.
import icons { Icon }
import ../state/filming
import ../state/sharing
import ../state/shelf

pub view Keeping() {
  <section class="keeping" aria-label="Keep">
    <button class="keep" disabled={shelf.has_current} on.click={shelf.keep_current()}>
      <Icon name={if shelf.has_current { icons.check } else { icons.heart }}/>
      if shelf.has_current { "It’s on your shelf" } else { "Keep this piece" }
    </button>
    <Export label="Record a video" on.click={record_video()}>
      <Icon name={icons.video}/>"Video"
    </Export>
    // Making the file would hold up the show that's being filmed.
    <Export label="Download the sound" disabled={filming.is_on} on.click={sharing.download_sound()}>
      <Icon name={icons.music}/>"Sound"
    </Export>
    <Export label="Copy the pattern" on.click={sharing.copy_numbers()}>
      <Icon name={icons.hash}/>"Pattern"
    </Export>
    <Export label="Copy a link" on.click={sharing.copy_link()}>
      <Icon name={icons.link}/>"Link"
    </Export>
  </section>
}

fn record_video() {
  filming.film()
  Window.scroll_into_view("stage")
}

view Export(label: Str, disabled: Bool = false, on.click, children: view()) {
  <button
    class="small"
    aria-label={label}
    data-tip={label}
    disabled={disabled}
    on.click={on.click()}
  >
    children()
  </button>
}
