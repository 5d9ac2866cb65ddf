// A field for a pattern that the juggler already knows.
import ../state/studio

const classics = ["441", "531", "51", "7531", "97531"]

pub view Typing() {
  var text = ""
  var complaint: Text? = none

  fn juggle() {
    @complaint = none
    studio.adopt(@text) catch mistake {
      @complaint = mistake.explain()
      return
    }

    Window.scroll_into_view("stage")
  }

  <section class="typing" aria-label="Your own pattern">
    <h2>"Know a pattern?"</h2>
    <form on.submit={juggle()}>
      <input
        aria-label="Siteswap"
        aria-invalid={@complaint is not none}
        placeholder="A siteswap, such as 633"
        inputmode="numeric"
        autocomplete="off"
        value={edit @text}
        on.input={@complaint = none}
      />
      <button>"Juggle it"</button>
    </form>
    if @complaint is some(complaint) { <p class="danger" role="alert">{complaint}</p> }
    <div class="row classics">
      <span class="muted">"Classics"</span>
      for classic in classics {
        <button
          class="small ghost"
          on.click={
            @text = classic
            juggle()
          }
        >
          {classic}
        </button>
      }
    </div>
  </section>
}
