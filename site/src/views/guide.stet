// A short lesson in what the numbers mean.
import widgets/shortcuts
import ../state/commands

pub view Guide() {
  <footer class="guide">
    <section>
      <h2>"Reading the numbers"</h2>
      <p>
        "The hands throw in turn, one to a beat. A 5 is thrown again five beats later, so odd "
        "throws cross over and even ones come back. A 2 is held, a 1 is passed and a 0 is an empty "
        "hand. Those three are the tune’s rests, and anything higher bounces."
      </p>
    </section>
    <section>
      <h2>"Why she never drops"</h2>
      <p>
        "A mutation has two throws trade the beats on which they land, as 3 3 becomes 4 2. Every "
        "landing still has just one ball, and the average stays put. If the balls are in the air, "
        "she finds her way into the new pattern over the next few throws."
      </p>
    </section>
    <section>
      <h2>"Aiming the tune"</h2>
      <p>
        "A 5 reaches five keys either side of its hand, and a 3 only three. From 7 up, a ball "
        "strikes off the beat. A lock holds a throw’s height and its step in the scale, so only a "
        "new mood can flatten or sharpen its note."
      </p>
    </section>
    <section class="wide-only">
      <h2>"Shortcuts"</h2>
      <shortcuts.Sheet commands={commands.all}/>
    </section>
  </footer>
}
