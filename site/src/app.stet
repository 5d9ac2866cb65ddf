import widgets/toasts
import widgets/tooltips
import ./rules/performance { Performance }
import ./sound/speaker { Speaker, WebSpeaker }
import ./stage/camera { Camera, WebCamera }
import ./stage/projector { CanvasProjector, Projector }
import ./state/commands
import ./state/drafts
import ./state/lineup
import ./state/player
import ./state/program
import ./state/rescue
import ./state/shelf
import ./state/studio
import ./views/guide { Guide }
import ./views/inspector { Inspector }
import ./views/keeping { Keeping }
import ./views/mutations { Mutations }
import ./views/playbill { Playbill }
import ./views/routine { RoutinePanel }
import ./views/score { Score }
import ./views/settings { Settings }
import ./views/shelf as shelf_view { Shelf }
import ./views/stage { Stage }
import ./views/toolbar { Toolbar }
import ./views/typing { Typing }

with Camera = WebCamera {}, Projector = CanvasProjector {}, Speaker = WebSpeaker {}

// Nothing but a ball's strike makes a note, and no strike goes unheard, as `play_tick` claims.
claim never uses Speaker.play except [player.play_tick]
claim never uses Performance.step except [player.play_tick]

// A change keeps the locked throws, unless it's to the locks themselves or it opens a kept piece.
claim never uses studio.change_to except [
  studio.revise,
  studio.toggle_lock,
  studio.unlock_all,
  shelf_view.perform,
]

// Nothing saves over the draft that the tabs share without first looking at whose piece it is.
claim never uses drafts.save except [rescue.save_change]

view Page() {
  <main
    class="page dark mood-{studio.piece.mood.name}"
    class.save-failed={shelf.has_failed or lineup.has_failed}
    class.routine-on={program.run is not none}
    on.keydown={commands.press(event)}
  >
    <header class="masthead">
      <h1>"The Juggler’s Piano"</h1>
      <p class="muted">"Real juggling patterns, whose bounces play a tune."</p>
    </header>
    <Toolbar/>
    <div class="show">
      <Stage/>
      if program.run is some(run) {
        <Playbill routine={run.routine}/>
      } else {
        <Score/>
        <Inspector/>
      }
    </div>
    <aside class="workshop">
      <Settings/>
      <Mutations/>
      <Keeping/>
    </aside>
    <Shelf/>
    <div class="beside-shelf">
      <RoutinePanel/>
      <Typing/>
    </div>
    <Guide/>
    <tooltips.Tooltips/>
    <toasts.ToastList/>
  </main>
}
