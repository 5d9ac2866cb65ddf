// The buttons that run the show.
import icons { Icon }
import ../state/player
import ../state/studio

pub view Toolbar() {
  <div class="toolbar row">
    <button class.primary={not player.has_sound} on.click={player.toggle_sound()}>
      <Icon name={if player.has_sound { icons.volume_x } else { icons.volume_2 }}/>
      if player.has_sound { "Mute" } else { "Hear the tune" }
    </button>
    <button on.click={player.toggle_playing()}>
      <Icon name={if player.is_playing { icons.pause } else { icons.play }}/>
      if player.is_playing { "Pause" } else { "Play" }
    </button>
    <button
      class="ghost icon end"
      aria-label="Undo"
      data-tip="Undo"
      disabled={not studio.can_undo}
      on.click={studio.step_back()}
    >
      <Icon name={icons.undo_2}/>
    </button>
    <button
      class="ghost icon"
      aria-label="Redo"
      data-tip="Redo"
      disabled={not studio.can_redo}
      on.click={studio.step_forward()}
    >
      <Icon name={icons.redo_2}/>
    </button>
  </div>
}
