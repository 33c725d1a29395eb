// The controls under the plank.
import browser
import icons { Icon }
import widgets/toasts
import ./bar { quickest_tempo, slowest_tempo }
import ./eraser
import ./history
import ./packing
import ./player
import ./studio

action share() {
  skip if running

  link = "{window.location.origin}{window.location.pathname}#{packing.pack(studio.jigs.shown)}"
  if await Clipboard.write(link) {
    toasts.show("A link to this jig has been copied.", kind: :success)
  } else {
    toasts.show("This browser wouldn't copy the link.", kind: :error)
  }
}

pub view Toolbar() {
  live is_bare = studio.jigs.shown.scribbles.is_empty()

  <div class="toolbar">
    <button class="primary play" disabled={@is_bare} on.click={player.toggle()}>
      if player.is_playing {
        <Icon name={icons.square}/>"Stop"
      } else {
        <Icon name={icons.play}/>"Dance"
      }
    </button>
    <div class="tempo">
      <input
        type="range"
        aria-label="Tempo"
        min={slowest_tempo}
        max={quickest_tempo}
        disabled={@is_bare}
        value={studio.jigs.shown.tempo}
        on.input={studio.perform(:set_tempo(value))}
        on.pointerdown={history.end_slide()}
        on.pointerup={history.end_slide()}
        on.blur={history.end_slide()}
      />
      <span>
        if @is_bare { "You set the pace" } else { "{studio.jigs.shown.tempo} beats a minute" }
      </span>
    </div>
    <div class="tools">
      <button
        class="ghost"
        aria-pressed={eraser.is_held}
        disabled={@is_bare}
        data-tip="Then press a scribble to erase it"
        data-tip-keys="E"
        on.click={eraser.toggle()}
      >
        <Icon name={icons.eraser}/>"Eraser"
      </button>
      <button
        class="ghost icon"
        aria-label="Undo"
        data-tip="Undo"
        disabled={not history.can_undo}
        on.click={studio.perform(:undo)}
      >
        <Icon name={icons.undo_2}/>
      </button>
      <button
        class="ghost icon"
        aria-label="Redo"
        data-tip="Redo"
        disabled={not history.can_redo}
        on.click={studio.perform(:redo)}
      >
        <Icon name={icons.redo_2}/>
      </button>
      <button class="ghost" disabled={@is_bare} on.click={studio.perform(:clear)}>
        <Icon name={icons.brush_cleaning}/>"Clear"
      </button>
      <button
        class="ghost"
        disabled={@is_bare}
        data-tip="Copy a link to this jig"
        on.click={share()}
      >
        <Icon name={icons.link}/>"Share"
      </button>
    </div>
  </div>
}
