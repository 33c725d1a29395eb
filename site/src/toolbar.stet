// The controls under the plank.
import icons { Icon }
import ./bar { quickest_tempo, slowest_tempo }
import ./player
import ./studio

pub view Toolbar() {
  live is_bare = studio.plank.scribbles.is_empty()

  <div class="toolbar">
    <button class="primary play" disabled={@is_bare} on.click={player.toggle()}>
      if player.is_playing {
        <Icon name={icons.square}/>"Stop"
      } else {
        <Icon name={icons.play}/>"Dance"
      }
    </button>
    <div class="tempo">
      <input
        type="range"
        aria-label="Tempo"
        min={slowest_tempo}
        max={quickest_tempo}
        disabled={@is_bare}
        value={studio.plank.tempo}
        on.input={studio.set_tempo(value)}
      />
      <span>
        if @is_bare { "You set the pace" } else { "{studio.plank.tempo} beats a minute" }
      </span>
    </div>
  </div>
}
