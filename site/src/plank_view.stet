// Draws the plank, and the marks on it.
import ./dragging
import ./eraser
import ./geometry { Point, plank_height, plank_width }
import ./mark { heel_length }
import ./pen
import ./player
import ./retrace { Route }
import ./scribble { Scribble }
import ./studio
import ./thinning { sparse_points }

pub view PlankView() {
  <div class="plank">
    <svg
      id="plank"
      viewBox="0 0 {plank_width} {plank_height}"
      role="img"
      aria-label="A plank with {studio.jigs.shown.scribbles.size.with_noun("scribble", "scribbles")}"
      class.erasing={eraser.is_held}
      on.pointerdown={if eraser.is_held { eraser.press(event) } else { pen.press(event) }}
      on.pointermove={if eraser.is_held { eraser.hover(event) } else { pen.move(event) }}
      on.pointerleave={eraser.aim_at(none)}
      on.pointerup={pen.lift(event)}
      on.pointercancel={pen.interrupt(event)}
    >
      <Gauge/>
      for scribble in dragging.plank.scribbles { <ScribbleView scribble={scribble}/> }
      if pen.wet_mark is some(mark) {
        <g class="wet" style.color={studio.jigs.shown.free_ink()?.color else "black"}>
          <polyline class="ink" points={outline(sparse_points(mark))}/>
        </g>
      } else if studio.jigs.shown.scribbles.is_empty() {
        <Invitation/>
      }
      for ripple in player.ripples {
        <circle
          class="ripple"
          fill={ripple.hit.ink.color}
          cx={ripple.hit.place.x}
          cy={ripple.hit.place.y}
          r={if ripple.hit.footfall == :heel { 44 } else { 22 }}
        />
      }
    </svg>
  </div>
}

// The ink stands still while the pen goes straight out from an edge.
pub fn outline(points: [Point]) -> Text {
  var places = List<Text>()
  for point in points {
    spot = point.spot()
    place = "{spot.x},{spot.y}"
    if places.last() != place { places.push(place) }
  }

  places.join(" ")
}

view ScribbleView(scribble: Scribble) {
  live points = outline(scribble.mark.points)
  live route = Route(scribble)

  <g class="scribble" data-ink={scribble.ink.name} style.color={scribble.ink.color}>
    if eraser.target == scribble.ink { <polyline class="halo" points={@points}/> }
    <polyline class="ink" class.faded={player.is_playing} points={@points}/>
    if player.playhead is some(playhead) and not player.is_resting(scribble) {
      nib = @route.nib_at(playhead, has_come_in: player.has_come_in(scribble.ink))
      <polyline
        class="redrawn"
        points={@points}
        stroke-dasharray="{nib.length.to_fixed(1)} 1000000"
      />
      if nib.is_down { <circle class="nib" cx={nib.x} cy={nib.y} r="8"/> }
    }
  </g>
}

// A rule that's burned into the corner, as long as the shortest heel stamp.
view Gauge() {
  <g class="gauge" transform="translate(28 474)">
    <path d="M0 -6v12M0 0h{heel_length}m0 -6v12m0 -6h70m-7 -5l7 5l-7 5"/>
    <text x={heel_length / 2} y="-9">"toe"</text>
    <text x={heel_length + 35} y="-9">"heel"</text>
  </g>
}

view Invitation() {
  <g class="invitation">
    <polyline
      pathLength="1"
      points="215,250 265,110 260,255 315,105 312,258 366,108 372,205 398,150 408,208 434,152 444,210 500,104 498,256 552,108 550,252 596,122"
    />
    <text x="400" y="330">"Scribble to and fro"</text>
    <text class="aside" x="400" y="368">"Every turn of the pen is a tap."</text>
  </g>
}
