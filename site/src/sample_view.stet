// Ideas for what to draw. Pressing one puts it on the plank, which also serves a keyboard.
import ./mark { Mark }
import ./plank_view { outline }
import ./sample { Sample }
import ./studio

pub view Samples() {
  <section aria-labelledby="ideas">
    <h2 id="ideas">"Try drawing one of these, or press it to borrow it"</h2>
    <div class="samples">
      for sample in Sample.all { <SampleButton sample={sample}/> }
    </div>
  </section>
}

view SampleButton(sample: Sample) {
  live drawing = sample.mark()
  live points = outline(@drawing.points)
  live box = frame(@drawing)
  live is_borrowed = studio.jigs.shown.scribbles.any(it => it.mark == @drawing)

  <button
    class="plain"
    aria-label="Borrow {sample.title}"
    disabled={@is_borrowed}
    on.click={studio.perform(:add(@drawing, 0))}
  >
    <svg viewBox={@box} aria-hidden="true"><polyline points={@points}/></svg>
    <span><strong>{sample.title}</strong><small>{sample.advice}</small></span>
  </button>
}

// A viewBox that just holds the mark.
fn frame(mark: Mark) -> Text {
  (across, down) = (mark.points.map(it => it.x), mark.points.map(it => it.y))
  (left, top) = (across.min() else 0, down.min() else 0)
  "{left} {top} {(across.max() else 0) - left} {(down.max() else 0) - top}"
}
