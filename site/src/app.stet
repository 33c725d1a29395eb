import widgets/toasts
import ./pen
import ./plank_view { PlankView }

view Page() {
  <main class="dark" on.keydown.escape={pen.abandon()}>
    <header class="masthead">
      <h1>"Scribble a Jig"</h1>
      <p>"Shade the plank, and the doll will dance it. Long strokes stamp, and short ones tap."</p>
    </header>
    <PlankView/>
    <toasts.ToastList/>
  </main>
}
