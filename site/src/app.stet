import widgets/toasts
import ./pen
import ./plank_view { PlankView }
import ./speaker { Speaker, WebSpeaker }
import ./toolbar { Toolbar }

with Speaker = WebSpeaker {}

view Page() {
  <main class="dark" on.keydown.escape={pen.abandon()}>
    <header class="masthead">
      <h1>"Scribble a Jig"</h1>
      <p>"Shade the plank, and the doll will dance it. Long strokes stamp, and short ones tap."</p>
    </header>
    <PlankView/>
    <Toolbar/>
    <toasts.ToastList/>
  </main>
}
