import widgets/toasts
import ./doll_view { Stage }
import ./pen
import ./plank_view { PlankView }
import ./score_view { Score }
import ./speaker { Speaker, WebSpeaker }
import ./toolbar { Toolbar }

with Speaker = WebSpeaker {}

view Page() {
  <main class="dark" on.keydown.escape={pen.abandon()}>
    <header class="masthead">
      <h1>"Scribble a Jig"</h1>
      <p>"Shade the plank, and the doll will dance it. Long strokes stamp, and short ones tap."</p>
    </header>
    <div class="scene"><Stage/><PlankView/></div>
    <Toolbar/>
    <Score/>
    <toasts.ToastList/>
  </main>
}
