import router
import widgets/shortcuts { Command }
import widgets/toasts
import widgets/tooltips
import ./address
import ./doll_view { Stage }
import ./eraser
import ./friend_view { FriendsJig }
import ./pen
import ./player
import ./plank_view { PlankView }
import ./sample_view { Samples }
import ./saving
import ./score_view { Score }
import ./speaker { Speaker, WebSpeaker }
import ./studio
import ./toolbar { Toolbar }

with Speaker = WebSpeaker {}

// Only the dance and the pen make a sound, and only an erase or a stop cuts one off.
claim never uses Speaker.play except [player.keep_time, player.strike_now]
claim never uses player.strike_now except [pen.move]
claim never uses Speaker.hush except [player.silence, player.stop]
claim never uses player.silence except [studio.show_only]

// A scribble that's being drawn is only abandoned by Escape, or if the browser takes the pointer.
claim never uses pen.abandon except [cancel, pen.interrupt]

// Your own jig is only saved by a change to the plank or a replacement, or by Undo or Redo.
claim never uses Storage.set except [saving.save]

claim never uses saving.save except [studio.save_edit, studio.replace_own, studio.undo, studio.redo]

// These are together so that they start in this order, and a link opens over your own jig.
task report_unreadable {
  run while saving.is_unreadable

  toasts.show("Your saved jig couldn't be opened.", kind: :error)
}

task open_own { saving.load() }

task open_link {
  restart on router.fragment()

  address.follow()
}

type Shortcut = play | erase | undo | redo | cancel

const commands: List<Command<Shortcut>> = [
  Command { id: :play, label: "Dance or stop", keys: "p" },
  Command { id: :erase, label: "Pick up the eraser, or put it down", keys: "e" },
  Command { id: :undo, label: "Undo", keys: "mod+z" },
  Command { id: :redo, label: "Redo", keys: "mod+shift+z" },
  Command { id: :cancel, label: "Abandon a scribble", keys: "escape" },
]

fn run(shortcut: Shortcut) {
  match shortcut {
    :play => player.toggle()
    :erase => eraser.toggle()
    :undo => studio.perform(:undo)
    :redo => studio.perform(:redo)
    :cancel => cancel()
  }
}

fn cancel() {
  pen.abandon()
  eraser.put_down()
}

view Page() {
  var listener = shortcuts.Listener()

  <main on.keydown={if @listener.press(event, commands) is some(id) { run(id) }}>
    <header class="masthead">
      <h1>"Scribble a Jig"</h1>
      <p>"Shade the plank, and the doll will dance it. Long strokes stamp, and short ones tap."</p>
      <FriendsJig/>
    </header>
    <div class="scene"><Stage/><PlankView/></div>
    <Toolbar/>
    <Score/>
    <Samples/>
    <toasts.ToastList/>
    <tooltips.Tooltips/>
  </main>
}
