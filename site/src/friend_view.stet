// Says when the plank shows a friend's jig, and offers the ways to your own.
import ./studio

pub view FriendsJig() {
  if studio.jigs.is_showing_friends() {
    <div class="friend">
      <strong role="status">"A friend's jig"</strong>
      if studio.jigs.are_two() {
        <div class="row">
          <button class="small" on.click={studio.perform(:back_to_own)}>"Back to mine"</button>
          <button class="small" on.click={studio.perform(:replace_own)}>
            "Replace mine with this"
          </button>
        </div>
      }
    </div>
  }
}
