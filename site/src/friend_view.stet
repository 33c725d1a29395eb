// Says when the plank shows a friend's jig.
import ./studio

pub view FriendsJig() {
  if studio.is_friends {
    <div class="friend"><strong role="status">"A friend's jig"</strong></div>
  }
}
