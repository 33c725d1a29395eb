// Keeps a friend's jig in the address, and opens whichever jig a link or Back leads to.
import router
import widgets/toasts
import ./packing
import ./studio

// Any link opens as a friend's jig, even one that's just like your own.
pub fn follow() {
  if router.fragment().is_empty() { return studio.perform(:back_to_own) }
  if studio.jigs.is_showing_friends() and router.fragment() == packing.pack(studio.jigs.shown) {
    return
  }

  shared = packing.unpack(router.fragment())
    else return toasts.show("That link is damaged, so its jig couldn't be opened.", kind: :error)

  studio.perform(:open_friends(shared))
}

// The address has to agree with the plank, or a reload would show another jig.
pub fn update() {
  if studio.jigs.is_showing_friends() {
    router.replace("/#{packing.pack(studio.jigs.shown)}")
  } else if not router.fragment().is_empty() {
    router.replace("/")
  }
}
