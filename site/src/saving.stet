// Keeps your own jig in the browser's storage, which all the page's tabs share.
import json
import storage
import ./packing
import ./plank { Plank }
import ./studio

live saved = storage.slot("plank", "", from_text: readable, on.outside_change: load())

pub live is_unreadable = @saved.is_unreadable

// If this refuses what's saved, the slot copies it to "plank.unread" before saving over it.
fn readable(text: Str) -> Text? {
  packed = try json.try_decode<Text>(text)
  if packing.unpack(packed) is none { none } else { packed }
}

pub fn load() {
  claim Storage.set never called

  studio.take_in_own(packing.unpack(@saved.value) else Plank())
}

// A tab that was frozen can miss another's save. This looks for one, and takes it in.
pub fn catch_up() { @saved.read_again() }

pub fn save(own: Plank) { @saved.set(packing.pack(own)) }
