// Opens the page, presses its buttons and reads what it shows.
import json
import test_tabs { BrowserTab, css, open_blank_tab, open_tab }
import ../mark { through }
import ../packing
import ../plank { Plank }
import ../thinning { thinned }
import ./marks { reports }
import ./planks { with_sample }

// Saves a packed jig, as another tab would. A tab that's frozen doesn't hear of it.
pub fn store_jig(tab: BrowserTab, jig: Str, is_heard: Bool = true) {
  tab.store(:local, "plank", json.encode(Text(jig)), is_heard: is_heard)
}

// Whether this packed jig is just what's saved under a key.
pub fn has_stored(tab: BrowserTab, jig: Str, key: Str = "plank") -> Bool {
  tab.stored(:local, key) == json.encode(Text(jig))
}

// Opens the page in a browser that has saved this packed jig.
pub fn open_saved(jig: Str) -> BrowserTab {
  tab = open_blank_tab()
  store_jig(tab, jig)
  tab.visit("/")
  tab
}

// Opens the jig that these strokes leave on a bare plank, from a pen that keeps its speed and
// reports every 20 ms. That's far quicker than sending the page so many moves.
pub fn open_drawn(x: Int, y: Int, strokes: [(Int, Int, Int)]) -> BrowserTab {
  whole = through(reports(x, y, strokes, :steady, 50)) else panic("the pen went down")
  var jig = Plank()
  jig.add(thinned(whole))
  open_saved(packing.pack(jig))
}

// Your own jig is Stomp at 120 beats a minute, so a beat is 500 ms, with a heel on each.
pub fn open_stomp_at_120() -> BrowserTab {
  var jig = with_sample(Plank(), :stomp)
  jig.tempo = 120
  tab = open_saved(packing.pack(jig))
  tab.set_frame_rate(8)
  tab
}

// Opens a bare plank, borrows Stomp and stops the dance. Stomp has 4 taps, and sets the tempo
// to 119.
pub fn open_and_borrow_stomp() -> BrowserTab {
  tab = open_tab("/")
  tab.click("Borrow Stomp")
  tab.click("Stop")
  tab
}

// Presses Share, and gives the packed jig, which is the part of the link after the "#".
pub fn share_jig(tab: BrowserTab) -> Text {
  tab.click("Share")
  tab.copied()?.cut('#').1 else panic("a link has been copied")
}

// Presses one of the buttons on a scribble's card.
pub fn press(tab: BrowserTab, ink: Str, label: Str) {
  tab.click(css("[data-ink={ink}] button", text: label))
}

pub fn inks_on_plank(tab: BrowserTab) -> List<Text> {
  ["red", "blue", "green", "purple", "black", "teal", "pink", "brown"]
    .filter(ink => tab.count(css(".scribble[data-ink={ink}]")) == 1)
    .map(ink => Text(ink))
}

// The meter and the count of taps on each card, as in ["In twos", "4 taps"].
pub fn meters_and_counts_in(tab: BrowserTab) -> List<Text> { tab.texts(css(".score h2, .count")) }

// Opens the only card's figures, and gives them.
pub fn figures_in(tab: BrowserTab) -> List<Text> {
  tab.click(css(".score summary"))
  tab.texts(css(".score details p"))
}

// What each card says after "Comes in on".
pub fn entries_in(tab: BrowserTab) -> List<Text> {
  tab.texts(css(".entry")).map(it => Text(it.strip_prefix("Comes in on ") else "unreadable: {it}"))
}

// The part that's chosen on each card.
pub fn parts_in(tab: BrowserTab) -> List<Text> { tab.texts(css(".score [aria-pressed=true]")) }
