// Opens the page, presses its buttons and reads what it shows.
import test_tabs { BrowserTab, css, open_blank_tab }
import ../packing
import ../plank { Plank }
import ../sample { Sample }

// Your own jig is Stomp at 120 beats a minute, so a beat is 500 ms, with a heel on each.
pub fn open_stomp_at_120() -> BrowserTab {
  var jig = Plank()
  _ = jig.add(Sample.stomp.mark()) catch _ { panic("a sample has taps") }
  jig.tempo = 120
  tab = open_blank_tab()
  tab.store(:local, "plank", "\"{packing.pack(jig)}\"")
  tab.visit("/")
  tab.set_frame_rate(8)
  tab
}

// Presses one of the buttons on a scribble's card.
pub fn press(tab: BrowserTab, ink: Str, label: Str) {
  tab.click(css("[data-ink={ink}] button", text: label))
}

pub fn inks_on_plank(tab: BrowserTab) -> List<Text> {
  ["red", "blue", "green", "purple", "black", "teal", "pink", "brown"]
    .filter(ink => tab.count(css(".scribble[data-ink={ink}]")) == 1)
    .map(ink => Text(ink))
}

// What each card says after "Comes in on".
pub fn entries_in(tab: BrowserTab) -> List<Text> {
  tab.texts(css(".entry")).map(it => Text(it.strip_prefix("Comes in on ") else "unreadable: {it}"))
}

// The part that's chosen on each card.
pub fn parts_in(tab: BrowserTab) -> List<Text> { tab.texts(css(".score [aria-pressed=true]")) }
