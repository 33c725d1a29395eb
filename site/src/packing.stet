// Packs a plank into text that fits in a link. Only the pen's movements are packed, and unpacking
// tidies them afresh, so no link can hold a rhythm that breaks the rules.
//
// The text holds the version, the tempo, and then for each scribble its ink, its pace, its entry as
// whole bars and ticks, its part and its points. An ink, a pace or a part is the number of its row
// in its table, so those rows have to stay in order. old_jigs.stet reads the earlier versions.
import ./bar { Pace, Tempo, bar_ticks }
import ./link_text { Reader, Writer }
import ./mark
import ./old_jigs
import ./plank { Plank }
import ./scribble { Ink, Part, Scribble }

const version = 5

pub fn pack(plank: Plank) -> Text {
  // Every plank can be packed.
  claim never panics

  var writer = Writer()
  writer.number(version)
  writer.number(plank.tempo)
  for scribble in plank.scribbles { write_scribble(edit writer, scribble) }

  writer.text()
}

// Gives none for text that's damaged, or isn't a plank at all.
pub fn unpack(text: Str) -> Plank? {
  var reader = try link_text.reader_of(text)
  packed_version = try reader.number()
  if not 1 <= packed_version <= version { return none }

  var plank = Plank()
  plank.tempo = try Tempo.of(try reader.number())
  while reader.has_more() {
    saved = if packed_version == version {
      try read_scribble(edit reader)
    } else {
      try old_jigs.read_scribble(edit reader, packed_version, plank.tempo)
    }

    if not plank.restore(saved) { return none }
  }

  plank
}

fn write_scribble(edit writer: Writer, scribble: Scribble) {
  (bars, ticks) = (scribble.entry / bar_ticks, scribble.entry % bar_ticks)
  for number in [Int(scribble.ink), Int(scribble.pace), bars, ticks, Int(scribble.part)] {
    writer.number(number)
  }

  writer.points(scribble.mark.points)
}

fn read_scribble(edit reader: Reader) -> Scribble? {
  ink = try Ink.all.get(try reader.number())
  pace = try Pace.all.get(try reader.number())
  entry = (try reader.number()) * bar_ticks + (try reader.number())
  part = try Part.all.get(try reader.number())
  drawing = try mark.through(try reader.points())
  if drawing.taps.is_empty() { return none }

  var scribble = Scribble(ink, drawing, pace)
  scribble.choose(part)

  // An entry that isn't one of this scribble's places has been damaged.
  scribble.enter_near(entry)
  if scribble.entry == entry { scribble } else { none }
}
