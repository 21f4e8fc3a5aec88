// What the tests of sheets share.

import ./chords { Guitar, Sheet, SheetOptions }
import ./samples { chart_for, standard }

pub fn sheet_of(
  song: Str,
  options: SheetOptions = SheetOptions {},
  guitar: Guitar = standard(),
) -> Sheet {
  chart_for(guitar).sheet(song.words().map(name => Text(name)), options)
}

// Prints each entry's name, frets, fingers, penalty and mark.
pub fn printed(sheet: Sheet) -> List<Text> {
  sheet.entries.map(entry => {
    mark = if entry.is_marked { " marked" } else { "" }
    "{entry.name} {samples.shape_text(entry.shape)}{mark}"
  })
}

pub fn totals(sheet: Sheet) -> (Int, Int) { (sheet.penalty, sheet.movement) }

// Entries that many sheets have, as `printed` gives them.
pub const g = "G 320003 32---4 (13)"
pub const d = "D xx0232 ---243 (19)"
pub const c = "C x32010 -32-1- (14)"
pub const high_em = "Em xx2000 --2--- (12)"

// The words that a song is refused with.
pub fn refusal_of(song: Str, options: SheetOptions, guitar: Guitar = standard()) -> Text {
  _ = sheet_of(song, options, guitar) catch problem { return "{problem}" }
  "it wasn't refused"
}
