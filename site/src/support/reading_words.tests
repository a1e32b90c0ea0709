// Reads the panel as a player would, without the game's code.
import test_tabs { BrowserTab, css }

pub const ordinals = ["1st", "2nd", "3rd", "4th", "5th", "6th", "7th", "8th"]
pub const emblems = ["Star", "Moon", "Heart", "Bell", "Tree", "Fish", "Diamond", "Clover"]

pub fn text_of(tab: BrowserTab, selector: Str) -> Text { tab.texts(css(selector)).join("|") }

pub fn names_in(tab: BrowserTab, parent: Str) -> List<Text> {
  List.filled_by(tab.count(css("{parent} > *")), index => {
    tab.name_of(css("{parent} > :nth-child({index + 1})"))
  })
}

// The oven's clock, to the tenth of a second before.
pub fn clock(tab: BrowserTab) -> Int {
  100 * ((tab.attribute(css("progress"), "value") else "").to_int() else panic("there's no clock"))
}

// Works out a guest's slice from what the panel says. The slices are numbered clockwise from the
// top.
pub fn slice_from_notes(tab: BrowserTab, slices: Int) -> Int {
  notes = tab.texts(css(".glimpses p"))
  var slice = 0
  for note in notes[2..] { slice -= number_in(note) * sense_of(note) }
  (slice + (number_in(notes[0]) - 1) * sense_of(notes[1])).floor_mod(slices)
}

pub fn number_in(note: Str) -> Int {
  Int((note.bytes.first_where(byte => byte.is_digit()) else panic("there's no number")) - '0')
}

pub fn sense_of(note: Str) -> Int {
  if note.contains("counterclockwise") { -1 } else { 1 }
}
