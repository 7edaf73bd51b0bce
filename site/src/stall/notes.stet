// Chooses the crates that get a note in the margin, and where each note's line runs.
import ../rules/review { Item }
import ./crates { Crate }

// A line starts at the pin, runs level to the edge of the pile, and then slants to `note_y`. All
// three are percentages of the pile's size. A note with no line is linked to its crate by its
// number.
pub data Note {
  number: Int,
  item: Item,
  pin_x: F64,
  pin_y: F64,
  note_y: F64,
  has_line: Bool = true,
}

// The crates have to be in reading order, which keeps the lines from crossing.
pub fn annotate(crates: [Crate]) -> List<Note> {
  flagged = crates.filter(crate => crate.item.standing is :over_limit | :barred | :waiting)
  var notes = List<Note>()
  for i, crate in flagged {
    // In one row, each pin is lower than the last, and all are in the top third, above the labels.
    lanes = flagged.count(other => other.top == crate.top)
    lane = flagged[..i].count(other => other.top == crate.top)
    notes.push(Note {
      number: i + 1,
      item: crate.item,
      pin_x: crate.left + crate.width - min(5.0, crate.width / 2.0),
      pin_y: crate.top + crate.height / 3.0 * middle_of(lane, lanes),
      note_y: 100.0 * middle_of(i, flagged.size),
    })
  }

  scale = max(least_pile_height, least_note_height * F64(notes.size)) / 100.0
  drop_close_lines(edit notes, (upper, lower) => scale * (lower.pin_y - upper.pin_y))
  drop_close_lines(edit notes, (upper, lower) => gap_between_slants(upper, lower, scale))

  // A number that has no line mustn't be hidden by the next, so those on thin crates are staggered.
  for i, crate in flagged {
    if not notes[i].has_line and crate.width < pin_width {
      notes[i].pin_y = crate.top + crate.height * middle_of(2 + i % 3, 5)
    }
  }

  notes
}

// This is a percentage of the pile's width.
const pin_width = 6.0

// These are in pixels. The first three follow from drawing.css and margin.css.
const least_pile_height = 278.0
const least_note_height = 60.0
const slant_width = 27.0
const least_gap = 5.0

// Takes away both of any two neighboring lines that are too close to tell apart.
fn drop_close_lines(edit notes: List<Note>, gap: fn(Note, Note) -> F64) {
  lined = notes.filter(note => note.has_line).map(note => note.number - 1)
  for i in 1..lined.size {
    (upper, lower) = (lined[i - 1], lined[i])
    if gap(notes[upper], notes[lower]) < least_gap {
      notes[upper].has_line = false
      notes[lower].has_line = false
    }
  }
}

// It's measured halfway along. The steeper two slants are, the closer they run.
fn gap_between_slants(upper: Note, lower: Note, scale: F64) -> F64 {
  drop = scale * (upper.note_y - upper.pin_y + lower.note_y - lower.pin_y) / 2.0
  upright_gap = scale * (lower.pin_y - upper.pin_y + lower.note_y - upper.note_y) / 2.0
  upright_gap * slant_width / slant_width.hypot(drop)
}

// Where the middle of one of `count` equal parts is, from 0 to 1.
fn middle_of(part: Int, count: Int) -> F64 { (F64(part) + 0.5) / F64(count) }
