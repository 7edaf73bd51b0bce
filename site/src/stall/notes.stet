// Chooses the crates that get a note in the margin, and where each note's line runs.
import ../rules/review { Item }
import ./crates { Crate }

// A line starts at the pin, runs level to the edge of the pile, and then slants to `note_y`. All
// three are percentages of the pile's size.
pub data Note { number: Int, item: Item, pin_x: F64, pin_y: F64, note_y: F64 }

// The crates have to be in reading order, which keeps the lines from crossing.
pub fn annotate(crates: [Crate]) -> List<Note> {
  flagged = crates.filter(crate => crate.item.standing is :over_limit | :barred | :waiting)
  var notes = List<Note>()
  for i, crate in flagged {
    // In one row, each pin is lower than the last, and all are in the top third, above the labels.
    lanes = flagged.count(other => other.top == crate.top)
    lane = flagged[..i].count(other => other.top == crate.top)
    notes.push(Note {
      number: i + 1,
      item: crate.item,
      pin_x: crate.left + crate.width - min(5.0, crate.width / 2.0),
      pin_y: crate.top + crate.height / 3.0 * middle_of(lane, lanes),
      note_y: 100.0 * middle_of(i, flagged.size),
    })
  }

  notes
}

// Where the middle of one of `count` equal parts is, from 0 to 1.
fn middle_of(part: Int, count: Int) -> F64 { (F64(part) + 0.5) / F64(count) }
