// The notes beside the stall, and the lines from them to their crates.
import ../wording { ruling_text }
import ./notes { Note }

// This is drawn over the pile, whose size its percentages refer to.
pub view Pointers(notes: List<Note>) {
  for note in notes key note.item.product.id {
    <div class="pointer is-{note.item.standing.name}" aria-hidden="true">
      if note.has_line {
        <svg class="level" viewBox="0 0 100 100" preserveAspectRatio="none">
          <path d="M{note.pin_x} {note.pin_y} H100"/>
        </svg>
        <svg class="gutter" viewBox="0 0 100 100" preserveAspectRatio="none">
          <path d="M0 {note.pin_y} H40 L85 {note.note_y} H100"/>
        </svg>
      }
      <span class="pin" style.left="{note.pin_x}%" style.top="{note.pin_y}%">{note.number}</span>
    </div>
  }
}

pub view Margin(notes: List<Note>) {
  if notes.is_empty() {
    <p class="no-notes">
      "Nothing that's been traced breaks the market's rules. If a crate does, a note here will point to it."
    </p>
  } else {
    <ol class="notes" aria-label="Notes on the stall">
      for note in notes key note.item.product.id {
        <li class="is-{note.item.standing.name}">
          <h3><span class="pin">{note.number}</span>" {note.item.product.name}"</h3>
          <p><strong>"{note.item.standing.label}."</strong>" {ruling_text(note.item)}"</p>
        </li>
      }
    </ol>
  }
}
