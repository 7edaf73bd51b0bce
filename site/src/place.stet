// Where in the form the manager and the grower are.
import ./desk
import ./drafts
import ./rules/product { Filing }
import ./rules/questions { Answer, Blank, Subject }
import ./rules/review { Item }

pub table Stage | label: Str {
  products      | "Products"
  trails        | "Trails"
  papers        | "Papers"
}

pub var stage = Stage.trails
var chosen_id: Int? = none
var reopened: Blank? = none

// The position of the source whose questions come first.
var chosen_strand = 0

// A question on one source's trail. Two sources from one farm both reach the same blank.
pub data Spot { strand: Int, blank: Blank }

// One of the sources that are filed in one place, or with no subject, the next to be added there.
pub data SourceSlot { filing: Filing, subject: Subject? }
var opened_source: SourceSlot? = none

pub live first_unfinished = desk.items.first_where(it => it.standing == :unfinished)

// The product whose trail is showing.
pub live item = desk.items.first_where(it => it.product.id == @chosen_id)
  else @first_unfinished
  else desk.items.first()

// The source that's being added or changed, unless another tab has removed it or set it aside.
pub live editing = if @opened_source is some(slot) and @item is some(shown) and shows(shown, slot) {
  some(slot)
} else {
  none
}

fn shows(shown: Item, slot: SourceSlot) -> Bool {
  if shown.filing() != slot.filing { return false }
  if slot.subject is some(subject) { shown.has_added(subject) } else { true }
}

pub live asking = if @item is some(shown) and @editing is none {
  question_to_put(shown, @chosen_strand, @reopened)
} else {
  none
}

// One that was reopened, or else the first that has no answer.
fn question_to_put(shown: Item, first_strand: Int, wanted: Blank?) -> Spot? {
  var spots = List<Spot>()
  for i, strand in shown.strands {
    if wanted is some(blank) and strand.trail.reaches(blank) {
      spots.push(Spot { strand: i, blank })
    }

    if strand.trail.next is :ask(blank) { spots.push(Spot { strand: i, blank }) }
  }

  spots.min_by(spot => (spot.blank != wanted, spot.strand != first_strand, spot.strand))
}

// Forgets where we were in the last application.
pub fn start_at(first: Stage) {
  (@chosen_id, @chosen_strand, @reopened, @opened_source) = (none, 0, none, none)
  turn_to(first)
}

pub fn show(next: Stage) { @stage = next }

// Like `show`, for a button that goes away with its step, and so has to hand on the focus.
pub fn turn_to(next: Stage) {
  @stage = next
  Window.focus("current")
}

pub fn choose(product: Int) {
  (@chosen_id, @chosen_strand, @reopened, @opened_source) = (product, 0, none, none)
}

// Shows a product's trail, with the focus on the given question or else on where the trail stops.
pub fn go_to(product: Int, blank: Blank? = none, strand: Int = 0) {
  choose(product)
  (@stage, @chosen_strand, @reopened) = (:trails, strand, blank)
  Window.focus("current")
}

pub fn go_on() {
  next = @first_unfinished else @item else return
  go_to(next.product.id)
}

pub fn answer(product: Int, spot: Spot, given: Answer) {
  desk.answer(spot.blank, given)
  close_question(product, spot)
}

pub fn close_question(product: Int, spot: Spot) {
  drafts.forget_text(:answer(spot.blank))
  go_to(product, strand: spot.strand)
}

pub fn open_source(slot: SourceSlot) {
  go_to(slot.filing.product)
  @opened_source = slot
}

// Goes on to the questions about the source that was `entered`, if there is one.
pub fn close_source(slot: SourceSlot, entered: Subject? = none) {
  drafts.forget_source(slot)
  position = @item?.strands.find_where(strand => strand.source?.subject() == entered)
  go_to(slot.filing.product, strand: position else 0)
}

pub fn remove_source(filing: Filing, subject: Subject) {
  desk.remove_source(filing, subject)
  close_source(SourceSlot { filing, subject })
}

pub fn remove_unfiled(product: Int, subject: Subject) {
  desk.remove_unfiled(product, subject)
  go_to(product)
}
