// Where in the form the manager and the grower are.
import ./desk
import ./rules/application { Application }
import ./rules/questions { Answer, Blank }

pub table Stage | label: Str {
  products      | "Products"
  trails        | "Trails"
  papers        | "Papers"
}

pub var stage = Stage.trails
var chosen_id: Int? = none
var reopened: Blank? = none

// What's been typed but not yet entered is kept while the person looks at something else.
pub type DraftOf = answer(Blank) | product_name | product_sales
pub var drafts = Map<DraftOf, Text>()

// The form is keyed by this, so that one applicant's half-filled fields aren't left for the next.
pub var sitting = 0

pub live first_unfinished = desk.items.first_where(it => it.standing == :unfinished)

// The product whose trail is showing.
pub live item = desk.items.first_where(it => it.product.id == @chosen_id)
  else @first_unfinished
  else desk.items.first()

// The question that's being put: one that was reopened, or else the first that has no answer.
pub live asking = if @reopened is some(blank) and @item?.trail().reaches(blank) == true {
  some(blank)
} else {
  @item?.trail().open_blank()
}

pub fn begin(next: Application) {
  desk.begin(next)
  (@chosen_id, @reopened, @drafts) = (none, none, Map())
  @sitting += 1
  turn_to(if next.products.is_empty() { :products } else { :trails })
}

pub fn show(next: Stage) { @stage = next }

// Like `show`, for a button that goes away with its step, and so has to hand on the focus.
pub fn turn_to(next: Stage) {
  @stage = next
  Window.focus("current")
}

pub fn choose(product: Int) { (@chosen_id, @reopened) = (product, none) }

// Shows a product's trail, with the focus on the given question or else on where the trail stops.
pub fn go_to(product: Int, blank: Blank? = none) {
  (@stage, @chosen_id, @reopened) = (:trails, product, blank)
  Window.focus("current")
}

pub fn go_on() {
  next = @first_unfinished else @item else return
  go_to(next.product.id)
}

pub fn answer(product: Int, blank: Blank, given: Answer) {
  desk.answer(blank, given)
  close_question(product, blank)
}

pub fn close_question(product: Int, blank: Blank) {
  _ = @drafts.swap_remove(:answer(blank))
  go_to(product)
}

pub fn keep_draft(field: DraftOf, text: Str) { @drafts[field] = text }

pub fn forget_drafts() { @drafts = Map() }
