// What must never go wrong with a blend. These claims go from what the grower said of each crop or
// herd to the product's ruling, so they hold whatever a trail finds. Nothing here runs.
import ./application { Application }
import ./findings { credits, is_allowed_source, may_be_sold, own_percent }
import ./product { Product }
import ./questions { Naming }
import ./review { Item, is_divided_by_the_rules, review }
import ./tracing { Strand, are_strands, is_trail_of, trace, whole }
import ./trail { Answers, Trail, follow, is_pooled }

part proofs/safeguards

// A product is never approved while any of its sources is unfinished or not allowed.
pub proof fn no_source_gets_by(application: Application, item: Item) {
  require review(application).items.has(item) and item.standing == :approved
  require item.strands.all(has_a_key)
  require every added in item.product.blend_along(item.trail()).added { added.subject() returns _ }
  claim has_only_allowed_sources(application.answers, item.product, item.strands[0].trail)

  each_is_judged(application.answers, item.product, item.strands)
  none_is_skipped(application.answers, item.product, item.strands)
}

spec fn has_only_allowed_sources(answers: Answers, product: Product, trail: Trail) -> Bool {
  if trail.first_source() is some(first) {
    is_allowed_source(answers, first.subject())
      and every added in product.blend_along(trail).added {
        is_allowed_source(answers, added.subject())
      }
  }
}

// The grower is never credited with more than their own part, apart from the top-up that's allowed.
pub proof fn only_their_own_is_credited(application: Application, item: Item) {
  spec sales = item.product.sales

  require review(application).items.has(item) and item.origin is :grown | :made
  require item.strands.all(has_a_key)

  claim (sales - item.bought) * whole
    <= sales * item.strands.sum(strand => own_part(application.answers, strand))

  each_is_judged(application.answers, item.product, item.strands)
  credit_is_own_part(application.answers, item)
}

// This leaves out only a name that's too long to fit in memory.
spec fn has_a_key(strand: Strand) -> Bool {
  if strand.source is some(source) { source.subject() returns _ }
}

spec fn own_part(answers: Answers, strand: Strand) -> Int {
  source = strand.source else return 0
  source.percent * own_percent(answers, source.subject())
}

// Sources that were added under a question that its trail doesn't reach make no difference to a
// product's trails, from which its shares, notes and papers all come.
pub proof fn set_aside_leaves_nothing(answers: Answers, product: Product, other: Product) {
  require other.id == product.id
  require every step in follow(answers, product.id).steps {
    if step.source() is not none and Naming.of(step.blank.question) is some(naming) {
      other.blend(naming) == product.blend(naming)
    }
  }

  claim trace(answers, other) == trace(answers, product)
}
