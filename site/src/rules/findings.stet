// The market's rules on whose a product is and whether it may be sold, stated without regard to
// where any answer leads, and the proof that trails keep them. Nothing here runs. Keep it apart
// from leads.stet, which it checks.
import ./blend { Source }
import ./leads { Finding, Lead }
import ./market
import ./names
import ./questions { Blank, Choice, Question, Subject }
import ./trail {
  Answers, Step, Trail, allowing_for_pool, first_blank, follow, follow_from, goes_on_from, is_chain,
  is_pooled, is_trail, lead_after, lead_from,
}

part proofs/findings

// Nothing counts as the grower's own until they've been asked whose land or herd it came from.
// own_is_what_the_rules_say only needs that answer to be somewhere in the application. This adds
// that it's a step on the product's trail, where it's shown and calls for its paper.
pub proof fn own_has_been_asked_about(answers: Answers, product: Int) {
  spec trail = follow(answers, product)
  claim if trail.next == :end(:own) {
    any step in trail.steps { claims_land_or_herd(step) }
  }

  source_comes_first(trail.steps, answers, product, trail.steps.size)
}

pub spec fn claims_land_or_herd(step: Step) -> Bool {
  (step.blank.question == :land and step.answer is :choice(:own_land | :leased_land))
    or (step.blank.question == :herd and step.answer is :choice(:own_herd | :boarded_herd))
}

// Having the land isn't enough. No crop is the grower's own until they've said that they tend it.
// This too adds to own_is_what_the_rules_say that the answer is on the trail.
pub proof fn own_crop_is_tended(answers: Answers, product: Int) {
  spec trail = follow(answers, product)
  claim if trail.next == :end(:own) {
    any step in trail.steps {
      step.answer is :choice(:own_work | :own_herd | :boarded_herd)
    }
  }
}

// A source is only found nearby if the trail names it, and ends by putting it within the radius.
pub proof fn nearby_is_named_and_near(answers: Answers, product: Int) {
  spec trail = follow(answers, product)
  claim if trail.next == :end(:nearby) {
    trail.steps.last() is some(last)
      and last.blank.question == :distance
      and last.answer is :number(miles)
      and 0 <= miles <= market.radius
      and any step in trail.steps { names_business(step, last.blank.subject) }
  }
}

spec fn names_business(step: Step, business: Subject) -> Bool {
  step.answer is :name(name) and business == :business(names.key(name))
}

// Two products of one crop or herd end with the same finding, or else wait on the same question.
// All that can part them is that the source is the grower's own, and just one of them is pooled.
pub proof fn one_source_has_one_finding(
  answers: Answers,
  first: Int,
  second: Int,
  first_naming: Step,
  second_naming: Step,
  source: Subject,
) {
  spec a = follow(answers, first)
  spec b = follow(answers, second)

  require a.steps.has(first_naming) and source_named(first_naming) == source
  require b.steps.has(second_naming) and source_named(second_naming) == source

  claim a.next == b.next
    or (is_pooled(a.steps) != is_pooled(b.steps)
      and a.next is :end(:own | :own_in_pool)
      and b.next is :end(:own | :own_in_pool))

  spec question = if source is :crop(_) { Question.land } else { Question.herd }
  spec one = walk_of(answers, first)
  spec other = walk_of(answers, second)
  advance(one, first_naming.blank.subject, first_naming.blank.question)
  advance(other, second_naming.blank.subject, second_naming.blank.question)
  never_part(one, other, source, question)
}

spec fn source_named(step: Step) -> Subject? {
  :name(name) = step.answer else return none
  match step.blank.question {
    :crop_name => Subject.crop(names.stem(name))
    :milk_name | :animal_name => Subject.herd(names.stem(name))
    else => none
  }
}

// A product is found to be the grower's own exactly when the market's rules say that it is.
pub proof fn own_is_what_the_rules_say(answers: Answers, product: Int) {
  claim (follow(answers, product).next == :end(:own)) == is_own(answers, :product(product))

  from_route(walk_of(answers, product))
}

spec fn is_own(answers: Answers, product: Subject) -> Bool {
  if chosen(answers, product, :route) == :grown {
    is_own_harvest(answers, product)
  } else {
    chosen(answers, product, :route) == :made
      and ((chosen(answers, product, :process) == :pressed and is_own_cider(answers, product))
        or (chosen(answers, product, :process) == :cooked and is_own_cooking(answers, product))
        or (chosen(answers, product, :process) == :cultured and is_own_cheese(answers, product))
        or (chosen(answers, product, :process) == :other_goods and is_own_goods(answers, product)))
  }
}

spec fn is_own_harvest(answers: Answers, product: Subject) -> Bool {
  (chosen(answers, product, :harvest) == :from_crop and names_own_crop(answers, product))
    or (chosen(answers, product, :harvest) == :from_animals
      and names_own_herd(answers, product, :animal_name))
}

spec fn is_own_cider(answers: Answers, product: Subject) -> Bool {
  is_unmixed = chosen(answers, product, :press) == :own_press
    or (chosen(answers, product, :press) == :mill
      and keeps_crop_apart(answers, product, :mill_name))
  is_unmixed and names_own_crop(answers, product)
}

spec fn is_own_cooking(answers: Answers, product: Subject) -> Bool {
  is_unmixed = chosen(answers, product, :kitchen) == :home_kitchen
    or chosen(answers, product, :kitchen) == :rented_kitchen
    or (chosen(answers, product, :kitchen) == :packer
      and keeps_crop_apart(answers, product, :packer_name))
  is_unmixed and names_own_crop(answers, product)
}

spec fn is_own_cheese(answers: Answers, product: Subject) -> Bool {
  is_unmixed = chosen(answers, product, :creamery) == :own_creamery
    or (chosen(answers, product, :creamery) == :other_creamery
      and keeps_milk_apart(answers, product))
  is_unmixed and names_own_herd(answers, product, :milk_name)
}

spec fn is_own_goods(answers: Answers, product: Subject) -> Bool {
  is_unmixed = chosen(answers, product, :maker) == :own_making
    or (chosen(answers, product, :maker) == :other_maker and keeps_goods_apart(answers, product))
  is_unmixed and is_own_harvest(answers, product)
}

spec fn names_own_crop(answers: Answers, product: Subject) -> Bool {
  name = name_given(answers, product, :crop_name) else return false
  is_own_crop(answers, :crop(names.stem(name)))
}

spec fn is_own_crop(answers: Answers, crop: Subject) -> Bool {
  chosen(answers, crop, :tending) == :own_work
    and chosen(answers, crop, :land) is some(:own_land | :leased_land)
    and is_little_bought(answers, crop)
}

spec fn is_little_bought(answers: Answers, crop: Subject) -> Bool {
  share = answers.get(Blank { subject: crop, question: :top_up_share })
  chosen(answers, crop, :top_up) == :no_top_up
    or (chosen(answers, crop, :top_up) == :some_top_up
      and share is some(:number(percent))
      and 1 <= percent <= market.top_up_limit)
}

spec fn names_own_herd(answers: Answers, product: Subject, question: Question) -> Bool {
  name = name_given(answers, product, question) else return false
  is_own_herd(answers, :herd(names.stem(name)))
}

spec fn is_own_herd(answers: Answers, herd: Subject) -> Bool {
  chosen(answers, herd, :herd) == :own_herd or chosen(answers, herd, :herd) == :boarded_herd
}

spec fn keeps_crop_apart(answers: Answers, product: Subject, question: Question) -> Bool {
  batch = batch_named(answers, product, question) else return false
  chosen(answers, batch, :crop_batch) == :crop_apart
}

spec fn keeps_milk_apart(answers: Answers, product: Subject) -> Bool {
  batch = batch_named(answers, product, :creamery_name) else return false
  chosen(answers, batch, :milk_batch) == :milk_apart
}

spec fn keeps_goods_apart(answers: Answers, product: Subject) -> Bool {
  batch = batch_named(answers, product, :maker_name) else return false
  chosen(answers, batch, :goods_batch) == :goods_apart
}

spec fn batch_named(answers: Answers, product: Subject, question: Question) -> Subject? {
  :product(id) = product else return none
  Subject.batch(id, names.key(try name_given(answers, product, question)))
}

pub spec fn may_be_sold(trail: Trail) -> Bool { trail.next is :end(:own | :own_in_pool | :nearby) }

// A pooled product is never the grower's own, and may only be sold if its pool's farms are named.
pub proof fn pooled_is_never_own(answers: Answers, product: Int, pooling: Step) {
  spec trail = follow(answers, product)

  require trail.steps.has(pooling)
    and pooling.answer is :choice(:crop_pooled | :milk_pooled | :goods_pooled)

  claim trail.next != :end(:own)
  claim if may_be_sold(trail) {
    any step in trail.steps {
      step.blank.subject == pooling.blank.subject
        and step.answer is :choice(:crop_pool_listed | :milk_pool_listed | :goods_pool_listed)
    }
  }

  spec walk = walk_of(answers, product)
  advance(walk, pooling.blank.subject, pooling.blank.question)
  if lead_from(answers, product, pooling.blank) is some(:ask(pool)) {
    advance(walk, pool.subject, pool.question)
  }
}

// Nothing that's grown or made may be sold until it has named its crop or herd.
pub proof fn no_source_is_hidden(answers: Answers, product: Int) {
  spec trail = follow(answers, product)
  claim if may_be_sold(trail) {
    any step in trail.steps {
      step.answer == :choice(:bought) or source_named(step) is not none
    }
  }

  naming_comes_first(trail.steps, answers, product, trail.steps.size)
}

// It may then be sold just if that crop or herd is fully traced and allowed, whoever processed it.
pub proof fn source_decides(answers: Answers, product: Int, naming: Step, source: Subject) {
  spec trail = follow(answers, product)

  require trail.steps.has(naming) and source_named(naming) == source

  claim may_be_sold(trail) == is_allowed_source(answers, source)
  claim credits(trail, own_percent(answers, source))

  spec walk = walk_of(answers, product)
  advance(walk, naming.blank.subject, naming.blank.question)
  if source is :herd(_) {
    passes_the_top_up(walk, naming.blank.subject, naming.blank.question)
  }

  if source is :crop(_) { from_land(walk, source) } else { from_herd(walk, source) }
}

// What may be sold without naming a crop or a herd is wholly resale.
pub proof fn unnamed_is_wholly_bought(answers: Answers, product: Int) {
  spec trail = follow(answers, product)

  require every step in trail.steps { step.source() is none }

  claim credits(trail, 0)

  spec walk = walk_of(answers, product)
  no_source_is_hidden(answers, product)
  if trail.steps.first_where(step => step.answer == :choice(:bought)) is some(buying) {
    passes_the_top_up(walk, buying.blank.subject, :route)
    from_seller(walk, buying.blank.subject)
  }
}

// A source that's added is judged just as a first one is.
pub proof fn added_source_decides(answers: Answers, product: Int, added: Source) {
  spec trail = follow_from(answers, product, added.first_blank())
  spec source = added.subject()
  claim may_be_sold(trail) == is_allowed_source(answers, source)
  claim credits(trail, own_percent(answers, source))

  spec walk = Walk { trail, answers, product, start: added.first_blank() }
  moves_down(trail.steps, answers, product, walk.start, trail.steps.size)
  if source is :crop(_) { from_land(walk, source) } else { from_herd(walk, source) }
}

// If the trail's source may be sold, and isn't pooled, it counts all but this percentage as bought.
pub spec fn credits(trail: Trail, percent: Int) -> Bool {
  if may_be_sold(trail) and not is_pooled(trail.steps) { trail.percent_bought() == 100 - percent }
}

// How much of an allowed crop or herd counts as the grower's own.
pub spec fn own_percent(answers: Answers, source: Subject) -> Int {
  if source is :crop(_) { return own_percent_of_crop(answers, source) }
  if is_own_herd(answers, source) { 100 } else { 0 }
}

spec fn own_percent_of_crop(answers: Answers, crop: Subject) -> Int {
  is_grown_here = chosen(answers, crop, :land) is some(:own_land | :leased_land)
    and chosen(answers, crop, :tending) == :own_work
  if is_grown_here { percent_not_topped_up(answers, crop) } else { 0 }
}

spec fn percent_not_topped_up(answers: Answers, crop: Subject) -> Int {
  if is_little_bought(answers, crop) { return 100 }
  share = answers.get(Blank { subject: crop, question: :top_up_share })
  if share is some(:number(percent)) { 100 - percent } else { 0 }
}

pub spec fn is_allowed_source(answers: Answers, source: Subject) -> Bool {
  if source is :crop(_) {
    is_allowed_crop(answers, source)
  } else {
    is_allowed_herd(answers, source)
  }
}

spec fn is_allowed_crop(answers: Answers, crop: Subject) -> Bool {
  if chosen(answers, crop, :land) == :other_land { return is_bought_nearby(answers, crop) }
  chosen(answers, crop, :land) is some(:own_land | :leased_land)
    and is_allowed_tending(answers, crop)
}

spec fn is_allowed_tending(answers: Answers, crop: Subject) -> Bool {
  (chosen(answers, crop, :tending) == :own_work and is_allowed_top_up(answers, crop))
    or (chosen(answers, crop, :tending) == :others_work
      and names_nearby_farm(answers, crop, :tender_name))
}

spec fn is_allowed_top_up(answers: Answers, crop: Subject) -> Bool {
  share = answers.get(Blank { subject: crop, question: :top_up_share })
  is_little_bought(answers, crop)
    or (chosen(answers, crop, :top_up) == :some_top_up
      and share is some(:number(1..=100))
      and chosen(answers, crop, :top_up_seller) == :top_up_farm
      and names_nearby_farm(answers, crop, :top_up_farm_name))
}

spec fn is_allowed_herd(answers: Answers, herd: Subject) -> Bool {
  is_own_herd(answers, herd)
    or (chosen(answers, herd, :herd) == :other_herd and is_bought_nearby(answers, herd))
}

spec fn is_bought_nearby(answers: Answers, source: Subject) -> Bool {
  chosen(answers, source, :seller) == :farm and names_nearby_farm(answers, source, :farm_name)
}

spec fn names_nearby_farm(answers: Answers, source: Subject, question: Question) -> Bool {
  name = name_given(answers, source, question) else return false
  if not (names.key(name) returns _) { return false }  // It's too long to fit in memory.
  distance = answers.get(Blank { subject: :business(names.key(name)), question: :distance })
  distance is some(:number(miles)) and 0 <= miles <= market.radius
}

spec fn chosen(answers: Answers, subject: Subject, question: Question) -> Choice? {
  some(:choice(choice)) = answers.get(Blank { subject, question }) else return none
  choice
}

spec fn name_given(answers: Answers, subject: Subject, question: Question) -> Text? {
  some(:name(name)) = answers.get(Blank { subject, question }) else return none
  if name.is_blank() { none } else { name }
}
