part of findings

proof fn source_comes_first(steps: [Step], answers: Answers, product: Int, count: Int) {
  require is_chain(steps, answers, product, first_blank(product)) and 0 <= count <= steps.size

  spec next = lead_after(steps, count, product, first_blank(product))
  claim if next == Lead.end(:own)
      or (next is some(:ask(blank)) and blank.question is :tending | :top_up | :top_up_share) {
    any step in steps { claims_land_or_herd(step) }
  }

  if count > 0 { source_comes_first(steps, answers, product, count - 1) }
}

proof fn naming_comes_first(steps: [Step], answers: Answers, product: Int, count: Int) {
  require is_chain(steps, answers, product, first_blank(product)) and 0 <= count <= steps.size

  spec next = lead_after(steps, count, product, first_blank(product))
  claim if next is some(:end(:own | :own_in_pool | :nearby))
      or (next is some(:ask(blank)) and Int(blank.question) >= Int(Question.land)) {
    any step in steps {
      step.answer == :choice(:bought) or source_named(step) is not none
    }
  }

  if count > 0 { naming_comes_first(steps, answers, product, count - 1) }
}

proof fn moves_down(steps: [Step], answers: Answers, product: Int, start: Blank, count: Int) {
  require is_chain(steps, answers, product, start) and 0 <= count <= steps.size
  claim every later in 0..count {
    every earlier in 0..later {
      Int(steps[earlier].blank.question) < Int(steps[later].blank.question)
    }
  }

  if count > 0 { moves_down(steps, answers, product, start, count - 1) }
}

// A trail, with what it was followed from.
data Walk { trail: Trail, answers: Answers, product: Int, start: Blank }

spec fn walk_of(answers: Answers, product: Int) -> Walk {
  Walk { trail: follow(answers, product), answers, product, start: first_blank(product) }
}

spec fn Walk.is_at(self, subject: Subject, question: Question) -> Bool {
  opaque
  is_trail(@trail, @answers, @product, @start) and @trail.reaches(Blank { subject, question })
}

spec fn Walk.ends_own(self) -> Bool { @trail.next == :end(:own) }

// The crop or herd is the grower's own, though the product may be pooled.
spec fn Walk.has_own_source(self) -> Bool { @ends_with(:own) }

spec fn Walk.ends_with(self, finding: Finding) -> Bool {
  @trail.next == allowing_for_pool(:end(finding), @trail.steps)
}

proof fn advance(walk: Walk, subject: Subject, question: Question) {
  require walk.is_at(subject, question)
  claim match lead_from(walk.answers, walk.product, Blank { subject, question }) {
    some(:ask(next)) => walk.is_at(next.subject, next.question)
    some(:end(finding)) => walk.ends_with(finding)
    none => walk.trail.next == :ask(Blank { subject, question })
  }

  goes_on_from(walk.trail, walk.answers, walk.product, walk.start, Blank { subject, question })
}

proof fn never_part(one: Walk, other: Walk, subject: Subject, question: Question) {
  require identical(one.answers, other.answers) and Int(question) >= Int(Question.land)
  require one.is_at(subject, question) and other.is_at(subject, question)
  claim one.trail.next == other.trail.next or (one.has_own_source() and other.has_own_source())
  decreases Question.all.size - Int(question)

  advance(one, subject, question)
  advance(other, subject, question)  // Both take the same step.
  spec onward = lead_from(one.answers, one.product, Blank { subject, question })
  prove onward == lead_from(other.answers, other.product, Blank { subject, question })
  if onward is some(:ask(next)) { never_part(one, other, next.subject, next.question) }
}

// A trail that jumps over the questions about a pool has none.
proof fn passes_the_pool(walk: Walk, subject: Subject, question: Question) {
  require walk.is_at(subject, question) and Int(question) < Int(Question.crop_pool)
  require lead_from(walk.answers, walk.product, Blank { subject, question }) is some(:ask(next))
    and Int(next.question) > Int(Question.goods_pool)
  claim not is_pooled(walk.trail.steps)

  moves_down(walk.trail.steps, walk.answers, walk.product, walk.start, walk.trail.steps.size)
}

// One that jumps over the share that's topped up counts its source as wholly bought.
proof fn passes_the_top_up(walk: Walk, subject: Subject, question: Question) {
  require walk.is_at(subject, question) and Int(question) < Int(Question.top_up_share)
  require lead_from(walk.answers, walk.product, Blank { subject, question }) is some(:ask(next))
    and Int(next.question) > Int(Question.top_up_share)
  claim walk.has_no_top_up()

  moves_down(walk.trail.steps, walk.answers, walk.product, walk.start, walk.trail.steps.size)
}

spec fn Walk.has_no_top_up(self) -> Bool {
  every step in @trail.steps { step.blank.question != :top_up_share }
}

proof fn has_one_top_up(walk: Walk, crop: Subject) {
  spec share = Blank { subject: crop, question: :top_up_share }

  require walk.is_at(crop, :top_up_share) and walk.trail.next == :end(:nearby)

  claim walk.answers.get(share) == :number(walk.trail.percent_bought())

  moves_down(walk.trail.steps, walk.answers, walk.product, walk.start, walk.trail.steps.size)
}

proof fn from_pooling(walk: Walk, subject: Subject, question: Question) {
  require walk.is_at(subject, question)
  require chosen(walk.answers, subject, question)
    is some(:crop_pooled | :milk_pooled | :goods_pooled)
  claim not walk.ends_own()
}

// Each lemma from here on says how a trail ends, once it has reached one question.
proof fn from_route(walk: Walk) {
  spec product = Subject.product(walk.product)

  require is_trail(walk.trail, walk.answers, walk.product, walk.start)
  require walk.start == first_blank(walk.product)

  claim walk.ends_own() == is_own(walk.answers, product)

  advance(walk, product, :route)
  if chosen(walk.answers, product, :route) == :grown {
    passes_the_pool(walk, product, :route)
    from_harvest(walk)
  }

  if walk.is_at(product, :process) { advance(walk, product, :process) }
  if walk.is_at(product, :press) { from_press(walk) }
  if walk.is_at(product, :kitchen) { from_kitchen(walk) }
  if walk.is_at(product, :creamery) { from_creamery(walk) }
  if walk.is_at(product, :maker) { from_maker(walk) }
  if walk.is_at(product, :seller) { from_seller(walk, product) }
}

proof fn from_harvest(walk: Walk) {
  spec product = Subject.product(walk.product)

  require walk.is_at(product, :harvest)

  claim walk.has_own_source() == is_own_harvest(walk.answers, product)

  advance(walk, product, :harvest)
  if walk.is_at(product, :crop_name) { from_crop_name(walk) }
  if walk.is_at(product, :animal_name) { from_herd_name(walk, :animal_name) }
}

proof fn from_press(walk: Walk) {
  spec product = Subject.product(walk.product)

  require walk.is_at(product, :press)

  claim walk.ends_own() == is_own_cider(walk.answers, product)

  advance(walk, product, :press)
  if chosen(walk.answers, product, :press) == :own_press {
    passes_the_pool(walk, product, :press)
    from_crop_name(walk)
  }

  if chosen(walk.answers, product, :press) == :mill { from_processor(walk, :mill_name) }
}

proof fn from_kitchen(walk: Walk) {
  spec product = Subject.product(walk.product)

  require walk.is_at(product, :kitchen)

  claim walk.ends_own() == is_own_cooking(walk.answers, product)

  advance(walk, product, :kitchen)
  if chosen(walk.answers, product, :kitchen) is some(:home_kitchen | :rented_kitchen) {
    passes_the_pool(walk, product, :kitchen)
    from_crop_name(walk)
  }

  if chosen(walk.answers, product, :kitchen) == :packer { from_processor(walk, :packer_name) }
}

proof fn from_processor(walk: Walk, question: Question) {
  spec product = Subject.product(walk.product)

  require question is :mill_name | :packer_name
  require walk.is_at(product, question)

  claim walk.ends_own()
    == (keeps_crop_apart(walk.answers, product, question) and names_own_crop(walk.answers, product))

  advance(walk, product, question)
  if name_given(walk.answers, product, question) is some(name) {
    spec batch = Subject.batch(walk.product, names.key(name))
    advance(walk, batch, :crop_batch)
    if chosen(walk.answers, batch, :crop_batch) == :crop_apart {
      passes_the_pool(walk, batch, :crop_batch)
      from_crop_name(walk)
    }

    if chosen(walk.answers, batch, :crop_batch) == :crop_pooled {
      from_pooling(walk, batch, :crop_batch)  // Whoever's crop it is, the product is resale.
    }
  }
}

proof fn from_creamery(walk: Walk) {
  spec product = Subject.product(walk.product)

  require walk.is_at(product, :creamery)

  claim walk.ends_own() == is_own_cheese(walk.answers, product)

  advance(walk, product, :creamery)
  if chosen(walk.answers, product, :creamery) == :own_creamery {
    passes_the_pool(walk, product, :creamery)
    from_herd_name(walk, :milk_name)
  }

  if chosen(walk.answers, product, :creamery) == :other_creamery { from_creamery_name(walk) }
}

proof fn from_creamery_name(walk: Walk) {
  spec product = Subject.product(walk.product)

  require walk.is_at(product, :creamery_name)

  claim walk.ends_own()
    == (keeps_milk_apart(walk.answers, product)
      and names_own_herd(walk.answers, product, :milk_name))

  advance(walk, product, :creamery_name)
  if name_given(walk.answers, product, :creamery_name) is some(name) {
    spec batch = Subject.batch(walk.product, names.key(name))
    advance(walk, batch, :milk_batch)
    if chosen(walk.answers, batch, :milk_batch) == :milk_apart {
      passes_the_pool(walk, batch, :milk_batch)
      from_herd_name(walk, :milk_name)
    }

    if chosen(walk.answers, batch, :milk_batch) == :milk_pooled {
      from_pooling(walk, batch, :milk_batch)  // Whoever's milk it is, the product is resale.
    }
  }
}

proof fn from_maker(walk: Walk) {
  spec product = Subject.product(walk.product)

  require walk.is_at(product, :maker)

  claim walk.ends_own() == is_own_goods(walk.answers, product)

  advance(walk, product, :maker)
  if chosen(walk.answers, product, :maker) == :own_making {
    passes_the_pool(walk, product, :maker)
    from_harvest(walk)
  }

  if chosen(walk.answers, product, :maker) == :other_maker { from_maker_name(walk) }
}

proof fn from_maker_name(walk: Walk) {
  spec product = Subject.product(walk.product)

  require walk.is_at(product, :maker_name)

  claim walk.ends_own()
    == (keeps_goods_apart(walk.answers, product) and is_own_harvest(walk.answers, product))

  advance(walk, product, :maker_name)
  if name_given(walk.answers, product, :maker_name) is some(name) {
    spec batch = Subject.batch(walk.product, names.key(name))
    advance(walk, batch, :goods_batch)
    if chosen(walk.answers, batch, :goods_batch) == :goods_apart {
      passes_the_pool(walk, batch, :goods_batch)
      from_harvest(walk)
    }

    if chosen(walk.answers, batch, :goods_batch) == :goods_pooled {
      from_pooling(walk, batch, :goods_batch)  // Whatever its source, the product is resale.
    }
  }
}

proof fn from_crop_name(walk: Walk) {
  spec product = Subject.product(walk.product)

  require walk.is_at(product, :crop_name)

  claim walk.has_own_source() == names_own_crop(walk.answers, product)

  advance(walk, product, :crop_name)
  if name_given(walk.answers, product, :crop_name) is some(name) {
    from_land(walk, :crop(names.stem(name)))
  }
}

proof fn from_land(walk: Walk, crop: Subject) {
  require walk.is_at(crop, :land)
  claim walk.has_own_source() == is_own_crop(walk.answers, crop)
  claim may_be_sold(walk.trail) == is_allowed_crop(walk.answers, crop)
  claim credits(walk.trail, own_percent_of_crop(walk.answers, crop))

  advance(walk, crop, :land)
  if chosen(walk.answers, crop, :land) == :own_land { from_tending(walk, crop) }
  if chosen(walk.answers, crop, :land) == :other_land {
    passes_the_top_up(walk, crop, :land)
    from_seller(walk, crop)
  }

  if chosen(walk.answers, crop, :land) == :leased_land { from_tending(walk, crop) }
}

proof fn from_tending(walk: Walk, crop: Subject) {
  spec tender = chosen(walk.answers, crop, :tending)

  require walk.is_at(crop, :tending)

  claim walk.has_own_source() == (tender == :own_work and is_little_bought(walk.answers, crop))
  claim may_be_sold(walk.trail) == is_allowed_tending(walk.answers, crop)
  claim credits(
    walk.trail,
    if tender == :own_work { percent_not_topped_up(walk.answers, crop) } else { 0 },
  )

  advance(walk, crop, :tending)
  if tender == :own_work { from_top_up(walk, crop) }
  if tender == :others_work {
    passes_the_top_up(walk, crop, :tending)
    from_farm_name(walk, crop, :tender_name)
  }
}

proof fn from_top_up(walk: Walk, crop: Subject) {
  require walk.is_at(crop, :top_up)
  claim walk.has_own_source() == is_little_bought(walk.answers, crop)
  claim may_be_sold(walk.trail) == is_allowed_top_up(walk.answers, crop)
  claim credits(walk.trail, percent_not_topped_up(walk.answers, crop))

  advance(walk, crop, :top_up)
  if chosen(walk.answers, crop, :top_up) == :some_top_up { advance(walk, crop, :top_up_share) }
  if walk.is_at(crop, :top_up_seller) { advance(walk, crop, :top_up_seller) }
  if walk.is_at(crop, :top_up_farm_name) { from_farm_name(walk, crop, :top_up_farm_name) }
  if walk.is_at(crop, :top_up_share) and walk.trail.next == :end(:nearby) {
    has_one_top_up(walk, crop)
  }
}

proof fn from_herd_name(walk: Walk, question: Question) {
  spec product = Subject.product(walk.product)

  require question is :milk_name | :animal_name
  require walk.is_at(product, question)

  claim walk.has_own_source() == names_own_herd(walk.answers, product, question)

  advance(walk, product, question)
  if name_given(walk.answers, product, question) is some(name) {
    from_herd(walk, :herd(names.stem(name)))
  }
}

proof fn from_herd(walk: Walk, herd: Subject) {
  require walk.is_at(herd, :herd)
  claim walk.has_own_source() == is_own_herd(walk.answers, herd)
  claim may_be_sold(walk.trail) == is_allowed_herd(walk.answers, herd)
  claim if walk.has_no_top_up() {
    credits(walk.trail, if is_own_herd(walk.answers, herd) { 100 } else { 0 })
  }

  advance(walk, herd, :herd)
  if chosen(walk.answers, herd, :herd) == :other_herd { from_seller(walk, herd) }
}

proof fn from_seller(walk: Walk, subject: Subject) {
  require walk.is_at(subject, :seller)
  claim not walk.ends_own() and not walk.has_own_source()
  claim may_be_sold(walk.trail) == is_bought_nearby(walk.answers, subject)

  advance(walk, subject, :seller)
  if chosen(walk.answers, subject, :seller) == :farm { from_farm_name(walk, subject, :farm_name) }
}

proof fn from_farm_name(walk: Walk, subject: Subject, question: Question) {
  require question is :tender_name | :top_up_farm_name | :farm_name
  require walk.is_at(subject, question)
  claim not walk.ends_own() and not walk.has_own_source()
  claim may_be_sold(walk.trail) == names_nearby_farm(walk.answers, subject, question)

  advance(walk, subject, question)
  if name_given(walk.answers, subject, question) is some(name) {
    advance(walk, :business(names.key(name)), :distance)
  }
}
