part of findings

proof fn source_comes_first(steps: [Step], answers: Answers, product: Int, count: Int) {
  require is_chain(steps, answers, product) and 0 <= count <= steps.size

  spec next = lead_after(steps, count, product)
  claim if next == Lead.end(:own)
      or (next is some(:ask(blank)) and blank.question is :tending | :top_up | :top_up_share) {
    any step in steps { claims_land_or_herd(step) }
  }

  if count > 0 { source_comes_first(steps, answers, product, count - 1) }
}

proof fn tending_comes_first(steps: [Step], answers: Answers, product: Int, count: Int) {
  require is_chain(steps, answers, product) and 0 <= count <= steps.size

  spec next = lead_after(steps, count, product)
  claim if next == Lead.end(:own)
      or (next is some(:ask(blank)) and blank.question is :top_up | :top_up_share) {
    any step in steps {
      step.answer is :choice(:own_work | :own_herd | :boarded_herd)
    }
  }

  if count > 0 { tending_comes_first(steps, answers, product, count - 1) }
}

// A trail, with what it was followed from.
spec data Walk { trail: Trail, answers: Answers, product: Int }

spec fn Walk.is_at(self, subject: Subject, question: Question) -> Bool {
  opaque
  is_trail(@trail, @answers, @product) and @trail.reaches(Blank { subject, question })
}

spec fn Walk.ends_own(self) -> Bool { @trail.next == :end(:own) }

proof fn advance(walk: Walk, subject: Subject, question: Question) {
  require walk.is_at(subject, question)
  claim match lead_from(walk.answers, walk.product, Blank { subject, question }) {
    some(:ask(next)) => walk.is_at(next.subject, next.question)
    some(:end(finding)) => walk.trail.next == :end(finding)
    none => walk.trail.next == :ask(Blank { subject, question })
  }

  goes_on_from(walk.trail, walk.answers, walk.product, Blank { subject, question })
}

proof fn never_part(one: Walk, other: Walk, subject: Subject, question: Question) {
  require identical(one.answers, other.answers) and Int(question) >= Int(Question.land)
  require one.is_at(subject, question) and other.is_at(subject, question)
  claim one.trail.next == other.trail.next
  decreases Question.all.size - Int(question)

  advance(one, subject, question)
  advance(other, subject, question)
  spec onward = lead_from(one.answers, one.product, Blank { subject, question })
  prove onward == lead_from(other.answers, other.product, Blank { subject, question })
  if onward is some(:ask(next)) { never_part(one, other, next.subject, next.question) }
}

// Each lemma from here on says how a trail ends, once it has reached one question.
proof fn from_route(walk: Walk) {
  spec product = Subject.product(walk.product)

  require is_trail(walk.trail, walk.answers, walk.product)

  claim walk.ends_own() == is_own(walk.answers, product)

  advance(walk, product, :route)
  if walk.is_at(product, :harvest) { advance(walk, product, :harvest) }
  if walk.is_at(product, :process) { advance(walk, product, :process) }
  if walk.is_at(product, :press) { from_press(walk) }
  if walk.is_at(product, :kitchen) { from_kitchen(walk) }
  if walk.is_at(product, :creamery) { from_creamery(walk) }
  if walk.is_at(product, :crop_name) { from_crop_name(walk) }
  if walk.is_at(product, :animal_name) { from_herd_name(walk, :animal_name) }
  if walk.is_at(product, :seller) { from_resale(walk, product, :seller) }
}

proof fn from_press(walk: Walk) {
  spec product = Subject.product(walk.product)

  require walk.is_at(product, :press)

  claim walk.ends_own() == is_own_cider(walk.answers, product)

  advance(walk, product, :press)
  if chosen(walk.answers, product, :press) == :own_press { from_crop_name(walk) }
  if chosen(walk.answers, product, :press) == :mill { from_processor(walk, :mill_name) }
}

proof fn from_kitchen(walk: Walk) {
  spec product = Subject.product(walk.product)

  require walk.is_at(product, :kitchen)

  claim walk.ends_own() == is_own_cooking(walk.answers, product)

  advance(walk, product, :kitchen)
  if walk.is_at(product, :crop_name) { from_crop_name(walk) }
  if chosen(walk.answers, product, :kitchen) == :packer { from_processor(walk, :packer_name) }
}

proof fn from_processor(walk: Walk, question: Question) {
  spec product = Subject.product(walk.product)

  require question is :mill_name | :packer_name
  require walk.is_at(product, question)

  claim walk.ends_own()
    == (keeps_crop_apart(walk.answers, product, question) and names_own_crop(walk.answers, product))

  advance(walk, product, question)
  if name_given(walk.answers, product, question) is some(name) {
    spec business = Subject.business(names.key(name))
    advance(walk, business, :crop_batch)
    if chosen(walk.answers, business, :crop_batch) == :crop_apart { from_crop_name(walk) }
    if chosen(walk.answers, business, :crop_batch) == :crop_pooled {
      from_resale(walk, business, :distance)
    }
  }
}

proof fn from_creamery(walk: Walk) {
  spec product = Subject.product(walk.product)

  require walk.is_at(product, :creamery)

  claim walk.ends_own() == is_own_cheese(walk.answers, product)

  advance(walk, product, :creamery)
  if chosen(walk.answers, product, :creamery) == :own_creamery { from_herd_name(walk, :milk_name) }
  if chosen(walk.answers, product, :creamery) == :other_creamery { from_creamery_name(walk) }
}

proof fn from_creamery_name(walk: Walk) {
  spec product = Subject.product(walk.product)

  require walk.is_at(product, :creamery_name)

  claim walk.ends_own()
    == (keeps_milk_apart(walk.answers, product)
      and names_own_herd(walk.answers, product, :milk_name))

  advance(walk, product, :creamery_name)
  if name_given(walk.answers, product, :creamery_name) is some(name) {
    spec business = Subject.business(names.key(name))
    advance(walk, business, :milk_batch)
    if chosen(walk.answers, business, :milk_batch) == :milk_apart {
      from_herd_name(walk, :milk_name)
    }

    if chosen(walk.answers, business, :milk_batch) == :milk_pooled {
      from_resale(walk, business, :distance)
    }
  }
}

proof fn from_crop_name(walk: Walk) {
  spec product = Subject.product(walk.product)

  require walk.is_at(product, :crop_name)

  claim walk.ends_own() == names_own_crop(walk.answers, product)

  advance(walk, product, :crop_name)
  if name_given(walk.answers, product, :crop_name) is some(name) {
    from_land(walk, :crop(names.stem(name)))
  }
}

proof fn from_land(walk: Walk, crop: Subject) {
  require walk.is_at(crop, :land)
  claim walk.ends_own() == is_own_crop(walk.answers, crop)

  advance(walk, crop, :land)
  if chosen(walk.answers, crop, :land) == :own_land { from_tending(walk, crop) }
  if chosen(walk.answers, crop, :land) == :other_land { from_resale(walk, crop, :seller) }
  if chosen(walk.answers, crop, :land) == :leased_land { from_tending(walk, crop) }
}

proof fn from_tending(walk: Walk, crop: Subject) {
  spec tender = chosen(walk.answers, crop, :tending)

  require walk.is_at(crop, :tending)

  claim walk.ends_own() == (tender == :own_work and is_little_bought(walk.answers, crop))

  advance(walk, crop, :tending)
  if tender == :own_work { from_top_up(walk, crop) }
  if tender == :others_work { from_resale(walk, crop, :tender_name) }
}

proof fn from_top_up(walk: Walk, crop: Subject) {
  require walk.is_at(crop, :top_up)
  claim walk.ends_own() == is_little_bought(walk.answers, crop)

  advance(walk, crop, :top_up)
  if chosen(walk.answers, crop, :top_up) == :some_top_up { advance(walk, crop, :top_up_share) }
  if walk.is_at(crop, :top_up_seller) { from_resale(walk, crop, :top_up_seller) }
}

proof fn from_herd_name(walk: Walk, question: Question) {
  spec product = Subject.product(walk.product)

  require question is :milk_name | :animal_name
  require walk.is_at(product, question)

  claim walk.ends_own() == names_own_herd(walk.answers, product, question)

  advance(walk, product, question)
  if name_given(walk.answers, product, question) is some(name) {
    from_herd(walk, :herd(names.stem(name)))
  }
}

proof fn from_herd(walk: Walk, herd: Subject) {
  require walk.is_at(herd, :herd)
  claim walk.ends_own() == is_own_herd(walk.answers, herd)

  advance(walk, herd, :herd)
  if chosen(walk.answers, herd, :herd) == :other_herd { from_resale(walk, herd, :seller) }
}

proof fn from_resale(walk: Walk, subject: Subject, question: Question) {
  require question is :top_up_seller | :seller | :tender_name | :top_up_farm_name | :farm_name
    | :distance
  require walk.is_at(subject, question)
  claim not walk.ends_own()
  decreases Question.all.size - Int(question)

  advance(walk, subject, question)
  if lead_from(walk.answers, walk.product, Blank { subject, question }) is some(:ask(next)) {
    from_resale(walk, next.subject, next.question)
  }
}
