part of safeguards

spec fn is_judged(answers: Answers, strand: Strand) -> Bool {
  opaque
  source = strand.source else return credits(strand.trail, 0)
  source.subject() returns _
    and may_be_sold(strand.trail) == is_allowed_source(answers, source.subject())
    and credits(strand.trail, own_percent(answers, source.subject()))
}

proof fn each_is_judged(answers: Answers, product: Product, strands: [Strand]) {
  require are_strands(strands, answers, product) and strands.all(has_a_key)
  claim every strand in strands { is_judged(answers, strand) }

  first_is_judged(answers, product.id, strands[0])
  prove every i in 1..strands.size { is_judged(answers, strands[i]) } by {
    added_is_judged(answers, product.id, strands[i])
  }
}

proof fn added_is_judged(answers: Answers, product: Int, strand: Strand) {
  require has_a_key(strand)
  require strand.source is some(source) and is_trail_of(strand.trail, answers, product, source)
  claim is_judged(answers, strand)

  if strand.source is some(added) {
    findings.added_source_decides(answers, product, added)
    prove may_be_sold(strand.trail) == is_allowed_source(answers, added.subject())
  }
}

proof fn first_is_judged(answers: Answers, product: Int, strand: Strand) {
  require follow(answers, product) returns _ and strand.trail == follow(answers, product)
  require has_a_key(strand)
  require match strand.trail.first_source() {
    some(first) =>
      strand.source is some(source) and source.kind == first.kind and source.name == first.name
    none => strand.source is none
  }

  claim is_judged(answers, strand)

  spec named = strand.trail.first_source()
  if strand.source is some(source) {
    if strand.trail.steps.first_where(step => step.source() == named) is some(naming) {
      findings.source_decides(answers, product, naming, source.subject())
      prove may_be_sold(strand.trail) == is_allowed_source(answers, source.subject())
    }
  } else {
    findings.unnamed_is_wholly_bought(answers, product)
  }
}

proof fn none_is_skipped(answers: Answers, product: Product, strands: [Strand]) {
  require are_strands(strands, answers, product)
  require every added in product.blend_along(strands[0].trail).added { added.subject() returns _ }

  require every strand in strands { is_judged(answers, strand) and may_be_sold(strand.trail) }
  claim has_only_allowed_sources(answers, product, strands[0].trail)

  if strands[0].trail.first_source() is some(first) {
    prove is_judged(answers, strands[0])
    prove first.subject() returns _
    prove is_allowed_source(answers, first.subject())
    spec others = product.blend_along(strands[0].trail).added
      .filter(source => source.subject() != first.subject())
    prove every i in 0..others.size { is_allowed_source(answers, others[i].subject()) } by {
      prove strands[i + 1].source == others[i] and is_judged(answers, strands[i + 1])
    }

    prove every added in product.blend_along(strands[0].trail).added {
      added.subject() == first.subject() or others.has(added)
    }
  }
}

proof fn credit_is_own_part(answers: Answers, item: Item) {
  spec sales = item.product.sales
  spec strands = item.strands

  require is_divided_by_the_rules(item) and item.origin is :grown | :made
  require strands.sum(strand => strand.percent()) == 100
  require every strand in strands { is_judged(answers, strand) }

  claim (sales - item.bought) * whole <= sales * strands.sum(strand => own_part(answers, strand))

  parts_make_a_whole(answers, strands)
}

proof fn parts_make_a_whole(answers: Answers, strands: [Strand]) {
  require every strand in strands {
    is_judged(answers, strand) and may_be_sold(strand.trail) and not is_pooled(strand.trail.steps)
  }

  claim strands.sum(strand => own_part(answers, strand))
      + strands.sum(strand => strand.percent() * strand.trail.percent_bought())
    == 100 * strands.sum(strand => strand.percent())

  if not strands.is_empty() { parts_make_a_whole(answers, strands[..strands.size - 1]) }
}
