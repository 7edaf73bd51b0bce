// Puts a trail's questions, answers and finding into words.
import ./rules/market
import ./rules/questions { Blank, Subject }
import ./rules/review { Item }
import ./rules/tracing { Strand }
import ./rules/trail { Step, Trail }
import ./words { dollars, mid_sentence, series }

// A subject is known by a key, so its name comes from the source or the answer that led to it.
pub fn subject_name(item: Item, subject: Subject) -> Text {
  if subject is :product(_) { return mid_sentence(item.product.name) }
  for strand in item.strands {
    start = strand.trail.steps_before(subject) else continue
    if subject is :crop(_) | :herd(_) { return source_name(strand) }
    return answer_text(strand.trail.steps[start - 1])
  }

  panic("none of the product's trails reaches this subject")
}

pub fn source_name(strand: Strand) -> Text {
  mid_sentence(strand.source?.name else panic("the trail hasn't named a source"))
}

pub fn prompt(item: Item, blank: Blank) -> Text {
  blank.question.prompt.replace("#", subject_name(item, blank.subject))
}

// Away from its trail, a question such as "Who do you buy from?" has to say which source it's
// about.
pub fn prompt_alone(item: Item, blank: Blank) -> Text {
  is_of_a_blend = item.strands.size > 1 and blank.subject is :crop(_) | :herd(_)
  if not is_of_a_blend or blank.question.prompt.has('#') { return prompt(item, blank) }
  "{blank.question.prompt} ({subject_name(item, blank.subject)})"
}

pub fn source_prompt(item: Item) -> Text {
  "What else goes into the {mid_sentence(item.product.name)}?"
}

pub fn answer_text(step: Step) -> Text {
  match step.answer {
    :choice(choice) => choice.label
    :name(name) => name
    :number(miles) if step.blank.question.entry == :miles => miles.with_noun("mile", "miles")
    :number(percent) => "{percent}%"
  }
}

pub fn origin_text(item: Item) -> Text {
  if not item.is_partly_bought() { return item.origin.label }
  "{item.origin.label}, with {dollars(item.bought)} bought in"
}

// Says what tracing a product has shown, and what that counts toward the limit on resale.
pub fn ruling_text(item: Item) -> Text {
  (found, sales) = (finding_text(item), dollars(item.product.sales))
  if item.bought == 0 or item.standing == :barred {
    found
  } else if item.origin == :bought {
    "{found} All {sales} is bought in."
  } else {
    "{found} {dollars(item.bought)} of its {sales} is bought in."
  }
}

// Tells of any pool, and then of each source that's responsible for the ruling.
fn finding_text(item: Item) -> Text {
  if item.standing == :unfinished { return "Its trail isn't finished." }

  batch = item.trail().steps.filter(step => step.blank.subject is :batch(_, _))
  pooling = batch.filter_map(step => why_resale(item, step))
  responsible = item.strands.filter(strand => if item.standing == :barred {
    strand.trail.is_barred()
  } else {
    strand.trail.next == :end(:nearby)
  })

  if not responsible.is_empty() {
    return (pooling + responsible.map(strand => bought_text(item, strand.trail))).join(" ")
  }

  own = series(item.strands.map(source_name))
  pool = pooling.first() else return "The trail ends at the farm's own {own}."
  "{pool} The pool's farms are nearby, and this farm's part is from its own {own}."
}

// Says why a trail left the farm, and where it ended.
fn bought_text(item: Item, trail: Trail) -> Text {
  last = trail.steps.last() else panic("a trail can't end before its first answer")
  place = subject_name(item, last.blank.subject)
  ending: Text = match trail.next {
    :end(:nearby) => "From {place}, {answer_text(last)} away."
    :end(:too_far) => "{place} is {answer_text(last)} away, and the limit is {market.radius}."
    :end(:untraceable) => "The trail goes cold at a wholesaler."
    :end(:unlisted_pool) =>
      "{place} can't name every farm in the pool, all within {market.radius} miles."
    :ask(_) | :end(:own | :own_in_pool) => panic("the trail found nothing that was bought")
  }

  steps = trail.steps.filter(step => step.blank.subject is not :batch(_, _))
  (steps.filter_map(step => why_resale(item, step)) + [ending]).join(" ")
}

// Returns none unless this is an answer that makes some of the product resale.
fn why_resale(item: Item, step: Step) -> Text? {
  name = subject_name(item, step.blank.subject)
  match step.answer {
    :choice(:bought) => "Bought ready to sell."
    :choice(:crop_pooled) => "Pooled with other growers' crops."
    :choice(:milk_pooled) => "Pooled with other farms' milk."
    :choice(:goods_pooled) => "Pooled with what other farms bring."
    :choice(:other_land) => "Someone else grew the {name}."
    :choice(:others_work) => "Another farm tends the {name}."
    :choice(:other_herd) => "Someone else owns the {name}."
    :number(percent) if step.blank.question == :top_up_share and percent > market.top_up_limit =>
      "The farm buys in {percent}% of its {name}."
    else => none
  }
}
