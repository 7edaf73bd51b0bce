// Puts a trail's questions, answers and finding into words.
import ./rules/market
import ./rules/questions { Blank, Subject }
import ./rules/review { Item }
import ./rules/trail { Step }
import ./words { dollars, mid_sentence }

// A subject is known by a key, so its name comes from the answer that led to it.
pub fn subject_name(item: Item, subject: Subject) -> Text {
  if subject is :product(_) { return mid_sentence(item.product.name) }
  steps = item.trail().steps
  start = steps.find_where(step => step.blank.subject == subject) else steps.size
  name = answer_text(steps[start - 1])
  if subject is :business(_) | :batch(_, _) { name } else { mid_sentence(name) }
}

pub fn prompt(item: Item, blank: Blank) -> Text {
  blank.question.prompt.replace("#", subject_name(item, blank.subject))
}

pub fn answer_text(step: Step) -> Text {
  match step.answer {
    :choice(choice) => choice.label
    :name(name) => name
    :number(miles) if step.blank.question.entry == :miles => miles.with_noun("mile", "miles")
    :number(percent) => "{percent}%"
  }
}

pub fn origin_text(item: Item) -> Text {
  if not item.is_partly_bought() { return item.origin.label }
  "{item.origin.label}, with {dollars(item.bought)} bought in"
}

// Says what tracing a product has shown, and what that counts toward the limit on resale.
pub fn ruling_text(item: Item) -> Text {
  (found, sales) = (finding_text(item), dollars(item.product.sales))
  if item.bought == 0 or item.standing == :barred {
    found
  } else if item.origin == :bought {
    "{found} All {sales} is bought in."
  } else {
    "{found} {dollars(item.bought)} of its {sales} is bought in."
  }
}

fn finding_text(item: Item) -> Text {
  :end(finding) = item.trail().next else return "Its trail isn't finished."
  last = item.trail().steps.last() else panic("a trail can't end before its first answer")
  source = subject_name(item, last.blank.subject)
  cause = item.trail().steps.filter_map(step => why_resale(item, step)).join(" ")
  match finding {
    :own => "The trail ends at the farm's own {source}."
    :nearby => "{cause} From {source}, {answer_text(last)} away."
    :own_in_pool =>
      "{cause} The pool's farms are nearby, and this farm's part is from its own {source}."
    :too_far => "{cause} {source} is {answer_text(last)} away, and the limit is {market.radius}."
    :untraceable => "{cause} The trail goes cold at a wholesaler."
    :unlisted_pool =>
      "{cause} {source} can't name every farm in the pool, all within {market.radius} miles."
  }
}

// Returns none unless this is an answer that makes the product resale.
fn why_resale(item: Item, step: Step) -> Text? {
  name = subject_name(item, step.blank.subject)
  match step.answer {
    :choice(:bought) => "Bought ready to sell."
    :choice(:crop_pooled) => "Pooled with other growers' crops."
    :choice(:milk_pooled) => "Pooled with other farms' milk."
    :choice(:goods_pooled) => "Pooled with what other farms bring."
    :choice(:other_land) => "Someone else grew the {name}."
    :choice(:others_work) => "Another farm tends the {name}."
    :choice(:other_herd) => "Someone else owns the {name}."
    :number(percent) if step.blank.question == :top_up_share and percent > market.top_up_limit =>
      "The farm buys in {percent}% of its {name}."
    else => none
  }
}
