// What a trail has in common with the others, and what it has left behind.
import ./blend { Source }
import ./names
import ./product { Filing }
import ./questions { Blank, Naming, Question }
import ./review { Item }
import ./tracing { Strand }
import ./trail { Answers, Step }

// The names of the other products whose trails pass through this blank.
pub fn shared_with(items: [Item], product: Int, blank: Blank) -> List<Text> {
  items
    .filter(other => other.product.id != product and other.reaches(blank))
    .map(other => other.product.name)
}

// The answers about a product, or its batch, crops or herds, that its trails no longer reach. Those
// about another business are left out, since they may belong to some other product's trail.
pub fn set_aside(answers: Answers, item: Item) -> List<Step> {
  // Each was really typed, and none is on the trail.
  claim every step in result {
    answers.get(step.blank) == step.answer and not item.reaches(step.blank)
  }

  // None is missing, of those about a product, batch, crop or herd that the trail has an answer on.
  claim every blank, answer in answers {
    if blank.subject is not :business(_)
        and not item.reaches(blank)
        and item.steps().any(step => step.blank.subject == blank.subject) {
      result.has(Step { blank, answer })
    }
  }

  // No two have the same key.
  claim every later in 0..result.size {
    every earlier in 0..later { result[earlier].blank != result[later].blank }
  }

  subjects = item.steps().map(step => step.blank.subject)
  var steps = List<Step>()
  for blank, answer in answers {
    if blank.subject is :business(_) or item.reaches(blank) { continue }
    if subjects.has(blank.subject) { steps.push(Step { blank, answer }) }
  }

  steps.sorted_by(step => Int(step.blank.question))
}

// The added sources that don't count now, each with where it's filed.
pub fn sources_set_aside(item: Item) -> List<(Filing, Source)> {
  var listed = List<(Filing, Source)>()
  for question, blend in item.product.blends {
    naming = Naming.of(question) else continue
    filing = Filing { product: item.product.id, naming }
    for source in blend.added {
      if filing != item.filing() or not item.has_added(source.subject()) {
        listed.push((filing, source))
      }
    }
  }

  listed
}

// The names that trails already use for this sort of question, and that contain what's been typed.
pub fn names_in_use(items: [Item], question: Question, typed: Str) -> List<Text> {
  var found = Map<Text, Text>()
  for strand in items.flat_map(item => item.strands) {
    for (asked, name) in names_on(strand) {
      if sort_of_name(asked) == sort_of_name(question) {
        _ = found.get_or_insert(names.key(name), name)
      }
    }
  }

  found.values().filter(name => names.key(name).contains(names.key(typed)))
}

fn names_on(strand: Strand) -> List<(Question, Text)> {
  var given = List<(Question, Text)>()
  if strand.source is some(source) { given.push((source.kind.similar_question, source.name)) }
  for step in strand.trail.steps {
    if step.answer is :name(name) { given.push((step.blank.question, name)) }
  }

  given
}

fn sort_of_name(question: Question) -> Question {
  match question {
    :tender_name | :top_up_farm_name => :farm_name
    :milk_name => :animal_name
    else => question
  }
}
