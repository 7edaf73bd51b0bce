// Follows a product back to its source.
//
// No answer is ever erased. A trail starts at the product's first question and goes where the
// answers lead, and the result is worked out from trails alone. So an answer that a trail no longer
// reaches has no effect, and is still there if the trail comes back to it.
import ./blend { Source }
import ./leads { Lead, lead }
import ./questions { Answer, Blank, Naming, Question, Subject }

// Everything that has been typed, whether or not a trail now reaches it.
pub type Answers = Map<Blank, Answer>

// A question alone won't do as a key, since a product and its crop can each have a seller.
pub data Step { key blank: Blank, answer: Answer }

// `next` is the question that the trail is waiting on, or else what it found.
pub data Trail { steps: List<Step>, next: Lead }

pub fn first_blank(product: Int) -> Blank { Blank { subject: :product(product), question: :route } }

pub fn Trail.open_blank(self) -> Blank? {
  :ask(blank) = @next else return none
  blank
}

pub fn Trail.reaches(self, blank: Blank) -> Bool {
  @next == :ask(blank) or @steps.any(step => step.blank == blank)
}

// How many steps the trail takes to reach a subject, if it does.
pub fn Trail.steps_before(self, subject: Subject) -> Size? {
  if @steps.find_where(step => step.blank.subject == subject) is some(count) { return count }
  if @open_blank()?.subject == subject { @steps.size } else { none }
}

pub fn Trail.is_barred(self) -> Bool { @next is :end(:too_far | :untraceable | :unlisted_pool) }

// The crop or herd that a product's trail names. It's all of the product until others are added.
pub fn Trail.first_source(self) -> Source? {
  claim if result is none {
    every step in @steps { step.source() is none }
  } else {
    any step in @steps { step.source() == result }
  }

  claim never panics

  for step in @steps {
    if step.source() is some(source) { return source }
  }

  none
}

// The question that names the trail's first source, or none if no source is named yet.
pub fn Trail.naming(self) -> Naming? {
  claim (result is none) == (@first_source() is none)
  claim if result is some(question) {
    any step in @steps {
      step.blank.question == question and step.source() is not none
    }
  }

  named = try @steps.first_where(step => step.source() is not none)
  Naming.of(named.blank.question)
}

pub fn Step.source(self) -> Source? {
  :name(name) = @answer else return none
  match @blank.question {
    :crop_name => Source { kind: :crop, name, percent: 100 }
    :milk_name | :animal_name => Source { kind: :herd, name, percent: 100 }
    else => none
  }
}

// How much of its crop or herd a finished trail found to be bought.
pub fn Trail.percent_bought(self) -> Int {
  if @next == :end(:own) { return 0 }
  for step in @steps {
    if step.blank.question == :top_up_share and step.answer is :number(percent) { return percent }
  }

  100
}

pub fn follow(answers: Answers, product: Int) -> Trail {
  follow_from(answers, product, first_blank(product))
}

// An added source's trail starts at the first question about its crop or herd.
pub fn follow_from(answers: Answers, product: Int, start: Blank) -> Trail {
  claim is_trail(result, answers, product, start)
  claim terminates

  var steps = List<Step>(), next = Lead.ask(start)
  while next is :ask(blank) {
    invariant is_chain(steps, answers, product, start)
      and lead_after(steps, steps.size, product, start) == next

    decreases questions_left(next)

    answer = answers.get(blank) else break
    onward = lead(product, blank, answer) else break
    steps.push(Step { blank, answer })
    next = onward
  }

  Trail { steps, next: allowing_for_pool(next, steps) }
}

// A crop's or a herd's answers are shared, so they can't know that this product was pooled.
pub fn allowing_for_pool(next: Lead, steps: [Step]) -> Lead {
  if next == :end(:own) and is_pooled(steps) { :end(:own_in_pool) } else { next }
}

pub fn is_pooled(steps: [Step]) -> Bool {
  steps.any(step => step.answer is :choice(:crop_pooled | :milk_pooled | :goods_pooled))
}

spec fn questions_left(next: Lead) -> Int {
  :ask(blank) = next else return 0
  Question.all.size - Int(blank.question)
}

// Where the first `count` steps lead.
pub spec fn lead_after(steps: [Step], count: Int, product: Int, start: Blank) -> Lead? {
  step = steps.get(count - 1) else return Lead.ask(start)
  lead(product, step.blank, step.answer)
}

// Each step is the question that the one before led to, with the answer that was given there.
pub spec fn is_chain(steps: [Step], answers: Answers, product: Int, start: Blank) -> Bool {
  every i in 0..steps.size {
    lead_after(steps, i, product, start) == Lead.ask(steps[i].blank)
      and answers.get(steps[i].blank) == steps[i].answer
  }
}

// A trail skips no question, and stops only at its end or where it has no usable answer.
pub spec fn is_trail(trail: Trail, answers: Answers, product: Int, start: Blank) -> Bool {
  is_chain(trail.steps, answers, product, start)
    and lead_after(trail.steps, trail.steps.size, product, start) is some(last)
    and trail.next == allowing_for_pool(last, trail.steps)
    and if trail.next is :ask(blank) and answers.get(blank) is some(answer) {
      not blank.question.accepts(answer)
    }
}

// Returns none if the blank has no usable answer.
pub spec fn lead_from(answers: Answers, product: Int, blank: Blank) -> Lead? {
  lead(product, blank, try answers.get(blank))
}

// A trail that reaches a blank goes on to wherever the answer there leads.
pub proof fn goes_on_from(
  trail: Trail,
  answers: Answers,
  product: Int,
  start: Blank,
  blank: Blank,
) {
  require is_trail(trail, answers, product, start) and trail.reaches(blank)
  claim match lead_from(answers, product, blank) {
    some(:ask(next)) => trail.reaches(next)
    some(:end(finding)) => trail.next == allowing_for_pool(:end(finding), trail.steps)
    none => trail.next == :ask(blank)
  }
}

pub proof fn reaches_only_its_own_batch(answers: Answers, product: Int, blank: Blank) {
  require blank.question.is_about_a_batch()
  claim if follow(answers, product).reaches(blank) {
    blank.subject is :batch(id, _) and id == product
  }
}

pub proof fn stays_below_its_start(answers: Answers, product: Int, start: Blank, blank: Blank) {
  spec trail = follow_from(answers, product, start)
  claim if trail.reaches(blank) { Int(blank.question) >= Int(start.question) }

  prove every i in 0..trail.steps.size { Int(trail.steps[i].blank.question) >= Int(start.question) }
}

// Answers that are off a trail make no difference to it, whatever they are. So once the answers
// along a trail are put back, the trail is as it was, whatever else was typed in between.
pub proof fn only_its_own_answers_count(
  answers: Answers,
  others: Answers,
  product: Int,
  start: Blank,
) {
  require every blank: Blank {
    if follow_from(answers, product, start).reaches(blank) {
      others.get(blank) == answers.get(blank)
    }
  }

  claim follow_from(others, product, start) == follow_from(answers, product, start)

  // The first trail also fits the other answers. So the two start alike, and neither can stop
  // sooner.
  spec first = follow_from(answers, product, start)
  spec second = follow_from(others, product, start)
  prove is_trail(first, others, product, start)
  spec common = min(first.steps.size, second.steps.size)
  start_alike(first.steps, second.steps, others, product, start, common)
  prove lead_after(first.steps, common, product, start)
    == lead_after(second.steps, common, product, start)
  prove first.steps.size == second.steps.size
}

proof fn start_alike(
  a: [Step],
  b: [Step],
  answers: Answers,
  product: Int,
  start: Blank,
  count: Int,
) {
  require is_chain(a, answers, product, start) and is_chain(b, answers, product, start)
  require 0 <= count <= min(a.size, b.size)
  claim every i in 0..count { a[i] == b[i] }

  if count > 0 { start_alike(a, b, answers, product, start, count - 1) }
}
