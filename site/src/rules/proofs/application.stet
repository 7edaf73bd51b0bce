// What a change to an application can't disturb, and what going back restores. Nothing here runs.
part of application

// Changing an answer, and then changing it back, leaves every trail as it was, wherever it begins.
pub proof fn going_back_restores(
  start: Application,
  blank: Blank,
  first: Answer,
  second: Answer,
  product: Int,
  beginning: Blank,
) {
  spec restored = answered(answered(start, blank, second), blank, first)

  require start.answers.get(blank) == first

  claim follow_from(restored.answers, product, beginning)
    == follow_from(start.answers, product, beginning)

  trail.only_its_own_answers_count(start.answers, restored.answers, product, beginning)
}

// It leaves the ticks and the added sources as they were too, once an earlier save's are filed.
pub proof fn going_back_restores_the_rest(
  start: Application,
  blank: Blank,
  first: Answer,
  second: Answer,
) {
  spec restored = answered(answered(start, blank, second), blank, first)

  require start.answers.get(blank) == first
  require every product in start.products { product.unfiled.added.is_empty() }

  claim restored == start
}

// An answer about one product's batch never changes another product's trail.
pub proof fn a_batch_speaks_for_one_product(
  start: Application,
  product: Int,
  other: Int,
  blank: Blank,
  answer: Answer,
) {
  require product != other and start.trail(product).reaches(blank)
  require blank.question.is_about_a_batch()
  claim answered(start, blank, answer).trail(other) == start.trail(other)

  trail.reaches_only_its_own_batch(start.answers, product, blank)

  // The blank is filed under the first product, so the other's trail can't reach it.
  trail.reaches_only_its_own_batch(start.answers, other, blank)
  trail.only_its_own_answers_count(
    start.answers,
    answered(start, blank, answer).answers,
    other,
    trail.first_blank(other),
  )
}

// Nor does it change any added source's trail, which begins below those questions.
pub proof fn a_batch_speaks_for_no_source(
  start: Application,
  product: Int,
  beginning: Blank,
  blank: Blank,
  answer: Answer,
) {
  spec changed = answered(start, blank, answer)

  require beginning.question is :land | :herd
  require blank.question.is_about_a_batch()

  claim follow_from(changed.answers, product, beginning)
    == follow_from(start.answers, product, beginning)

  trail.stays_below_its_start(start.answers, product, beginning, blank)
  trail.only_its_own_answers_count(start.answers, changed.answers, product, beginning)
}

fn answered(take application: Application, blank: Blank, answer: Answer) -> Application {
  application.answer(blank, answer)
  application
}

// Removing a product and putting it back leaves the whole application as it was.
pub proof fn undo_restores(start: Application, id: Int) {
  claim if removed_and_put_back(start, id) returns restored { identical(restored, start) }
}

fn removed_and_put_back(take application: Application, id: Int) -> Application {
  if application.remove(id) is some(product) { application.put_back(product) }
  application
}
