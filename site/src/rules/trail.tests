// Gives each answer to the question that the product's trail is waiting on.
fn give(edit answers: Answers, product: Int, given: [Answer]) {
  for answer in given {
    blank = follow(answers, product).open_blank() else panic("the trail has ended")
    answers[blank] = answer
  }
}

fn asked(trail: Trail) -> List<Question> { trail.steps.map(step => step.blank.question) }

fn milled_cider() -> Answers {
  var answers = Answers()
  give(edit answers, 1, [:choice(:made), :choice(:pressed), :choice(:mill), :name("Kessler's")])
  give(edit answers, 1, [
    :choice(:crop_apart), :name("Apples"), :choice(:own_land), :choice(:own_work),
    :choice(:no_top_up),
  ])
  answers
}

test "cider leads to who pressed it, and then to whose apples they were" {
  trail = follow(milled_cider(), 1)
  expect asked(trail)
    == [:route, :process, :press, :mill_name, :crop_batch, :crop_name, :land, :tending, :top_up]
  expect trail.next == :end(:own)
}

test "cheese leads to whose herd gave the milk" {
  var answers = Answers()
  give(edit answers, 1, [
    :choice(:made), :choice(:cultured), :choice(:own_creamery), :name("goats"),
  ])
  expect follow(answers, 1).open_blank() == Blank { subject: :herd("goat"), question: :herd }
}

test "products from one crop share its answers, and those from another don't" {
  var answers = milled_cider()
  give(edit answers, 2, [:choice(:grown), :choice(:from_crop), :name("apple")])
  give(edit answers, 3, [:choice(:grown), :choice(:from_crop), :name("pears")])
  expect follow(answers, 2).next == :end(:own)
  expect follow(answers, 3).open_blank()?.question == :land
}

test "cheese and meat from one herd share its answers, however its name is typed" {
  var answers = Answers()
  give(edit answers, 1, [
    :choice(:made), :choice(:cultured), :choice(:other_creamery), :name("Two Rivers"),
    :choice(:milk_apart), :name("Nubian  goats"),
  ])
  give(edit answers, 2, [:choice(:grown), :choice(:from_animals), :name("nubian goat")])
  expect follow(answers, 1).open_blank()?.question == :herd

  give(edit answers, 2, [:choice(:other_herd), :choice(:farm), :name("Far Farm"), :number(80)])
  expect follow(answers, 1).next == :end(:too_far)
}

test "a changed answer drops what followed from it, and changing back restores that" {
  var answers = milled_cider()
  answers[first_blank(1)] = :choice(:bought)
  give(edit answers, 1, [:choice(:wholesaler)])
  expect asked(follow(answers, 1)) == [:route, :seller]

  answers[first_blank(1)] = :choice(:made)
  expect follow(answers, 1) == follow(milled_cider(), 1)
}

test "another mill doesn't inherit what was said of the first" {
  var answers = milled_cider()
  answers[Blank { subject: :product(1), question: :mill_name }] = :name("Bascom's")
  expect follow(answers, 1).open_blank()?.question == :crop_batch
}

test "a saved answer that doesn't fit its question leaves the trail open" {
  var answers = Answers()
  answers[first_blank(1)] = :choice(:no_top_up)
  expect follow(answers, 1) == Trail { steps: [], next: :ask(first_blank(1)) }
}

test "corn that a tenant grows on the applicant's land isn't the applicant's" {
  var answers = Answers()
  give(edit answers, 1, [:choice(:grown), :choice(:from_crop), :name("corn"), :choice(:own_land)])
  expect follow(answers, 1).open_blank()?.question == :tending

  give(edit answers, 1, [:choice(:others_work), :name("Dunmore Farm"), :number(14)])
  expect follow(answers, 1).next == :end(:nearby)
}

test "irises share the answers about iris, and plumes don't take those about plums" {
  var answers = Answers()
  grown: List<Answer> = [:choice(:grown), :choice(:from_crop)]
  give(edit answers, 1, grown + [:name("iris"), :choice(:other_land), :choice(:wholesaler)])
  give(edit answers, 2, grown + [:name("irises")])
  give(edit answers, 3, grown + [:name("plums"), :choice(:own_land), :choice(:own_work)])
  give(edit answers, 3, [:choice(:no_top_up)])
  give(edit answers, 4, grown + [:name("plumes")])
  expect follow(answers, 2).next == :end(:untraceable)
  expect follow(answers, 4).open_blank()?.question == :land
}

test "two cheeses at one creamery are each asked about their vat, and about its farms" {
  var answers = Answers()
  for cheese in [1, 2] {
    give(edit answers, cheese, [
      :choice(:made), :choice(:cultured), :choice(:other_creamery), :name("Two Rivers"),
    ])
    expect follow(answers, cheese).open_blank()?.question == :milk_batch
    give(edit answers, cheese, [:choice(:milk_pooled)])
    expect follow(answers, cheese).open_blank()?.question == :milk_pool
    give(edit answers, cheese, [:choice(:milk_pool_listed)])
  }
}
