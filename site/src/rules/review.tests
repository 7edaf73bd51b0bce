import ./fixtures { egg_farm, our_hens }
import ./questions { Answer, Question }
import ./routes { every_route }
import ./sample { enter, orchard }

fn standings(form: Application) -> List<Standing> { review(form).items.map(item => item.standing) }

test "the orchard's stall is over the limit" {
  expect review(orchard()).shares
    == Shares { grown: 14_000, made: 6_500, untraced: 15_500, bought: 12_000 }
  expect standings(orchard()) == [
    :approved, :unfinished, :approved, :unfinished, :over_limit, :over_limit, :unfinished, :barred,
    :approved,
  ]
}

test "one answer about the apples moves every product that's made from them" {
  var form = orchard()
  apples = form.trail(1).steps[3].blank
  form.answer(apples, :choice(:other_land))
  expect review(form).shares == Shares { untraced: 36_000, bought: 12_000 }
  form.answer(Blank { ..apples, question: :seller }, :choice(:wholesaler))
  expect review(form).shares == Shares { untraced: 15_500, bought: 32_500 }
}

test "resale is on hold until the open trails can't take it over the limit" {
  var form = Application()
  enter(edit form, "Corn", 200, [:choice(:bought), :choice(:farm), :name("Dunmore"), :number(5)])
  enter(edit form, "Eggs", 800, our_hens[..3])
  expect standings(form) == [:waiting, :unfinished]
  form.answer(Blank { subject: :herd("hen"), question: :herd }, :choice(:own_herd))
  expect standings(form) == [:approved, :approved]
}

// This judges a trail by what the grower admitted, without knowing where any answer leads.
test "on every route through the form, anything that was bought counts as resale" {
  signs_of_buying: List<Answer> = [
    :choice(:bought), :choice(:crop_pooled), :choice(:milk_pooled), :choice(:goods_pooled),
    :choice(:other_land), :choice(:others_work), :choice(:other_herd),
  ]
  grounds_to_bar: List<Answer> = [
    :choice(:wholesaler), :choice(:top_up_wholesaler), :number(51), :choice(:crop_pool_unlisted),
    :choice(:milk_pool_unlisted), :choice(:goods_pool_unlisted),
  ]

  var asked = Set<Question>()
  for item in every_route() {
    said = item.trail().steps.map(step => step.answer)
    expected: Origin = if said.any(answer => (signs_of_buying + grounds_to_bar).has(answer)) {
      :bought
    } else if said.has(:choice(:grown)) {
      :grown
    } else {
      :made
    }

    expect item.origin == expected
    expect item.bought
      == if expected == :bought { 100 } else if said.has(:number(11)) { 11 } else { 0 }
    expect (item.standing == :barred) == said.any(answer => grounds_to_bar.has(answer))
    for step in item.trail().steps { asked.add(step.blank.question) }
  }

  expect asked.size == Question.all.size
}

test "on every route, what counts as the grower's own was asked about its land or its herd" {
  own = every_route().filter(item => item.bought == 0)

  // Eight routes reach a crop, which has four ways to be yours, and five a herd, which has two.
  expect own.size == 8 * 4 + 5 * 2
  for item in own {
    said = item.trail().steps.map(step => step.answer)
    asked = item.trail().steps.map(step => step.blank.question)
    is_from_animals = said.has(:choice(:from_animals)) or said.has(:choice(:cultured))
    expect asked.has(if is_from_animals { :herd } else { :land })
    expect item.standing == :approved
  }
}

test "perry from a wholesaler's pears isn't allowed, whether the mill pools it or not" {
  var form = egg_farm()
  enter(edit form, "Pears", 500, [
    :choice(:grown), :choice(:from_crop), :name("pears"), :choice(:other_land),
    :choice(:wholesaler),
  ])
  enter(edit form, "Perry", 1_000, [
    :choice(:made), :choice(:pressed), :choice(:mill), :name("Kessler's Mill"),
    :choice(each(:crop_apart, :crop_pooled)),
  ])

  // Whatever else is asked, the fruit is those pears, and there's nothing wrong with the mill.
  while form.trail(3).open_blank() is some(blank) {
    form.answer(blank, match blank.question.entry {
      :name => :name("pears")
      :choice => :choice(blank.question.choices()[0])
      :miles | :percent => :number(1)
    })
  }

  expect standings(form) == [:approved, :barred, :barred]
}

test "a grower may resell a neighbor's apples, and press only their own" {
  var form = Application()
  enter(edit form, "Cider", 5_000, [
    :choice(:made), :choice(:pressed), :choice(:own_press), :name("apples"), :choice(:own_land),
    :choice(:own_work), :choice(:no_top_up),
  ])
  enter(edit form, "Apples", 1_000, [
    :choice(:bought), :choice(:farm), :name("Dunmore Farm"), :number(14),
  ])
  expect standings(form) == [:approved, :approved]
  expect review(form).shares == Shares { made: 5_000, bought: 1_000 }
}

test "a crop that's topped up by more than a tenth is bought in that proportion" {
  var form = Application()
  grown: List<Answer> = [:choice(:grown), :choice(:from_crop)]
  tended: List<Answer> = [:choice(:own_land), :choice(:own_work)]
  enter(edit form, "Apples", 14_000, grown + [:name("apples")] + tended + [:choice(:no_top_up)])
  enter(
    edit form,
    "Peaches",
    4_500,
    grown
      + [:name("peaches")]
      + tended
      + [:choice(:some_top_up), :number(15), :choice(:top_up_farm), :name("Voss Farm"), :number(9)],
  )

  share = Blank { subject: :crop("peach"), question: :top_up_share }
  for (percent, bought) in [(10, 0), (11, 495), (100, 4_500), (15, 675)] {
    form.answer(share, :number(percent))
    expect review(form).shares == Shares { grown: 18_500 - bought, bought }
    expect standings(form) == [:approved, if percent == 100 { :over_limit } else { :approved }]
  }

  form.answer(Blank { ..share, question: :top_up_seller }, :choice(:top_up_wholesaler))
  expect review(form).shares == Shares { grown: 14_000, bought: 4_500 }
  expect standings(form) == [:approved, :barred]
}
