import ./rules/application { Application }
import ./rules/fixtures { all_ours, apples_and_cider, blend_in, eggs_and_salsa }
import ./rules/questions { Answer }
import ./rules/review { review }
import ./rules/routes { every_route }
import ./rules/sample { enter }

fn traced(answers: [Answer]) -> Item {
  var form = Application()
  enter(edit form, "Sweet cider", 100, answers)
  review(form).items[0]
}

fn next_prompt(answers: [Answer]) -> Text? {
  item = traced(answers)
  prompt(item, try item.trail().open_blank())
}

const milled: List<Answer> = [:choice(:made), :choice(:pressed), :choice(:mill), :name("Kessler's")]

const plums: List<Answer> = [
  :choice(:grown), :choice(:from_crop), :name("Plums"), :choice(:own_land), :choice(:own_work),
]

test "a question names the product, the mill or the crop that it's about" {
  expect next_prompt(milled[..2]) == "Who pressed the sweet cider?"
  expect next_prompt(milled) == "Does Kessler's keep your crop apart?"
  expect next_prompt(milled + [:choice(:crop_apart), :name("Pears")])
    == "Whose land grew the pears?"
}

test "a finding gives the answer that decided it, and the source" {
  expect finding_text(traced([:choice(:bought), :choice(:farm), :name("Kessler's"), :number(1)]))
    == "Bought ready to sell. From Kessler's, 1 mile away."
  expect finding_text(traced([:choice(:bought), :choice(:farm), :name("Far Farm"), :number(80)]))
    == "Bought ready to sell. Far Farm is 80 miles away, and the limit is 50."
  expect finding_text(traced(plums + [:choice(:some_top_up), :number(10)]))
    == "The trail ends at the farm's own plums."
  expect finding_text(
    traced(plums + [:choice(:some_top_up), :number(40), :choice(:top_up_wholesaler)])
  ) == "The farm buys in 40% of its plums. The trail goes cold at a wholesaler."
}

test "a pooled product's finding tells of the pool, and then of the grower's part" {
  pooled = milled + [:choice(:crop_pooled), :choice(:crop_pool_listed)] + plums[2..]
  expect finding_text(traced(pooled + [:choice(:some_top_up), :number(10)]))
    == "Pooled with other growers' crops. The pool's farms are nearby, and this farm's part is from its own plums."
  expect finding_text(
    traced(pooled + [:choice(:some_top_up), :number(11), :choice(:top_up_wholesaler)])
  )
    == "Pooled with other growers' crops. The farm buys in 11% of its plums. The trail goes cold at a wholesaler."
}

test "on every route, a question names its subject, and resale is put down to its pool or source" {
  for item in every_route() {
    var latest_name = ""
    for step in item.trail().steps {
      expected = if step.blank.subject is :product(_) { "anything" } else { latest_name }
      expect subject_name(item, step.blank.subject) == expected
      if step.answer is :name(name) { latest_name = name }
    }

    causes = item.trail().steps.filter_map(step => why_resale(item, step))
    if item.bought > 0 {
      has_two_causes = trail.is_pooled(item.trail().steps)
        and item.trail().next is not :end(:own_in_pool | :unlisted_pool)
      expect causes.size == if has_two_causes { 2 } else { 1 }
      expect finding_text(item).starts_with(causes.join(" "))
    } else {
      expect finding_text(item) == "The trail ends at the farm's own {latest_name}."
    }
  }
}

test "a blend's ruling gives its bought dollars, and names just the sources behind them" {
  expect ruling_text(review(eggs_and_salsa()).items[1])
    == [
      "The farm buys in 15% of its tomatoes. From Voss Farm, 9 miles away.",
      "Someone else grew the peppers. From Voss Farm, 9 miles away.",
      "$391 of its $1,001 is bought in.",
    ].join(" ")

  var form = apples_and_cider()
  blend_in(edit form, 2, "Pears", 25, all_ours)
  expect ruling_text(review(form).items[1]) == "The trail ends at the farm's own apples and pears."
}

test "a blend that isn't allowed names each source that isn't, and no other" {
  var form = eggs_and_salsa()
  blend_in(edit form, 2, "limes", 2, [:choice(:other_land), :choice(:wholesaler)])
  blend_in(edit form, 2, "garlic", 2, [])
  blend_in(edit form, 2, "corn", 2, [
    :choice(:other_land), :choice(:farm), :name("Far Farm"), :number(80),
  ])
  expect ruling_text(review(form).items[1])
    == [
      "Someone else grew the limes. The trail goes cold at a wholesaler.",
      "Someone else grew the corn. Far Farm is 80 miles away, and the limit is 50.",
    ].join(" ")
}
