import ./application { Application }
import ./review { review }
import ./sample { enter, orchard }
import ./trail { first_blank }

// Each paper, with how many answers call for it.
fn listed(form: Application) -> List<(Paper, Int)> {
  to_bring(review(form).items).map(needed => (needed.paper, needed.reasons.size))
}

test "a paper is listed once, and an answer that three products share is one reason" {
  expect listed(orchard()) == [
    (:farm_map, 1), (:lease, 2), (:home_kitchen_permit, 2), (:dairy_license, 1),
    (:growers_letter, 2),
  ]
}

test "an answer that's been left behind calls for nothing" {
  var form = Application()
  enter(edit form, "Cider", 100, [:choice(:made), :choice(:pressed), :choice(:own_press)])
  expect listed(form) == [(:juice_license, 1)]
  form.answer(first_blank(1), :choice(:bought))
  expect listed(form) == []
}

test "a product that isn't allowed needs no papers" {
  var form = Application()
  enter(edit form, "Limes", 100, [:choice(:bought), :choice(:farm), :name("Far"), :number(900)])
  expect listed(form) == []
}

test "a mill, a rented kitchen, an extra crop and a herd each call for their own papers" {
  var form = Application()
  enter(edit form, "Perry", 100, [
    :choice(:made), :choice(:pressed), :choice(:mill), :name("Kessler's"), :choice(:crop_apart),
  ])
  expect listed(form) == [(:processors_license, 1), (:batch_record, 1)]

  form = Application()
  enter(edit form, "Jam", 100, [
    :choice(:made), :choice(:cooked), :choice(:rented_kitchen), :name("plums"), :choice(:own_land),
    :choice(:some_top_up),
  ])
  expect listed(form) == [(:farm_map, 1), (:kitchen_agreement, 1), (:top_up_receipts, 1)]

  form = Application()
  enter(edit form, "Eggs", 100, [
    :choice(:grown), :choice(:from_animals), :name("hens"), :choice(:own_herd),
  ])
  expect listed(form) == [(:herd_record, 1)]
  form.answer(form.trail(1).steps[3].blank, :choice(:boarded_herd))
  expect listed(form) == [(:boarding_agreement, 1)]
}
