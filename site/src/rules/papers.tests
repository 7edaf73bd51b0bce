import ./application { Application }
import ./fixtures { our_hens }
import ./questions { Answer }
import ./review { review }
import ./routes { every_route }
import ./sample { enter, orchard }
import ./trail { first_blank }

// Each paper, with how many answers call for it.
fn listed(form: Application) -> List<(Paper, Int)> {
  to_bring(review(form).items).map(needed => (needed.paper, needed.reasons.size))
}

test "a paper is listed once, and an answer that three products share is one reason" {
  expect listed(orchard()) == [
    (:farm_map, 1), (:lease, 2), (:home_kitchen_permit, 2), (:dairy_license, 1),
    (:growers_letter, 2),
  ]
}

test "an answer that's been left behind calls for nothing" {
  var form = Application()
  enter(edit form, "Cider", 100, [:choice(:made), :choice(:pressed), :choice(:own_press)])
  expect listed(form) == [(:juice_license, 1)]
  form.answer(first_blank(1), :choice(:bought))
  expect listed(form) == []
}

test "a product that isn't allowed needs no papers" {
  var form = Application()
  enter(edit form, "Limes", 100, [:choice(:bought), :choice(:farm), :name("Far"), :number(900)])
  expect listed(form) == []
}

test "a mill, a rented kitchen, an extra crop and a herd each call for their own papers" {
  var form = Application()
  enter(edit form, "Perry", 100, [
    :choice(:made), :choice(:pressed), :choice(:mill), :name("Kessler's"), :choice(:crop_apart),
  ])
  expect listed(form) == [(:processors_license, 1), (:batch_record, 1)]

  form = Application()
  enter(edit form, "Jam", 100, [
    :choice(:made), :choice(:cooked), :choice(:rented_kitchen), :name("plums"), :choice(:own_land),
    :choice(:own_work), :choice(:some_top_up),
  ])
  expect listed(form) == [(:farm_map, 1), (:kitchen_agreement, 1), (:top_up_receipts, 1)]

  form = Application()
  enter(edit form, "Eggs", 100, our_hens)
  expect listed(form) == [(:herd_record, 1)]
  form.answer(form.trail(1).steps[3].blank, :choice(:boarded_herd))
  expect listed(form) == [(:boarding_agreement, 1)]
}

// The answers that should call for each paper. On these routes, a name is that of its question.
fn called_for_by(paper: Paper) -> List<Answer> {
  match paper {
    :farm_map => [:choice(:own_land)]
    :lease => [:choice(:leased_land)]
    :herd_record => [:choice(:own_herd)]
    :boarding_agreement => [:choice(:boarded_herd)]
    :juice_license => [:choice(:own_press)]
    :home_kitchen_permit => [:choice(:home_kitchen)]
    :kitchen_agreement => [:choice(:rented_kitchen)]
    :dairy_license => [:choice(:own_creamery)]
    :making_account => [:choice(:own_making)]
    :processors_license => [
      :name("mill_name"), :name("packer_name"), :name("creamery_name"), :name("maker_name"),
    ]
    :batch_record => [:choice(:crop_apart), :choice(:milk_apart), :choice(:goods_apart)]
    :pool_list => [
      :choice(:crop_pool_listed), :choice(:milk_pool_listed), :choice(:goods_pool_listed),
    ]
    :top_up_receipts => [:choice(:some_top_up)]
    :growers_letter => [:name("farm_name"), :name("tender_name"), :name("top_up_farm_name")]
  }
}

test "every route through the form lists just its own papers, each with its answer" {
  for item in every_route() {
    var expected = List<Requirement>()
    for paper in Paper.all {
      reasons = item.trail().steps.filter(step => called_for_by(paper).has(step.answer))
      if item.standing != :barred and not reasons.is_empty() {
        expected.push(Requirement { paper, reasons })
      }
    }

    expect to_bring([item]) == expected
  }
}

test "on every route, made goods that may be sold need one license, permit or account" {
  licenses: List<Paper> = [
    :juice_license, :home_kitchen_permit, :kitchen_agreement, :dairy_license, :making_account,
    :processors_license,
  ]
  for item in every_route().filter(item => item.standing != :barred) {
    expected = if item.trail().steps[0].answer == :choice(:made) { 1 } else { 0 }
    expect to_bring([item]).count(needed => licenses.has(needed.paper)) == expected
  }
}
