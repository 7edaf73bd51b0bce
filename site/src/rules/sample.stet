// The half-finished application that a first visit opens on.
import ./application { Application }
import ./product { Sales }
import ./questions { Answer }

pub fn orchard() -> Application {
  var form = Application(farm: "Crabtree Hill Orchard")
  enter(
    edit form,
    "Apples",
    14_000,
    grown("apples") + [:choice(:own_land), :choice(:own_work), :choice(:no_top_up)],
  )
  enter(edit form, "Sweet cider", 8_000, [:choice(:made), :choice(:pressed)])
  enter(edit form, "Apple butter", 2_500, [
    :choice(:made), :choice(:cooked), :choice(:home_kitchen), :name("apples"),
  ])
  enter(edit form, "Peaches", 4_500, grown("peaches") + [:choice(:leased_land), :choice(:own_work)])

  // The orchard calls these its own, but the trail shows that a neighbor grows them.
  enter(
    edit form,
    "Sour cherries",
    3_500,
    grown("cherries")
      + [:choice(:leased_land), :choice(:others_work), :name("Voss Farm"), :number(9)],
  )
  enter(edit form, "Sweet corn", 6_000, [
    :choice(:bought), :choice(:farm), :name("Dunmore Farm"), :number(14),
  ])
  enter(edit form, "Cheddar", 3_000, [
    :choice(:made), :choice(:cultured), :choice(:own_creamery), :name("cows"),
  ])
  enter(edit form, "Maple syrup", 2_500, [:choice(:bought), :choice(:wholesaler)])
  enter(edit form, "Apple pies", 4_000, [
    :choice(:made), :choice(:cooked), :choice(:home_kitchen), :name("apples"),
  ])
  form
}

fn grown(crop: Str) -> List<Answer> { [:choice(:grown), :choice(:from_crop), :name(crop)] }

// Adds a product, and gives each answer to the question that its trail is then waiting on.
pub fn enter(edit form: Application, name: Str, sales: Sales, answers: [Answer]) {
  id = form.add(name, sales) catch _ { panic("the name is blank or taken") }
  for answer in answers {
    blank = form.trail(id).open_blank() else panic("the trail has ended")
    if not blank.question.accepts(answer) { panic("the answer doesn't fit") }
    form.answer(blank, answer)
  }
}

test "the orchard has left three trails open" {
  form = orchard()
  open = form.products.filter_map(product => form.trail(product.id).open_blank()?.question)
  expect open == [:press, :top_up, :herd]
}
