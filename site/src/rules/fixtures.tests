// Answers and applications that many tests start from. There are no tests here.
import ./application { Application }
import ./blend { Kind, Source }
import ./leads { Lead, lead }
import ./product { Filing }
import ./questions { Answer }
import ./sample { enter }
import ./trail { first_blank, follow_from }

pub const all_ours: List<Answer> = [:choice(:own_land), :choice(:own_work), :choice(:no_top_up)]

pub const our_hens: List<Answer> = [
  :choice(:grown), :choice(:from_animals), :name("hens"), :choice(:own_herd),
]

pub const from_voss: List<Answer> = [
  :choice(:other_land), :choice(:farm), :name("Voss Farm"), :number(9),
]

pub fn filing_of(form: Application, id: Int) -> Filing {
  Filing { product: id, naming: form.trail(id).naming() else panic("no first source is named") }
}

// Adds a source, and gives it as many of these answers as it's asked for.
pub fn blend_in(
  edit form: Application,
  id: Int,
  name: Str,
  percent: Int,
  answers: [Answer],
  kind: Kind = :crop,
) {
  source = Source { kind, name, percent }
  form.put_source(filing_of(form, id), source) catch _ { panic("the source was refused") }
  for answer in answers {
    blank = follow_from(form.answers, id, source.first_blank()).open_blank() else return
    form.answer(blank, answer)
  }
}

// Goes along a product's trail from its first question, giving these answers in place of any
// others.
pub fn retell(edit form: Application, id: Int, answers: [Answer]) {
  var next = Lead.ask(first_blank(id))
  for answer in answers {
    :ask(blank) = next else panic("the trail has ended")
    form.answer(blank, answer)
    next = lead(id, blank, answer) else panic("the answer doesn't fit")
  }
}

// The cider is product 2.
pub fn apples_and_cider() -> Application {
  var form = Application()
  apples: List<Answer> = [:choice(:grown), :choice(:from_crop), :name("apples")]
  enter(edit form, "Apples", 2_000, apples + all_ours)
  enter(edit form, "Cider", 8_000, [
    :choice(:made), :choice(:pressed), :choice(:own_press), :name("apples"),
  ])
  form
}

pub fn cider_with_pears(percent: Int = 25) -> Application {
  var form = apples_and_cider()
  blend_in(edit form, 2, "pears", percent, from_voss)
  form
}

pub fn egg_farm() -> Application {
  var form = Application()
  enter(edit form, "Eggs", 9_000, our_hens)
  form
}

// The salsa is product 2.
pub fn eggs_and_salsa() -> Application {
  var form = egg_farm()
  enter(edit form, "Salsa", 1_001, [
    :choice(:made), :choice(:cooked), :choice(:home_kitchen), :name("tomatoes"), :choice(:own_land),
    :choice(:own_work), :choice(:some_top_up), :number(15), :choice(:top_up_farm),
    :name("Voss Farm"), :number(9),
  ])
  blend_in(edit form, 2, "peppers", 30, from_voss)
  blend_in(edit form, 2, "onions", 10, all_ours)
  form
}

pub fn named(form: Application, farm: Str) -> Application {
  var renamed = form
  renamed.rename_farm(form, farm)
  renamed
}
