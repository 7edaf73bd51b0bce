// A helper for the tests that try every route through the form.
import ./application { Application }
import ./questions { Answer, Question }
import ./review { Item, review }
import ./sample { enter }

// A stall's only product, once for each way that its trail can be finished.
pub fn every_route() -> List<Item> {
  var form = Application()
  enter(edit form, "Anything", 100, [])
  endings(form).map(ending => review(ending).items[0])
}

// An answer of each kind that a question can tell apart.
fn answers_to(question: Question) -> List<Answer> {
  match question.entry {
    :choice => question.choices().map(choice => Answer.choice(choice))
    :name => [:name(question.name)]
    :percent => [:number(10), :number(11)]
    :miles => [:number(50), :number(51)]
  }
}

// Every way to finish the trail of an application's first product.
fn endings(form: Application) -> List<Application> {
  blank = form.trail(1).open_blank() else return [form]
  answers_to(blank.question).flat_map(answer => {
    var answered = copy form
    answered.answer(blank, answer)
    endings(answered)
  })
}
