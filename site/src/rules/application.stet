// One farm's application: what it means to sell, and everything that it has answered.
import json { Json }
import ./names
import ./questions { Answer, Blank }
import ./trail { Answers, Trail }

pub const max_sales = 1_000_000

// A product's expected sales for the season, in whole dollars.
pub type Sales = Int where 1 <= it <= max_sales

pub data Product { key id: Int, name: Text, sales: Sales }
pub type NameProblem = blank | taken

pub type Application {
  pub farm: Text = "",
  pub readonly products: List<Product> = [],
  pub readonly answers: Answers = Map(),
  next_id: Int = 1,
}
  // No product is listed twice.
  // allow(slow-guard): A stall has a few dozen products at most.
  claim every later in 0..@products.size {
    every earlier in 0..later { @products[earlier].id != @products[later].id }
  }
  claim every product in @products { product.id < @next_id }

pub Application is Json

pub fn Application.new() -> Application { Application {} }

pub fn Application.trail(self, product: Int) -> Trail { trail.follow(@answers, product) }

pub fn Application.answer(edit self, blank: Blank, answer: Answer) {
  claim @answers.get(blank) == answer and @products == old @products

  // Nothing else that was typed is lost.
  claim every other: Blank {
    other == blank or @answers.get(other) == (old @answers).get(other)
  }

  @answers[blank] = answer
}

// Returns the new product's id. Ids aren't reused, so it can't inherit a removed product's answers.
pub fn Application.add(edit self, name: Str, sales: Sales) -> Int {
  id = @next_id
  product = Product { id, name: @checked_name(id, name), sales }
  @next_id += 1
  @products.push(product)
  id
}

pub fn Application.rename(edit self, id: Int, name: Str) {
  position = @position_of(id) else return
  @products[position].name = @checked_name(id, name)
}

pub fn Application.set_sales(edit self, id: Int, sales: Sales) {
  position = @position_of(id) else return
  @products[position].sales = sales
}

// The product's answers stay, so that `put_back` brings its trail back with it.
pub fn Application.remove(edit self, id: Int) -> Product? { @products.remove(try @position_of(id)) }

pub fn Application.put_back(edit self, product: Product) {
  if product.id >= @next_id or @position_of(product.id) is not none { return }
  name = @checked_name(product.id, product.name)
  @products.insert(@products.count(other => other.id < product.id), Product { ..product, name })
}

fn Application.position_of(self, id: Int) -> Size? {
  @products.find_where(product => product.id == id)
}

fn Application.checked_name(self, id: Int, typed: Str) -> Text {
  name = names.tidy(typed)
  if name.is_empty() { fail NameProblem.blank }
  if @products.any(other => other.id != id and names.key(other.name) == names.key(name)) {
    fail NameProblem.taken
  }

  name
}

// Changing an answer, and then changing it back, leaves every product's trail as it was.
pub proof fn going_back_restores(
  start: Application,
  blank: Blank,
  first: Answer,
  second: Answer,
  product: Int,
) {
  require start.answers.get(blank) == first
  claim answered(answered(start, blank, second), blank, first).trail(product)
    == start.trail(product)

  spec restored = answered(answered(start, blank, second), blank, first)
  trail.only_its_own_answers_count(start.answers, restored.answers, product)
}

fn answered(take application: Application, blank: Blank, answer: Answer) -> Application {
  application.answer(blank, answer)
  application
}
