// One farm's application: what it means to sell, what it has answered and what it has handed in.
import fields { Fields }
import json { Json }
import ./blend { Blend, Source }
import ./names
import ./papers { Requirement }
import ./questions { Answer, Blank, Question, Subject }
import ./ticks { Ticks }
import ./trail { Answers, Step, Trail, follow_from }

pub const max_sales = 1_000_000

// A product's expected sales for the season, in whole dollars.
pub type Sales = Int where 1 <= it <= max_sales

// Added sources are filed under the question that named the first source. An earlier release's are
// `unfiled` until some question does.
pub data Product {
  key id: Int,
  name: Text,
  sales: Sales,
  blends: Map<Question, Blend> = Map(),
  unfiled: Blend = Blend(),
}

pub Product is Json { unfiled as "blend" }

pub Product is Fields {
  skip blends
  skip unfiled
}

// The sources that are filed under a question, or under none.
pub fn Product.blend(self, naming: Question?) -> Blend {
  question = naming else return @unfiled
  @blends.get(question) else Blend()
}

fn Product.set_blend(edit self, naming: Question?, take blend: Blend) {
  if naming is some(question) { @blends[question] = blend } else { @unfiled = blend }
}

fn Product.filed(self, answers: Answers) -> Product {
  claim (result.id, result.name, result.sales) == (@id, @name, @sales)
  claim if @unfiled.added.is_empty() { identical(result, self) }

  // Sources that have been filed never move to another question.
  claim every naming: Question {
    @blend(naming).added.is_empty() or result.blend(naming) == @blend(naming)
  }

  if @unfiled.added.is_empty() { return self }
  naming = trail.follow(answers, @id).naming() else return self
  if not @blend(naming).added.is_empty() { return self }

  var product = Product { ..self, unfiled: Blend() }
  product.set_blend(naming, @unfiled)
  product
}

pub type NameProblem = blank | taken

pub type Application {
  pub farm: Text = "",
  pub readonly products: List<Product> = [],
  pub readonly answers: Answers = Map(),
  pub readonly ticks: Ticks = Ticks(),
  next_id: Int = 1,
}
  // No product is listed twice, and they stay in the order that they were added.
  // allow(slow-guard): A stall has a few dozen products at most.
  claim every later in 0..@products.size {
    every earlier in 0..later { @products[earlier].id < @products[later].id }
  }
  claim every product in @products { product.id < @next_id }

// older_save.stet reads the ticks that earlier releases saved.
pub Application is Json { removed = ["received"] }

pub fn Application.new() -> Application {
  claim result.ticks == Ticks()

  Application {}
}

pub fn Application.trail(self, product: Int) -> Trail { trail.follow(@answers, product) }

pub fn Application.answer(edit self, blank: Blank, answer: Answer) {
  claim @answers.get(blank) == answer
  claim @products == (old @products).map(product => product.filed(@answers))
  claim identical(self, Application { ..old self, answers: @answers, products: @products })

  // Nothing else that was typed is lost.
  claim every other: Blank {
    other == blank or @answers.get(other) == (old @answers).get(other)
  }

  @answers[blank] = answer
  @file_sources()
}

pub fn Application.file_sources(edit self) {
  @products = @products.map(product => product.filed(@answers))
}

pub fn Application.set_received(edit self, shown: Requirement, is_received: Bool) {
  claim if is_received { @ticks.is_received(shown) }
  claim identical(self, Application { ..old self, ticks: @ticks })

  @ticks.set_received(shown, is_received)
}

// Whether the manager has to be asked before the application takes this name.
pub fn Application.may_be_another_farm(self, name: Str) -> Bool {
  @answers.size > 0 and names.key(name) != names.key(@farm)
}

// Names the farm, unless that would need a question.
pub fn Application.set_farm(edit self, name: Str) {
  claim @farm == if (old self).may_be_another_farm(name) { old @farm } else { name }
  claim identical(self, Application { ..old self, farm: @farm })

  // One farm's answers never come to stand under another's name, or under none.
  claim @answers.size == 0 or names.key(@farm) == names.key(old @farm)

  if not @may_be_another_farm(name) { @farm = name }
}

// Acts on the manager's reply to a question, if this is the very application that it was about.
pub fn Application.replace(edit self, asked_about: Application, next: Application) -> Bool {
  claim result == (old self == asked_about)
  claim if result { self == next } else { identical(self, old self) }

  if self != asked_about { return false }
  self = next
  true
}

// A farm that has no name is known only by its answers. An application with no answers is nobody's
// yet, since it can be renamed without a question.
pub fn Application.is_same_farm_as(self, other: Application) -> Bool {
  name = names.key(@farm)
  @answers.size > 0
    and name == names.key(other.farm)
    and (not name.is_empty() or @answers == other.answers)
}

// Returns the new product's id. Ids aren't reused, so it can't inherit a removed product's answers.
pub fn Application.add(edit self, name: Str, sales: Sales) -> Int {
  claim succeeds == is_free_name(old @products, old @next_id, name)
  claim if fails {
    identical(self, old self)
  } else {
    result == old @next_id
      and @products == old @products + [Product { id: result, name: names.tidy(name), sales }]
      and identical(self, Application { ..old self, products: @products, next_id: @next_id })
  }

  id = @next_id
  product = Product { id, name: @checked_name(id, name), sales }
  @next_id += 1
  @products.push(product)
  id
}

pub fn Application.rename(edit self, id: Int, name: Str) {
  claim fails == (lists(old @products, id) and not is_free_name(old @products, id, name))
  claim if fails {
    @products == old @products
  } else {
    @products == (old @products).map(it => if it.id == id {
      Product { ..it, name: names.tidy(name) }
    } else {
      it
    })
  }

  claim identical(self, Application { ..old self, products: @products })

  position = @position_of(id) else return
  @products[position].name = @checked_name(id, name)
}

pub fn Application.set_sales(edit self, id: Int, sales: Sales) {
  claim @products
    == (old @products).map(it => if it.id == id { Product { ..it, sales } } else { it })
  claim identical(self, Application { ..old self, products: @products })

  position = @position_of(id) else return
  @products[position].sales = sales
}

// `naming` is the question that named the first source, on the trail that the manager saw.
pub fn Application.put_source(
  edit self,
  id: Int,
  naming: Question?,
  source: Source,
  replacing: Subject? = none,
) {
  claim differ_only_in_blend(old @products, @products, id, naming)
  claim if fails { @products == old @products }
  claim identical(self, Application { ..old self, products: @products })

  position = @position_of(id) else return
  var blend = @products[position].blend(naming)
  blend.put(source, replacing, @source_named(id, naming)?.subject())
  @products[position].set_blend(naming, blend)
}

fn Application.source_named(self, id: Int, naming: Question?) -> Source? {
  blank = Blank { subject: :product(id), question: try naming }
  Step { blank, answer: try @answers.get(blank) }.source()
}

// The answers about its crop or herd stay.
pub fn Application.remove_source(edit self, id: Int, naming: Question?, subject: Subject) {
  claim differ_only_in_blend(old @products, @products, id, naming)
  claim every i, product in old @products {
    product.id != id
      or @products[i].blend(naming).added
        == product.blend(naming).added.filter(source => source.subject() != subject)
  }

  claim identical(self, Application { ..old self, products: @products })

  position = @position_of(id) else return
  var blend = @products[position].blend(naming)
  blend.remove(subject)
  @products[position].set_blend(naming, blend)
}

// The product's answers stay, so that `put_back` brings its trail back with it.
pub fn Application.remove(edit self, id: Int) -> Product? {
  claim match result {
    some(product) => product.id == id and is_inserted(product, @products, old @products)
    none => @products == old @products
  }

  claim not lists(@products, id)
  claim identical(self, Application { ..old self, products: @products })

  @products.remove(try @position_of(id))
}

pub fn Application.put_back(edit self, product: Product) {
  spec is_missing = product.id < old @next_id and not lists(old @products, product.id)
  claim fails == (is_missing and not is_free_name(old @products, product.id, product.name))
  claim if succeeds and is_missing {
    is_inserted(product, old @products, @products)
  } else {
    @products == old @products
  }

  claim identical(self, Application { ..old self, products: @products })

  if product.id >= @next_id or @position_of(product.id) is not none { return }
  _ = @checked_name(product.id, product.name)
  position = @products.find_where(other => other.id > product.id) else @products.size
  @products.insert(position, product)
}

spec fn lists(products: [Product], id: Int) -> Bool {
  any product in products { product.id == id }
}

// Whether `longer` is `shorter` with just this product put in somewhere.
spec fn is_inserted(product: Product, shorter: [Product], longer: [Product]) -> Bool {
  any at in 0..=shorter.size { longer == shorter[..at] + [product] + shorter[at..] }
}

spec fn differ_only_in_blend(
  before: [Product],
  after: [Product],
  id: Int,
  naming: Question?,
) -> Bool {
  after.size == before.size and every i, product in before {
    if product.id == id { keeps_all_but(product, after[i], naming) } else { after[i] == product }
  }
}

spec fn keeps_all_but(before: Product, after: Product, naming: Question?) -> Bool {
  (after.id, after.name, after.sales) == (before.id, before.name, before.sales)
    and every other: Question? { other == naming or after.blend(other) == before.blend(other) }
}

spec fn is_free_name(products: [Product], id: Int, typed: Str) -> Bool {
  name = names.tidy(typed)
  not name.is_empty()
    and every other in products { other.id == id or names.key(other.name) != names.key(name) }
}

fn Application.position_of(self, id: Int) -> Size? {
  @products.find_where(product => product.id == id)
}

fn Application.checked_name(self, id: Int, typed: Str) -> Text {
  name = names.tidy(typed)
  if name.is_empty() { fail NameProblem.blank }
  if @products.any(other => other.id != id and names.key(other.name) == names.key(name)) {
    fail NameProblem.taken
  }

  name
}

// Changing an answer, and then changing it back, leaves every trail as it was, wherever it begins.
pub proof fn going_back_restores(
  start: Application,
  blank: Blank,
  first: Answer,
  second: Answer,
  product: Int,
  beginning: Blank,
) {
  spec restored = answered(answered(start, blank, second), blank, first)

  require start.answers.get(blank) == first

  claim follow_from(restored.answers, product, beginning)
    == follow_from(start.answers, product, beginning)

  trail.only_its_own_answers_count(start.answers, restored.answers, product, beginning)
}

// It leaves the ticks and the added sources as they were too, once an earlier save's are filed.
pub proof fn going_back_restores_the_rest(
  start: Application,
  blank: Blank,
  first: Answer,
  second: Answer,
) {
  spec restored = answered(answered(start, blank, second), blank, first)

  require start.answers.get(blank) == first
  require every product in start.products { product.unfiled.added.is_empty() }

  claim restored == start
}

// An answer about one product's batch never changes another product's trail.
pub proof fn a_batch_speaks_for_one_product(
  start: Application,
  product: Int,
  other: Int,
  blank: Blank,
  answer: Answer,
) {
  require product != other and start.trail(product).reaches(blank)
  require blank.question is :crop_batch | :milk_batch | :goods_batch | :crop_pool | :milk_pool
    | :goods_pool
  claim answered(start, blank, answer).trail(other) == start.trail(other)

  trail.reaches_only_its_own_batch(start.answers, product, blank)

  // The blank is filed under the first product, so the other's trail can't reach it.
  trail.reaches_only_its_own_batch(start.answers, other, blank)
  trail.only_its_own_answers_count(
    start.answers,
    answered(start, blank, answer).answers,
    other,
    trail.first_blank(other),
  )
}

// Nor does it change any added source's trail, which begins below those questions.
pub proof fn a_batch_speaks_for_no_source(
  start: Application,
  product: Int,
  beginning: Blank,
  blank: Blank,
  answer: Answer,
) {
  spec changed = answered(start, blank, answer)

  require beginning.question is :land | :herd
  require blank.question is :crop_batch | :milk_batch | :goods_batch | :crop_pool | :milk_pool
    | :goods_pool

  claim follow_from(changed.answers, product, beginning)
    == follow_from(start.answers, product, beginning)

  trail.stays_below_its_start(start.answers, product, beginning, blank)
  trail.only_its_own_answers_count(start.answers, changed.answers, product, beginning)
}

fn answered(take application: Application, blank: Blank, answer: Answer) -> Application {
  application.answer(blank, answer)
  application
}

// Removing a product and putting it back leaves the whole application as it was.
pub proof fn undo_restores(start: Application, id: Int) {
  claim if removed_and_put_back(start, id) returns restored { identical(restored, start) }
}

fn removed_and_put_back(take application: Application, id: Int) -> Application {
  if application.remove(id) is some(product) { application.put_back(product) }
  application
}
