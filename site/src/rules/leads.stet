// Where each answer leads: to another question, or to the end of the trail.
import ./market
import ./names
import ./questions { Answer, Blank, Choice, Question, Subject }

// What a finished trail shows about a product.
pub type Finding =
  | own          // It comes from the applicant's own crop or animals.
  | nearby       // It's bought in, from a named place within the market's radius.
  | own_in_pool  // The applicant's own crop or milk is pooled with nearby farms', so it's resale.
  | too_far
  | untraceable
  | unlisted_pool  // Its processor can't name every farm in the pool, all within the radius.

pub type Lead = ask(Blank) | end(Finding)

fn ask(subject: Subject, question: Question) -> Lead { :ask(Blank { subject, question }) }

// Returns none if the answer doesn't fit the question. `product` is the id of the product that's
// being traced, which a trail comes back to after asking about a mill or a creamery.
pub fn lead(product: Int, blank: Blank, answer: Answer) -> Lead? {
  claim (result is none) == not blank.question.accepts(answer)

  // No trail can go round in a circle.
  claim if result is some(:ask(next)) { Int(next.question) > Int(blank.question) }

  if not blank.question.accepts(answer) { return none }
  match answer {
    :choice(choice) => after_choice(:product(product), blank.subject, choice)
    :name(name) => after_name(product, blank.question, name)
    :number(number) => after_number(blank, number)
  }
}

fn after_choice(product: Subject, subject: Subject, choice: Choice) -> Lead {
  match choice {
    :grown | :own_making | :goods_apart | :goods_pool_listed => ask(product, :harvest)
    :made => ask(product, :process)
    :from_animals => ask(product, :animal_name)
    :pressed => ask(product, :press)
    :cooked => ask(product, :kitchen)
    :cultured => ask(product, :creamery)
    :other_goods => ask(product, :maker)
    :mill => ask(product, :mill_name)
    :packer => ask(product, :packer_name)
    :other_creamery => ask(product, :creamery_name)
    :other_maker => ask(product, :maker_name)
    :from_crop | :own_press | :home_kitchen | :rented_kitchen | :crop_apart | :crop_pool_listed =>
      ask(product, :crop_name)
    :own_creamery | :milk_apart | :milk_pool_listed => ask(product, :milk_name)
    :crop_pooled => ask(subject, :crop_pool)
    :milk_pooled => ask(subject, :milk_pool)
    :goods_pooled => ask(subject, :goods_pool)
    :crop_pool_unlisted | :milk_pool_unlisted | :goods_pool_unlisted => :end(:unlisted_pool)
    :own_land | :leased_land => ask(subject, :tending)
    :own_work => ask(subject, :top_up)
    :others_work => ask(subject, :tender_name)
    :some_top_up => ask(subject, :top_up_share)
    :top_up_farm => ask(subject, :top_up_farm_name)
    :bought | :other_land | :other_herd => ask(subject, :seller)
    :farm => ask(subject, :farm_name)
    :no_top_up | :own_herd | :boarded_herd => :end(:own)
    :wholesaler | :top_up_wholesaler => :end(:untraceable)
  }
}

// What's asked next is filed under the name, so a different name never inherits the answers.
fn after_name(product: Int, question: Question, name: Str) -> Lead {
  match question {
    :crop_name => ask(:crop(names.stem(name)), :land)
    :milk_name | :animal_name => ask(:herd(names.stem(name)), :herd)
    :mill_name | :packer_name => ask(:batch(product, names.key(name)), :crop_batch)
    :creamery_name => ask(:batch(product, names.key(name)), :milk_batch)
    :maker_name => ask(:batch(product, names.key(name)), :goods_batch)
    else => ask(:business(names.key(name)), :distance)
  }
}

fn after_number(blank: Blank, number: Int) -> Lead {
  if blank.question == :distance {
    :end(if number <= market.radius { :nearby } else { :too_far })
  } else if number <= market.top_up_limit {
    :end(:own)
  } else {
    ask(blank.subject, :top_up_seller)
  }
}

// Two products that name the same crop go on to the same blank, and their trails never part again.
// findings.one_source_has_one_finding only says how they end. This adds that they're asked the same
// questions on the way, which is how they come to share answers and papers.
pub proof fn one_crop_has_one_trail(
  first: Int,
  second: Int,
  name: Text,
  blank: Blank,
  answer: Answer,
) {
  claim lead(first, Blank { subject: :product(first), question: :crop_name }, :name(name))
    == lead(second, Blank { subject: :product(second), question: :crop_name }, :name(name))
  claim if Int(blank.question) > Int(Question.crop_name) {
    lead(first, blank, answer) == lead(second, blank, answer)
  }
}

test "a limit is met by a number that's exactly on it" {
  distance = Blank { subject: :business("dunmore"), question: :distance }
  expect lead(1, distance, :number(50)) == some(:end(:nearby))
  expect lead(1, distance, :number(51)) == some(:end(:too_far))

  share = Blank { subject: :crop("plum"), question: :top_up_share }
  expect lead(1, share, :number(10)) == some(:end(:own))
  expect lead(1, share, :number(11)) == ask(:crop("plum"), :top_up_seller)
}
