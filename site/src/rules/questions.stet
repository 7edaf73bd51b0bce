// The questions on the form, and the answers that each can take.
import json { Json }
import ./market

pub type Entry = choice | name | percent | miles

// A trail only ever moves down this table. In a prompt, # stands for the name of its subject.
pub table Question | entry: Entry | prompt: Str {
  route            | :choice      | "How do you come by the #?"
  process          | :choice      | "What sort of product is it?"
  press            | :choice      | "Who pressed the #?"
  kitchen          | :choice      | "Whose kitchen cooked the #?"
  creamery         | :choice      | "Who made the #?"
  maker            | :choice      | "Who makes the #?"
  mill_name        | :name        | "Which mill pressed it?"
  packer_name      | :name        | "Which co-packer cooked it?"
  creamery_name    | :name        | "Which creamery made it?"
  maker_name       | :name        | "Which business makes it?"
  crop_batch       | :choice      | "Does # keep your crop apart?"
  milk_batch       | :choice      | "Does # keep your milk apart?"
  goods_batch      | :choice      | "Does # keep your batch apart?"
  crop_pool        | :choice      | "Can # name every farm in the pool, all within {market.radius} miles of the market?"
  milk_pool        | :choice      | "Can # name every farm in the pool, all within {market.radius} miles of the market?"
  goods_pool       | :choice      | "Can # name every farm in the pool, all within {market.radius} miles of the market?"
  harvest          | :choice      | "Is that from a crop, or from animals?"
  crop_name        | :name        | "Which crop is behind the #?"
  milk_name        | :name        | "Which animals gave the milk?"
  animal_name      | :name        | "Which animals gave the #?"
  land             | :choice      | "Whose land grew the #?"
  tending          | :choice      | "Who tends and picks the #?"
  top_up           | :choice      | "Do you buy in any # to mix with your own or to go into your made goods, apart from any listed separately as bought in?"
  top_up_share     | :percent     | "What percentage of the # do you buy in, apart from any listed separately?"
  top_up_seller    | :choice      | "Who sells you the extra #?"
  herd             | :choice      | "Whose # are they?"
  seller           | :choice      | "Who do you buy from?"
  tender_name      | :name        | "Which farm tends the #?"
  top_up_farm_name | :name        | "Which farm grew the extra #?"
  farm_name        | :name        | "Which farm do you buy from?"
  distance         | :miles       | "How many miles is # from the market?"
}

pub table Choice      | question: Question | label: Str                        | hint: Str {
  grown               | :route             | "Grown on our land"               | "Picked, dug or gathered, and sold as it is."
  made                | :route             | "Made from what we grow or raise" | "Cider, jam, cheese, sausage and the like."
  bought              | :route             | "Bought in"                       | "It comes to us ready to sell."
  from_crop           | :harvest           | "A crop"                          | "Fruit, vegetables, grain or flowers."
  from_animals        | :harvest           | "Animals"                         | "Eggs, honey, meat or wool."
  pressed             | :process           | "Cider or juice"                  | "Anything that comes off a press."
  cooked              | :process           | "Preserves or baking"             | "Name one crop, then add every other farm ingredient."
  cultured            | :process           | "Cheese or dairy"                 | "Anything made from milk."
  other_goods         | :process           | "Something else"                  | "Syrup, flour, sausage or candles."
  own_press           | :press             | "We did, on our own press"        | "The fruit never left the farm."
  mill                | :press             | "A cider mill"                    | "We haul fruit there, and bring jugs home."
  home_kitchen        | :kitchen           | "Our home kitchen"                | "The one in the farmhouse."
  rented_kitchen      | :kitchen           | "A commercial kitchen"            | "We do the cooking there ourselves."
  packer              | :kitchen           | "A co-packer's"                   | "Another business cooks it for us."
  own_creamery        | :creamery          | "We did, in our own creamery"     | "Our vat, and our hands."
  other_creamery      | :creamery          | "Another creamery"                | "We send the milk out."
  own_making          | :maker             | "We do"                           | "We make it ourselves."
  other_maker         | :maker             | "Another business"                | "A butcher, a miller or a sugarhouse makes it for us."
  crop_apart          | :crop_batch        | "Yes, ours is its own batch"      | "What we get back is what we brought."
  crop_pooled         | :crop_batch        | "No, it's pooled"                 | "It goes in with other growers' crops."
  milk_apart          | :milk_batch        | "Yes, ours has its own vat"       | "What we get back is what we sent."
  milk_pooled         | :milk_batch        | "No, it's pooled"                 | "It goes in with other farms' milk."
  goods_apart         | :goods_batch       | "Yes, ours is its own batch"      | "What we get back is what we brought."
  goods_pooled        | :goods_batch       | "No, it's pooled"                 | "It goes in with what other farms bring."
  crop_pool_listed    | :crop_pool         | "Yes, it can name them"           | "It will list the growers, and none is too far."
  crop_pool_unlisted  | :crop_pool         | "No, it can't"                    | "Some growers are unknown, or farther away."
  milk_pool_listed    | :milk_pool         | "Yes, it can name them"           | "It will list the farms, and none is too far."
  milk_pool_unlisted  | :milk_pool         | "No, it can't"                    | "Some farms are unknown, or farther away."
  goods_pool_listed   | :goods_pool        | "Yes, it can name them"           | "It will list the farms, and none is too far."
  goods_pool_unlisted | :goods_pool        | "No, it can't"                    | "Some farms are unknown, or farther away."
  own_land            | :land              | "Land that we own"                | "It's on our deed."
  leased_land         | :land              | "Land that we lease"              | "A field, a block or some rows of another farm."
  other_land          | :land              | "Someone else's"                  | "We buy the crop."
  own_work            | :tending           | "We do"                           | "Our crew does the season's work."
  others_work         | :tending           | "Another farm does"               | "Our landlord or our tenant does the season's work."
  no_top_up           | :top_up            | "No, it's all ours"               | "When it's gone, it's gone."
  some_top_up         | :top_up            | "Yes, some"                       | "To cover a frost, a gap or a short year."
  top_up_farm         | :top_up_seller     | "The farm that grew it"           | "We deal with the grower."
  top_up_wholesaler   | :top_up_seller     | "A wholesaler or an auction"      | "We can't say whose it was."
  own_herd            | :herd              | "Ours, on our farm"               | "We own them and look after them."
  boarded_herd        | :herd              | "Ours, boarded elsewhere"         | "We own them, and they live on another farm."
  other_herd          | :herd              | "Someone else's"                  | "We buy what they give."
  farm                | :seller            | "The farm that produced it"       | "We deal with the farmer."
  wholesaler          | :seller            | "A wholesaler or an auction"      | "We can't say whose it was."
}

// Saved applications have these two under other names.
pub Question is Json { tender_name as "landowner_name" }
pub Choice is Json { others_work as "owners_work" }

// A question that names a product's first source.
pub type Naming = Question where it is :crop_name | :milk_name | :animal_name

pub type Answer = choice(Choice) | name(Text) | number(Int)

// What a question is about. A crop, a herd or a business is known by the key of its name, so every
// trail that reaches that name finds the same answers. A batch is one product's, at one processor.
pub type Subject =
  | product(Int)
  | batch(product: Int, processor: Text)
  | crop(Text)
  | herd(Text)
  | business(Text)

// A place on the form that holds one answer.
pub data Blank { subject: Subject, question: Question }

pub fn Question.choices(self) -> List<Choice> {
  Choice.all.filter(choice => choice.question == self)
}

// Whether a processor keeps one product apart, and whether it can name a pool's farms.
pub spec fn Question.is_about_a_batch(self) -> Bool {
  self is :crop_batch | :milk_batch | :goods_batch | :crop_pool | :milk_pool | :goods_pool
}

pub fn Question.accepts(self, answer: Answer) -> Bool {
  match answer {
    :choice(choice) => choice.question == self
    :name(name) => @entry == :name and not name.is_blank()
    :number(number) if @entry == :percent => 1 <= number <= 100
    :number(number) => @entry == :miles and number >= 0
  }
}

test "a question has choices just when it's answered by choosing" {
  for question in Question.all {
    expect if question.entry == :choice {
      question.choices().size >= 2
    } else {
      question.choices().is_empty()
    }
  }
}

expect Question.press.accepts(:choice(:mill))
expect not Question.press.accepts(:choice(:own_land))
expect not Question.farm_name.accepts(:name(" "))
expect not Question.top_up_share.accepts(:number(101))
expect not Question.distance.accepts(:number(-1))
