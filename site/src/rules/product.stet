// One product on the stall, with the sources that have been added to it.
import fields { Fields }
import json { Json }
import ./blend { Blend }
import ./questions { Question }
import ./trail { Answers }

pub const max_sales = 1_000_000

// A product's expected sales for the season, in whole dollars.
pub type Sales = Int where 1 <= it <= max_sales

// Added sources are filed under the question that named the first source. An earlier release's are
// `unfiled` until some question does.
pub data Product {
  key id: Int,
  name: Text,
  sales: Sales,
  blends: Map<Question, Blend> = Map(),
  unfiled: Blend = Blend(),
}

pub Product is Json { unfiled as "blend" }

pub Product is Fields {
  skip blends
  skip unfiled
}

// The sources that are filed under a question, or under none.
pub fn Product.blend(self, naming: Question?) -> Blend {
  question = naming else return @unfiled
  @blends.get(question) else Blend()
}

internal fn Product.set_blend(edit self, naming: Question?, take blend: Blend) {
  if naming is some(question) { @blends[question] = blend } else { @unfiled = blend }
}

internal fn Product.filed(self, answers: Answers) -> Product {
  claim (result.id, result.name, result.sales) == (@id, @name, @sales)
  claim if @unfiled.added.is_empty() { identical(result, self) }

  // Sources that have been filed never move to another question.
  claim every naming: Question {
    @blend(naming).added.is_empty() or result.blend(naming) == @blend(naming)
  }

  if @unfiled.added.is_empty() { return self }
  naming = trail.follow(answers, @id).naming() else return self
  if not @blend(naming).added.is_empty() { return self }

  var product = Product { ..self, unfiled: Blend() }
  product.set_blend(naming, @unfiled)
  product
}
