// One farm's application: what it means to sell, what it has answered and what it has handed in.
import json { Json }
import ./blend { Blend, Source }
import ./names
import ./papers { Requirement }
import ./product { Filing, Product, Sales }
import ./questions { Answer, Blank, Naming, Question, Subject }
import ./ticks { Ticks }
import ./trail { Answers, Step, Trail, follow_from }

part application/farm, application/products, application/sources, application/unfiled
part proofs/application

pub type Application {
  pub readonly farm: Text = "",
  pub readonly products: List<Product> = [],
  pub readonly answers: Answers = Map(),
  pub readonly ticks: Ticks = Ticks(),
  next_id: Int = 1,
}
  // No product is listed twice, and they stay in the order that they were added.
  // allow(slow-guard): A stall has a few dozen products at most.
  claim every later in 0..@products.size {
    every earlier in 0..later { @products[earlier].id < @products[later].id }
  }
  claim every product in @products { product.id < @next_id }

// older_save.stet reads the ticks that earlier releases saved.
pub Application is Json { removed = ["received"] }

pub fn Application.new(farm: Str = "") -> Application {
  claim result.ticks == Ticks()

  Application { farm }
}

pub fn Application.trail(self, product: Int) -> Trail { trail.follow(@answers, product) }

pub fn Application.answer(edit self, blank: Blank, answer: Answer) {
  claim @answers.get(blank) == answer
  claim @products == (old @products).map(product => filed(product, @answers))
  claim identical(self, Application { ..old self, answers: @answers, products: @products })

  // Nothing else that was typed is lost.
  claim every other: Blank {
    other == blank or @answers.get(other) == (old @answers).get(other)
  }

  @answers[blank] = answer

  // An earlier release's sources may have been waiting for this answer to name a first source.
  @file_older_sources()
}

pub fn Application.set_received(edit self, shown: Requirement, is_received: Bool) {
  claim if is_received { @ticks.is_received(shown) }
  claim identical(self, Application { ..old self, ticks: @ticks })

  @ticks.set_received(shown, is_received)
}
