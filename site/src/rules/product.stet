// One product on the stall, with the sources that have been added to it.
import fields { Fields }
import json { Json }
import ./blend { Blend }
import ./questions { Naming, Question }
import ./trail { Trail }

pub const max_sales = 1_000_000

// A product's expected sales for the season, in whole dollars.
pub type Sales = Int where 1 <= it <= max_sales

pub data Product {
  key id: Int,
  name: Text,
  sales: Sales,
  blends: Map<Question, Blend> = Map(),  // Each is filed under a Naming.
  unfiled: Blend = Blend(),  // Only an earlier release's save has these (application/unfiled.stet).
}

pub Product is Json { unfiled as "blend" }

pub Product is Fields {
  skip blends
  skip unfiled
}

// Where added sources are filed: with their product, under the question that named its first
// source. They count while that question names it, and are otherwise set aside. So a cider's pears
// stay out of the cheese that it becomes.
pub data Filing { product: Int, naming: Naming }

pub fn Product.blend(self, naming: Naming) -> Blend { @blends.get(naming) else Blend() }

// The blend that this trail leads to. It's empty until the trail names a first source.
pub fn Product.blend_along(self, trail: Trail) -> Blend {
  claim if trail.naming() is some(named) {
    result == @blend(named)
  } else {
    result.added.is_empty()
  }

  naming = trail.naming() else return Blend()
  @blend(naming)
}
