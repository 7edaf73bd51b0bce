// Adding, changing and removing a product's sources.
part of application

// `filing` comes from the trail that the manager saw, which another tab may since have changed.
pub fn Application.put_source(
  edit self,
  filing: Filing,
  source: Source,
  replacing: Subject? = none,
) {
  claim differ_only_in_blend(old @products, @products, filing)
  claim if fails { @products == old @products }
  claim identical(self, Application { ..old self, products: @products })

  position = @position_of(filing.product) else return
  var blend = @products[position].blend(filing.naming)
  blend.put(source, replacing, @first_source_at(filing)?.subject())
  @products[position].blends[filing.naming] = blend
}

fn Application.first_source_at(self, filing: Filing) -> Source? {
  blank = Blank { subject: :product(filing.product), question: filing.naming }
  Step { blank, answer: try @answers.get(blank) }.source()
}

// The answers about its crop or herd stay.
pub fn Application.remove_source(edit self, filing: Filing, subject: Subject) {
  claim differ_only_in_blend(old @products, @products, filing)
  claim every i, product in old @products {
    product.id != filing.product
      or @products[i].blend(filing.naming).added
        == product.blend(filing.naming).added.filter(source => source.subject() != subject)
  }

  claim identical(self, Application { ..old self, products: @products })

  position = @position_of(filing.product) else return
  var blend = @products[position].blend(filing.naming)
  blend.remove(subject)
  @products[position].blends[filing.naming] = blend
}

spec fn differ_only_in_blend(before: [Product], after: [Product], filing: Filing) -> Bool {
  after.size == before.size and every i, product in before {
    if product.id == filing.product {
      keeps_all_but(product, after[i], filing.naming)
    } else {
      after[i] == product
    }
  }
}

spec fn keeps_all_but(before: Product, after: Product, naming: Naming) -> Bool {
  (after.id, after.name, after.sales) == (before.id, before.name, before.sales)
    and after.unfiled == before.unfiled
    and every other: Question {
      other == naming or after.blends.get(other) == before.blends.get(other)
    }
}
