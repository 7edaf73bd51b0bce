// Adding, changing and removing a product's sources.
part of application

// `naming` is the question that named the first source, on the trail that the manager saw.
pub fn Application.put_source(
  edit self,
  id: Int,
  naming: Question?,
  source: Source,
  replacing: Subject? = none,
) {
  claim differ_only_in_blend(old @products, @products, id, naming)
  claim if fails { @products == old @products }
  claim identical(self, Application { ..old self, products: @products })

  position = @position_of(id) else return
  var blend = @products[position].blend(naming)
  blend.put(source, replacing, @source_named(id, naming)?.subject())
  @products[position].set_blend(naming, blend)
}

fn Application.source_named(self, id: Int, naming: Question?) -> Source? {
  blank = Blank { subject: :product(id), question: try naming }
  Step { blank, answer: try @answers.get(blank) }.source()
}

// The answers about its crop or herd stay.
pub fn Application.remove_source(edit self, id: Int, naming: Question?, subject: Subject) {
  claim differ_only_in_blend(old @products, @products, id, naming)
  claim every i, product in old @products {
    product.id != id
      or @products[i].blend(naming).added
        == product.blend(naming).added.filter(source => source.subject() != subject)
  }

  claim identical(self, Application { ..old self, products: @products })

  position = @position_of(id) else return
  var blend = @products[position].blend(naming)
  blend.remove(subject)
  @products[position].set_blend(naming, blend)
}

spec fn differ_only_in_blend(
  before: [Product],
  after: [Product],
  id: Int,
  naming: Question?,
) -> Bool {
  after.size == before.size and every i, product in before {
    if product.id == id { keeps_all_but(product, after[i], naming) } else { after[i] == product }
  }
}

spec fn keeps_all_but(before: Product, after: Product, naming: Question?) -> Bool {
  (after.id, after.name, after.sales) == (before.id, before.name, before.sales)
    and every other: Question? { other == naming or after.blend(other) == before.blend(other) }
}
