// The added sources in an earlier release's save, which didn't file them under any question.
//
// They're filed under the question that names the product's first source when the save is opened,
// or else under the next to do so. Until then they're set aside, and can only be removed.
part of application

pub fn Application.file_older_sources(edit self) {
  @products = @products.map(product => filed(product, @answers))
}

fn filed(product: Product, answers: Answers) -> Product {
  claim (result.id, result.name, result.sales) == (product.id, product.name, product.sales)
  claim if product.unfiled.added.is_empty() { identical(result, product) }

  // Sources that have been filed never move to another question.
  claim every question, blend in product.blends {
    blend.added.is_empty() or result.blends.get(question) == blend
  }

  if product.unfiled.added.is_empty() { return product }
  naming = trail.follow(answers, product.id).naming() else return product
  if not product.blend(naming).added.is_empty() { return product }

  var upgraded = Product { ..product, unfiled: Blend() }
  upgraded.blends[naming] = product.unfiled
  upgraded
}

// A save that was edited by hand may also have some under a question that names no source.
pub fn unfiled_sources(product: Product) -> List<Source> {
  var sources = product.unfiled.added
  for question, blend in product.blends {
    if Naming.of(question) is none { sources.extend(blend.added) }
  }

  sources
}

pub fn Application.remove_unfiled(edit self, id: Int, subject: Subject) {
  claim @products
    == (old @products).map(it => if it.id == id { without_unfiled(it, subject) } else { it })
  claim identical(self, Application { ..old self, products: @products })

  position = @position_of(id) else return
  @products[position] = without_unfiled(@products[position], subject)
}

fn without_unfiled(product: Product, subject: Subject) -> Product {
  claim (result.id, result.name, result.sales) == (product.id, product.name, product.sales)
  claim result.unfiled.added == product.unfiled.added.filter(it => it.subject() != subject)
  claim every naming: Naming { result.blend(naming) == product.blend(naming) }

  var left = product
  left.unfiled.remove(subject)
  for question, edit blend in left.blends {
    if Naming.of(question) is none { blend.remove(subject) }
  }

  left
}
