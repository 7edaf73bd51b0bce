// Listing, changing and removing an application's products.
part of application

pub type NameProblem = blank | taken

// Returns the new product's id. Ids aren't reused, so it can't inherit a removed product's answers.
pub fn Application.add(edit self, name: Str, sales: Sales) -> Int {
  claim succeeds == is_free_name(old @products, old @next_id, name)
  claim if fails {
    identical(self, old self)
  } else {
    result == old @next_id
      and @products == old @products + [Product { id: result, name: names.tidy(name), sales }]
      and identical(self, Application { ..old self, products: @products, next_id: @next_id })
  }

  id = @next_id
  product = Product { id, name: @checked_name(id, name), sales }
  @next_id += 1
  @products.push(product)
  id
}

pub fn Application.rename(edit self, id: Int, name: Str) {
  claim fails == (lists(old @products, id) and not is_free_name(old @products, id, name))
  claim if fails {
    @products == old @products
  } else {
    @products == (old @products).map(it => if it.id == id {
      Product { ..it, name: names.tidy(name) }
    } else {
      it
    })
  }

  claim identical(self, Application { ..old self, products: @products })

  position = @position_of(id) else return
  @products[position].name = @checked_name(id, name)
}

pub fn Application.set_sales(edit self, id: Int, sales: Sales) {
  claim @products
    == (old @products).map(it => if it.id == id { Product { ..it, sales } } else { it })
  claim identical(self, Application { ..old self, products: @products })

  position = @position_of(id) else return
  @products[position].sales = sales
}

// The product's answers stay, so that `put_back` brings its trail back with it.
pub fn Application.remove(edit self, id: Int) -> Product? {
  claim match result {
    some(product) => product.id == id and is_inserted(product, @products, old @products)
    none => @products == old @products
  }

  claim not lists(@products, id)
  claim identical(self, Application { ..old self, products: @products })

  @products.remove(try @position_of(id))
}

pub fn Application.put_back(edit self, product: Product) {
  spec is_missing = product.id < old @next_id and not lists(old @products, product.id)
  claim fails == (is_missing and not is_free_name(old @products, product.id, product.name))
  claim if succeeds and is_missing {
    is_inserted(product, old @products, @products)
  } else {
    @products == old @products
  }

  claim identical(self, Application { ..old self, products: @products })

  if product.id >= @next_id or @position_of(product.id) is not none { return }
  _ = @checked_name(product.id, product.name)
  position = @products.find_where(other => other.id > product.id) else @products.size
  @products.insert(position, product)
}

spec fn lists(products: [Product], id: Int) -> Bool {
  any product in products { product.id == id }
}

// Whether `longer` is `shorter` with just this product put in somewhere.
spec fn is_inserted(product: Product, shorter: [Product], longer: [Product]) -> Bool {
  any at in 0..=shorter.size { longer == shorter[..at] + [product] + shorter[at..] }
}

spec fn is_free_name(products: [Product], id: Int, typed: Str) -> Bool {
  name = names.tidy(typed)
  not name.is_empty()
    and every other in products { other.id == id or names.key(other.name) != names.key(name) }
}

fn Application.position_of(self, id: Int) -> Size? {
  @products.find_where(product => product.id == id)
}

fn Application.checked_name(self, id: Int, typed: Str) -> Text {
  name = names.tidy(typed)
  if name.is_empty() { fail NameProblem.blank }
  if @products.any(other => other.id != id and names.key(other.name) == names.key(name)) {
    fail NameProblem.taken
  }

  name
}
