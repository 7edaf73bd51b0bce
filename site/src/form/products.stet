// The first step: whose stall it is, and what they mean to sell.
import fields
import icons { Icon }
import extra/data_table
import widgets/toasts
import ../desk
import ../place
import ../rules/product { Product }
import ../rules/review { Standing }
import ../words { dollars }
import ./farm_name { FarmName }
import ./new_product { NewProduct, name_advice, read_sales, sales_advice }
import ./stamp { Stamp }

data Row { product: Product, standing: Standing }
Row is fields.Fields

pub view Products() {
  live columns = [
    data_table.column("product.name", "Product"),
    data_table.column("product.sales", "Sales, $"),
    data_table.column("standing", "Standing"),
    data_table.actions_column("Remove", width: 48),
  ]
  live rows = desk.items.map(item => Row { product: item.product, standing: item.standing })
  live table = data_table.table(@rows, row => "{row.product.id}", @columns, is_paged: false)

  <div class="stack">
    <FarmName/>
    <NewProduct/>
    <data_table.Table
      table={@table}
      label="Products"
      class="products"
      cards={false}
      empty="Nothing is listed yet."
    >
      view cell(row, field) { <Cell row={row} field={field}/> }
    </data_table.Table>
    if not @rows.is_empty() {
      <div class="row">
        <p class="total">
          "{@rows.size.with_noun("product", "products")}, {dollars(desk.shares.total())} in all"
        </p>
        <button class="primary end" on.click={place.go_on()}>"Trace them"</button>
      </div>
    }
  </div>
}

view Cell(row: Row, field: Str) {
  live product = row.product

  fn rename(name: Str) {
    desk.rename(@product.id, name) catch problem {
      toasts.show(name_advice(problem), kind: :warning)
    }
  }

  fn set_sales(typed: Str) {
    sales = read_sales(typed) else return toasts.show(sales_advice, kind: :warning)
    desk.set_sales(@product.id, sales)
  }

  match field {
    "product.name" => <input
      class="name"
      aria-label="Name of {@product.name}"
      value={@product.name}
      on.change={rename(value)}
    />
    "product.sales" => <input
      class="amount"
      aria-label="Sales of {@product.name}"
      inputmode="numeric"
      value={@product.sales.with_commas()}
      on.change={set_sales(value)}
    />
    "standing" => <button
      class="plain"
      aria-label="{row.standing.label}: trace {@product.name}"
      on.click={place.go_to(@product.id)}
    >
      <Stamp standing={row.standing}/>
    </button>
    else => <button
      class="ghost icon small"
      aria-label="Remove {@product.name}"
      on.click={desk.remove(@product.id)}
    >
      <Icon name={icons.x}/>
    </button>
  }
}

// The later steps show this until there's a product.
pub view NothingListed() {
  <div class="empty">
    <p class="lede">"There's nothing on the stall yet."</p>
    <button class="primary" on.click={place.turn_to(:products)}>"List the products"</button>
  </div>
}
