import ../desk
import ../drafts
import ../rules/application { NameProblem }
import ../rules/product { Sales, max_sales }
import ../words { dollars }
import ./figures { read_dollars }

pub const sales_advice = "Give the sales in whole dollars, from $1 to {dollars(max_sales)}."

pub table name_advice(problem: NameProblem) -> Str {
  :blank => "Give the product a name."
  :taken => "That product is already listed."
}

pub view NewProduct() {
  live name = drafts.of_text(:product_name, "")
  live sales = drafts.of_text(:product_sales, "")
  var problem: Text? = none

  fn refuse(advice: Str, field: Str) {
    @problem = advice
    Window.focus(field)
  }

  fn submit() {
    if @name.typed.is_blank() { return refuse(name_advice(:blank), "new-name") }
    amount = read_sales(@sales.typed) else return refuse(sales_advice, "new-sales")
    desk.add(@name.typed, amount) catch refusal { return refuse(name_advice(refusal), "new-name") }
    @name.set("")
    @sales.set("")
    @problem = none
    Window.focus("new-name")
  }

  <form on.submit={submit()}>
    <label>
      "New product"
      <input id="new-name" autocomplete="off" value={@name.typed} on.input={@name.set(value)}/>
    </label>
    <label>
      "Season's sales, $"
      <input
        id="new-sales"
        autocomplete="off"
        inputmode="numeric"
        value={@sales.typed}
        on.input={@sales.set(value)}
      />
    </label>
    <button>"Add"</button>
    if @problem is some(advice) { <p class="problem" role="alert">{advice}</p> }
  </form>
}

pub fn read_sales(typed: Str) -> Sales? { Sales.of(try read_dollars(typed)) }

expect read_sales(" $1,500") == 1500
expect read_sales("15,50") is none
expect read_sales("0") is none
expect read_sales("1000001") is none
