import test_tabs
import ../reading { shares_shown, text_of }
import ../rules/application { Application }
import ../rules/fixtures { our_hens }
import ../rules/sample { enter }
import ../saves { open_with }

with test_tabs

fn topped_up_peaches(sales: Sales, percent: Int) -> Application {
  var form = Application()
  enter(edit form, "Peaches", sales, [
    :choice(:grown), :choice(:from_crop), :name("peaches"), :choice(:own_land), :choice(:own_work),
    :choice(:some_top_up), :number(percent), :choice(:top_up_farm), :name("Voss Farm"), :number(9),
  ])
  form
}

test "cutting a product that's partly bought meets the limit" {
  var form = topped_up_peaches(each(8_000, 1_000_000), 26)
  enter(edit form, "Eggs", 2_000, our_hens)
  tab = open_with(form)
  tab.click("Cut it to $6,665")
  expect text_of(tab, ".stamp") == "Approved" and shares_shown(tab)[0] == "20% $1,733"
}

test "no cut is offered if it wouldn't help" {
  var form = topped_up_peaches(4_500, 15)
  enter(edit form, "Corn", 500, [:choice(:bought), :choice(:farm), :name("Voss Farm")])
  expect text_of(open_with(form), ".stamp, .ruling button")
    == "Over the limit | See the papers to bring | Take it off the stall"
}
