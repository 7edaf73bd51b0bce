import json
import ./application { Application }
import ./fixtures { all_ours, blend_in, eggs_and_salsa, filing_of, from_voss, retell }
import ./names
import ./papers { to_bring }
import ./questions { Answer, Choice }
import ./review { Standing, review }
import ./sample { enter }
import ./sharing { sources_set_aside }
import ./trail { first_blank }

test "a blend's bought parts are added up, and then rounded up once" {
  reviewed = review(eggs_and_salsa())
  expect reviewed.shares == Shares { grown: 9_000, made: 610, bought: 391 }
  expect reviewed.items.all(item => item.standing == :approved)
}

type Share = Int where 1 <= it <= 100

// What a grower might say of a crop.
type Story = ours | topped_up(Share) | neighbors | tenants | wholesale | far_away | untold

fn told(story: Story) -> List<Answer> {
  match story {
    :ours => all_ours
    :topped_up(percent) => [
      :choice(:own_land), :choice(:own_work), :choice(:some_top_up), :number(percent),
      :choice(:top_up_farm), :name("Voss Farm"), :number(9),
    ]
    :neighbors => from_voss
    :tenants => [:choice(:leased_land), :choice(:others_work), :name("Dunmore"), :number(50)]
    :wholesale => [:choice(:other_land), :choice(:wholesaler)]
    :far_away => [:choice(:other_land), :choice(:farm), :name("Far Farm"), :number(51)]
    :untold => []
  }
}

fn juice(sales: Sales, is_in_pool: Bool, first: Story, added: [(Story, Share)]) -> Application {
  var form = Application()
  var route: List<Answer> = [:choice(:made), :choice(:pressed), :choice(:mill), :name("Kessler's")]
  route += if is_in_pool {
    [:choice(:crop_pooled), :choice(:crop_pool_listed)]
  } else {
    [:choice(:crop_apart)]
  }

  enter(edit form, "Juice", sales, route + [:name("apples")])
  for answer in told(first) {
    if form.trail(1).open_blank() is some(blank) { form.answer(blank, answer) }
  }

  for i, (story, percent) in added { blend_in(edit form, 1, "crop {i}", percent, told(story)) }
  form
}

// Leaves out the sources that the form would refuse.
fn those_that_fit(offered: [(Story, Share)]) -> List<(Story, Share)> {
  var added = List<(Story, Share)>()
  for source in offered {
    if added.sum(it => it.1) + source.1 < 100 { added.push(source) }
  }

  added
}

// The market's rules for a blend, going by what the grower said and not by any trail.
fn modeled(sales: Sales, is_in_pool: Bool, sources: [(Story, Share)]) -> (Shares, Standing) {
  if sources.any(it => it.0 is :wholesale | :far_away) {
    return (Shares { bought: sales }, :barred)
  }

  if sources.any(it => it.0 == :untold) { return (Shares { untraced: sales }, :unfinished) }
  if is_in_pool { return (Shares { bought: sales }, :over_limit) }

  var own = 0
  for (story, percent) in sources {
    own += sales * percent * match story {
      :ours | :topped_up(1..=10) => 100
      :topped_up(bought) => 100 - bought
      else => 0
    }
  }

  made = own / 10_000
  (
    Shares { made, bought: sales - made },
    if made * 5 >= sales * 4 { :approved } else { :over_limit },
  )
}

test "a blend is ruled on as a plain model says" (
  sales: Sales,
  is_in_pool: Bool,
  first: Story,
  offered: List<(Story, Share)>,
) {
  added = those_that_fit(offered)
  rest: Share = 100 - added.sum(it => it.1)
  reviewed = review(juice(sales, is_in_pool, first, added))
  expect (reviewed.shares, reviewed.items[0].standing)
    == modeled(sales, is_in_pool, added + [(first, rest)])
}

test "sources that are removed or set aside leave nothing behind" (
  first: Story,
  offered: List<(Story, Share)>,
  is_removed: Bool,
) {
  var blended = juice(1_001, false, first, those_that_fit(offered))
  var plain = juice(1_001, false, first, [])
  if is_removed {
    for source in copy blended.products[0].blend(:crop_name).added {
      blended.remove_source(filing_of(blended, 1), source.subject())
    }
  } else {
    blended.answer(first_blank(1), :choice(:bought))
    plain.answer(first_blank(1), :choice(:bought))
  }

  (left, expected) = (review(blended), review(plain))
  expect left.shares == expected.shares and left.items[0].strands == expected.items[0].strands
  expect to_bring(left.items) == to_bring(expected.items)
}

// What a product might be turned into, and which question then names its first source.
table Making | choices: List<Choice>                             | asks: Str {
  fruit      | [:grown, :from_crop]                              | "crop"
  cider      | [:made, :pressed, :own_press]                     | "crop"
  jam        | [:made, :cooked, :home_kitchen]                   | "crop"
  cheese     | [:made, :cultured, :own_creamery]                 | "milk"
  eggs       | [:grown, :from_animals]                           | "animals"
  sausage    | [:made, :other_goods, :own_making, :from_animals] | "animals"
  resale     | [:bought]                                         | ""
}

type Extra = pears | quinces | figs
type Move = make(Making, is_renamed: Bool) | add(Extra, Share) | remove(Extra)
data Added { asks: Text, name: Text, percent: Int }

test "a product has just the sources that were added under the question that names its first" (
  moves: List<Move>,
) {
  var form = Application(), model = List<Added>(), asks = ""
  id = form.add("Anything", 100)
  for move in moves {
    match move {
      :make(making, is_renamed) => {
        asks = making.asks
        var answers = making.choices.map(choice => Answer.choice(choice))
        if asks != "" {
          answers.push(:name(if is_renamed { "second" } else { "first" }))
        }

        retell(edit form, id, answers)
      }
      :add(extra, percent) => if asks != "" {
        others = model.filter(it => it.asks == asks)
        source = Source { kind: :crop, name: extra.name, percent }
        if others.all(it => it.name != extra.name)
            and others.sum(it => it.percent) + percent < 100 {
          expect form.put_source(filing_of(form, id), source) succeeds
          model.push(Added { asks, name: extra.name, percent })
        } else {
          expect form.put_source(filing_of(form, id), source) fails _
        }
      }
      :remove(extra) => if asks != "" {
        form.remove_source(filing_of(form, id), :crop(names.stem(extra.name)))
        model.retain(it => (it.asks, it.name) != (asks, extra.name))
      }
    }

    item = review(form).items[0]
    expect item.strands[1..].filter_map(strand => strand.source).map(it => (it.name, it.percent))
      == model.filter(it => it.asks == asks).map(it => (it.name, it.percent))
    expect sources_set_aside(item).map(((_, it)) => (it.name, it.percent)).sorted()
      == model.filter(it => it.asks != asks).map(it => (it.name, it.percent)).sorted()
  }

  expect json.decode<Application>(json.encode(form)) == form
}
