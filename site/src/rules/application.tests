import ./papers { Paper }
import ./sample { orchard }

fn listed(application: Application) -> List<Text> {
  application.products.map(product => product.name)
}

test "a product needs a name of its own" {
  var application = Application()
  _ = application.add(" Sweet  corn", 100)
  plums = application.add("Plums", 100)
  expect application.add("  ", 100) fails :blank
  expect application.add("SWEET CORN", 100) fails :taken
  expect application.rename(plums, "sweet corn") fails :taken
  application.rename(plums, "plums")
  expect listed(application) == ["Sweet corn", "plums"]
}

test "a removed product comes back once, in its place and with its trail" {
  var application = Application()
  plums = application.add("Plums", 100)
  application.answer(trail.first_blank(plums), :choice(:bought))
  removed = application.remove(plums) else panic("it was just added")

  pears = application.add("Pears", 100)
  expect application.trail(pears).steps.is_empty()

  application.put_back(removed)
  application.put_back(removed)
  expect listed(application) == ["Plums", "Pears"]
  expect application.trail(plums).steps.size == 1
}

test "a product can't come back once another has taken its name" {
  var application = orchard()
  removed = application.remove(1) else panic("the orchard sells apples")
  _ = application.add("APPLES", 100)
  expect application.put_back(removed) fails :taken
}

test "two removals can be undone in either order, and the result can be saved and read" {
  (first, second) = (each(1, 5, 9), each(2, 8))
  var application = orchard()
  removed = [application.remove(first), application.remove(second)].filter_map(product => product)
  for product in if each(true, false) { removed } else { removed.reversed() } {
    application.put_back(product)
  }

  expect json.try_decode<Application>(json.encode(application)) == orchard()
}

test "a saved application that lists a product twice isn't read" {
  plums = `{"id":1,"name":"Plums","sales":5}`
  expect json.try_decode<Application>("\{\"products\":[{plums}],\"next_id\":2}") is not none
  expect json.try_decode<Application>("\{\"products\":[{plums},{plums}],\"next_id\":2}") is none
}

test "a saved application isn't read if its products are out of order, or one has no sales" {
  (plums, pears) = (`{"id":1,"name":"Plums","sales":5}`, `{"id":2,"name":"Pears","sales":5}`)
  unsold = `{"id":2,"name":"Pears","sales":0}`
  expect json.try_decode<Application>("\{\"products\":[{plums},{pears}],\"next_id\":3}") is not none
  expect json.try_decode<Application>("\{\"products\":[{pears},{plums}],\"next_id\":3}") is none
  expect json.try_decode<Application>("\{\"products\":[{plums},{unsold}],\"next_id\":3}") is none
}

test "a saved answer that another farm tends the crop is read under its saved names" {
  application = json.decode<Application>(
    [
      `{"products":[{"id":1,"name":"Plums","sales":5}],"next_id":2,"answers":[`,
      `[{"subject":{"crop":"plum"},"question":"tending"},{"choice":"owners_work"}],`,
      `[{"subject":{"crop":"plum"},"question":"landowner_name"},{"name":"Voss"}]]}`,
    ].join("")
  )
  expect application.answers.map((blank, answer) => (blank.question, answer))
    == [(:tending, :choice(:others_work)), (:tender_name, :name("Voss"))]
}

test "a product can't be listed again by pasting its name with another kind of space" {
  var application = orchard()
  expect application.add("Sweet{each("\u{a0}", "\u{202f}", "\u{3000}")}corn", 100) fails :taken
}

const apple_butter = Filing { product: 3, naming: :crop_name }

test "a product's sources are saved, and come back with it" {
  var application = orchard()
  pears = Source { kind: :crop, name: "pears", percent: 25 }
  application.put_source(apple_butter, pears)
  expect application.put_source(apple_butter, Source { ..pears, name: "Apple" }) fails :repeated

  application.put_back(application.remove(3) else panic("the orchard sells apple butter"))
  saved = json.encode(application)
  expect json.decode<Application>(saved).products[2].blend(:crop_name).added == [pears]
}

test "a saved application isn't read if it leaves a source under 1%" {
  var application = orchard()
  application.put_source(apple_butter, Source { kind: :crop, name: "pears", percent: 25 })
  application.put_source(apple_butter, Source { kind: :crop, name: "quinces", percent: 74 })
  saved = json.encode(application).replace(`"percent":74`, each(`"percent":75`, `"percent":0`))
  expect json.try_decode<Application>(saved) is none
}

test "each paper's tick is as it was last left, and is saved with the application" (
  changes: List<(Paper, Bool)>,
) {
  var application = orchard()
  step = application.trail(1).steps[0]
  for (paper, is_received) in changes {
    application.set_received(Requirement { paper, reasons: [step] }, is_received)
  }

  saved = json.decode<Application>(json.encode(application))
  for paper in Paper.all {
    expect saved.ticks.covers(paper, step)
      == (changes.last_where(change => change.0 == paper) == (paper, true))
  }

  expect Application { ..saved, ticks: Ticks() } == orchard()
}
