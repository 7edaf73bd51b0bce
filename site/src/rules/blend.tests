fn crop(name: Str, percent: Int) -> Source { Source { kind: :crop, name, percent } }

const apples = Subject.crop("apple")
const pears = Subject.crop("pear")

fn cider() -> Blend { Blend { added: [crop("pears", 25)] } }

test "a source is refused if the product has it, or if it leaves any under 1%" {
  var blend = cider()
  expect blend.put(crop(" ", 5), none, apples) fails :blank
  expect blend.put(crop(each("Pear", "apples"), 5), none, apples) fails :repeated
  expect blend.put(crop("quinces", 0), none, apples) fails :too_small
  expect blend.put(crop("quinces", each(75, Int.max_value())), none, apples) fails :too_large(74)
  expect blend == cider()

  blend.put(crop("quinces", 74), none, apples)
  expect blend.added == [crop("pears", 25), crop("quinces", 74)]
}

test "a source that's changed keeps its place, and isn't counted against itself" {
  var blend = cider()
  blend.put(crop("quinces", 5), none, apples)
  blend.put(crop("Pears", 94), pears, apples)
  expect blend.put(crop("pears", 95), pears, apples) fails :too_large(94)
  expect blend.put(crop(each("quince", "apple"), 5), pears, apples) fails :repeated

  blend.put(crop("plums", 94), pears, apples)
  expect blend.added == [crop("plums", 94), crop("quinces", 5)]
}

test "the first source can't take an added one's name, unless it has that name already" {
  expect cider().check_renaming(apples, pears) fails :repeated
  expect cider()
    .check_renaming(apples, each(apples, Subject.crop("plum"), Subject.herd("pear"))) succeeds
  expect cider().check_renaming(pears, pears) succeeds
}
