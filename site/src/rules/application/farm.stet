// Whose application this is.
part of application

// Whether the manager has to be asked before the application takes this name.
pub fn Application.may_be_another_farm(self, name: Str) -> Bool {
  @answers.size > 0 and names.key(name) != names.key(@farm)
}

// Names the farm, unless that would need a question.
pub fn Application.set_farm(edit self, name: Str) {
  claim @farm == if (old self).may_be_another_farm(name) { old @farm } else { name }
  claim identical(self, Application { ..old self, farm: @farm })

  // One farm's answers never come to stand under another's name, or under none.
  claim @answers.size == 0 or names.key(@farm) == names.key(old @farm)

  if not @may_be_another_farm(name) { @farm = name }
}

// Acts on the manager's reply to a question, if this is the very application that it was about.
pub fn Application.replace(edit self, asked_about: Application, next: Application) -> Bool {
  claim result == (old self == asked_about)
  claim if result { self == next } else { identical(self, old self) }

  if self != asked_about { return false }
  self = next
  true
}

// A farm that has no name is known only by its answers. An application with no answers is nobody's
// yet, since it can be renamed without a question.
pub fn Application.is_same_farm_as(self, other: Application) -> Bool {
  name = names.key(@farm)
  @answers.size > 0
    and name == names.key(other.farm)
    and (not name.is_empty() or @answers == other.answers)
}
