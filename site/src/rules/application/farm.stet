// Whose application this is. sitting.stet says where the page uses each of these rules.
//
// An application gets its farm's name in three ways: as it's begun, from `set_farm_unasked`, or
// from `rename_farm` once the manager has said that it's the same farm.
part of application

// Answers belong to a farm. Until there's one, any farm may take the application over.
pub fn Application.belongs_to_a_farm(self) -> Bool { @answers.size > 0 }

// Whether the manager has to be asked before the application takes this name.
pub fn Application.may_be_another_farm(self, name: Str) -> Bool {
  @belongs_to_a_farm() and names.key(name) != names.key(@farm)
}

// Names the farm, unless that would need a question.
pub fn Application.set_farm_unasked(edit self, name: Str) {
  claim @farm == if (old self).may_be_another_farm(name) { old @farm } else { name }
  claim identical(self, Application { ..old self, farm: @farm })

  // One farm's answers never come to stand under another's name, or under none.
  claim @answers.size == 0 or names.key(@farm) == names.key(old @farm)

  if not @may_be_another_farm(name) { @farm = name }
}

// Acts on the manager's reply to a question, if this is the very application that it was about.
pub fn Application.replace(edit self, asked_about: Application, next: Application) -> Bool {
  claim result == (old self == asked_about)
  claim if result { self == next } else { identical(self, old self) }

  if self != asked_about { return false }
  self = next
  true
}

// Keeps everything under the new name, on the same terms as `replace`.
pub fn Application.rename_farm(edit self, asked_about: Application, name: Str) {
  claim if old self == asked_about {
    self == Application { ..asked_about, farm: name }
  } else {
    identical(self, old self)
  }

  _ = @replace(asked_about, Application { ..asked_about, farm: name })
}

// This asks less than `replace` does, so that two tabs can tick one farm's papers at once. A farm
// that has no name is known only by its answers.
pub fn Application.is_same_farm_as(self, other: Application) -> Bool {
  name = names.key(@farm)
  @belongs_to_a_farm()
    and name == names.key(other.farm)
    and (not name.is_empty() or @answers == other.answers)
}
