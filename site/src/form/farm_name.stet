// The field for the farm's name. Answers belong to a farm, so a new name may mean a new
// application.
import widgets/dialog
import ../desk
import ../place
import ../rules/application { Application }
import ../rules/names

// A name that isn't saved until we know whose it is.
var unsaved: Text? = none

// A first name is saved as it's typed. This keeps its next letter from counting as a change.
var saved_so_far: Text? = none

pub view FarmName() {
  <label>
    "Farm's name"
    <input
      id="current"
      class="farm"
      value={@unsaved else desk.form.farm}
      on.input={hear_typing(value)}
      on.change={finish_typing()}
      on.blur={finish_typing()}
    />
  </label>
}

fn hear_typing(name: Str) {
  had_name = not names.tidy(desk.form.farm).is_empty() and @saved_so_far != desk.form.farm
  if had_name and desk.form.answers.size > 0 {
    @unsaved = name
  } else {
    (@unsaved, @saved_so_far) = (none, name)
    desk.set_farm(name)
  }
}

action finish_typing() {
  skip if running

  @saved_so_far = none
  name = @unsaved else return
  is_another = names.key(name) != names.key(desk.form.farm)
    and await dialog.confirm(
      "Is this the same farm, or another?",
      detail: "Another farm begins a blank application. That erases the products and answers of {desk.form.farm}.",
      accept: "Another farm",
      decline: "Same farm",
      is_destructive: true,
    )

  @unsaved = none
  if is_another { place.begin(Application()) }
  desk.set_farm(name)
}

// A field that's removed while it has the focus gets no event.
task finish_on_leaving {
  restart on place.stage

  finish_typing()
}

// Once another tab has changed the farm, the question is about one that's no longer here.
task withdraw_question {
  restart on desk.form.farm

  finish_typing.stop()
  @unsaved = none
}
