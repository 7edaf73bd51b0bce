// The field for the farm's name. Answers belong to a farm, so a new name may mean a new
// application.
import widgets/dialog
import ../desk
import ../place
import ../rules/application { Application }
import ../rules/names

// A name that isn't saved until we know whose it is.
var unsaved: Text? = none

pub view FarmName() {
  <label>
    "Farm's name"
    <input
      id="current"
      class="farm"
      value={@unsaved else desk.form.farm}
      on.input={hear_typing(value)}
      on.change={finish_typing()}
      on.blur={finish_typing()}
    />
  </label>
}

fn hear_typing(name: Str) {
  if desk.form.belongs_to_a_farm() {
    @unsaved = name
  } else {
    @unsaved = none
    desk.set_farm_unasked(name)
  }
}

action finish_typing() {
  skip if running

  name = @unsaved else return
  shown = copy desk.form
  if not shown.may_be_another_farm(name) {
    @unsaved = none
    return desk.set_farm_unasked(name)
  }

  is_another = await dialog.confirm(
    "Is this the same farm, or another?",
    detail: what_is_at_stake(shown.farm),
    accept: "Another farm",
    decline: "Same farm",
    is_destructive: true,
  )

  @unsaved = none
  if not is_another { return desk.rename_farm(shown, name) }
  place.begin(shown, Application(farm: name))
}

fn what_is_at_stake(farm: Str) -> Text {
  if names.tidy(farm).is_empty() {
    "This application has answers, but no name. Another farm begins a blank application. That erases the products and answers that are here now."
  } else {
    "Another farm begins a blank application. That erases the products and answers of {farm}."
  }
}

// A field that's removed while it has the focus gets no event.
task finish_on_leaving {
  restart on place.stage

  finish_typing()
}

task withdraw_question {
  restart on desk.outside_changes

  if finish_typing.running {
    finish_typing.stop()
    @unsaved = none
  }
}

// Once another tab has changed the farm's name, what's half typed is for one that's no longer here.
task drop_typing {
  restart on desk.form.farm

  @unsaved = none
}
