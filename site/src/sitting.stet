// A sitting is the work on one farm's application. This file ends one and begins the next, and
// keeps what was meant for one application from reaching another.
//
// These are the ways that it could, and what stops each. The rules that they name are in
// rules/application/farm.stet.
//
// - A new name would put one farm's answers under another. `settle_farm` asks first, whenever
//   `may_be_another_farm`.
// - This tab begins another application. `begin` ends Undo, and empties the form and its drafts.
// - Another tab changes the application, and so may have begun another. `hear_other_tab` ends Undo,
//   drops the drafts, and withdraws either question.
// - The farm's name changes while a new one is half typed. `drop_unsaved_farm` drops that.
// - This tab hasn't yet heard of another's change. A reply goes through `replace`, which refuses it
//   after any change at all. A tick goes through `is_same_farm_as`, in desk.set_received.
import widgets/dialog
import ./desk
import ./drafts
import ./place
import ./rules/application { Application }
import ./rules/names

// The form is keyed by this, so that one applicant's half-filled fields aren't left for the next.
pub var number = 0

// A name that isn't saved until we know whose it is.
var unsaved_farm: Text? = none

pub live farm_as_typed: Text = @unsaved_farm else desk.form.farm

pub action start_over(next: Application) {
  skip if running

  shown = copy desk.form
  is_sure = await dialog.confirm(
    "Replace this application?",
    detail: "Its products and answers will be erased. To keep a record, print it from the last step first.",
    accept: "Replace it",
    is_destructive: true,
  )
  if is_sure { begin(shown, next) }
}

// A name that can't need a question is saved letter by letter, and any other once it's finished.
pub fn type_farm(name: Str) {
  if desk.form.belongs_to_a_farm() {
    @unsaved_farm = name
  } else {
    @unsaved_farm = none
    desk.set_farm_unasked(name)
  }
}

pub action settle_farm() {
  skip if running

  name = @unsaved_farm else return
  shown = copy desk.form
  if not shown.may_be_another_farm(name) {
    @unsaved_farm = none
    return desk.set_farm_unasked(name)
  }

  is_another = await dialog.confirm(
    "Is this the same farm, or another?",
    detail: what_is_at_stake(shown.farm),
    accept: "Another farm",
    decline: "Same farm",
    is_destructive: true,
  )

  @unsaved_farm = none
  if not is_another { return desk.rename_farm(shown, name) }
  begin(shown, Application(farm: name))
}

fn what_is_at_stake(farm: Str) -> Text {
  if names.tidy(farm).is_empty() {
    "This application has answers, but no name. Another farm begins a blank application. That erases the products and answers that are here now."
  } else {
    "Another farm begins a blank application. That erases the products and answers of {farm}."
  }
}

// A field that's removed while it has the focus gets no event.
task settle_on_leaving {
  restart on place.stage

  settle_farm()
}

fn begin(asked_about: Application, next: Application) {
  desk.end_undo()
  if not desk.begin(asked_about, next) { return }

  drafts.forget_all()
  @number += 1
  place.start_at(if next.products.is_empty() { :products } else { :trails })
}

pub fn hear_other_tab() {
  desk.end_undo()
  drafts.forget_all()
  start_over.stop()
  if settle_farm.running {
    settle_farm.stop()
    @unsaved_farm = none
  }
}

task drop_unsaved_farm {
  restart on desk.form.farm

  @unsaved_farm = none
}
