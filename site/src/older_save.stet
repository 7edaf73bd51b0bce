// Opens what earlier releases saved.
import json { Json }
import unicode
import ./rules/application { Application }
import ./rules/names
import ./rules/papers { Paper, to_bring }
import ./rules/questions { Blank, Question, Subject }
import ./rules/review { review }

// Earlier releases ticked a paper, whichever answers were listed under it.
data OlderTicks { received: Set<Paper> = Set() }
OlderTicks is Json

// Reads a save from any release. Every change starts from what this returns and is saved in today's
// form, so an older tick only covers what's listed before the first change.
pub fn read_any(text: Str) -> Application? {
  var form = try json.try_decode<Application>(text)
  form.file_older_sources()

  older = try json.try_decode<OlderTicks>(text)
  if older.received.is_empty() { return form }

  for listed in to_bring(review(form).items) {
    if older.received.has(listed.paper) { form.set_received(listed, true) }
  }

  form
}

// The earliest releases saved in the :local area, and matched names differently. This moves that
// application to where it's kept now, unless there's one there already.
pub fn bring_forward(key: Str) {
  var text = Storage.get(:local, key) else return

  // One that can't be read is moved as it is, so that the page warns of it.
  if json.try_decode<Application>(text) is some(older) { text = json.encode(refiled(older)) }
  if Storage.set_if_unchanged(:unsent, key, none, text) { _ = Storage.set(:local, key, none) }
}

// Copies the answers about each name to the key that it has now.
fn refiled(older: Application) -> Application {
  var form = copy older
  for naming, named in older.answers {
    :name(name) = named else continue
    (then, now) = subject_then_and_now(naming.question, name)
    for question in Question.all {
      answer = older.answers.get(Blank { subject: then, question }) else continue
      form.answer(Blank { subject: now, question }, answer)
    }
  }

  form
}

fn subject_then_and_now(question: Question, name: Str) -> (Subject, Subject) {
  key = unicode.name_key(name).replace("’", "'")
  singular = key.strip_suffix("s") else key
  root = singular.strip_suffix("e") else singular
  stem = if root.strip_suffix("y") is some(start) { "{start}i" } else { root }
  match question {
    :crop_name => (:crop(stem), :crop(names.stem(name)))
    :milk_name | :animal_name => (:herd(stem), :herd(names.stem(name)))
    else => (:business(key), :business(names.key(name)))
  }
}
