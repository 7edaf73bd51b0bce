// The application that's on the manager's desk. It's saved in the browser at each change.
import storage
import widgets/toasts
import ./older_save
import ./rules/application { Application }
import ./rules/blend { Source }
import ./rules/papers { Requirement }
import ./rules/product { Filing, Sales }
import ./rules/questions { Answer, Blank, Subject }
import ./rules/review
import ./rules/sample
import ./sitting

const save_key = "application"

// In any other area, a browser that crashes loses the last minute's answers.
live saved = storage.slot(
  save_key,
  sample.orchard(),
  from_text: older_save.read_any,
  area: :unsent,
  on.outside_change: sitting.hear_other_tab(),
)

task open_older_save { older_save.bring_forward(save_key) }

pub live form = @saved.value
pub live is_unreadable = @saved.is_unreadable
pub live sign: Text = if @form.farm.is_blank() { "Your farm" } else { @form.farm }
live reviewed = review.review(@form)
pub live items = @reviewed.items
pub live shares = @reviewed.shares

// Returns false if another tab has changed the application, and this one had yet to hear of it.
pub fn begin(asked_about: Application, next: Application) -> Bool {
  @saved.change(it => it.replace(asked_about, next))
}

pub fn answer(blank: Blank, given: Answer) { @saved.change(it => it.answer(blank, given)) }

// Another tab may have begun another farm's application, which this one has yet to hear of.
pub fn set_received(listed: Requirement, is_received: Bool) {
  shown = copy @form
  @saved.change(it => if it.is_same_farm_as(shown) { it.set_received(listed, is_received) })
}

pub fn set_farm_unasked(name: Str) { @saved.change(it => it.set_farm_unasked(name)) }

// For when the manager has said that it's the same farm.
pub fn rename_farm(asked_about: Application, name: Str) {
  @saved.change(it => it.rename_farm(asked_about, name))
}

pub fn add(name: Str, sales: Sales) { _ = @saved.change(it => it.add(name, sales)) }

pub fn rename(id: Int, name: Str) { @saved.change(it => it.rename(id, name)) }

pub fn set_sales(id: Int, sales: Sales) { @saved.change(it => it.set_sales(id, sales)) }

pub fn put_source(filing: Filing, source: Source, replacing: Subject?) {
  @saved.change(it => it.put_source(filing, source, replacing: replacing))
}

pub fn remove_source(filing: Filing, subject: Subject) {
  @saved.change(it => it.remove_source(filing, subject))
}

pub fn remove_unfiled(id: Int, subject: Subject) {
  @saved.change(it => it.remove_unfiled(id, subject))
}

pub action remove(id: Int) {
  overlap if running

  product = @saved.change(it => it.remove(id)) else return
  if await toasts.show_with_button("Removed {product.name}.", "Undo") {
    @saved.change(it => it.put_back(product)) catch _ {
      toasts.show("Another product is now called {product.name}.", kind: :warning)
    }
  }
}

pub fn end_undo() { remove.stop() }
