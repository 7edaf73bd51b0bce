// The application that's on the manager's desk. It's saved in the browser at each change.
import storage
import ./rules/questions { Answer, Blank }
import ./rules/review
import ./rules/sample

live saved = storage.slot("application", sample.orchard())

pub live form = @saved.value
live ruling = review.review(@form)
pub live items = @ruling.items
pub live shares = @ruling.shares

pub fn answer(blank: Blank, given: Answer) { @saved.change(it => it.answer(blank, given)) }
