// What was said of a product, but doesn't count now.
import ../desk
import ../rules/review { Item }
import ../rules/sharing
import ../wording { answer_text, prompt_alone, source_prompt }
import ./sources { RemoveSource }

pub view SetAside(item: Item) {
  live steps = sharing.set_aside(desk.form.answers, item)
  live sources = sharing.sources_set_aside(item)

  if @steps.is_empty() and @sources.is_empty() { return }

  <aside class="set-aside">
    <h3 class="kicker">"Set aside"</h3>
    for step in @steps {
      <p>"{prompt_alone(item, step.blank)} "<s>{answer_text(step)}</s></p>
    }
    for (naming, source) in @sources key (naming, source.subject()) {
      <p>
        "{source_prompt(item)} "<s>"{source.name}, {source.percent}%"</s>" "
        <RemoveSource product={item.product.id} naming={naming} source={source}/>
      </p>
    }
    <small>"These don't count now. They return if the trail goes back their way."</small>
  </aside>
}
