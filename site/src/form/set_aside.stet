// What was said of a product, but doesn't count now.
import ../desk
import ../place
import ../rules/application { unfiled_sources }
import ../rules/blend { Source }
import ../rules/review { Item }
import ../rules/sharing
import ../wording { answer_text, prompt_alone, source_prompt }
import ./sources { RemoveSource }

pub view SetAside(item: Item) {
  live steps = sharing.set_aside(desk.form.answers, item)
  live unfiled = unfiled_sources(item.product)
  live sources = sharing.sources_set_aside(item)

  if @steps.is_empty() and @unfiled.is_empty() and @sources.is_empty() { return }

  <aside class="set-aside">
    <h3 class="kicker">"Set aside"</h3>
    for step in @steps {
      <p>"{prompt_alone(item, step.blank)} "<s>{answer_text(step)}</s></p>
    }
    for source in @unfiled key source.subject() {
      <SourceSetAside
        item={item}
        source={source}
        on.remove={place.remove_unfiled(item.product.id, source.subject())}
      />
    }
    for (filing, source) in @sources key (filing, source.subject()) {
      <SourceSetAside
        item={item}
        source={source}
        on.remove={place.remove_source(filing, source.subject())}
      />
    }
    <small>"These don't count now. They return if the trail goes back their way."</small>
  </aside>
}

view SourceSetAside(item: Item, source: Source, on.remove) {
  <p>
    "{source_prompt(item)} "<s>"{source.name}, {source.percent}%"</s>" "
    <RemoveSource source={source} on.remove={on.remove()}/>
  </p>
}
