// The form that adds a source to a product, or changes one that was added.
import widgets/combobox
import ../desk
import ../drafts { TypedSource }
import ../place { SourceSlot }
import ../rules/blend { Kind, Source, SourceProblem }
import ../rules/names
import ../rules/review { Item }
import ../rules/sharing
import ../wording { source_name, source_prompt }
import ../words { mid_sentence }
import ./figures { read_percent }

// `given` is the source that's being changed.
pub view SourceCard(item: Item, slot: SourceSlot, given: Source?) {
  live draft = drafts.of_source(slot, as_typed(given))
  live typed = @draft.typed
  var problem: Text? = none
  live product = mid_sentence(item.product.name)

  fn set_typed(source: TypedSource) {
    @draft.set(source)
    @problem = none
  }

  fn refuse(reason: Str) { @problem = reason }

  fn submit() {
    percent = read_percent(@typed.percent) else return refuse("Give a whole percentage.")
    source = Source { kind: @typed.kind, name: names.tidy(@typed.name), percent }
    desk.put_source(slot.filing, source, slot.subject) catch refusal {
      return refuse(source_advice(item, refusal))
    }

    place.close_source(slot, entered: source.subject())
  }

  <form class="question" aria-labelledby="prompt" on.submit={submit()}>
    <h3 id="prompt">{source_prompt(item)}</h3>
    <div class="segmented" role="group" aria-label="Kind of source">
      for choice in Kind.all {
        <button
          type="button"
          aria-pressed={choice == @typed.kind}
          on.click={set_typed(TypedSource { ..@typed, kind: choice })}
        >
          {choice.label}
        </button>
      }
    </div>
    <div class="fields">
      <label>
        if @typed.kind == :crop { "Which crop?" } else { "Which animals?" }
        <combobox.Combobox
          id="current"
          text={@typed.name}
          options={sharing.names_in_use(desk.items, @typed.kind.similar_question, @typed.name)}
          no_options=""
          on.input={set_typed(TypedSource { ..@typed, name: value })}
          on.pick={set_typed(TypedSource { ..@typed, name: value })}
        >
          view row(known) { {known} }
        </combobox.Combobox>
      </label>
      <label>
        "Percentage"
        <input
          autocomplete="off"
          inputmode="numeric"
          value={@typed.percent}
          on.input={set_typed(TypedSource { ..@typed, percent: value })}
        />
      </label>
    </div>
    <small>
      "That's its part of the {@product}, leaving out pantry goods such as sugar and spices. The "
      "rest is put down to the {source_name(item.strands[0])}."
    </small>
    if @problem is some(reason) { <p class="problem" role="alert">{reason}</p> }
    <div class="row">
      <button class="primary">"Continue"</button>
      <button type="button" class="link" on.click={place.close_source(slot)}>
        "Leave it as it was"
      </button>
    </div>
  </form>
}

fn as_typed(given: Source?) -> TypedSource {
  source = given else return TypedSource {}
  TypedSource { kind: source.kind, name: source.name, percent: "{source.percent}" }
}

pub fn source_advice(item: Item, problem: SourceProblem) -> Text {
  match problem {
    :blank => "Give the source a name."
    :repeated => "That's already a source of the {mid_sentence(item.product.name)}."
    :too_small => "A source has to be at least 1%."
    :too_large(most) => {
      remedy: Text = if most == 0 {
        "Lower or remove another source first."
      } else {
        "Give {most}% at most."
      }

      is_held = sharing.sources_set_aside(item).any(((filing, _)) => filing == item.filing())
      held = if is_held { ", counting what's set aside" } else { "" }
      "That would leave the {source_name(item.strands[0])} under 1%{held}. {remedy}"
    }
  }
}
