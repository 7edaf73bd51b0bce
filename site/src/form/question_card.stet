// The one question that's being put to the grower.
import ../place { Spot }
import ../rules/questions { Answer, Choice }
import ../rules/review { Item }
import ../wording { prompt }
import ./typed_answer { TypedAnswer }

// `given` is the answer that a reopened question already has.
pub view QuestionCard(item: Item, spot: Spot, given: Answer?) {
  live asked = prompt(item, spot.blank)

  fn answer(chosen: Answer) { place.answer(item.product.id, spot, chosen) }

  <div class="question">
    <h3 id="prompt">{@asked}</h3>
    if spot.blank.question.entry == :choice {
      <div class="choices" id="current" role="group" aria-labelledby="prompt" tabindex="-1">
        for choice in spot.blank.question.choices() {
          <ChoiceButton
            choice={choice}
            is_chosen={given == :choice(choice)}
            on.choose={answer(:choice(choice))}
          />
        }
      </div>
    } else {
      <TypedAnswer
        item={item}
        blank={spot.blank}
        label={@asked}
        given={given}
        on.answer={answer(value)}
      />
    }
    if given is not none {
      <button class="link" on.click={place.close_question(item.product.id, spot)}>
        "Leave it as it was"
      </button>
    }
  </div>
}

view ChoiceButton(choice: Choice, is_chosen: Bool, on.choose) {
  <button
    class="plain choice"
    aria-label={choice.label}
    aria-description={choice.hint}
    aria-pressed={is_chosen}
    on.click={on.choose()}
  >
    <b>{choice.label}</b>
    <small>{choice.hint}</small>
  </button>
}
