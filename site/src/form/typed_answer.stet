// The field for a question that's answered with a name or a number.
import widgets/combobox
import ../desk
import ../drafts
import ../rules/names
import ../rules/questions { Answer, Blank, Entry, Question }
import ../rules/review { Item }
import ../rules/sharing
import ../rules/trail { Step }
import ./figures { read_miles, read_percent }
import ./source_card { source_advice }

pub view TypedAnswer(item: Item, blank: Blank, label: Str, given: Answer?, on.answer: Answer) {
  live draft = drafts.of_text(:answer(blank), as_typed(given) else "")
  var problem: Text? = none
  live known = sharing.names_in_use(desk.items, blank.question, "")

  fn set_typed(text: Str) {
    @draft.set(text)
    @problem = none
  }

  fn refuse(reason: Str) { @problem = reason }

  fn submit(text: Str) {
    answer = read_answer(blank.question, text) else return refuse(advice(blank.question.entry))
    item.check_answer(Step { blank, answer }) catch refusal {
      return refuse(source_advice(item, refusal))
    }

    on.answer(answer)
  }

  <form on.submit={submit(@draft.typed)}>
    if blank.question.entry == :name {
      <combobox.Combobox
        id="current"
        aria-label={label}
        aria-invalid={@problem is not none}
        text={@draft.typed}
        options={sharing.names_in_use(desk.items, blank.question, @draft.typed)}
        no_options=""
        on.input={set_typed(value)}
        on.pick={submit(value)}
      >
        view row(name) { {name} }
      </combobox.Combobox>
    } else {
      <input
        id="current"
        aria-label={label}
        aria-invalid={@problem is not none}
        autocomplete="off"
        inputmode="numeric"
        value={@draft.typed}
        on.input={set_typed(value)}
      />
    }
    <button class="primary">"Continue"</button>
  </form>
  if @problem is some(reason) {
    <p class="problem" role="alert">{reason}</p>
  }
  if not @known.is_empty() {
    <small class="known">
      "Already on this form: {@known.join(", ")}."
      if blank.question is not :mill_name | :packer_name | :creamery_name | :maker_name {
        " Use the same name to share its answers."
      }
    </small>
  }
}

fn as_typed(answer: Answer?) -> Text? {
  match try answer {
    :name(name) => name
    :number(number) => "{number}"
    :choice(_) => none
  }
}

// Returns none if the text doesn't answer the question.
fn read_answer(question: Question, typed: Str) -> Answer? {
  answer: Answer = match question.entry {
    :name => :name(names.tidy(typed))
    :percent => :number(try read_percent(typed))
    :miles => :number(try read_miles(typed))
    :choice => return none
  }

  if question.accepts(answer) { answer } else { none }
}

table advice(entry: Entry) -> Str {
  :percent         => "Give a whole percentage, from 1 to 100."
  :miles           => "Give a whole number of miles, rounding up."
  :name or :choice => "Give a name, so that the trail can go on."
}

expect read_answer(:top_up_share, " 40 %") == :number(40)
expect read_answer(:distance, "14 miles") == :number(14)
expect read_answer(:distance, "50.5") is none
expect read_answer(:farm_name, "  ") is none
expect read_answer(:distance, "1 mile") == :number(1)
