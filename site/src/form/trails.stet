// The interview: one product at a time, with its answers so far and its next question.
import icons { Icon }
import widgets/tabs
import ../bought_part { BoughtPart }
import ../desk
import ../place
import ../rules/questions { Blank }
import ../rules/review { Item }
import ../rules/sharing
import ../rules/trail { Step }
import ../wording { answer_text, prompt }
import ../words { dollars, mid_sentence, series }
import ./products { NothingListed }
import ./question_card { QuestionCard }
import ./ruling { Ruling }
import ./stamp { Stamp }

pub view Trails() {
  if desk.items.is_empty() { <NothingListed/> }

  item = place.item else return

  <p class="lede">"Follow each product back until you reach whoever grew it."</p>
  <tabs.Tabs
    id="products"
    class="picker"
    aria-label="Product to trace"
    items={desk.items.map(it => it.product.id)}
    selected={item.product.id}
    on.select={place.choose(value)}
  >
    view label(id) {
      listed = desk.items.first_where(it => it.product.id == id) else return
      <span class="swatch shade-{listed.origin.name}"><BoughtPart item={listed}/></span>
      {listed.product.name}
    }
  </tabs.Tabs>
  <tabs.Panel id="products"><ProductTrail key={item.product.id} item={item}/></tabs.Panel>
}

view ProductTrail(item: Item) {
  <header>
    <h2 class="product">{item.product.name}</h2>
    <span>"{dollars(item.product.sales)} a season"</span>
    <Stamp standing={item.standing}/>
  </header>
  <ol class="trail">
    for i, step in item.trail().steps {
      <li>
        <SharedWith item={item} blank={step.blank} previous={item.trail().steps.get(i - 1)?.blank}/>
        if place.asking == step.blank {
          <QuestionCard item={item} blank={step.blank} given={step.answer}/>
        } else {
          <Answered item={item} step={step}/>
        }
      </li>
    }
    <li class="last is-{item.standing.name}">
      if item.trail().next is :ask(blank) {
        <SharedWith item={item} blank={blank} previous={item.trail().steps.last()?.blank}/>
      }
      match item.trail().next {
        :ask(blank) if place.asking == blank => <QuestionCard
          key={blank}
          item={item}
          blank={blank}
          given={none}
        />
        :ask(blank) => <p class="asked">{prompt(item, blank)}</p>
        :end(_) => <Ruling item={item}/>
      }
    </li>
  </ol>
  <SetAside steps={sharing.set_aside(desk.form.answers, item)}/>
}

// Marks the first of a run of answers that other products rely on too.
view SharedWith(item: Item, blank: Blank, previous: Blank?) {
  live others = sharing.shared_with(desk.items, item.product.id, blank)

  if previous?.subject != blank.subject and not @others.is_empty() {
    <p class="shared">
      <Icon name={icons.merge}/>"Shared with the {series(@others.map(name => mid_sentence(name)))}"
    </p>
  }
}

view SetAside(steps: List<Step>) {
  if steps.is_empty() { return }

  <aside class="set-aside">
    <h3 class="kicker">"Set aside"</h3>
    <p>
      for step in steps { <s>{answer_text(step)}</s> }
    </p>
    <small>"These don't count now. They return if the trail goes back their way."</small>
  </aside>
}

view Answered(item: Item, step: Step) {
  live asked = prompt(item, step.blank)

  <div class="answered">
    <p><span class="asked">{@asked}</span>" "<b class="answer">{answer_text(step)}</b></p>
    <button
      class="link"
      aria-label="Change: {@asked}"
      on.click={place.go_to(item.product.id, blank: step.blank)}
    >
      "Change"
    </button>
  </div>
}
