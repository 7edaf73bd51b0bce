// The last step: the papers to bring, each with its tick box and the answers that called for it.
import icons { Icon }
import ../desk
import ../place
import ../printer { Printer }
import ../rules/papers { Requirement }
import ../rules/review { Item, Standing }
import ../rules/trail { Step }
import ../wording { answer_text, prompt_alone }
import ../words { mid_sentence, series }
import ./products { NothingListed }
import ./stamp { Stamp }

pub view Checklist() {
  live needed = papers.to_bring(desk.items)
  live received = desk.form.ticks.count_received(@needed)
  live unfinished = desk.items.filter(item => item.standing == :unfinished)

  if desk.items.is_empty() {
    <NothingListed/>
    return
  }

  <header>
    <h2 id="current" tabindex="-1">"Papers to bring"</h2>
    <button on.click={Printer.print()}><Icon name={icons.printer}/>"Print"</button>
  </header>
  if not @unfinished.is_empty() {
    <p class="caution">
      "This list may change, since we haven't finished tracing the {names_of(@unfinished)}. "
      <button class="link" on.click={place.go_on()}>"Go on tracing"</button>
    </p>
  }
  <div class="list-head">
    <p class="farm-name">{desk.sign}</p>
    if @needed.is_empty() {
      <p class="lede">"No answer so far calls for a paper."</p>
    } else {
      <p class="tally" role="status">"{@received} of {@needed.size} received"</p>
    }
  </div>
  <ul class="papers">
    for requirement in @needed { <PaperEntry requirement={requirement}/> }
  </ul>
  <Standings/>
}

view PaperEntry(requirement: Requirement) {
  <li class="paper">
    <h3>{requirement.paper.title}</h3>
    <label>
      <input
        type="checkbox"
        aria-label="Received: {requirement.paper.title}"
        checked={desk.form.ticks.is_received(requirement)}
        on.change={desk.set_received(requirement, checked)}
      />
      <span>"Received"</span>
    </label>
    <p class="detail">{requirement.paper.detail}</p>
    for step in requirement.reasons {
      <Reason step={step} is_owed={desk.form.ticks.is_still_owed(requirement, step)}/>
    }
  </li>
}

view Reason(step: Step, is_owed: Bool) {
  live products = desk.items.filter(item => papers.relies_on(item, step))

  first = @products.first() else return

  <button class="plain reason" on.click={place.go_to(first.product.id, blank: step.blank)}>
    "{prompt_alone(first, step.blank)} "
    <b>"“{answer_text(step)}”"</b>" "
    <i>"For the {names_of(@products)}."</i>
    if is_owed { " "<strong class="owed">"Still owed"</strong> }
  </button>
}

view Standings() {
  <h3 class="kicker">"Where each product stands"</h3>
  <dl class="standings">
    for standing in Standing.all {
      products = desk.items.filter(item => item.standing == standing)
      if products.is_empty() { continue }
      <dt><Stamp standing={standing}/></dt>
      <dd>{products.map(item => item.product.name).join(", ")}</dd>
    }
  </dl>
}

fn names_of(items: [Item]) -> Text { series(items.map(item => mid_sentence(item.product.name))) }
