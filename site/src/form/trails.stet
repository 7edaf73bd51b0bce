// The interview: one product at a time, with its answers so far and its next question.
import icons { Icon }
import widgets/tabs
import ../bought_part { BoughtPart }
import ../desk
import ../place { Spot }
import ../rules/questions { Blank }
import ../rules/review { Item }
import ../rules/sharing
import ../rules/tracing { Strand }
import ../rules/trail { Step }
import ../wording { answer_text, prompt, prompt_alone }
import ../words { dollars, mid_sentence, series }
import ./products { NothingListed }
import ./question_card { QuestionCard }
import ./ruling { Ruling }
import ./set_aside { SetAside }
import ./sources { AddSource, SourceHeading }
import ./stamp { Stamp }

pub view Trails() {
  if desk.items.is_empty() { <NothingListed/> }

  item = place.item else return

  <p class="lede">"Follow each product back until you reach whoever grew it."</p>
  <tabs.Tabs
    id="products"
    class="picker"
    aria-label="Product to trace"
    items={desk.items.map(it => it.product.id)}
    selected={item.product.id}
    on.select={place.choose(value)}
  >
    view label(id) {
      listed = desk.items.first_where(it => it.product.id == id) else return
      <span class="swatch shade-{listed.origin.name}"><BoughtPart item={listed}/></span>
      {listed.product.name}
    }
  </tabs.Tabs>
  <tabs.Panel id="products"><ProductTrail key={item.product.id} item={item}/></tabs.Panel>
}

view ProductTrail(item: Item) {
  <header>
    <h2 class="product">{item.product.name}</h2>
    <span>"{dollars(item.product.sales)} a season"</span>
    <Stamp standing={item.standing}/>
  </header>
  <ol class="trail">
    for position, strand in item.strands key position {
      <Stops item={item} strand={strand} position={position}/>
    }
    if item.filing() is some(filing) {
      <li class="offer"><AddSource item={item} filing={filing}/></li>
    }
    if item.standing != :unfinished {
      <li class="last is-{item.standing.name}"><Ruling item={item}/></li>
    }
  </ol>
  <SetAside item={item}/>
}

view Stops(item: Item, strand: Strand, position: Int) {
  steps = strand.trail.steps

  for i, step in steps {
    spot = Spot { strand: position, blank: step.blank }
    <li><Stop item={item} spot={spot} previous={steps.get(i - 1)?.blank} step={step}/></li>
  }
  if strand.trail.next is :ask(blank) {
    spot = Spot { strand: position, blank }
    <li class="last is-unfinished">
      <Stop item={item} spot={spot} previous={steps.last()?.blank} step={none}/>
    </li>
  }
}

// One question on a trail. It has no `step` until it's answered.
view Stop(item: Item, spot: Spot, previous: Blank?, step: Step?) {
  <Signposts item={item} spot={spot} previous={previous}/>
  if place.asking == spot {
    <QuestionCard key={spot.blank} item={item} spot={spot} given={step?.answer}/>
  } else {
    <ClosedQuestion item={item} spot={spot} answer={step.map(answer_text)}/>
  }
}

// What's said where a trail turns to another subject.
view Signposts(item: Item, spot: Spot, previous: Blank?) {
  if previous?.subject == spot.blank.subject { return }

  if item.strands.size > 1 and spot.blank.subject is :crop(_) | :herd(_) {
    <SourceHeading item={item} position={spot.strand}/>
  }
  <SharedWith item={item} blank={spot.blank}/>
}

// Marks the first of a run of answers that other products rely on too.
view SharedWith(item: Item, blank: Blank) {
  live others = sharing.shared_with(desk.items, item.product.id, blank)

  if not @others.is_empty() {
    <p class="shared">
      <Icon name={icons.merge}/>"Shared with the {series(@others.map(name => mid_sentence(name)))}"
    </p>
  }
}

view ClosedQuestion(item: Item, spot: Spot, answer: Text?) {
  live asked = prompt(item, spot.blank)
  live verb = if answer is none { "Answer" } else { "Change" }

  <div class="answered">
    <p>
      <span class="asked">{@asked}</span>
      if answer is some(text) { " "<b class="answer">{text}</b> }
    </p>
    <button
      class="link"
      aria-label="{@verb}: {prompt_alone(item, spot.blank)}"
      on.click={place.go_to(item.product.id, blank: spot.blank, strand: spot.strand)}
    >
      {@verb}
    </button>
  </div>
}
