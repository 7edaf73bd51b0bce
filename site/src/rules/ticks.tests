// Compares the ticks with a plain model, while the grower keeps changing their story.
import json
import ./fixtures { retell }
import ./questions { Answer, Choice }

// There are few of each, so that two stories often name the same one.
type Id = Int where 1 <= it <= 2
type Business = voss | hollis
type Crop = apple | plum
type Herd = cow | goat

// All that a grower might say of a product, from its first question to its last.
type Story =
  | bought(Business)
  | wholesale
  | pressed(Crop)
  | milled(Business, Crop, is_pooled: Bool)
  | cooked(Crop, is_at_home: Bool)
  | cultured(Herd)
  | sent_to_creamery(Business, Herd)
  | made(Herd)

type Move = tell(Id, Story, is_respelled: Bool) | press_box(position: u8) | tick_all

fn answers_of(story: Story, is_respelled: Bool) -> List<Answer> {
  match story {
    :bought(farm) => chose([:bought, :farm]) + [spelled(farm.name, "", is_respelled), :number(9)]
    :wholesale => chose([:bought, :wholesaler])
    :pressed(crop) => chose([:made, :pressed, :own_press]) + crop_answers(crop, is_respelled)
    :milled(mill, crop, is_pooled) => chose([:made, :pressed, :mill])
      + [spelled(mill.name, "", is_respelled)]
      + (if is_pooled { chose([:crop_pooled, :crop_pool_listed]) } else { chose([:crop_apart]) })
      + crop_answers(crop, is_respelled)
    :cooked(crop, is_at_home) => chose([
      :made,
      :cooked,
      if is_at_home { :home_kitchen } else { :rented_kitchen },
    ]) + crop_answers(crop, is_respelled)
    :cultured(herd) => chose([:made, :cultured, :own_creamery]) + herd_answers(herd, is_respelled)
    :sent_to_creamery(creamery, herd) => chose([:made, :cultured, :other_creamery])
      + [spelled(creamery.name, "", is_respelled), :choice(:milk_apart)]
      + herd_answers(herd, is_respelled)
    :made(herd) =>
      chose([:made, :other_goods, :own_making, :from_animals]) + herd_answers(herd, is_respelled)
  }
}

fn chose(choices: [Choice]) -> List<Answer> { choices.map(choice => Answer.choice(choice)) }

fn spelled(name: Str, plural: Str, is_respelled: Bool) -> Answer {
  :name(if is_respelled { " {name.upper_ascii()}{plural}" } else { name })
}

fn crop_answers(crop: Crop, is_respelled: Bool) -> List<Answer> {
  [spelled(crop.name, "s", is_respelled)] + match crop {
    :apple => chose([:own_land, :own_work, :no_top_up])
    :plum => chose([:leased_land, :own_work, :some_top_up]) + [:number(5)]
  }
}

fn herd_answers(herd: Herd, is_respelled: Bool) -> List<Answer> {
  [
    spelled(herd.name, "s", is_respelled),
    :choice(if herd == :cow { :own_herd } else { :boarded_herd }),
  ]
}

// A piece of paper that the grower would hand over, with what it says.
data Sheet { paper: Paper, about: Text }

// Each of these is called for by one answer. This goes by the story, and not by any trail.
fn sheets_for(id: Id, story: Story) -> List<Sheet> {
  listed: List<(Paper, Text)> = match story {
    :bought(farm) => [(:growers_letter, "{farm.name} produces {id}")]
    :wholesale => []
    :pressed(_) => [(:juice_license, "")]
    :milled(mill, _, is_pooled) => [
      (:processors_license, mill.name),
      (if is_pooled { :pool_list } else { :batch_record }, "{mill.name} presses {id}"),
    ]
    :cooked(_, true) => [(:home_kitchen_permit, "")]
    :cooked(_, false) => [(:kitchen_agreement, "{id}")]
    :cultured(_) => [(:dairy_license, "")]
    :sent_to_creamery(creamery, _) => [
      (:processors_license, creamery.name),
      (:batch_record, "{creamery.name} cultures {id}"),
    ]
    :made(_) => [(:making_account, "{id}")]
  }

  listed.map(((paper, about)) => Sheet { paper, about })
}

// Products of one crop or herd share these answers.
fn shared_sheets_for(story: Story) -> List<Sheet> {
  papers: List<Paper> = match story {
    :bought(_) | :wholesale => []
    :pressed(crop) | :milled(_, crop, _) | :cooked(crop, _) => if crop == :apple {
      [:farm_map]
    } else {
      [:lease, :top_up_receipts]
    }
    :cultured(herd) | :sent_to_creamery(_, herd) | :made(herd) => if herd == :cow {
      [:herd_record]
    } else {
      [:boarding_agreement]
    }
  }

  papers.map(paper => Sheet { paper, about: "" })
}

type Model { stories: List<Story> = [:wholesale, :wholesale], in_hand: Set<Sheet> = Set() }

fn Model.needed(self, paper: Paper) -> List<Sheet> {
  shared = Set.of(@stories.flat_map(shared_sheets_for)).into_list()
  (sheets_for(1, @stories[0]) + sheets_for(2, @stories[1]) + shared).filter(it => it.paper == paper)
}

fn Model.has_all(self, paper: Paper) -> Bool { @needed(paper).all(sheet => @in_hand.has(sheet)) }

fn Model.set_received(edit self, paper: Paper, is_received: Bool) {
  if is_received {
    @in_hand.extend(@needed(paper))
  } else {
    @in_hand.retain(sheet => sheet.paper != paper)
  }
}

test "a box is ticked just when every sheet that's needed of it is in hand" (moves: List<Move>) {
  var form = Application(), model = Model {}
  for name in ["First", "Second"] { _ = form.add(name, 100) }
  for move in moves {
    shown = to_bring(review(form).items)
    match move {
      :tell(id, story, is_respelled) => {
        retell(edit form, id, answers_of(story, is_respelled))
        model.stories[id - 1] = story
      }
      :press_box(position) => if not shown.is_empty() {
        listed = shown[Int(position) % shown.size]
        is_received = not model.has_all(listed.paper)
        form.set_received(listed, is_received)
        model.set_received(listed.paper, is_received)
      }
      :tick_all => for listed in shown {
        form.set_received(listed, true)
        model.set_received(listed.paper, true)
      }
    }

    needed = to_bring(review(form).items)
    papers = Paper.all.filter(paper => not model.needed(paper).is_empty())
    expect needed.map(listed => listed.paper) == papers
    expect form.ticks.count_received(needed) == papers.count(paper => model.has_all(paper))
    for listed in needed {
      expect form.ticks.is_received(listed) == model.has_all(listed.paper)
      sheets = model.needed(listed.paper)
      missing = sheets.count(sheet => not model.in_hand.has(sheet))
      expect listed.reasons.count(step => form.ticks.is_still_owed(listed, step))
        == if missing == sheets.size { 0 } else { missing }
    }
  }

  expect json.decode<Application>(json.encode(form)) == form
}
