// The papers that an applicant has to bring, and the answers that call for them.
import ./findings { claims_land_or_herd }
import ./review { Item }
import ./trail { Step }

pub table Paper       | title: Str                    | detail: Str {
  farm_map            | "Farm map"                    | "With each crop's fields or blocks marked."
  lease               | "Signed lease"                | "For this season, saying who does the work."
  herd_record         | "Animal health record"        | "From a vet or the state inspector, within the last year."
  boarding_agreement  | "Boarding agreement"          | "Showing that the animals are yours."
  juice_license       | "Juice processor's license"   | "For your own press."
  home_kitchen_permit | "Home kitchen permit"         | "One covers all that's cooked there."
  kitchen_agreement   | "Kitchen rental agreement"    | "With that kitchen's latest inspection."
  dairy_license       | "Dairy plant license"         | "For your own creamery."
  making_account      | "Account of how it's made"    | "What goes into it, and where and how you make it."
  processors_license  | "Your processor's license"    | "A copy from each business that makes something for you."
  batch_record        | "Batch records"               | "Weights in and out, signed by the processor."
  pool_list           | "List of farms in the pool"   | "From the processor, saying where each farm is."
  top_up_receipts     | "Receipts for the extra crop" | "Last season's will do."
  growers_letter      | "Letter from the other farm"  | "One from each, saying what it produces for you."
}

pub data Requirement { key paper: Paper, reasons: List<Step> }

pub fn to_bring(items: [Item]) -> List<Requirement> {
  // A paper is listed just if some answer calls for it, and then with all such answers.
  claim every paper: Paper {
    result.any(listed => listed.paper == paper) == not reasons_for(paper, items).is_empty()
  }

  claim every listed in result { listed.reasons == reasons_for(listed.paper, items) }

  Paper.all
    .map(paper => Requirement { paper, reasons: reasons_for(paper, items) })
    .filter(listed => not listed.reasons.is_empty())
}

// No paper would help a product that the market doesn't allow, so none is asked for.
pub fn relies_on(item: Item, step: Step) -> Bool {
  item.standing != :barred and item.steps().has(step)
}

internal fn reasons_for(paper: Paper, items: [Item]) -> List<Step> {
  claim every step: Step {
    result.has(step) == (paper_for(step) == paper and items.any(item => relies_on(item, step)))
  }

  var reasons = List<Step>()
  for item in items {
    if item.standing == :barred { continue }
    for step in item.steps() {
      if paper_for(step) == paper and not reasons.has(step) { reasons.push(step) }
    }
  }

  reasons
}

fn paper_for(step: Step) -> Paper? {
  match (step.blank.question, step.answer) {
    (_, :choice(:own_land)) => :farm_map
    (_, :choice(:leased_land)) => :lease
    (_, :choice(:own_herd)) => :herd_record
    (_, :choice(:boarded_herd)) => :boarding_agreement
    (_, :choice(:own_press)) => :juice_license
    (_, :choice(:home_kitchen)) => :home_kitchen_permit
    (_, :choice(:rented_kitchen)) => :kitchen_agreement
    (_, :choice(:own_creamery)) => :dairy_license
    (_, :choice(:own_making)) => :making_account
    (_, :choice(:crop_apart | :milk_apart | :goods_apart)) => :batch_record
    (_, :choice(:crop_pool_listed | :milk_pool_listed | :goods_pool_listed)) => :pool_list
    (_, :choice(:some_top_up)) => :top_up_receipts
    (:mill_name | :packer_name | :creamery_name | :maker_name, _) => :processors_license
    (:farm_name | :tender_name | :top_up_farm_name, _) => :growers_letter
    else => none
  }
}

// The market doesn't take these on the grower's word: that land or animals are theirs, that a batch
// is kept apart, that a pool's farms can be named, or anything about another business.
pub proof fn nothing_is_taken_on_trust(items: [Item], item: Item, step: Step) {
  spec question = step.blank.question
  spec is_business =
    question.entry == :name and question is not :crop_name | :milk_name | :animal_name

  require items.has(item) and item.standing != :barred and item.steps().has(step)
  require claims_land_or_herd(step)
    or step.answer is :choice(:crop_apart | :milk_apart | :goods_apart)
    or step.answer is :choice(:crop_pool_listed | :milk_pool_listed | :goods_pool_listed)
    or is_business

  claim any listed in to_bring(items) { listed.reasons.has(step) }

  if paper_for(step) is some(paper) { prove reasons_for(paper, items).has(step) }
}
