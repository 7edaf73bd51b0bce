// Which of the listed answers the manager has been handed a paper for.
import json { Json }
import ./application { Application }
import ./names
import ./papers { Paper, Requirement, reasons_for, to_bring }
import ./review { Item, review }
import ./trail { Step }

// What one copy of a paper speaks for. Names are kept by their keys, so spelling doesn't matter.
type Scope = any_product | business(Text) | answer(Step)
data Cover { paper: Paper, scope: Scope }

fn cover_for(paper: Paper, step: Step) -> Cover {
  scope: Scope = match (paper, step.answer) {
    (:home_kitchen_permit | :juice_license | :dairy_license, _) => :any_product
    (:processors_license, :name(name)) => :business(names.key(name))
    (_, :name(name)) => :answer(Step { ..step, answer: :name(names.key(name)) })
    else => :answer(step)
  }

  Cover { paper, scope }
}

// An answer that leaves the list stays covered, in case it comes back.
pub type Ticks { covered: Set<Cover> = Set() }

pub Ticks is Json

pub fn Ticks.new() -> Ticks {
  claim every paper: Paper {
    every step: Step { not result.covers(paper, step) }
  }

  Ticks {}
}

pub fn Ticks.covers(self, paper: Paper, step: Step) -> Bool { @covered.has(cover_for(paper, step)) }

// `shown` is the paper as the manager saw it, when she ticked or unticked its box.
pub fn Ticks.set_received(edit self, shown: Requirement, is_received: Bool) {
  // No other paper's ticks change.
  claim every paper: Paper {
    every step: Step {
      paper == shown.paper or @covers(paper, step) == (old self).covers(paper, step)
    }
  }

  // A tick covers what's shown and what was covered before, and unticking leaves nothing.
  claim every step: Step {
    @covers(shown.paper, step)
      == (is_received
        and ((old self).covers(shown.paper, step)
          or any seen in shown.reasons { speaks_for(shown.paper, seen, step) }))
  }

  if is_received {
    for step in shown.reasons { @covered.add(cover_for(shown.paper, step)) }
  } else {
    @covered.retain(cover => cover.paper != shown.paper)
  }
}

// Whether the paper that was handed in for one answer will do for another.
spec fn speaks_for(paper: Paper, seen: Step, other: Step) -> Bool {
  if paper is :home_kitchen_permit | :juice_license | :dairy_license { return true }
  if (seen.answer, other.answer) is (:name(one), :name(another)) {
    names.key(one) == names.key(another)
      and (paper == :processors_license or seen.blank == other.blank)
  } else {
    seen == other
  }
}

pub fn Ticks.is_received(self, listed: Requirement) -> Bool {
  claim result == every step in listed.reasons { @covers(listed.paper, step) }

  listed.reasons.all(step => @covers(listed.paper, step))
}

// Nothing is marked under a paper that has none of its answers covered, since its box says as much.
pub fn Ticks.is_still_owed(self, listed: Requirement, step: Step) -> Bool {
  not @covers(listed.paper, step) and listed.reasons.any(other => @covers(listed.paper, other))
}

pub fn Ticks.count_received(self, needed: [Requirement]) -> Int {
  needed.count(listed => @is_received(listed))
}

// Ticking or unticking a paper changes no ruling, share or list of papers.
pub proof fn a_tick_decides_nothing(start: Application, shown: Requirement, is_received: Bool) {
  spec changed = with_tick(start, shown, is_received)

  // This leaves out only an application that's too large to work out.
  require review(start) returns _ and review(changed) returns _

  claim review(changed) == review(start)
  claim to_bring(review(changed).items) == to_bring(review(start).items)
}

fn with_tick(take application: Application, shown: Requirement, is_received: Bool) -> Application {
  application.set_received(shown, is_received)
  application
}

// Each paper that's called for is counted once, and as received just if its box is ticked.
pub proof fn each_paper_counts_once(items: [Item], ticks: Ticks) {
  spec needed = to_bring(items)
  spec all = Paper.all.map(paper => Requirement { paper, reasons: reasons_for(paper, items) })

  claim needed.size == Paper.all.count(paper => not reasons_for(paper, items).is_empty())
  claim ticks.count_received(needed)
    == all.count(it => not it.reasons.is_empty() and ticks.is_received(it))

  counts_only_listed(all, ticks)
  prove identical(needed, all.filter(it => not it.reasons.is_empty()))
}

proof fn counts_only_listed(all: [Requirement], ticks: Ticks) {
  claim all.filter(it => not it.reasons.is_empty()).count(it => ticks.is_received(it))
    == all.count(it => not it.reasons.is_empty() and ticks.is_received(it))

  if all.size > 0 { counts_only_listed(all[..all.size - 1], ticks) }
}

// The count never says that all are received while a listed answer isn't covered.
pub proof fn nothing_owed_is_hidden(needed: [Requirement], ticks: Ticks) {
  claim (ticks.count_received(needed) == needed.size) == every listed in needed {
    every step in listed.reasons { ticks.covers(listed.paper, step) }
  }
}
