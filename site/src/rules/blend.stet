// The sources that have been added to a product, besides the first, which its trail names.
import json { Json }
import ./names
import ./questions { Blank, Question, Subject }

// An added source is offered the names that have been given for its `similar_question`.
pub table Kind | label: Str | similar_question: Question {
  crop         | "A crop"   | :crop_name
  herd         | "Animals"  | :animal_name
}

// `percent` is how much of the product it makes up, leaving out pantry goods.
pub data Source { kind: Kind, name: Text, percent: Int }

pub fn Source.subject(self) -> Subject {
  match @kind {
    :crop => :crop(names.stem(@name))
    :herd => :herd(names.stem(@name))
  }
}

pub fn Source.first_blank(self) -> Blank {
  Blank { subject: @subject(), question: if @kind == :crop { :land } else { :herd } }
}

pub type SourceProblem = blank | repeated | too_small | too_large(most: Int)

pub type Blend { pub readonly added: List<Source> = [] }
  // Every source is at least 1% of the product, including the first, which has the rest.
  claim every source in @added { 1 <= source.percent <= 99 }
  claim @added.sum(source => source.percent) <= 99

pub Blend is Json

pub fn Blend.new() -> Blend { Blend {} }

// Adds a source, or puts it in the place of the one that it's `replacing`.
pub fn Blend.put(edit self, source: Source, replacing: Subject?, first: Subject?) {
  spec before = old @added
  spec at = before.find_where(it => it.subject() == replacing) else before.size
  spec after = before[min(at + 1, before.size)..]
  spec others = before[..at] + after
  claim succeeds
    == (not source.name.is_blank()
      and source.subject() != first
      and others.all(other => other.subject() != source.subject())
      and 1 <= source.percent <= 99 - others.sum(other => other.percent))
  claim @added == if fails { before } else { before[..at] + [source] + after }

  position = @added.find_where(it => it.subject() == replacing) else @added.size
  var kept = @added
  if position < kept.size { _ = kept.remove(position) }
  most = 99 - kept.sum(other => other.percent)

  if source.name.is_blank() { fail SourceProblem.blank }
  if source.subject() == first or kept.any(other => other.subject() == source.subject()) {
    fail SourceProblem.repeated
  }

  if source.percent < 1 { fail SourceProblem.too_small }
  if source.percent > most { fail SourceProblem.too_large(most) }
  kept.insert(position, source)
  @added = kept
}

// Nor may the first source be renamed to one that was added. One that already has the first's name
// is set aside, so it doesn't stop that name from being given again.
pub fn Blend.check_renaming(self, first: Subject, renamed: Subject) {
  if renamed != first and @added.any(source => source.subject() == renamed) {
    fail SourceProblem.repeated
  }
}

pub fn Blend.remove(edit self, subject: Subject) {
  claim @added == (old @added).filter(source => source.subject() != subject)

  @added = @added.filter(source => source.subject() != subject)
}

// Adding a source and then removing it leaves the blend as it was.
pub proof fn removing_undoes_adding(start: Blend, source: Source, first: Subject?) {
  claim if added_and_removed(start, source, first) returns left { left == start }
}

fn added_and_removed(take blend: Blend, source: Source, first: Subject?) -> Blend {
  claim if succeeds { result == old blend }

  spec before = blend.added
  blend.put(source, none, first)
  prove blend.added == before + [source]
  prove before.filter(other => other.subject() != source.subject()) == before
  blend.remove(source.subject())
  blend
}
