// What's been typed but not yet entered, which is kept while the person looks at something else.
//
// A field gets its draft from one of the two helpers here. Each holds a copy of what's showing, so
// that `forget_all` never empties a field under the person's hands.
import ./place { SourceSlot }
import ./rules/blend { Kind }
import ./rules/questions { Blank }

pub type Field = answer(Blank) | product_name | product_sales

// A source's three fields are kept together.
pub data TypedSource { kind: Kind = :crop, name: Text = "", percent: Text = "" }

var texts = Map<Field, Text>()
var sources = Map<SourceSlot, TypedSource>()

pub helper of_text(field: Field, start: Text) {
  pub var typed = @texts.get(field) else start

  pub fn set(text: Str) {
    @typed = text
    @texts[field] = text
  }
}

pub helper of_source(slot: SourceSlot, start: TypedSource) {
  pub var typed = @sources.get(slot) else start

  pub fn set(source: TypedSource) {
    @typed = source
    @sources[slot] = source
  }
}

pub fn forget_text(field: Field) { _ = @texts.swap_remove(field) }

pub fn forget_source(slot: SourceSlot) { _ = @sources.swap_remove(slot) }

pub fn forget_all() { (@texts, @sources) = (Map(), Map()) }
