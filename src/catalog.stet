// The items' rows: how they're linked, whether one has to be kept, and saving them.
part of state

pub spec fn State.listed(self, code: Str) -> Item? { @items.row(code) }

fn State.source_of(self, item: Item) -> Item? { @items.get(try item.source) }

// The item and those derived directly from it, which a contribution to it bars its author from.
fn State.reach_of(self, code: Str) -> List<Text> {
  claim every other: Text {
    result.has(other)
      == (other == code or (@items.row(other) is some(item) and item.source == code))
  }

  var codes = @items.all_with_key(it => it.source, code).keys()
  codes.insert(0, code)
  codes
}

// Whether the item has nothing on record that has to be kept.
pub fn State.is_unused(self, code: Str) -> Bool {
  spec has_verdict = any number: Int { @reviews.row((code, number)) is not none }
  spec has_derived = any other: Text { @items.row(other) is some(item) and item.source == code }
  claim result
    == (@items.row(code) is some(item)
      and item.contributors.is_empty()
      and not item.is_retired
      and not has_verdict
      and not has_derived)

  @items.get(code) is some(item)
    and item.contributors.is_empty()
    and not item.is_retired
    and @reviews.count_under(code) == 0
    and @items.count_by(it => it.source, code) == 0
}

pub fn State.source_has_contributor(self, code: Str) -> Bool {
  @items.get(code) is some(item)
    and @source_of(item) is some(source)
    and not source.contributors.is_empty()
}

pub fn State.put_item(edit self, code: Str, take item: Item) { @items.put(code, item) }
pub fn State.remove_item(edit self, code: Str) { @items.remove(code) }
