// Remembers which files or folders have changed since the last save, so that saving the changes
// doesn't have to look at anything else.

// An id that's handed out in rising order.
pub trait Numbered { number(self) -> Int }

// The ids from first_new on haven't been saved at all, so their changes aren't tracked. That's
// every id until the first save. Each older one that may have changed has an entry in `changed`.
pub type Unsaved<Id: Key + Plain + Numbered, Entry: Owned> {
  pub readonly first_new: Int,
  pub changed: Map<Id, Entry>,
}

pub fn Unsaved.new(first_new: Int) -> Unsaved<Id, Entry> { Unsaved { first_new, changed: Map() } }

pub fn Unsaved.tracks(self, id: Id) -> Bool { id.number() < @first_new }

// An entry is only made before the first change, so it can tell how things were at the last save.
pub fn Unsaved.needs_entry(self, id: Id) -> Bool { @tracks(id) and not @changed.has(id) }

// Returns the ids of the items that have been added since the last save, and are still here.
pub fn Unsaved.new_ids<Id: Key + Plain + Numbered, Entry: Owned, Item: Owned>(
  self,
  items: Map<Id, Item>,
  next_id: Int,
  id_of: fn(Int) -> Id,
) -> List<Id> {
  claim every id in result { items.has(id) }

  var ids = List<Id>()
  for number in @first_new..next_id {
    id = id_of(number)
    if items.has(id) { ids.push(id) }
  }

  ids
}
