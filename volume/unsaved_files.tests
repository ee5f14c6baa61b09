import ../course { Edition, Piece }
import ./store { Store }

const edition = Edition { tag: "1", size: 100 }

fn span(start: Size, end: Size) -> Span { Span { start, end } }

fn fetch(edit store: Store, id: FileId, start: Size, end: Size) {
  store.fill(id, Piece { edition, start, bytes: List.filled(end - start, u8(1)) })
}

// Returns a store whose one file was saved with bytes 10..20.
fn saved_store() -> (Store, FileId) {
  var store = Store.new(1 << 20)
  id = store.add("a", edition)
  fetch(edit store, id, 10, 20)
  store.mark_saved()
  (store, id)
}

test "a file that has never been saved isn't tracked" {
  var (store, _) = saved_store()
  id = store.add("b", edition)
  store.write(id, 0, "note")
  store.set_pinned([id], true)
  expect store.unsaved.files.changed.is_empty() and store.new_files() == [id]
}

test "a piece only adds the gaps that it fills, and a release drops what was downloaded" {
  var (store, id) = saved_store()
  fetch(edit store, id, 0, 30)
  store.write(id, 50, "note")
  expect store.unsaved.files.changed[id].added.list() == [span(0, 10), span(20, 30), span(50, 54)]
  expect store.unsaved.files.changed[id].dropped.is_empty()

  _ = store.release(id)
  expect store.unsaved.files.changed[id].dropped.list() == [span(0, 100)]
}

test "the marks that a file was saved with are kept, however often they change" {
  var (store, id) = saved_store()
  store.set_pinned([id], true)
  store.write(id, 0, "note")
  store.retire(id, each(:replaced, :withdrawn, :set_aside))
  expect store.unsaved.files.changed[id].saved_marks == Marks {}
}

test "calls that change nothing leave nothing to save" {
  var (store, id) = saved_store()
  store.write(id, 10, "0123456789")
  store.mark_saved()

  store.set_pinned([id], false)
  store.mark_current(id)
  fetch(edit store, id, 10, 20)
  _ = store.release(id)
  expect store.erase(id, span(20, 100)) == 0
  expect store.write(id, 101, "note") fails :past_end
  expect store.unsaved.files.changed.is_empty() and store.new_files().is_empty()
}
