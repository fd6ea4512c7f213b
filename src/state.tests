// These break each rule on purpose. The routes never do, so nothing else would notice if a rule
// were weakened.
import ./shelf { Count, Product }

const beans = Product { name: "Beans", location: "A1", capacity: 30, pack_size: 12 }

// Whether the rules let someone who isn't a manager make this edit to a store that sells beans.
fn is_allowed(make_edit: fn(edit State)) -> Bool {
  var before = State {}
  before.shelves.put("beans", Shelf { product: beans })
  var after = copy before, tx = saved_state.fake_tx("ann", Moment.epoch())
  make_edit(edit after)
  saved_state.run_rules(before, after, edit tx)
  tx.broken_rule is none
}

test "only a manager changes a product" {
  wider = Shelf { product: Product { ..beans, capacity: 31 } }
  expect is_allowed(state => state.shelves.put("beans", Shelf { product: beans }))
  expect not is_allowed(state => state.shelves.put("beans", wider))
  expect not is_allowed(state => state.shelves.put("peas", wider))
  expect not is_allowed(state => state.shelves.remove("beans"))
}

fn is_allowed_level(units: Size, on_shelf: Size) -> Bool {
  count = Count { units, on_shelf, at: Moment.epoch(), scanner_id: "aisles" }
  is_allowed(state => state.shelves.put("beans", Shelf { product: beans, count }))
}

test "a restock never overfills a shelf" {
  expect is_allowed_level(6, 30)
  expect not is_allowed_level(7, 31)
  expect is_allowed_level(31, 31)
}
