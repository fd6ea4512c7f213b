// The stored data, and the rules that every change to it has to follow.
import server/saved_state { Tx }
import server/store
import ./shelf { Shelf }

pub const manager_role = 1

// The code that a scanner reads from a shelf's label.
pub type Sku = Text where 1 <= it.size <= 64 and it.bytes.all(byte => is_sku_byte(byte))

fn is_sku_byte(byte: u8) -> Bool { byte.is_letter() or byte.is_digit() or byte is '-' | '_' }

// The shelves that need someone's attention, by location.
pub data ShelfIndexes { to_pick: store.Index<Text>, flagged: store.Index<Text> }

pub ShelfIndexes is store.Indexes<Text, Shelf> {
  fn add_keys(edit self, _sku: Text, shelf: Shelf) {
    // No shelf that a case fits on, or that's over capacity, is left off its list.
    claim if shelf.count is some(count) {
      gap = shelf.product.capacity - count.on_shelf
      (gap < shelf.product.pack_size or @to_pick.has(shelf.product.location))
        and (gap >= 0 or @flagged.has(shelf.product.location))
    }

    pick = shelf.pick() else return
    if pick.cases > 0 { @to_pick.add(shelf.product.location) }
    if pick.is_flagged { @flagged.add(shelf.product.location) }
  }
}

pub type State {
  pub shelves: store.Table<Text, Shelf, store.InMemory, ShelfIndexes> = store.Table(),  // by SKU
  pub readonly revision: Int = 0,  // It goes up with each change to a shelf.
}

pub State is store.Tables

pub const database = saved_state.Database<State>.new()

pub State is saved_state.Stored {
  keeps_members = true
  keeps_jobs = true  // for mail that's waiting to be sent

  fn add_to_change(before: State, edit after: State, edit _tx: Tx) {
    is_unchanged = after.shelves.all_changes(before.shelves, (_, was, now) => was == now)
    if not is_unchanged { after.revision += 1 }
  }

  fn rules(before: State, after: State, edit tx: Tx) {
    State { shelves, revision: _ } = after  // A new table won't compile until it's listed here.

    same_products =
      shelves.all_changes(before.shelves, (_, was, now) => was?.product == now?.product)
    tx.guard_rule("only a manager changes a product", same_products or tx.role >= manager_role)

    // A count may be over capacity, and so may a shelf whose facing has been narrowed.
    restocks_fit = shelves.all_changes(before.shelves, (_, was, now) => {
      shelf = now else return true
      count = shelf.count else return true
      is_restock = count.on_shelf > count.units and shelf.count != was?.count
      not is_restock or count.on_shelf <= shelf.product.capacity
    })

    kept_restocks_fit = tx.keeps_rule("a restock never overfills a shelf", restocks_fit)
    proved require kept_restocks_fit
  }
}
