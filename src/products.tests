import server/scenarios { anonymous, kill, start }
import ./scenes {
  hire, listed, on_shift, open_store, put_out, save_product, send_count, signed_in, undo,
  with_server,
}

test "a manager adds a product, and changes it after a crash" with scenarios {
  with_server(() => {
    boss = signed_in("boss")
    expect save_product(anonymous(), "beans", 30, 12).status() == 401
    expect save_product(boss, "beans", 30, 12).status() == 201

    kill()
    start([])
    changed = save_product(boss, "beans", 36, 6)
    expect changed.status() == 200
    expect changed.int_at("capacity") == 36 and changed.int_at("pack_size") == 6
  })
}

test "a product that makes no sense is refused" with scenarios {
  with_server(() => {
    boss = signed_in("boss")
    expect save_product(boss, "beans", 30, 0).status() == 400
    expect save_product(boss, "beans", -1, 12).status() == 400
    expect save_product(boss, "be%20ans", 30, 12).status() == 400
    expect boss.put("/products/beans", `{"name":" ","capacity":30,"pack_size":12}`).status() == 400
    expect boss.put("/products/beans", `{"name":"a","capacity":30,"pack_size":1.5}`).status() == 400
  })
}

test "a name has up to 200 characters, and a location up to 100" with scenarios {
  on_shift(shift => {
    for (name_size, location_size, status) in [(200, 100, 200), (201, 100, 400), (200, 101, 400)] {
      body = json.object()
        .put("name", "é".repeat(name_size))
        .put("location", "é".repeat(location_size))
        .put("capacity", 24)
        .put("pack_size", 6)
      expect shift.boss.put("/products/soup", body.finish()).status() == status
    }
  })
}

test "case matters in a SKU" with scenarios {
  on_shift(shift => {
    expect save_product(shift.boss, "Soup", 24, 6).status() == 201
  })
}

test "a page has 200 products, unless it's given a limit of 1 to 1,000" with scenarios {
  on_shift(shift => {
    boss = shift.boss
    for i in 0..198 { _ = save_product(boss, "a{i.zero_pad(3)}", 24, 6) }
    first = boss.get("/products")
    expect first.int_at("items.size") == 200
    rest = "/products?from={first.text_at("next")}"
    expect listed(boss, rest) == "soup:3" and boss.get(rest).json_at("next") == "null"

    for (limit, status) in [(1_000, 200), (0, 400), (1_001, 400)] {
      expect boss.get("/products?limit={limit}").status() == status
    }
  })
}

test "staff can look products up, and a removed one leaves every list" with scenarios {
  with_server(() => {
    store = open_store()
    ann = hire(store.boss, "ann")
    _ = save_product(store.boss, "peas", 10, 5)
    for sku in ["peas", "beans"] { _ = send_count(store.scanner, sku, 5) }
    expect listed(ann, "/products") == "beans:2 peas:1"
    expect ann.get("/products/beans").int_at("count.units") == 5
    expect ann.delete("/products/beans").status() == 403

    expect store.boss.delete("/products/beans").status() == 204
    expect store.boss.delete("/products/beans").status() == 404
    expect ann.get("/products/beans").status() == 404
    expect listed(ann, "/products") == "peas:1" and listed(ann, "/picks") == "peas:1"
  })
}

test "saving a product with a bad SKU says what a SKU may be" with scenarios {
  with_server(() => {
    boss = signed_in("boss")
    for sku in ["a.b", "a".repeat(65)] {
      refused = save_product(boss, sku, 30, 12)
      expect refused.status() == 400
      expect refused.text_at("message")
        .contains("1 to 64 ASCII letters, digits, hyphens and underscores")
    }

    expect boss.get("/products").int_at("items.size") == 0
    expect save_product(boss, "a".repeat(64), 30, 12).status() == 201
    expect save_product(hire(boss, "ann"), "a.b", 30, 12).status() == 403
  })
}

test "the other routes don't find a bad SKU" with scenarios {
  with_server(() => {
    store = open_store()
    for reply in [
      store.boss.get("/products/a.b"),
      store.boss.delete("/products/a.b"),
      send_count(store.scanner, "a.b", 1),
      put_out(store.boss, "a.b", 1),
      undo(store.boss, "a.b"),
    ] {
      expect reply.status() == 404
    }
  })
}

// The server refuses a longer path before any route sees it.
const max_path_size = 4_096

test "a SKU that's too long even for a path gets 414" with scenarios {
  with_server(() => {
    (boss, room) = (signed_in("boss"), max_path_size - "/products/".size)
    expect save_product(boss, "a".repeat(room), 30, 12).status() == 400
    expect save_product(boss, "a".repeat(room + 1), 30, 12).status() == 414
    expect save_product(boss, "%61".repeat(1_363), 30, 12).status() == 414
  })
}

test "whatever its SKU, a good product is added or refused as a bad request" (
  start_of_sku: Text,
  byte: u8,
) with scenarios {
  allowed = "abcdefghijklmnopqrstuvwxyzABCDEFGHIJKLMNOPQRSTUVWXYZ0123456789-_"
  with_server(() => {
    boss = signed_in("boss")
    var added = 0
    for sku in [concat([start_of_sku, "a"]), concat([[byte], "b"])] {
      is_good = sku.size <= 64 and sku.all(each_byte => allowed.bytes.has(each_byte))
      path = sku.map(each_byte => "%{each_byte.hex(2)}").join("")
      refusal = if "/products/{path}".size > max_path_size { 414 } else { 400 }
      expect save_product(boss, path, 30, 12).status() == if is_good { 201 } else { refusal }
      if is_good { added += 1 }
    }

    expect boss.get("/products").int_at("items.size") == added
  })
}
