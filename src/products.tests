import server/scenarios { anonymous, kill, start }
import ./scenes { signed_in, save_product, with_server }

test "a manager adds a product, and changes it after a crash" with scenarios {
  with_server(() => {
    boss = signed_in("boss")
    expect save_product(anonymous(), "beans", 30, 12).status() == 401
    expect save_product(boss, "beans", 30, 12).status() == 201

    kill()
    start([])
    changed = save_product(boss, "beans", 36, 6)
    expect changed.status() == 200
    expect changed.int_at("capacity") == 36 and changed.int_at("pack_size") == 6
  })
}

test "a product that makes no sense is refused" with scenarios {
  with_server(() => {
    boss = signed_in("boss")
    expect save_product(boss, "beans", 30, 0).status() == 400
    expect save_product(boss, "beans", -1, 12).status() == 400
    expect save_product(boss, "be%20ans", 30, 12).status() == 404
    expect boss.put("/products/beans", `{"name":" ","capacity":30,"pack_size":12}`).status() == 400
    expect boss.put("/products/beans", `{"name":"a","capacity":30,"pack_size":1.5}`).status() == 400
  })
}
