// Kills commands, cuts the power, fails the disk and runs two commands at once.
import server/scenarios { check_all_or_nothing, check_concurrent }
import ./main { printed, reads, shop, with_catalog, with_machine }

test "whatever fails, a change of rows is made everywhere or nowhere" with scenarios {
  with_catalog(shop, () => check_all_or_nothing("db apply pay.sql", reads: reads))
}

test "whatever fails, the schema and its rows are all old or all new" with scenarios {
  with_catalog(shop, () => check_all_or_nothing("db apply drop.sql", reads: reads))
}

test "whatever fails, a view and what's stored above it are replaced together" with scenarios {
  with_catalog(shop, () => check_all_or_nothing("db apply replace.sql", reads: reads))
}

test "whatever fails, a CSV file is loaded everywhere or nowhere" with scenarios {
  with_catalog(shop, () => check_all_or_nothing("db load orders more.csv", reads: reads))
}

test "whatever fails, the marks and a PRUNE are saved together or not at all" with scenarios {
  with_catalog(shop, () => check_all_or_nothing("db apply prune.sql", reads: reads[..2]))
}

test "whatever fails, init makes a whole catalog or none" with scenarios {
  with_machine(() => {
    check_all_or_nothing("new/db init", reads: ["new/db plan shop.sql"])
  })
}

test "a second init never undoes what's been applied since the first" with scenarios {
  with_machine(() => {
    if each(false, true) { _ = printed("db init") }
    check_concurrent("db init", each("db init", "db apply shop.sql"), reads: ["db show"])
  })
}

table Concurrent | arguments: Str {
  pay            | "db apply pay.sql"
  add            | "db apply add.sql"
  rename         | "db apply rename.sql"
  load           | "db load orders more.csv"
  query          | "db query 'SELECT * FROM orders, best'"
}

test "two commands at once act as if one ran after the other" (
  first: Concurrent,
  second: Concurrent,
) with scenarios {
  with_catalog(shop, () => check_concurrent(first.arguments, second.arguments, reads: reads))
}
