// What a command does when someone else adds to a catalog's files, restores them or swaps them.
import file_details
import io
import sim
import server/scenarios { CommandResult, read_file, read_file_bytes, run_command, write_file }
import ./main { printed, shop, state, with_catalog, with_machine }

// No command gets as far as this file operation.
const last_operation = 90

// Each file in a catalog's folder, with its contents.
fn files_in(folder: Path) -> List<(Text, List<u8>)> {
  io
    .walk(folder, _ => true)
    .filter(entry => entry.stat.kind == :file)
    .map(entry => (entry.name, io.read(folder.inside(entry.name) else panic("it's listed"))))
}

// Makes the path `db` lead to the catalog `other` from now on. It led to the folder `own`, either
// as a link or until that was moved away.
fn swap_in_other(is_link: Bool) {
  if is_link {
    io.remove("db")
    file_details.make_symlink("other", "db")
  } else {
    io.rename("db", "own")
    io.rename("other", "db")
  }
}

test "a CSV file that's kept in rows/ is still there after it's loaded" with scenarios {
  with_catalog(shop, () => {
    write_file("db/rows/orders.csv", "id\n7\n")
    _ = printed("db load orders db/rows/orders.csv")
    expect read_file("db/rows/orders.csv") == "id\n7\n"
  })
}

test "a refused script doesn't remove the newer rows under an old manifest" with scenarios {
  with_catalog(shop, () => {
    older = read_file_bytes("db/catalog") else panic("it was saved")
    _ = printed("db apply pay.sql")
    newer = read_file_bytes("db/catalog") else panic("it was saved")
    before = state()

    write_file("db/catalog", older)
    result = run_command("db apply", input: "nonsense")
    write_file("db/catalog", newer)
    expect state() == before
    expect result.exit_code == 3
  })
}

test "an old manifest doesn't cost the rows of the tables that were made since" with scenarios {
  with_catalog(shop, () => {
    older = read_file_bytes("db/catalog") else panic("it was saved")
    _ = printed("db apply", "CREATE TABLE a (x INT); INSERT INTO a VALUES (1)")
    _ = printed("db apply", "CREATE TABLE b (y INT); INSERT INTO b VALUES (2)")
    newer = read_file_bytes("db/catalog") else panic("it was saved")

    write_file("db/catalog", older)
    command = each("db apply", "db apply add.sql", "db load orders more.csv")
    result = run_command(command, input: "nonsense")
    write_file("db/catalog", newer)
    expect printed("db query --csv 'SELECT * FROM a, b'") == "x,y\n1,2\n"
    expect result.exit_code == 3 and result.stderr.contains("catalog is older")
  })
}

test "a change names the row file that's too late for the catalog, and keeps it" with scenarios {
  with_catalog(shop, () => {
    write_file("db/rows/9-3", "the rows of a later table")
    expect run_command("db apply add.sql") == CommandResult {
      exit_code: 3,
      stderr: "lineage: db: the file catalog is older than rows/9-3, so nothing is changed\n",
    }

    expect read_file("db/rows/9-3") == "the rows of a later table"
  })
}

test "whenever another catalog takes a command's path, nothing in it is changed" with scenarios {
  with_machine(() => {
    (command, is_link) = (each("init", "apply add.sql", "load orders more.csv"), each(false, true))
    io.make_folders(if is_link { "own" } else { "db" })
    if is_link { file_details.make_symlink("own", "db") }
    if command != "init" {
      _ = printed("db init")
      _ = printed("db apply", "CREATE TABLE orders (id INT, region TEXT, amount INT, status TEXT)")
      io.save("db/rows/1-2", "left by a killed run")
    }

    // Each of the commands is refused there, if the swap comes before it has loaded anything.
    _ = printed("other init")
    _ = printed("other apply", "CREATE TABLE mine (y INT); INSERT INTO mine VALUES (7)")
    others = files_in("other")

    operation = each(1..=last_operation)
    (result, swap) = sim.pause_at_file_operation(
      operation,
      1m,
      () => run_command("db {command}"),
      _ => swap_in_other(is_link),
    )

    if swap is none { return }
    expect operation < last_operation
    expect files_in(if is_link { "other" } else { "db" }) == others
    own = run_command("own query 'SELECT 1 {if command == "init" { "" } else { "FROM orders" }}'")
    expect own.stdout.contains("1") == (result.exit_code == 0)
    expect own.exit_code == 0 or command == "init"
    expect result.exit_code is 0 | 3 or result.stderr.contains("no table or view called orders")
  })
}

test "a file catalog that's replaced while rows are saved isn't switched over" with scenarios {
  with_catalog(shop, () => {
    _ = printed("other init")
    backup = io.read("other/catalog")
    (result, is_replaced) = sim.pause_at_file_operation(
      each(1..=last_operation),
      1m,
      () => run_command("db apply pay.sql"),
      _ => {
        // These are the first and the last of its row files.
        is_midway =
          read_file_bytes("db/rows/1-2") is not none and read_file_bytes("db/rows/4-2") is none
        if is_midway { write_file("db/catalog", backup) }
        is_midway
      },
    )

    if is_replaced != true { return }
    expect result.exit_code == 3 and result.stderr.contains("its files were replaced")
    expect io.read("db/catalog") == backup
  })
}

test "a change that waits for the lock goes to the catalog that's there by then" with scenarios {
  with_catalog(shop, () => {
    _ = printed("other init")
    _ = printed("other apply shop.sql")
    before = files_in("db")
    lock = io.lock("db/")
    waiting = scenarios.start_command("db apply add.sql")
    scenarios.wait(1s)
    swap_in_other(is_link: false)
    _ = take lock
    scenarios.wait(1s)
    expect waiting.exit_code() == 0 and files_in("own") == before
    expect printed("db query --csv 'SELECT count(*) FROM orders'") == "count\n4\n"
  })
}
