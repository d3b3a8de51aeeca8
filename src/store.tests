import codec
import file_details
import io
import system { FakeDisk }
import ./values { Rows }

with Fs, Disk, FileInfo, FileControl = FakeDisk.new()

// Each of these opens and locks the catalog afresh, as a command does.
fn home() -> Home { lock("db", shared: false) }

fn current() -> Manifest { load(home()) }

fn save(draft: Draft) -> Manifest {
  held = home()
  commit(held, load(held), draft)
}

fn clear_up() {
  held = home()
  remove_unlisted(held, load(held))
}

fn one_row(number: Int) -> Frozen<Rows> {
  rows: Rows = [[:integer(number), :null, :text("é"), :boolean(true)]]
  Frozen.of(rows)
}

fn two_tables() -> List<Definition> {
  [1, 2].map(id => Definition { id, name: "t{id}", form: :table([]) })
}

// Writes the number to both of two tables.
fn write_both(number: Int) -> Manifest {
  fresh = Map.of_pairs([(1, pack(one_row(number))), (2, pack(one_row(number)))])
  save(Draft { next_id: 3, definitions: two_tables(), kept: Set(), fresh })
}

test "a commit replaces the files that changed, and keeps the others" {
  create("db")
  first = write_both(7)
  fresh = Map.of_pairs([(2, pack(one_row(8)))])
  second =
    commit(home(), first, Draft { next_id: 3, definitions: two_tables(), kept: Set.of([1]), fresh })
  expect current() == second
  expect second.files.map(file => load_rows(home(), file)) == [one_row(7), one_row(8)]
  expect io.list_names("db/rows") == ["1-1", "2-2"]
}

test "a power cut at any point leaves both tables old or both new" {
  create("db")
  _ = write_both(7)
  Disk.power_loss_after = each(0..25)
  is_done = (write_both(8).version == 2) catch _ { false }
  Disk.restart(each(0..10))
  found = current().files.map(file => load_rows(home(), file))
  expect found == [one_row(8), one_row(8)] or (not is_done and found == [one_row(7), one_row(7)])
}

test "a damaged file is noticed" (position: u8) {
  create("db")
  manifest = write_both(7)
  for name in ["db/catalog", "db/rows/1-1"] {
    edit saved = Fs.files.get(name) else panic("it was saved")
    at = Int(position) % saved.size
    saved[at] ^= 1
  }

  expect current() fails Problem.damaged("catalog")
  expect load_rows(home(), manifest.files[0]) fails Problem.damaged("rows/1-1")
}

// It's saved just as a Manifest is, but has none of its rules.
data LooseManifest {
  version: Int,
  next_id: Int,
  definitions: List<Definition>,
  files: List<RowFile>,
}

LooseManifest is Bytes

fn reads_with_files(ids: [Int]) -> Bool {
  files = List.filled_by(ids.size, version => RowFile { version, id: ids[version], checksum: 0 })
  encoded = bytes.encode(LooseManifest { version: 9, next_id: 3, definitions: two_tables(), files })
  decode_manifest(concat([signature, crc.crc32c(0, encoded).be_bytes(), encoded])) is not none
}

test reads_with_files {
  [2, 1]    => true
  [1]       => false
  [1, 2, 2] => false
  [1, 2, 3] => false
}

test "a catalog that was saved before PUBLISH has nothing published" {
  saved = codec.from_hex(
    "8d27c414840b3c777e279fe6e80260a104df30d85d1f87a79d417601c25c2f4853454c4543542031004001"
  ) else panic("it's hex")
  view = Definition { id: 1, name: "v", form: :view("SELECT 1", false), is_published: false }
  expect decode_manifest(concat([signature, saved]))?.definitions == [view]
}

test "a new catalog never takes over an old one's files" {
  expect current() fails Problem.no_catalog
  create("db")
  expect create("db") fails Problem.not_empty
  _ = write_both(7)
  io.remove("db/catalog")
  expect create("db") fails Problem.not_empty
}

test "clearing up takes what a killed run left, and nothing of anyone else's" {
  create("db")
  latest = write_both(7)
  other =
    each("{each("1-1", "1-2")}{each(".bak", "~", "-3", " copy")}", "01-2", "1-", "12", ".keep")
  if each(false, true) {
    io.make_folders("db/rows/{other}/inner")
  } else {
    io.save("db/rows/{other}", "mine")
  }

  for left in ["1-2", "3-2", ".2-2.38ceaaf11113cd12.saving~"] { Fs.files["db/rows/{left}"] = [] }
  remove_unlisted(home(), latest)
  expect Set.of(io.list_names("db/rows")) == Set.of(["1-1", "2-1", other])
}

test "no old manifest, if it's put back, costs the rows that replaced its own" {
  create("db")
  var history: List<Manifest> = [write_both(7)]
  for number in 0..3 {
    changed = each(1, 2)
    fresh = Map.of_pairs([(changed, pack(one_row(number)))])
    draft = Draft { next_id: 3, definitions: two_tables(), kept: Set.of([3 - changed]), fresh }
    history.push(save(draft))
  }

  newest = io.list_names("db/rows")
  switch_to(home(), history[each(0..3)])
  is_stopped = {
    clear_up()
    false
  } catch Problem(_) {
    true
  }

  expect io.list_names("db/rows") == newest and is_stopped
}

// Clears up, as each change does first, and saves a version with one more table. That leaves every
// older manifest all of its files.
fn add_table() -> Manifest {
  was = current()
  remove_unlisted(home(), was)
  id = was.next_id
  commit(home(), was, Draft {
    next_id: id + 1,
    definitions: was.definitions + [Definition { id, name: "t{id}", form: :table([]) }],
    kept: Set.of(was.files.map(file => file.id)),
    fresh: Map.of_pairs([(id, pack(one_row(id)))]),
  })
}

test "rows that are two or more versions later stop the clearing up, and nothing is removed" {
  create("db")
  history = List.filled_by(5, _ => add_table())
  behind = each(0..5)
  switch_to(home(), history[4 - behind])
  Fs.files["db/rows/.2-2.38ceaaf11113cd12.saving~"] = []
  present = io.list_names("db/rows")
  if behind >= 2 {
    expect clear_up() fails Problem.outdated(_)
    expect io.list_names("db/rows") == present
  } else {
    clear_up()
    expect io.list_names("db/rows").size == 5 - behind
  }
}

// The disk that's left by a change that's killed after this many of its writes and syncs.
fn killed_after(changes: Int) -> FakeDisk {
  Disk.snapshot_at = changes
  _ = add_table()
  Disk.at_snapshot()
}

test "kills and power cuts, one after another, never make the manifest look old" {
  create("db")
  with Fs, Disk, FileInfo, FileControl = killed_after(each(0..18)) {
    with Fs, Disk, FileInfo, FileControl = killed_after(each(0..18)) {
      Disk.restart(each(0..4))
      expect add_table().files.all(file => load_rows(home(), file) == one_row(file.id))
    }
  }
}

test "a backup that's restored inside the folder isn't saved over or cleared up" {
  create("db")
  _ = write_both(7)
  held = home()
  was = load(held)
  if each(false, true) {
    io.rename("db/rows", "rows.old")
    io.make_folders("db/rows")
    io.save("rows.old/1-2", "left by a killed run")
  } else {
    switch_to(held, Manifest.empty())
  }

  io.save("db/rows/1-2", "the backup's")
  before = copy Fs.files
  draft = Draft {
    next_id: 3,
    definitions: two_tables(),
    kept: Set.of([2]),
    fresh: Map.of_pairs([(1, pack(one_row(8)))]),
  }

  expect remove_unlisted(held, was) fails Problem.replaced
  expect commit(held, was, draft) fails Problem.replaced
  expect Fs.files == before
}

test "a link that stays inside the folder is followed" {
  create("db")
  _ = write_both(7)
  name = each("catalog", "rows", "rows/1-1")
  link = file_details.resolve_inside("db", name, :keep_link)
  io.rename(link, if name == "rows/1-1" { "db/rows/moved" } else { "db/moved" })
  file_details.make_symlink("moved", link)
  expect current().files.map(file => load_rows(home(), file)) == [one_row(7), one_row(7)]
  _ = write_both(8)
  expect current().files.map(file => load_rows(home(), file)) == [one_row(8), one_row(8)]
  expect name == "rows/1-1" or file_details.link_target(link) == "moved".bytes
}
