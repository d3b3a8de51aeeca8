// A catalog's files. `catalog` is the manifest: it has every definition, and names the file in
// rows/ for each table and stored view. A file that's named there is never written again, so a
// change writes new files beside the old ones, and takes effect when the manifest is replaced.
import bytes { Bytes }
import crc
import file_details
import file_trees
import io
import ./plan { Id }
import ./schema { Definition }
import ./values { Rows }

// `version` is that of the change that wrote the file.
pub data RowFile { version: Int, id: Id, checksum: u32 }

pub type Manifest {
  pub readonly version: Int = 0,
  pub readonly next_id: Id = 1,
  pub readonly definitions: List<Definition> = [],
  pub readonly files: List<RowFile> = [],
} where files.all(file => file.version <= version)
  // No table or stored view is left without rows.
  // allow(slow-guard): a command reads one manifest, and this only compares ids.
  claim every definition in @definitions {
    definition.form is :view(_, false) or any file in @files { file.id == definition.id }
  }
  // None has two files, such as its old one and its new one.
  // allow(slow-guard): as above.
  claim every later, file in @files {
    every earlier in 0..later { @files[earlier].id != file.id }
  }
  // No file outlives its definition.
  // allow(slow-guard): as above.
  claim every file in @files {
    any definition in @definitions { definition.id == file.id }
  }

pub fn Manifest.empty() -> Manifest { Manifest {} }

Manifest is Bytes { is_saved = true }

data SavedRows { rows: Frozen<Rows> }
SavedRows is Bytes { is_saved = true }

// Rows that are ready to save. They take far less memory this way.
pub type Packed { bytes: List<u8>, pub readonly count: Int }

pub fn pack(rows: Frozen<Rows>) -> Packed {
  Packed { bytes: bytes.encode(SavedRows { rows }), count: rows.value.size }
}

// The next version of a catalog. It keeps some of the files of the last, and adds `fresh` ones.
pub data Draft { next_id: Id, definitions: List<Definition>, kept: Set<Id>, fresh: Map<Id, Packed> }

// Whether each table and stored view has kept rows or fresh ones, and not both.
pub spec fn Draft.is_whole(self) -> Bool {
  (every definition in @definitions {
    definition.form is :view(_, false) or @kept.has(definition.id) or @fresh.has(definition.id)
  })
    and every id: Id {
      if @kept.has(id) or @fresh.has(id) {
        @kept.has(id) != @fresh.has(id) and any definition in @definitions { definition.id == id }
      }
    }
}

pub type Problem =
  | no_catalog
  | not_empty
  | damaged(file: Text)
  | outdated(later_file: Text)
  | replaced
  | switch_in_doubt(io.Error)

pub fn Problem.explanation(self) -> Text {
  match self {
    :no_catalog => "there's no catalog here. To make one, use init"
    :not_empty => "there's already a catalog here, or the rows of one"
    :damaged(file) => "the file {file} is damaged"
    :outdated(later_file) => "the file catalog is older than {later_file}, so nothing is changed"
    :replaced => "its files were replaced while this command ran, so nothing is changed"
    :switch_in_doubt(reason) => "the whole change may or may not have been saved: {reason}"
  }
}

const signature = "column catalog\n"

fn RowFile.name(self) -> Text { "{@id}-{@version}" }

// The version in a row file's name, or none if no row file is named like this.
fn version_in(name: Str) -> Int? {
  (left, right) = name.cut('-')
  id = try left.to_int()
  version = try (try right).to_int()
  if name == "{id}-{version}" { version } else { none }
}

// A catalog's folder, which is open and locked until this is dropped. So it stays the same folder,
// wherever `path` comes to lead. The names are those that `catalog` and rows/ have in it.
pub type Home {
  path: Path,
  folder: io.Folder,
  lock: io.Lock,
  manifest_name: Text,
  rows_name: Text,
  rows: RowFolder,
}

// Some commands need no rows, and work without them.
type RowFolder = open(io.Folder) | unusable(io.Error)

fn Home.row_folder(self) -> read io.Folder {
  match @rows {
    :open(rows) => rows
    :unusable(problem) => fail copy problem
  }
}

// Readers share the lock, so no file is removed while one of them may still open it.
pub fn lock(path: Path, shared: Bool) -> Home {
  claim if succeeds { io.Folder.lock(shared: shared) returned _ }

  loop {
    folder = (if shared {
      io.Folder.open_to_read(path)
    } else {
      io.Folder.open_to_edit(path)
    }) catch io.Error { reason: :missing, .. } {
      fail Problem.no_catalog
    }

    held = folder.lock(shared: shared)
    manifest_name = real_name(folder, path, "catalog")
    rows_name = real_name(folder, path, "rows")
    rows = RowFolder.open(folder.subfolder(rows_name)) catch e { :unusable(e) }

    // If another catalog took its place during the wait, the command is for that one.
    if is_open_as(io.stat(path), folder) {
      return Home { path, folder, lock: held, manifest_name, rows_name, rows }
    }
  }
}

// An open folder follows no link, so this follows one that stays inside it. Any other is left to
// fail where it's used.
fn real_name(folder: io.Folder, path: Path, name: Str) -> Text {
  if folder.stat(name)?.kind != :link { return name }
  file_details.resolve_inside_text(path, name, :follow) catch _ { name }
}

fn is_open_as(found: io.Stat?, folder: io.Folder) -> Bool {
  found is some(named) and folder.stat() is some(open) and named.is_same_file(open)
}

// Someone who restores a backup inside the folder takes no lock.
fn check_not_replaced(home: Home, manifest: Manifest) {
  if decode_manifest(home.folder.read(home.manifest_name)) != manifest
      or not is_open_as(home.folder.stat(home.rows_name), home.row_folder()) {
    fail Problem.replaced
  }
}

// Rows without a manifest may be all that's left of someone's data, so they aren't taken over.
pub fn create(path: Path) {
  claim before io.Folder.exists(_, _) { lock(_, false) returned _ }
  claim before io.Folder.make_folders(_, _, _, _) { last io.Folder.exists returned false }
  claim before switch_to(_, _) {
    last io.Folder.exists returned false
      and last io.Folder.list_names returned names
      and names.is_empty()
  }

  _ = io.Folder.open_or_create(path)
  home = lock(path, shared: false)
  if home.folder.exists(home.manifest_name) { fail Problem.not_empty }
  home.folder.make_folders(home.rows_name)
  if not home.folder.list_names(home.rows_name).is_empty() { fail Problem.not_empty }
  switch_to(home, Manifest.empty())
}

pub fn load(home: Home) -> Manifest {
  saved = home.folder.read(home.manifest_name) catch io.Error { reason: :missing, .. } {
    fail Problem.no_catalog
  }

  decode_manifest(saved) else fail Problem.damaged("catalog")
}

fn decode_manifest(saved: [u8]) -> Manifest? {
  rest = try saved.strip_prefix(signature)
  checksum = try rest.be32(0)
  if crc.crc32c(0, rest[4..]) != checksum { return none }
  bytes.try_decode<Manifest>(rest[4..])
}

pub fn load_rows(home: Home, file: RowFile) -> Frozen<Rows> {
  // A link takes the path to follow, and the checksum tells if that now leads to other rows.
  saved = home.row_folder().read(file.name()) catch io.Error { reason: :link, .. } {
    io.read("{home.path}/rows/{file.name()}")
  }

  damaged = Problem.damaged("rows/{file.name()}")
  if crc.crc32c(0, saved) != file.checksum { fail damaged }
  (bytes.try_decode<SavedRows>(saved) else fail damaged).rows
}

// Saves the version that follows `was`, which was loaded from this home.
pub fn commit(home: Home, was: Manifest, draft: Draft) -> Manifest {
  proved require draft.is_whole()
  require draft.kept.all(id => was.files.any(file => file.id == id))

  // The new version is the draft: its definitions, the files that it keeps, and its fresh rows.
  claim before switch_to(_, next) {
    next.version == was.version + 1
      and next.next_id == draft.next_id
      and next.definitions == draft.definitions
  }

  claim before switch_to(_, next) {
    every file in next.files { was.files.has(file) == draft.kept.has(file.id) }
  }

  claim before save_rows(_, file, encoded) {
    draft.fresh.get(file.id) is some(packed) and encoded == packed.bytes
  }

  // There's one switch, and each file that it names is an old one or has been saved.
  claim switch_to.calls.size <= 1
  claim if succeeds { switch_to(_, result) returned _ }
  claim before switch_to(_, next) {
    every file in next.files { was.files.has(file) or save_rows(_, file, _) returned _ }
  }

  // Until then, the old version's files are neither written over nor removed.
  claim before save_rows(_, file, _) {
    every kept in was.files { kept.version < file.version }
  }

  // The old version is made durable first, so no power cut leaves rows two versions ahead.
  claim before save_rows(_, _, _) { io.Folder.sync returned _ }

  claim before save_rows(_, _, _) { check_not_replaced(_, was) returned _ }
  claim before remove_unlisted(_, current) { switch_to(_, current) returned _ }
  claim never uses files except [
    check_not_replaced,
    io.Folder.sync,
    save_rows,
    switch_to,
    remove_unlisted,
  ]

  // The run that saved `was` may have been killed before its own sync.
  home.folder.sync()
  check_not_replaced(home, was)

  version = was.version + 1
  var files = was.files.filter(file => draft.kept.has(file.id))
  for id, packed in draft.fresh {
    invariant every later, file in files {
      every earlier in 0..later { files[earlier].id != file.id }
    }

    invariant every file in files {
      if draft.kept.has(file.id) {
        was.files.has(file)
      } else {
        file.version == version and draft.fresh.has(file.id) and not _rest.has(file.id)
      }
    }

    invariant every done: Id {
      if draft.kept.has(done) or (draft.fresh.has(done) and not _rest.has(done)) {
        any file in files { file.id == done }
      }
    }

    file = RowFile { version, id, checksum: crc.crc32c(0, packed.bytes) }
    save_rows(home, file, packed.bytes)
    files.push(file)
  }

  now = Manifest { version, next_id: draft.next_id, definitions: draft.definitions, files }
  check_not_replaced(home, was)  // Saving the rows may have taken a while.
  switch_to(home, now)
  remove_unlisted(home, now) catch e {
    Log.line("the change is made, but old files remain until the next one: {e}")
  }

  now
}

fn save_rows(home: Home, file: RowFile, encoded: [u8]) {
  claim never uses files except [io.Folder.save]
  claim if succeeds { io.Folder.save(_, _, encoded, _, true) returned _ }

  home.row_folder().save(file.name(), encoded)
}

fn switch_to(home: Home, manifest: Manifest) {
  // The switch is one atomic save, which is durable by the time that it's reported.
  claim never uses files except [io.Folder.save]
  claim io.Folder.save.calls.size <= 1
  claim if succeeds { io.Folder.save(_, _, _, _, true) returned _ }

  encoded = bytes.encode(manifest)
  saved = concat([signature, crc.crc32c(0, encoded).be_bytes(), encoded])
  home.folder.save(home.manifest_name, saved) catch e { fail Problem.switch_in_doubt(e) }
}

// Removes unfinished saves, and the row files that the current manifest doesn't list. The caller
// holds the lock alone.
pub fn remove_unlisted(home: Home, manifest: Manifest) {
  claim before remove_rows(_, name) {
    every file in manifest.files { file.name() != name }
  }

  // No rows are removed that are two or more versions later than the manifest.
  claim before remove_rows(_, name) {
    if version_in(name) is some(version) { version - manifest.version < 2 }
  }

  claim before remove_rows(_, _) { io.Folder.sync returned _ }
  claim before remove_rows(_, _) { check_not_replaced(_, manifest) returned _ }
  claim never uses files except [files.read, io.Folder.sync, remove_rows]

  listed = Set.of(manifest.files.map(file => file.name()))
  present = home.row_folder().list_names()
  unlisted = present.filter(name => is_ours(name) and not listed.has(name))
  if unlisted.is_empty() { return }

  // No crash loses a listed file, or leaves rows beyond the next version. So if either has
  // happened, this manifest is an old copy, and the later rows are the data.
  leeway = if Set.of(present).has_all(listed) { 1 } else { 0 }
  too_late = unlisted.first_where(
    name => version_in(name) is some(version) and version > manifest.version + leeway
  )
  if too_late is some(name) { fail Problem.outdated("rows/{name}") }

  // A run that was killed may not have made this manifest durable, and a power cut would then
  // bring back the one before it, which needs these files.
  home.folder.sync()
  check_not_replaced(home, manifest)
  for name in unlisted { remove_rows(home, name) }
  home.row_folder().sync()
}

fn is_ours(name: Str) -> Bool {
  version_in(name) is not none or file_trees.is_unfinished(name)
}

fn remove_rows(home: Home, name: Str) { home.row_folder().remove(name, durable: false) }
