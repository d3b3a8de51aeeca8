// lineage CATALOG COMMAND
//
// Exits with 1 if the request is refused, 2 if the command line is wrong, and 3 if a file can't be
// read or written.
import cli
import io
import scan
import system
import ./alter
import ./database { Database }
import ./import_csv { import_csv }
import ./parse_query { parse }
import ./parser { parse_name }
import ./questions
import ./refusal { Refusal, refuse }
import ./report
import ./resolve { resolve }
import ./script
import ./store
import ./tokens

// Keeps tables and views in a folder, traces their columns, and changes them safely.
data Options {
  catalog: cli.File,  // the catalog's folder
  command: Command,
}

type Command =
  | init                               // make an empty catalog
  | plan(script: cli.File?)            // list what a script would do
  | apply(script: cli.File?, Apply)    // run a script, all of it or none
  | load(table: Text, csv: cli.File?)  // add the rows of a CSV file to a table
  | query(sql: Text, Output)           // print the rows of a query
  | show(name: Text?)                  // print one definition, or all of them
  | dependents(column: Text, Reach)    // list all that depends on NAME.COLUMN, or on NAME
  | sources(column: Text)              // trace NAME.COLUMN, or NAME, back to the tables
  | unused(name: Text?)                // list the columns that no view needs
  | dead                               // list what nothing published needs

data Apply {
  if_version: Int?,  // refuse unless the catalog is still at the version that was planned for
}

data Reach {
  published: Bool,  // list only the published outputs that it names or reaches
}

data Output {
  csv: Bool,  // print CSV instead of a table
}

Options is cli.Cli { catalog as "CATALOG", command as "COMMAND" }
Apply is cli.Cli { if_version as "--if-version N" }
Reach is cli.Cli {}
Output is cli.Cli {}

// Only ADD, DROP and PRUNE of a column change a table's rows and keep what's stored above it.
claim never uses Database.edit_rows except [Database.add_rows, alter.alter, alter.prune]

// A path may lead to another catalog at any moment, so files are only changed in an open folder.
claim never uses files except [
  files.read,
  io.Folder.open_or_create,
  io.Folder.open_to_edit,
  io.Folder.lock,
  io.Folder.make_folders,
  io.Folder.save,
  io.Folder.remove,
  io.Folder.sync,
]

fn main() -> u8 {
  options = cli.read<Options>("lineage") catch e { return cli.report(e) }
  output = run(options.catalog.path(), options.command) catch e {
    return match e {
      Refusal(problem) => stop(1, problem.message)
      TooDeep(_) => stop(1, "the query is nested too deeply")
      store.Problem(problem) => stop(3, "{options.catalog}: {problem.explanation()}")
      io.Error(problem) => stop(3, "{problem}")
    }
  }

  // The lock is free by now, so a slow reader of the output holds nobody up.
  io.with_stdout(print => print(output)) catch e {
    return stop(3, "the command is done, but its output was lost: {e}")
  }

  0
}

fn stop(exit_code: u8, message: Str) -> u8 {
  io.print_error("lineage: {message}")
  exit_code
}

fn run(folder: Path, command: Command) -> Text {
  // A command that only looks or plans writes nothing, and any other saves at most one version.
  claim never uses files except [
    files.read,
    store.lock,
    store.create,
    store.commit,
    store.remove_unlisted,
  ]
  claim if command is not :init { store.create never called }
  claim if command is not :apply(_, _) | :load(_, _) {
    store.commit never called and store.remove_unlisted never called
  }

  claim store.commit.calls.size <= 1
  claim if fails Refusal(_) or fails TooDeep(_) { store.commit never called }

  // A change that's reported as done has been saved.
  claim if succeeds and command is :apply(_, _) | :load(_, _) { store.commit returned _ }

  // Only the lock gives a home, so a command loads from and saves to one and the same.
  claim store.lock.calls.size <= 1

  // A change takes the lock for itself before it loads a version, and works from that version.
  claim before store.load(_) { store.lock returned _ }
  claim before store.commit(_, was, _) {
    last store.lock(_, false) returned _ and last store.load returned loaded and loaded == was
  }

  claim before store.remove_unlisted(_, current) {
    last store.lock(_, false) returned _
      and if store.switch_to called {
        store.switch_to(_, current) returned _
      } else {
        last store.load returned loaded and loaded == current
      }
  }

  match command {
    :init => {
      store.create(folder)
      ""
    }
    :plan(file) => {
      sql = read_text(file)
      plan(folder, (edit database) => located(sql, () => script.run(edit database, sql)))
    }
    :apply(file, options) => {
      sql = read_text(file)
      change(folder, options.if_version, (edit database) => {
        located(sql, () => script.run(edit database, sql))
      })
    }
    :load(table, file) => {
      name = parse_name(table)
      text = read_text(file)
      change(folder, none, (edit database) => {
        count = import_csv(edit database, name, text)
        ["insert {report.rows_text(count)} into {tokens.spell(name)}"]
      })
    }
    :query(sql, output) => inspect(folder, database => {
      resolved = located(sql, () => resolve(parse(sql, :strict), database.schema.headings))
      rows = database.run(resolved.plan)
      if output.csv {
        report.as_csv(resolved.columns, rows)
      } else {
        report.as_table(resolved.columns, rows)
      }
    })
    :show(name) => inspect(folder, database => report.definitions(database.schema, name))
    :dependents(target, reach) => inspect(folder, database => {
      if reach.published {
        questions.published_dependents(database.schema, target)
      } else {
        questions.dependents(database.schema, target)
      }
    })
    :sources(target) => inspect(folder, database => questions.sources(database.schema, target))
    :unused(name) => inspect(folder, database => questions.unused(database.schema, name))
    :dead => inspect(folder, database => questions.what_is_dead(database.schema))
  }
}

// Reads standard input if there's no file. That's done before the catalog is locked.
fn read_text(file: cli.File?) -> Text {
  input = io.reader_or_stdin(file?.path())
  input.read_all().into_text() else fail refuse("the input isn't UTF-8")
}

// Turns the offset in a refusal into a line and a column.
fn located<T>(sql: Str, work: fn() -> T fails Refusal | TooDeep | store.Problem | io.Error) -> T {
  work() catch Refusal(problem) {
    at = problem.at else fail problem
    place = scan.position(sql, at)
    fail refuse("line {place.line}, column {place.column}: {problem.message}")
  }
}

fn inspect<E>(folder: Path, look: fn(Database) -> Text fails E) -> Text {
  home = store.lock(folder, shared: true)
  look(Database(home, store.load(home)))
}

// Does all the work of a change, rebuilds included, and saves none of it.
fn plan<E>(folder: Path, work: fn(edit Database) -> List<Text> fails E) -> Text {
  home = store.lock(folder, shared: true)
  was = store.load(home)
  var database = Database(home, was)
  steps = work(edit database)
  report.steps(steps, database.schema, database.draft())
    + "nothing is changed: this is a plan for version {was.version}\n"
}

fn change<E>(
  folder: Path,
  if_version: Int?,
  work: fn(edit Database) -> List<Text> fails E,
) -> Text {
  home = store.lock(folder, shared: false)
  was = store.load(home)

  // A run that was cut short may have left files, and their room may be needed.
  store.remove_unlisted(home, was)
  if if_version is some(planned) and planned != was.version {
    fail refuse("the catalog is at version {was.version}, not {planned}")
  }

  var database = Database(home, was)
  steps = work(edit database)
  draft = database.draft()
  now = store.commit(home, was, draft)
  report.steps(steps, database.schema, draft) + "switch to version {now.version}\n"
}
