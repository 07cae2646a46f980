// gatekeeper watch --drop FOLDER --shop FOLDER [--quiet DURATION] [--poll DURATION] [--once]
// gatekeeper answer --shop FOLDER CODE
// gatekeeper jobs --shop FOLDER
// gatekeeper close --shop FOLDER NAME...
// gatekeeper reopen --shop FOLDER NAME...
import cli
import io
import ./answers { Answer }
import ./choices
import ./customers
import ./drop
import ./gate { Gate, Timing }
import ./locks
import ./notes
import ./postings
import ./questions { Option, Question }
import ./releases
import ./roster
import ./shop { Shop }
import ./watcher
import ./closures

// This is the only rename that puts anything in ready/.
claim never uses io.Folder.rename_new except [releases.record_and_rename]

// Each step of a release is only reached through the function whose claims say when it's taken.
claim never uses releases.record_and_rename except [releases.commit, releases.recover]
claim never uses io.Folder.remove_tree except [releases.discard]
claim never uses releases.discard except [releases.recover]
claim never uses releases.commit except [customers.Customer.check_and_commit]
claim never uses customers.Customer.check_and_commit except [customers.Customer.release]
claim never uses releases.begin except [customers.Customer.release]
claim never uses drop.copy_part except [customers.Customer.copy_parts]
claim never uses customers.Customer.release except [customers.Customer.advance]
claim never uses drop.read_unchanged except [customers.Customer.look]

// Only the operator reopens a job.
claim never uses io.Folder.rename except [closures.reopen]
claim never uses closures.reopen except [roster.reopen]

// Releases each print job once its manifest, fonts and artwork are all there and have stopped
// changing.
data Gatekeeper { command: Command }

type Command =
  | watch(WatchOptions)               // release the jobs in a drop folder as they settle
  | answer(code: Text, ShopOptions)   // answer a question in a job's note
  | jobs(ShopOptions)                 // list each job's name, state and latest revision
  | close(name: Names, ShopOptions)   // release nothing more of these jobs
  | reopen(name: Names, ShopOptions)  // let closed jobs go on

data WatchOptions {
  drop: cli.File,         // has a folder for each customer, and is only read
  shop: cli.File,         // where to keep ready/, waiting/ and private/
  quiet: Interval = 30s,  // how long a file has to stay unchanged
  poll: Interval = 10s,   // how often to look, even if no change is reported
  once: Bool,             // wait out one quiet time, release what's complete, and exit
}

data ShopOptions {
  shop: cli.File,  // the same folder that watch was given
}

type Names = List<Text> where it.size > 0
type Interval = Duration where it > 0s, "has to be more than 0s"

Gatekeeper is cli.Cli { command as "COMMAND" }

WatchOptions is cli.Cli {
  drop as "--drop FOLDER", shop as "--shop FOLDER", quiet as "--quiet DURATION"
  poll as "--poll DURATION"
}

ShopOptions is cli.Cli { shop as "--shop FOLDER" }

fn watch(options: WatchOptions) -> u8 {
  // It has the shop to itself before it touches a record or a stage.
  claim before Gate.look(_) { locks.watcher returned _ }
  claim roster.reopen never called

  (drop_path, shop_path) = (options.drop.path(), options.shop.path())
  _ = io.Folder.open_to_read(drop_path)  // A mistyped name is reported before anything is made.
  if io.is_within(shop_path, drop_path) or io.is_within(drop_path, shop_path) {
    return cli.report(
      cli.invalid("gatekeeper", "neither --drop nor --shop may be inside the other")
    )
  }

  shop = Shop.open_or_create(shop_path)
  _lock = locks.watcher(shop) catch io.Error { reason: :busy, .. } {
    return io.report(1, "gatekeeper: another gatekeeper is using {shop_path.display()}")
  }

  releases.prepare(shop)
  var gate = Gate.new(drop_path, shop, Timing { quiet: options.quiet, poll: options.poll })
  if not options.once {
    watcher.run(edit gate)
  } else if not gate.run_once() {
    return io.report(1, "gatekeeper: a release failed, and its note says why")
  }

  0
}

// An answer that was given before may be changed, though its question has gone from the notes.
fn answer(code: Str, shop_path: Path) -> u8 {
  claim before answers.save(_, _) { locks.answers returned _ }

  (question, option) = questions.parse_code(code)
    else return cli.report(cli.invalid("gatekeeper", "a code looks like 3fa9c2d1ab07-2"))

  var opened = Shop.open(shop_path)
  _ = answers.load(edit opened)
  job_choices = choices.find(opened, question)
  last_option = last_offered(opened, question, has_choice: job_choices is not none)
    else opened.answers().last_options.get(question)
    else return io.report(
      1,
      "gatekeeper: no note offers {code}. If its files have changed, so has its code",
    )

  if option > last_option {
    return io.report(
      1,
      "gatekeeper: that question's last code is {questions.code(question, last_option)}",
    )
  }

  _lock = locks.answers(opened)
  answers.save(opened, Answer { question, option, last_option, job_choices })
  0
}

// Returns the last option that a note offers for the question. A choice that its job no longer has
// is one that has lapsed during a look, and its note is about to change.
fn last_offered(opened: Shop, question: Question, has_choice: Bool) -> Option? {
  postings.load_all(opened)
    .filter_map(((name, note)) => {
      last = try notes.last_option(note, question)
      if last > 1 and not has_choice and choices.load(opened, name) is not none {
        none
      } else {
        last
      }
    })
    .max()
}

fn list_jobs(opened: Shop) -> u8 {
  var exit_code: u8 = 0
  for (name, state) in roster.list(opened) {
    revision = ("{releases.latest(opened, name)?.number else 0}") catch e {
      exit_code = io.report(1, "gatekeeper: {e}")
      "?"
    }

    Console.print("{name} {state.name} {revision}")
  }

  exit_code
}

fn main() -> u8 {
  gatekeeper = cli.read<Gatekeeper>("gatekeeper") catch e { return cli.report(e) }
  {
    match gatekeeper.command {
      :watch(options) => watch(options)
      :answer(code, options) => answer(code, options.shop.path())
      :jobs(options) => list_jobs(Shop.open(options.shop.path()))
      :close(names, options) => {
        roster.close(Shop.open(options.shop.path()), names)
        0
      }
      :reopen(names, options) => {
        roster.reopen(Shop.open(options.shop.path()), names)
        0
      }
    }
  } catch e {
    io.report(1, "gatekeeper: {e}")
  }
}
