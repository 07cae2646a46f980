// gatekeeper watch --drop FOLDER --shop FOLDER [--quiet DURATION] [--poll DURATION] [--once]
import cli
import io
import ./gate { Gate, Timing }
import ./releases
import ./shop { Shop }
import ./watcher

// Releases each print job once its manifest, fonts and artwork are all there and have stopped
// changing.
data Gatekeeper { command: Command }

type Command =
  | watch(WatchOptions)  // release the jobs in a drop folder as they settle

data WatchOptions {
  drop: cli.File,         // has a folder for each customer, and is only read
  shop: cli.File,         // where to keep ready/, waiting/ and private/
  quiet: Interval = 30s,  // how long a file has to stay unchanged
  poll: Interval = 10s,   // how often to look, even if no change is reported
  once: Bool,             // wait out one quiet time, release what's complete, and exit
}

type Interval = Duration where it > 0s, "has to be more than 0s"

Gatekeeper is cli.Cli { command as "COMMAND" }

WatchOptions is cli.Cli {
  drop as "--drop FOLDER", shop as "--shop FOLDER", quiet as "--quiet DURATION"
  poll as "--poll DURATION"
}

fn watch(options: WatchOptions) -> u8 {
  (drop_path, shop_path) = (options.drop.path(), options.shop.path())
  _ = io.Folder.open_to_read(drop_path)  // A mistyped name is reported before anything is made.
  if io.is_within(shop_path, drop_path) or io.is_within(drop_path, shop_path) {
    return cli.report(
      cli.invalid("gatekeeper", "neither --drop nor --shop may be inside the other")
    )
  }

  shop = Shop.open(shop_path)
  _lock = shop.lock() catch io.Error { reason: :busy, .. } {
    return io.report(1, "gatekeeper: another gatekeeper is using {shop_path.display()}")
  }

  releases.prepare(shop)
  var gate = Gate.new(drop_path, shop, Timing { quiet: options.quiet, poll: options.poll })
  if not options.once {
    watcher.run(edit gate)
  } else if not gate.run_once() {
    return io.report(1, "gatekeeper: a release failed, and its note says why")
  }

  0
}

fn main() -> u8 {
  gatekeeper = cli.read<Gatekeeper>("gatekeeper") catch e { return cli.report(e) }
  {
    match gatekeeper.command {
      :watch(options) => watch(options)
    }
  } catch e {
    io.report(1, "gatekeeper: {e}")
  }
}
