// noise-keeper --site FILE --table FILE --out FOLDER
//
// Keeps a mine within the noise limits that it has promised its neighbors, until it's stopped.
import cli
import client
import io
import sockets
import system
import ./setup { BadSetup, Options }
import ./worker

fn report(exit_code: u8, message: Str) -> u8 {
  io.report(exit_code, "noise-keeper: {system.unquoted_line(message)}")
}

fn main() -> u8 {
  options = cli.read<Options>("noise-keeper") catch e { return cli.report(e) }
  given = setup.load(options) catch e {
    return match e {
      BadSetup(bad) => report(2, bad.reason)
      else => io.report(2, "noise-keeper: {e}")
    }
  }

  folder = options.out.path()
  io.make_folders(folder) catch e { return report(1, "{e}") }

  // The worker logs a device's failure once, where the client would log it at every call.
  with Http = client.new_pool(quiet: true) {
    _ = sockets.until_signal([:int, :term, :hup], 10s, () => worker.run(given, folder))
  }

  0
}
