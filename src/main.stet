// noise-keeper --site FILE --table FILE --out FOLDER
//
// Keeps a mine within the noise limits that it has promised its neighbors, until it's stopped.
import cli
import client
import io
import json
import serving
import sockets
import system
import ./devices
import ./disk
import ./setup { BadSetup, Options, Setup }
import ./state
import ./worker

// So each request is one that `Keeper.step` returned, and that its claims cover.
claim never uses devices.Fleet.send except [worker.Worker.round]

// So a disk that hangs can't hold the keeper up. The worker makes no other calls on files.
claim before io.save(_, _) inside disk.in_time { true }
claim before io.update(_, _, _, _) inside disk.in_time { true }

fn report(exit_code: u8, message: Str) -> u8 {
  io.report(exit_code, "noise-keeper: {system.unquoted_line(message)}")
}

fn keep_watch(given: Setup, folder: Path) -> u8 {
  io.make_folders(folder)
  _lock = io.lock("{folder}/", 0s) catch io.Error { reason: :busy, .. } {
    return report(1, "another keeper is using {folder.display()}")
  }

  saved = state.load(folder) catch json.Error(e) {
    return report(1, "{folder.display()}/state.json is damaged: {e}")
  }

  // A log line that nobody reads would otherwise block every task, as after Ctrl-S.
  _serving = serving.begin()

  // The worker logs a device's failure once, where the client would log it at every call.
  with Http = client.new_pool(quiet: true) {
    (exit_code, _) = sockets.until_signal([:int, :term, :hup], 30s, () => {
      worker.run(given, saved, folder) catch e { return report(1, "the last save failed: {e}") }
      0
    })

    exit_code
  }
}

fn main() -> u8 {
  options = cli.read<Options>("noise-keeper") catch e { return cli.report(e) }
  given = setup.load(options) catch e {
    return match e {
      BadSetup(bad) => report(2, bad.reason)
      else => io.report(2, "noise-keeper: {e}")
    }
  }

  keep_watch(given, options.out.path()) catch e { report(1, "{e}") }
}
