// The command line. This is the only module that reads files or prints.
import cli
import io
import ./feed { Feed, Files }
import ./problems { File }

// Validates a GTFS Schedule feed.
data Options { command: Command }

type Command =
  | check(folder: cli.File)  // report bad values and broken references

Options is cli.Cli { command as "COMMAND" }

const exit_feed_errors: u8 = 1
const exit_trouble: u8 = 2

fn read_files(folder: Path) -> Files {
  names = io.list_names(folder)
  var files = Files()
  for file in File.all {
    if names.any(name => name == file.file_name) {
      files[file] = io.read("{folder}/{file.file_name}")
    }
  }

  files
}

fn exit_code(feed: Feed) -> u8 {
  if feed.problems.count(:error) > 0 { exit_feed_errors } else { 0 }
}

fn check(folder: Path) -> u8 {
  loaded = feed.read(read_files(folder))
  io.with_stdout(add => {
    for problem in loaded.problems.found { add("{problem.text()}\n") }
    add("{loaded.problems.summary()}\n")
  })

  exit_code(loaded)
}

fn run(command: Command) -> u8 {
  match command {
    :check(folder) => check(folder.path())
  }
}

fn main() -> u8 {
  options = cli.read<Options>("gtfs") catch e { return cli.report(e) }
  run(options.command) catch e { io.report(exit_trouble, "gtfs: {e}") }
}
