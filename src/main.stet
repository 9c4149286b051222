// widths measure KIT [--from N] [--to N]
import cli
import io
import system
import ./kits { Kit }
import ./measurements
import ./sharing { Pixels }

// Works out the widths in an interface kit's nested rows.
data Options {
  from: Pixels = 320,  // the narrowest screen width
  to: Pixels = 1920,   // the widest screen width
  command: Command,
} where from <= to, "--from is above --to"

type Command =
  | measure(kit: cli.File)  // print the new measurements for each screen width, as CSV

Options is cli.Cli { command as "COMMAND" }

const exit_trouble: u8 = 2

fn read_kit(file: cli.File) -> Kit { kits.parse(io.read(file.path())) }

fn measure(kit: Kit, options: Options) -> u8 {
  io.with_stdout(add => {
    add(measurements.header)
    for layout in kit.layouts {
      for screen_width in options.from..=options.to {
        add(measurements.records(layout, screen_width))
      }
    }
  })

  0
}

fn run(options: Options) -> u8 {
  match options.command {
    :measure(file) => measure(read_kit(file), options)
  }
}

fn main() -> u8 {
  options = cli.read<Options>("widths") catch e { return cli.report(e) }
  run(options) catch e {
    message = match e {
      io.Error(error) => "{error}"
      kits.InvalidKit(invalid) => invalid.reason
    }

    io.report(exit_trouble, "widths: {system.unquoted_line(message)}")
  }
}
