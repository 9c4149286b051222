// widths compare KIT [--from N] [--to N] [--tolerance N]
// widths measure KIT [--from N] [--to N]
import cli
import glue
import io
import system
import ./change_notes
import ./kits { Kit }
import ./measurements
import ./shifts { Sweep }
import ./units { Pixels }

// Works out the widths in an interface kit's nested rows.
data Options {
  from: Pixels = 320,  // the narrowest screen width
  to: Pixels = 1920,   // the widest screen width
  command: Command,
} where from <= to, "--from is above --to"

type Command =
  | compare(kit: cli.File, Compare)  // print notes on what shifts, and exit with 1 if anything does
  | measure(kit: cli.File)           // print the new measurements for each screen width, as CSV

data Compare {
  tolerance: Pixels = 2,  // ignore changes of up to this many pixels
}

Options is cli.Cli { command as "COMMAND" }
Compare is cli.Cli

const exit_shifted: u8 = 1
const exit_trouble: u8 = 2

fn read_kit(file: cli.File) -> Kit { kits.parse(io.read(file.path())) }

fn compare(kit: Kit, sweep: Sweep) -> u8 {
  comparisons = kit.layouts.map(layout => shifts.compare(layout, kit.old_kit, sweep))
  io.with_stdout(add => add(change_notes.write(comparisons, sweep)))
  if comparisons.all(comparison => comparison.screen_widths.is_empty()) { 0 } else { exit_shifted }
}

fn measure(kit: Kit, options: Options) -> u8 {
  io.with_stdout(add => {
    add(measurements.header)
    for layout in kit.layouts {
      for screen_width in options.from..=options.to {
        add(measurements.records(layout, screen_width))
      }
    }
  })

  0
}

fn run(options: Options) -> u8 {
  match options.command {
    :compare(file, Compare { tolerance }) => {
      compare(read_kit(file), Sweep { from: options.from, to: options.to, tolerance })
    }
    :measure(file) => measure(read_kit(file), options)
  }
}

fn main() -> u8 {
  options = cli.read<Options>("widths") catch e { return cli.report(e) }
  run(options) catch e {
    message = match e {
      io.Error(error) => "{error}"
      kits.InvalidKit(invalid) => invalid.reason
      glue.LibraryError(error) => "the old module failed: {error}"
    }

    io.report(exit_trouble, "widths: {system.unquoted_line(message)}")
  }
}
