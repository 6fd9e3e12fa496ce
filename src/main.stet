// close-pass [--distance KM] [--cell KM] [--fleet FILE] [--from T] [--to T] [FILE]
//
// Exits with 1 for a mistake in the input or a span that it doesn't cover, 2 for a wrong option or
// input that can't be read, and 3 if output was lost.
import cli
import cores
import io
import system
import ./fleet { Fleet }
import ./input
import ./lines { BadInput }
import ./listing { Listing }
import ./overlay { BadFit }
import ./report { NotCovered, NothingScreened, Report }
import ./space { SixPlaces }
import ./span { Span }
import ./step { Settings }
import ./warnings

type Range = SixPlaces where 0 <= it < 10_000_000_000, "has to be at least 0, and below 1e10"
type CellSize = SixPlaces where 0 < it < 10_000_000_000, "has to be above 0, and below 1e10"
type Seconds = SixPlaces where -10_000_000_000 < it < 10_000_000_000, "has to be below 1e10 in size"

// Lists the close approaches in satellite tracks, from CSV with the columns time,object,x,y,z.
data Options {
  file: cli.FileOrDash?,  // samples in seconds and kilometres, sorted by time
  distance: Range = 5,  // list objects that come this close
  cell: CellSize?,  // the size of a cell, which only affects speed
  fleet: cli.File?,  // list only these objects' encounters; they may have their own sample times
  from: Seconds?,  // list only the encounters that are closest at this second or later
  to: Seconds?,  // list only those that are closest at this second or earlier
} where are_in_order(from, to), "--from is later than --to"

fn are_in_order(from: Seconds?, to: Seconds?) -> Bool {
  not (from is some(start) and to is some(end) and start > end)
}

Options is cli.Cli {
  file as "FILE",
  distance as "-d --distance KM",
  cell as "--cell KM",
  fleet as "--fleet FILE",
  from as "--from T",
  to as "--to T"
}

// These two tell a failure apart from the same one in reading the catalog.
data BadFleet { mistake: BadInput }
data LostOutput { error: io.Error }

fn read_fleet(file: cli.File?) -> Frozen<Fleet>? {
  claim if input.read_fleet failed _ { fails }

  path = (try file).path()
  Frozen.of(input.read_fleet(path) catch BadInput(mistake) { fail BadFleet { mistake } })
}

fn print(listing: Listing, span: Span) {
  claim if io.write_stdout failed _ { fails }

  indexes = List.filled_by(listing.piece_count(), index => Size(index))
  cores.fold(
    indexes,
    :in_order,
    (),
    index => listing.piece(index, span),
    (edit _, take csv) => io.write_stdout(csv),
  ) catch error {
    fail LostOutput { error }
  }
}

// Of several things that are wrong, the user hears of the first that's found here.
fn run(options: Options) {
  fleet = read_fleet(options.fleet)
  settings = Settings { distance: options.distance.units, cell_size: options.cell?.units, fleet }
  span = Span { from: options.from?.units, to: options.to?.units }

  report = input.screen(options.file?.path(), settings)
  report.check_fleet_screened()
  report.check_covers(span)

  warnings.send(warnings.of(report, fleet), report.names())
  print(report.finish(), span)
}

fn main() -> u8 {
  // No row is printed until all of the input has been screened, and a list that's cut short never
  // comes with exit code 0.
  claim before io.write_stdout(_) { input.screen returned _ }
  claim never uses Stdout except [io.write_stdout, cli.read, cli.report]
  claim if input.screen failed _ or print failed _ { result != 0 }

  // Nor is a list printed if the fleet couldn't be read, or if none of it was screened.
  claim before io.write_stdout(_) {
    read_fleet returned _ and Report.check_fleet_screened returned _
  }

  claim if read_fleet failed _ or Report.check_fleet_screened failed _ { result != 0 }

  // Nor if the input doesn't cover the span that was asked for.
  claim before io.write_stdout(_) { Report.check_covers returned _ }
  claim if Report.check_covers failed _ { result == 1 }

  // A list never comes until its warnings have been sent.
  claim before io.write_stdout(_) {
    any read_fleet(_) returned own {
      any warnings.of(_, fleet) returned all {
        identical(fleet, own) and warnings.send(all) returned _
      }
    }
  }

  options = cli.read<Options>("close-pass", reject_repeats: true) catch e { return cli.report(e) }
  run(options) catch e {
    return match e {
      BadFleet(bad) => refuse("fleet {bad.mistake.with_line()}")
      BadInput(mistake) => refuse(mistake.with_line())
      BadFit(bad) => refuse(bad.message())
      NothingScreened(_) => refuse("no fleet object covers a step of the catalog")
      NotCovered(_) => refuse("the input doesn't cover that span")
      io.Error(error) => io.report(2, "close-pass: {error}")
      LostOutput(lost) => io.report(3, "close-pass: output was lost: {lost.error}")
    }
  }

  0
}

fn refuse(message: Str) -> u8 { io.report(1, "close-pass: {system.unquoted_line(message)}") }
