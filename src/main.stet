// banquet HOTEL ORDERS [--crews] [--sheet NAME]...

import cli
import io
import system
import ./crews
import ./day { Day }
import ./hotel { Hotel }
import ./input { Mistake, Positive }
import ./orders { Orders }
import ./report { Recipient }

// Expands a day's event orders into a timed sheet for each department.
data Options {
  hotel: cli.File,          // a JSON file that describes the hotel
  orders: cli.File,         // a JSON file of the day's functions
  crews: Bool,              // plan the setup work for the porters that the hotel has
  sheets: List<Recipient>,  // print only this sheet
}

Options is cli.Cli { hotel as "HOTEL", orders as "ORDERS", sheets as "--sheet" }

// Reads a file, and reports a mistake in it with the file's name.
fn load<T: Owned>(file: cli.File, parse: fn(Str) -> T fails Mistake) -> T {
  source = io.read_text(file.path())
  parse(source) catch e { fail Mistake { message: "{file.text()}: {e.message}" } }
}

// Too few porters for a crew is only a mistake if the work is to be planned for them.
fn read_hotel(source: Str, needs_crews: Bool) -> (Hotel, Positive?) {
  hotel = input.decode<Hotel>(source)
  crew_count: Positive? = if needs_crews { crews.count(hotel) } else { none }
  (hotel, crew_count)
}

fn make_sheets(options: Options) -> Text {
  (hotel, crew_count) = load(options.hotel, source => read_hotel(source, options.crews))
  day = load(options.orders, source => Day(hotel, input.decode<Orders>(source)))
  if options.sheets.is_empty() { return report.render(hotel, day, Recipient.all, crew_count) }
  report.render(hotel, day, options.sheets, crew_count)
}

fn main() -> u8 {
  options = cli.read<Options>("banquet") catch e { return cli.report(e) }
  sheets = make_sheets(options) catch e {
    return match e {
      Mistake(mistake) => io.report(1, "banquet: {system.unquoted_line(mistake.message)}")
      io.Error(cause) => io.report(2, "banquet: {cause}")
    }
  }

  io.with_stdout(add => add(sheets)) catch e {
    return io.report(3, "banquet: the sheets are incomplete: {e}")
  }

  0
}
