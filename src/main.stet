// The command line. Only this module and storage reach the outside world.
import cli
import io
import settings
import system
import ./reports
import ./setup { CourierOptions, ShelfOptions }
import ./shop { Refusal }
import ./storage { Unusable }
import ./typed { Tag }
import ./wording

// Remembers where every parcel sits in a corner shop.
data Options {
  file: cli.File?,  // the shop's file, in place of $PARCELS_FILE or parcels.json
  command: Command,
}

Options is cli.Cli { command as "COMMAND" }

type Command =
  | status                              // show the shelves, the couriers and the totals
  | shelf(name: Tag, ShelfOptions)      // add a shelf, or change one
  | remove_shelf(name: Tag)             // remove an empty shelf
  | courier(name: Tag, CourierOptions)  // add a courier, or change its terms for new parcels

// Carries out the command, and returns what to print.
fn run(command: Command, file: Path) -> Text {
  match command {
    :status => reports.status(storage.read(file))
    :shelf(name, options) => storage.change(
      file,
      may_start: true,
      (edit shop) => setup.set_shelf(edit shop, name, options),
    )
    :remove_shelf(name) => storage.change(file, (edit shop) => setup.remove_shelf(edit shop, name))
    :courier(name, options) => storage.change(
      file,
      may_start: true,
      (edit shop) => setup.set_courier(edit shop, name, options),
    )
  }
}

const exit_refused: u8 = 1
const exit_unusable: u8 = 2
const exit_output_lost: u8 = 3

fn stop(exit_code: u8, message: Str) -> u8 {
  io.report(exit_code, "parcels: {system.unquoted_line(message)}")
}

fn main() -> u8 {
  options = cli.read<Options>("parcels") catch e { return cli.report(e) }
  file = (options.file?.path() else settings.path("PARCELS_FILE") else "parcels.json") catch e {
    return stop(exit_unusable, "{e}")
  }

  output = run(options.command, file) catch e {
    return match e {
      Refusal(refusal) => stop(exit_refused, wording.refusal_text(refusal))
      Unusable(:missing) =>
        stop(exit_unusable, "there's no shop in {file.display()}; start one by adding a shelf")
      Unusable(:damaged(why)) => stop(exit_unusable, "{file.display()} is damaged: {why}")
      io.Error(why) => stop(exit_unusable, "{why}")
    }
  }

  io.write_stdout(output) catch e {
    return stop(exit_output_lost, "any entry was saved, but the output was lost: {e}")
  }

  0
}
