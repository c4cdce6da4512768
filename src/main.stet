// The command line. Only this module and storage reach the outside world.
import cli
import io
import settings
import system
import time { Date }
import zone
import ./calendar { Weekday }
import ./closures { CloseOptions, WeeklyOptions }
import ./corrections { Corrections }
import ./counter { ArriveOptions }
import ./forecast
import ./labels
import ./parcels { Details, ParcelSize }
import ./refusal { Refusal }
import ./reports
import ./returns { hand_over, list_piles }
import ./setup { CourierOptions, NoVanOptions, ShelfOptions, VanOptions }
import ./shop { Shop }
import ./storage { Unusable }
import ./timetable { Time }
import ./typed { Name, Tag }

// Remembers where every parcel sits in a corner shop.
data Options {
  file: cli.File?,  // the shop's file, in place of $PARCELS_FILE or parcels.json
  on: Date?,        // take an earlier day as today, written as 2027-03-01
  command: Command,
}

Options is cli.Cli { on as "--on DATE", command as "COMMAND" }

type Codes = List<Tag> where it.size > 0

type Command =
  | status  // show the shelves, couriers, vans, opening times and totals
  | shelf(name: Tag, ShelfOptions)  // add a shelf, or change one
  | remove_shelf(name: Tag)  // remove an empty shelf
  | courier(name: Tag, CourierOptions)  // add a courier, or change its terms for new parcels
  | remove_courier(name: Tag)  // give a courier's van its last pile, and take it off the list
  // set the days of the week when a courier's van calls, its time or its share
  | van(courier: Tag, days: List<Weekday>, VanOptions)
  | no_van(courier: Tag, day: Date, NoVanOptions)  // cancel one day's call
  | hours(opens: Time, closes: Time)               // set the opening hours, as in 10:00 18:00
  // shelve a small, medium or large parcel, and print its label
  | arrive(courier: Tag, code: Tag, size: ParcelSize, customer: Name, ArriveOptions)
  | collect(codes: Codes)                          // give parcels to their customer
  | close(first: Date, last: Date?, CloseOptions)  // enter a closed day, or several in a row
  | reopen(first: Date, last: Date?)               // cancel closed days
  // set all the days that are closed every week
  | closed_weekly(days: List<Weekday>, WeeklyOptions)
  | returns(courier: Tag?)  // print the return pile for each van, or for one
  | hand_over(courier: Tag, codes: List<Tag>)  // give a van its whole pile, or just these parcels
  | find(name_or_code: Name)  // say where parcels are, by part of a name or a code
  | labels(shelf: Tag?)  // print the label for each shelf, or for one
  | move(code: Tag, shelf: Tag)  // put a parcel on a shelf of your choice, or in overflow
  | tidy  // move parcels from overflow to shelves that now have room
  | correct(code: Tag, Corrections)  // mend a parcel's details, or hold it for longer
  | put_back(code: Tag)  // undo a collection or a return that was entered by mistake
  | tomorrow  // say how many parcels to accept from each van tomorrow

// Carries out the command, and returns what to print.
fn run(command: Command, file: Path, today: Date) -> Text {
  // A return list is worked out, and a van is given parcels, for that day and no other.
  claim before list_piles(_, _, day) { day == today }
  claim before Shop.send_back(_, _, _, day) { day == today }

  match command {
    :status => reports.status(storage.read(file), today)
    :shelf(name, options) => storage.change(
      file,
      may_start: true,
      (edit shop) => setup.set_shelf(edit shop, name, options),
    )
    :remove_shelf(name) => storage.change(file, (edit shop) => setup.remove_shelf(edit shop, name))
    :courier(name, options) => storage.change(
      file,
      may_start: true,
      (edit shop) => setup.set_courier(edit shop, name, options),
    )
    :remove_courier(name) =>
      storage.change(file, (edit shop) => returns.remove_courier(edit shop, name, today))
    :van(courier, days, options) =>
      storage.change(file, (edit shop) => setup.set_van(edit shop, courier, days, options))
    :no_van(courier, day, options) =>
      storage.change(file, (edit shop) => setup.cancel_call(edit shop, courier, day, options))
    :hours(opens, closes) =>
      storage.change(file, (edit shop) => setup.set_hours(edit shop, opens, closes))
    :arrive(courier, code, size, customer, options) => storage.change(
      file,
      (edit shop) => counter.arrive(
        edit shop,
        Details { code, courier, customer, size },
        options,
        today,
      ),
    )
    :collect(codes) => storage.change(file, (edit shop) => counter.collect(edit shop, codes, today))
    :close(first, last, options) =>
      storage.change(file, (edit shop) => closures.close(edit shop, first, last, options))
    :reopen(first, last) =>
      storage.change(file, (edit shop) => closures.reopen(edit shop, first, last))
    :closed_weekly(days, options) =>
      storage.change(file, (edit shop) => closures.close_weekly(edit shop, days, options, today))
    :returns(courier) => list_piles(storage.read(file), courier, today)
    :hand_over(courier, codes) =>
      storage.change(file, (edit shop) => hand_over(edit shop, courier, codes, today))
    :find(query) => reports.find(storage.read(file), query.spelling, today)
    :labels(shelf) => labels.for_shelves(storage.read(file), shelf)
    :move(code, shelf) => storage.change(file, (edit shop) => counter.move(edit shop, code, shelf))
    :tidy => storage.change(file, (edit shop) => counter.tidy(edit shop, today))
    :correct(code, changes) =>
      storage.change(file, (edit shop) => corrections.correct(edit shop, code, changes))
    :put_back(code) => storage.change(file, (edit shop) => corrections.put_back(edit shop, code))
    :tomorrow => forecast.for_tomorrow(storage.read(file), today)
  }
}

const exit_refused: u8 = 1
const exit_unusable: u8 = 2
const exit_output_lost: u8 = 3

fn stop(exit_code: u8, message: Str) -> u8 {
  io.report(exit_code, "parcels: {system.unquoted_line(message)}")
}

// A later day is refused, since it would put parcels on a return list while they can be collected.
fn day_of_entry(asked_for: Date?, today: Date) -> Date {
  claim if succeeds { result <= today }
  claim succeeds == ((asked_for else today) <= today)
  claim if succeeds { result == (asked_for else today) }

  day = asked_for else today
  if day > today { fail Refusal.not_yet }
  day
}

fn local_date() -> Date { zone.local(system.time_zone()).to_local(Clock.now()).date }

fn main() -> u8 {
  // No command takes a later day than the machine's as today.
  claim before run(_, _, day) { last local_date returned today and day <= today }

  options = cli.read<Options>("parcels") catch e { return cli.report(e) }
  file = (options.file?.path() else settings.path("PARCELS_FILE") else "parcels.json") catch e {
    return stop(exit_unusable, "{e}")
  }

  output = run(options.command, file, day_of_entry(options.on, local_date())) catch e {
    return match e {
      Refusal(refusal) => stop(exit_refused, refusal.message())
      zone.UnknownZone(why) => stop(exit_unusable, "{why}")
      Unusable(:missing) =>
        stop(exit_unusable, "there's no shop in {file.display()}; start one by adding a shelf")
      Unusable(:damaged(why)) => stop(exit_unusable, "{file.display()} is damaged: {why}")
      Unusable(:shared_code(code)) => stop(
        exit_unusable,
        "{file.display()} is damaged: two parcels in the shop have the code {code}",
      )
      io.Error(why) => stop(exit_unusable, "{why}")
    }
  }

  io.write_stdout(output) catch e {
    return stop(exit_output_lost, "any entry was saved, but the output was lost: {e}")
  }

  0
}
