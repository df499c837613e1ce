// Lays out the vessels' summaries for a person to read.
import unicode
import ./fields { mmsi_text }
import ./timestamps { time_text }
import ./vessels { Fleet, Vessel }
import ./voyages { Eta }

table Column  | alignment: unicode.Align {
  mmsi        | :left
  name        | :left
  category    | :left
  messages    | :right
  latitude    | :right
  longitude   | :right
  knots       | :right
  status      | :left
  destination | :left
  eta         | :left
  fix_time    | :left
}

pub fn text(fleet: Fleet) -> Text {
  var rows: List<List<Text>> = [Column.all.map(column => column.name.upper_ascii())]
  for mmsi in fleet.sorted_mmsis() {
    // AIS text has no lower case, so no name or destination can be mistaken for this word.
    rows.push(Column.all.map(column => cell(column, mmsi, fleet.by_mmsi[mmsi]) else "unknown"))
  }

  unicode.format_table(rows, Column.all.map(column => column.alignment))
}

fn cell(column: Column, mmsi: Int, vessel: Vessel) -> Text? {
  // The speed and the status are the latest report's, so a ship that has stopped, or that no longer
  // gives a speed, doesn't look under way.
  claim if column is :knots {
    if vessel.position.value?.speed_knots is some(knots) {
      result == "{knots}"
    } else {
      result is none
    }
  }

  claim if column is :status {
    if vessel.position.value?.status is some(status) {
      result == status.name
    } else {
      result is none
    }
  }

  match column {
    :mmsi => mmsi_text(mmsi)
    :name => vessel.ship.name.value
    :category => vessel.ship.ship_type.value?.category
    :messages => "{vessel.messages}"
    :latitude => "{try vessel.fix.value?.latitude}"
    :longitude => "{try vessel.fix.value?.longitude}"
    :knots => "{try vessel.position.value?.speed_knots}"
    :status => "{(try vessel.position.value?.status).name}"
    :destination => vessel.voyage.value?.destination
    :eta => eta_text(try vessel.voyage.value?.eta)
    :fix_time => time_text(try vessel.fix.time)
  }
}

fn eta_text(eta: Eta) -> Text? {
  parts = [eta.month, eta.day, eta.hour, eta.minute]
  if parts.all(part => part is none) { return none }

  digits = parts.map(part => part.map(number => number.zero_pad(2)) else "??")
  "{digits[0]}-{digits[1]} {digits[2]}:{digits[3]}"
}

expect eta_text(Eta { month: 5, day: none, hour: 0, minute: none }) == "05-?? 00:??"
expect eta_text(Eta { month: none, day: none, hour: none, minute: none }) is none
