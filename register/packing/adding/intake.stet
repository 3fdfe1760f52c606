// Holds addresses until they're packed.
//
// Registers usually come a street at a time, with each side in order. So the open street's row is
// built as its addresses come, and only those that are out of order are kept loose. When an address
// in another street comes, the row goes to the log, and is called a visit. If a street gets several
// visits, those are merged at the end.

import ../looking_up/listing
import ../plots { UnitCode }
import ../street_names { StreetName }
import ../streets { Streets }
import ./log { Entry }
import ./packer
import ./sketch { Sketch, blank_has_nothing }
import ./visits { Visits, visits_keep_addresses }

pub type Intake { open_town: Text, open_street: Text, sketch: Sketch, visits: Visits }
  claim @sketch.is_valid() and @visits.are_in(@sketch.log)

pub spec fn Intake.has(self, name: StreetName, entry: Entry) -> Bool {
  @visits.have(@sketch.log, name, entry)
    or (name.town == @open_town and name.street == @open_street and @sketch.has(entry))
}

pub fn Intake.new() -> Intake {
  claim every name: StreetName {
    every entry: Entry { not result.has(name, entry) }
  }

  blank = Sketch.new()
  Intake { open_town: "", open_street: "", sketch: blank, visits: Visits.new() }
}

pub inline fn Intake.add(edit self, town: Str, street: Str, number: u32, unit: UnitCode) {
  claim every name: StreetName {
    every entry: Entry {
      @has(name, entry)
        == ((old self).has(name, entry)
          or (name.town == town and name.street == street and entry == Entry { number, unit }))
    }
  }

  if street != @open_street or town != @open_town { @open(town, street) }
  spec earlier = @sketch.log
  @sketch.add(number, unit)
  proof visits_keep_addresses(@visits, @sketch.log, earlier)
}

fn Intake.open(edit self, town: Str, street: Str) {
  claim @open_town == town and @open_street == street
  claim every name: StreetName {
    every entry: Entry { @has(name, entry) == (old self).has(name, entry) }
  }

  @close()
  proof blank_has_nothing(@sketch)
  @open_town.clear()
  @open_town.add(town)
  @open_street.clear()
  @open_street.add(street)
}

fn Intake.close(edit self) {
  claim @sketch.is_blank()
  claim every name: StreetName {
    every entry: Entry { @has(name, entry) == (old self).has(name, entry) }
  }

  if @sketch.is_empty() { return }

  start = @sketch.move_to_log()
  proof {
    visits_keep_addresses(@visits, @sketch.log, old @sketch.log)
    blank_has_nothing(@sketch)
  }

  @visits.add(@open_town, @open_street, start, proof_only(@sketch.log))
}

pub fn Intake.finish(take self) -> Streets {
  claim every name: StreetName {
    every entry: Entry {
      listing.units_at(result, name, entry.number).has(entry.unit) == @has(name, entry)
    }
  }

  var intake = take self
  intake.close()
  proof blank_has_nothing(intake.sketch)
  var last = take intake.sketch
  (directory, starts) = (take intake.visits).sort(edit last)
  packer.pack(directory, last.into_log(), starts)
}
