// Holds addresses until they're packed.
//
// Registers usually come a street at a time, with each side in order. So the open street's row is
// built as its addresses come, and only those that are out of order are kept loose. When an address
// in another street comes, the row goes to the log, and is called a visit. If a street gets several
// visits, those are merged at the end.

import ./directory { Directory, Names }
import ./log
import ./packer
import ./plots { UnitCode }
import ./rows { Row }
import ./sketch { Sketch }
import ./streets { Streets }

// `name` is an id in `street_names`, and `start` is where the visit's row is in the log.
type Visit { name: Size, start: Size }

pub type Intake {
  open_town: Text,
  open_street: Text,
  sketch: Sketch,
  towns: Map<Text, List<Visit>>,
  street_names: Set<Text>,
}

pub fn Intake.new() -> Intake {
  Intake { open_town: "", open_street: "", sketch: Sketch.new(), towns: Map(), street_names: Set() }
}

pub inline fn Intake.add(edit self, town: Str, street: Str, number: u32, unit: UnitCode) {
  if street != @open_street or town != @open_town { @open(town, street) }
  @sketch.add(number, unit)
}

fn Intake.open(edit self, town: Str, street: Str) {
  @close()
  @open_town.clear()
  @open_town.add(town)
  @open_street.clear()
  @open_street.add(street)
}

fn Intake.close(edit self) {
  if @sketch.is_empty() { return }

  name = log.id_in(edit @street_names, @open_street)
  start = @sketch.move_to_log()
  @towns.get_or_insert(@open_town, []).push(Visit { name, start })
}

pub fn Intake.finish(take self) -> Streets {
  var intake = take self
  intake.close()
  (directory, starts) = intake.sort()
  packer.pack(directory, (take intake.sketch).into_log(), starts)
}

// Returns every street once, in order of town and then name, and where each one's row starts.
fn Intake.sort(edit self) -> (Directory, List<Size>) {
  (towns, town_ranks) = Names.of(@towns.keys())
  (streets, street_ranks) = Names.of(@street_names.keys())
  var town_order: List<Size> = List.filled(town_ranks.size, 0)
  for town, rank in town_ranks { town_order[rank] = town }

  var town_ids = List<Int>(), street_ids = List<Int>(), starts = List<Size>()
  for rank, town in town_order {
    var visits = @towns.value_at(town).take()
    for edit visit in visits { visit.name = street_ranks[visit.name] }
    visits.sort_by_int(visit => visit.name)
    for street in visits.chunks_by(visit => visit.name) {
      town_ids.push(rank)
      street_ids.push(street[0].name)
      starts.push(@merge(street))
    }
  }

  (Directory.of(towns, streets, town_ids, street_ids), starts)
}

// The visits to a street may be anywhere in the log, so this many are fetched ahead.
const lookahead = 16

// Returns the start of a row that has all the addresses of these visits to one street.
fn Intake.merge(edit self, visits: [Visit]) -> Size {
  if visits is [only] { return only.start }

  var row = Row {}
  for visit in visits.first_items(lookahead) { @sketch.log.prefetch(visit.start) }
  for at, visit in visits {
    if visits.get(at + lookahead) is some(later) { @sketch.log.prefetch(later.start) }
    @sketch.add_logged(visit.start, edit row)
  }

  @sketch.move_to_log()
}
