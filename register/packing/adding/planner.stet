// Chooses the cheapest way to describe a row of plots.
//
// A run says that every plot is of one kind until the next run starts, and a row begins with a
// vacant run that costs nothing. A plot that differs from its run costs a gap if it's vacant, and
// an exception otherwise.

import ../bits
import ../marks { Kind, Mark, Plan, give_start_of, latest_run }
import ../plots { vacant }
import ../shapes { Shapes }
import ../tallies { count_before, count_stretch }
import ./rows { Row, Stretch, stretch_is_unrolled, unrolled }

// What each kind of record costs, in bits.
pub data Costs { run: Size, gap: Size, exception: Size }

// The start of a plan. `saving` is how many bits it saves over paying for a gap or an exception at
// every plot, and `last_run` is the stretch that its last run starts at.
type Prefix { saving: Int, last_run: Int }

const empty_prefix = Prefix { saving: 0, last_run: -1 }
const no_prefix = Prefix { saving: Int.min_value(), last_run: -1 }

// Scratch space, which is kept from one street to the next.
pub type Planner {
  best_ending_in: List<Prefix>,  // By plot. They're all `no_prefix` between streets.
  previous_runs: List<Int>,  // For a run that starts at each stretch, where the one before starts.
  cover: List<Size>,
}

pub fn Planner.new(plot_count: Size) -> Planner {
  Planner { best_ending_in: List.filled(plot_count, no_prefix), previous_runs: [], cover: [] }
}

// Makes `plan` the one that `runs.write` saves in the fewest bits.
internal fn Planner.plan(edit self, row: Row, shapes: Shapes, edit plan: Plan) {
  proved require row.is_whole()

  // Whichever runs are chosen, the marks give just the row's plots, with the right running totals.
  claim plan.sides == row.sides and plan.row() == row.plots()
  claim plan.is_sound(shapes.counts())

  spec (all, counts) = (row.plots(), shapes.counts())
  var total: Size = 0, highest_plot: Size = 0
  for _index, stretch in row.stretches {
    invariant total == count_before(all, counts, unrolled(row.stretches[.._index]).size)

    proof {
      start = unrolled(row.stretches[.._index]).size
      stretch_is_unrolled(row.stretches, _index)
      count_stretch(all, counts, start, start + stretch.length, stretch.plot)
    }

    total += stretch.length * shapes.unit_count(stretch.plot)
    highest_plot = max(highest_plot, stretch.plot)
  }

  gap_bits = bits.width_of(row.sides.size())
  spot_bits = gap_bits + bits.width_of(highest_plot) + bits.width_of(total)
  @find_cover(row.stretches, Costs { run: spot_bits, gap: gap_bits, exception: spot_bits })

  (plan.sides, plan.total) = (row.sides, total)
  plan.marks.clear()
  var run_plot = vacant, position: Size = 0, before: Size = 0
  for index, stretch in row.stretches {
    invariant position == unrolled(row.stretches[..index]).size
      and before == count_before(all, counts, position)
    invariant give_start_of(plan.marks, all, counts, position)
      and run_plot == latest_run(plan.marks)

    plot = stretch.plot
    units = shapes.unit_count(plot)
    proof {
      stretch_is_unrolled(row.stretches, index)
      count_stretch(all, counts, position, position + stretch.length, plot)
    }

    if @cover[index] != plot {
      kind: Kind = if plot == vacant { :gap } else { :exception }
      for step in 0..stretch.length {
        invariant give_start_of(plan.marks, all, counts, position + step)
          and run_plot == latest_run(plan.marks)

        mark = Mark { kind, position: position + step, plot, before: before + step * units }
        proof count_stretch(all, counts, position, position + step, plot)

        plan.marks.push(mark)
      }
    } else if plot != run_plot {
      run_plot = plot
      mark = Mark { kind: :run, position, plot, before }
      proof marks.mark_gives_more(plan.marks, mark, all, counts)
      plan.marks.push(mark)
      proof marks.run_gives_more(plan.marks, all, counts, position + 1, position + stretch.length)
    }

    position += stretch.length
    before += stretch.length * units
  }
}

// Sets `cover` to the plot of the run that each stretch is in. A run always starts at a stretch of
// its own plot.
//
// This keeps the best prefix that ends in each kind of run. A stretch only adds to the saving of
// the prefix whose run matches it, so each takes constant time however many kinds there are.
fn Planner.find_cover(edit self, stretches: [Stretch], costs: Costs) {
  var best = empty_prefix
  @best_ending_in[vacant] = empty_prefix
  @previous_runs.clear()
  for start, stretch in stretches {
    @previous_runs.push(best.last_run)
    restarted = Prefix { saving: best.saving - costs.run, last_run: start }
    edit prefix = @best_ending_in[stretch.plot]
    prefix = better(prefix, restarted)
    prefix.saving += stretch.length
      * if stretch.plot == vacant { costs.gap } else { costs.exception }
    best = better(best, prefix)
  }

  @cover.grow_to(stretches.size, vacant)
  var run = best.last_run
  for index, stretch in reverse stretches {
    if index < run { run = @previous_runs[run] }
    @cover[index] = if run < 0 { vacant } else { stretches[run].plot }
    @best_ending_in[stretch.plot] = no_prefix
  }
}

// The first wins a tie.
inline fn better(first: Prefix, second: Prefix) -> Prefix {
  last_run = if second.saving > first.saving { second.last_run } else { first.last_run }
  Prefix { saving: max(first.saving, second.saving), last_run }
}
