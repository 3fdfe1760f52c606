// Chooses the cheapest way to describe a row of plots.
//
// A run says that every plot is of one kind until the next run starts, and a row begins with a
// vacant run that costs nothing. A plot that differs from its run costs a gap if it's vacant, and
// an exception otherwise.

import ./plots { vacant }
import ./rows { Stretch }

// What each kind of record costs, in bits.
pub data Costs { run: Size, gap: Size, exception: Size }

// The last run of a plan, which starts at a stretch and follows the plan that ends with `previous`.
type Link { start: Size, plot: Size, previous: Size }

// A plan so far, and how many bits it saves over paying for a gap or an exception at every plot.
type Plan { saving: Int, last_link: Size }

// Returns, for each stretch, the plot of the run that it's in.
//
// This keeps the best plan that ends in each kind of run. A stretch only adds to the saving of the
// plan whose run matches it, so each takes constant time however many kinds there are.
pub fn cheapest_cover(stretches: [Stretch], costs: Costs) -> List<Size> {
  var links: List<Link> = [Link { start: 0, plot: vacant, previous: 0 }]
  var best = Plan { saving: 0, last_link: 0 }
  var best_ending_in = Map<Size, Plan>()
  best_ending_in[vacant] = best

  for start, stretch in stretches {
    restarted = Plan { saving: best.saving - costs.run, last_link: links.size }
    edit plan = best_ending_in.get_or_insert(stretch.plot, restarted)
    if restarted.saving > plan.saving { plan = restarted }
    if plan.last_link == links.size {
      links.push(Link { start, plot: stretch.plot, previous: best.last_link })
    }

    plan.saving += stretch.length * if stretch.plot == vacant { costs.gap } else { costs.exception }
    if plan.saving > best.saving { best = plan }
  }

  var cover: List<Size> = List.filled(stretches.size, vacant)
  var link = links[best.last_link]
  for index in reverse 0..stretches.size {
    if index < link.start { link = links[link.previous] }
    cover[index] = link.plot
  }

  cover
}
