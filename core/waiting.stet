// Works out the mean wait for a set of modes, by folding each of the other modes into the routes
// that pass through it. Nothing is subtracted from 1, so a rare switch keeps its digits. It's done
// in logarithms, so that only what's impossible has a chance of 0, and only a wait that may never
// end is infinite.

import ./chain { Mode }
import ./logarithms { is_possible, log_add }

// Where a path goes next, among the modes that aren't folded yet, and the mean number of steps that
// it spends on the way.
data Route { log_chances: List<F64>, log_steps: F64 }

// Returns the mean number of steps ahead of the first that's in a target mode, or none if there may
// never be one. `log_next` has the logarithm of each mode's chance at the next step.
internal fn wait(log_next: [F64], transitions: [List<F64>], is_target: [Bool]) -> F64? {
  var routes =
    transitions.map(row => Route { log_chances: row.map(chance => chance.ln()), log_steps: 0.0 })

  // This is the route from the present, which counts the steps before the one that's waited for.
  present = routes.size
  routes.push(Route { log_chances: log_next, log_steps: -F64.infinity() })
  for mode in 0..present {
    if is_target[mode] { continue }
    way_out = routes[mode].leaving(mode)
    for edit route in routes[mode + 1..] { route.pass_through(mode, way_out) }
  }

  log_steps = routes[present].log_steps
  if log_steps == F64.infinity() { none } else { 1.0 + log_steps.exp() }
}

// Repeats a mode's route until it leads to another mode. That takes forever if it never does.
fn Route.leaving(self, mode: Mode) -> Route {
  var log_chances = copy @log_chances, log_exit = -F64.infinity()
  log_chances[mode] = -F64.infinity()
  for log_chance in log_chances { log_exit = log_add(log_exit, log_chance) }
  for edit log_chance in log_chances {
    if is_possible(log_chance) { log_chance -= log_exit }
  }

  Route { log_chances, log_steps: @log_steps - log_exit }
}

// Where this route stopped at a mode, it now goes on by that mode's way out.
fn Route.pass_through(edit self, mode: Mode, way_out: Route) {
  log_entry = replace(edit @log_chances[mode], -F64.infinity())
  if not is_possible(log_entry) { return }
  @log_steps = log_add(@log_steps, log_entry + way_out.log_steps)
  for to, log_chance in way_out.log_chances {
    @log_chances[to] = log_add(@log_chances[to], log_entry + log_chance)
  }
}
