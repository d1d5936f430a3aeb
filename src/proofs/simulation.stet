// The lemma that retirements change no count.
part of simulation

// A claim can't call a method that edits, so this makes the edit on a copy.
fn after_showing(simulation: Simulation, view: NewView) -> Simulation {
  var after = copy simulation
  after.show(view)
  after
}

spec fn counts_alike(a: Simulation, b: Simulation) -> Bool {
  a.views == b.views
    and identical(a.exact.last_seen, b.exact.last_seen)
    and identical(a.central, b.central)
}

// A view adds the same to the total, and to the exact and central counts, whoever has retired.
pub proof fn retirements_change_no_count(a: Simulation, b: Simulation, view: NewView) {
  require counts_alike(a, b) and a.cluster.now == b.cluster.now
  require a.scenario.plan.settings.precision == b.scenario.plan.settings.precision
  claim if after_showing(a, view) returns first {
    if after_showing(b, view) returns second { counts_alike(first, second) }
  }
}
