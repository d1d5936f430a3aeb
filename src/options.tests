test "each option reaches the scenario, and the longest window is the one that's supported" {
  options = Options {
    nodes: 3,
    log: none,
    reach: [],
    duration: 9s,
    every: 2s,
    window: [4s, 7s, 5s],
    rate: 11,
    audience: 12,
    precision: 6,
    budget: 77,
    interval: 13ms,
    grace: 14ms,
    loss: 15,
    repeats: 16,
    delay: 17ms,
    split: [Outage { nodes: [0, 2], during: Span { from: 18, until: 19 } }],
    crash: [Outage { nodes: [1], during: Span { from: 20, until: 21 } }],
    retire: [Retirement { nodes: [2], at: 23 }],
    calm: false,
    seed: 22,
    csv: false,
  }

  expect options.scenario(none) == Scenario {
    plan: Plan {
      settings: Settings {
        nodes: 3,
        precision: 6,
        horizon: 7000,
        grace: 14,
        budget: 77,
        retirements: Retirements { by_node: [none, none, 23] },
      },
      interval: 13,
      conditions: Conditions {
        loss: 15,
        repeats: 16,
        max_delay: 17,
        splits: [Split { side: [0, 2], during: Span { from: 18, until: 19 } }],
      },
      crashes: [Crash { node: 1, during: Span { from: 20, until: 21 } }],
    },
    seed: 22,
    duration: 9000,
    report_every: 2000,
    windows: [4000, 7000, 5000],
    traffic: :made_up(MadeUp { views_per_second: 11, audience: 12 }),
  }
}

test "a name that's given twice counts once" {
  expect campaigns_in("shoes+hats+shoes", ["cars", "hats", "shoes"]) == [2, 1]
}
