test "campaigns are counted alone and together, whichever is asked for first" {
  log = Frozen.of(view_log.parse("1,0,a,7\n2,0,b,7\n3,0,b,8\n4,0,a,9\n4,0,a,9", 1))
  var exact = ExactCounts.new(log, 2, 4)
  for view in log.views { exact.see(view.campaign, view.viewer, view.time) }

  questions: List<(List<Campaign>, Millis, Int)> = [
    ([0], 4, 2),
    ([1], 4, 2),
    ([0], 3, 1),
    ([0, 1], 4, 3),
    ([0, 1], 2, 2),
  ]
  for (campaigns, length, viewers) in each(questions, questions.reversed()) {
    expect exact.count(campaigns, length, 5) == viewers
  }
}
