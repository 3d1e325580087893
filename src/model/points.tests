import ./repair { came_back, inspected, logged_by }

test "an offer grows with each failure, outlasts a repair that's sent back, and is paid once" {
  history = [
    came_back(inspected(logged_by("ann"), :passed(:tricky)), 30),
    inspected(logged_by("bo"), :sent_back, on_day: 31),
    came_back(inspected(logged_by("bo"), :passed(:quick_fix), on_day: 32), 32),
    came_back(inspected(logged_by("di"), :passed(:rebuild), on_day: 40), 71),
    inspected(logged_by("ann"), :passed(:routine), on_day: 72),
  ]

  expect ledger(history).awards.map(award => award.total()) == [20, 0, 25, 65, 10]
  expect [0, 1, 2, 3, 4, 5].map(size => ledger(history[..size]).offer) == [0, 20, 20, 25, 0, 0]
}

test "an offer stands until the next repair has been inspected" {
  failed = came_back(inspected(logged_by("ann"), :passed(:tricky)), 3)
  found = ledger([failed, logged_by("bo")])
  expect found.offer == 20 and found.awards[1].total() == 0
}
