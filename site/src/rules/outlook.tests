// A copy that sells brings £1, and each costs 30p. So a copy pays if its chance is over 30%.
fn outlook(batch: Batch) -> Outlook {
  spare = Odds([900_000, 800_000, 500_000, 400_000, 350_000, 100_000, 50_000])
  Outlook { committed: 100, spare, prices: Prices { takings: 1.00, copy_cost: 0.30, batch } }
}

test "the best run has every copy that's likely enough to cover its cost" {
  expect outlook(1).best_run(100) == 105
  expect outlook(1).best_run(500) == 105
}

test "a batch is advised only if it pays as a whole" {
  expect outlook(2).best_run(102) == 104
  expect outlook(3).best_run(100) == 103  // The next three bring 85p, and cost 90p.
  expect outlook(25).best_run(101) == 101
}

test "a change gives the extra sales, their takings and their cost" {
  expect outlook(2).change(102, 104)
    == Change { run: 104, copies: 2, sales: 900_000, takings: 0.90, cost: 0.60, gain: 0.30 }
  expect outlook(2).change(107, 105)
    == Change { run: 105, copies: -2, sales: -150_000, takings: -0.15, cost: -0.60, gain: 0.45 }
}

test "free copies aren't advised once none of them could sell" {
  free = Outlook { ..outlook(1), prices: Prices { takings: 1.00, copy_cost: 0.00, batch: 1 } }
  expect free.best_run(100) == 107
  expect free.best_run(200) == 200
}
