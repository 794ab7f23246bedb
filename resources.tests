const minutes = Resource { name: "minutes", better: :lower, limit: 100 }
const charge = Resource { name: "charge", better: :higher, limit: 0, cap: 60 }

fn after(verdict: Verdict) -> Int? {
  if verdict is :allowed(entry) { entry.after } else { none }
}

test "a limit may be reached but not passed" {
  expect after(minutes.step(90, 10, Stop {})) == 100
  expect minutes.step(90, 11, Stop {}) is :breaks_limit
  expect after(charge.step(10, -10, Stop {})) == 0
  expect charge.step(10, -11, Stop {}) is :breaks_limit
}

test "a gain beyond the cap is spilled" {
  expect charge.step(55, 9, Stop {}) == :allowed(Entry {
    before: 55,
    change: 9,
    spilled: 4,
    arrival: 60,
    waited: 0,
    refilled: 0,
    after: 60,
  })
}

test "an early arrival waits, and a late one is refused" {
  stop = Stop { window: Window { low: 30, high: 40 } }
  expect minutes.step(5, 10, stop) == :allowed(Entry {
    before: 5,
    change: 10,
    spilled: 0,
    arrival: 15,
    waited: 15,
    refilled: 0,
    after: 30,
  })

  expect after(minutes.step(30, 10, stop)) == 40
  expect minutes.step(31, 10, stop) is :breaks_limit
}

test "a wait can't run past the limit" {
  expect minutes.step(0, 1, Stop { window: Window { low: 101 } }) is :breaks_limit
}

test "a window is mirrored when higher is better" {
  stop = Stop { window: Window { low: 20, high: 40 } }
  expect charge.step(30, -11, stop) is :breaks_limit
  expect charge.step(60, -10, stop) is :allowed(Entry { waited: -10, after: 40, .. })
}

test "a refill stops at its amount, its own cap and the resource's cap" {
  expect after(charge.step(10, 0, Stop { refill: Refill { cap: 50, amount: 15 } })) == 25
  expect after(charge.step(45, 0, Stop { refill: Refill { cap: 50, amount: 15 } })) == 50
  expect after(charge.step(10, 0, Stop { refill: Refill { cap: 99 } })) == 60
}

test "a refill never takes anything away" {
  expect after(charge.step(55, 0, Stop { refill: Refill { cap: 50 } })) == 55
}

test "a refill lowers a resource that's better when it's lower" {
  expect minutes.step(80, 10, Stop { refill: Refill { cap: 0, amount: 45 } })
    is :allowed(Entry { refilled: -45, after: 45, .. })
}

test "a charger doesn't save a battery that died on the way to it" {
  expect charge.step(10, -11, Stop { refill: Refill { cap: 60 } }) is :breaks_limit
}

test "a sum beyond an Int is an error only if no limit or cap deals with it" {
  most = Int.max_value()
  expect minutes.step(1, most, Stop {}) is :breaks_limit
  expect after(charge.step(1, most, Stop {})) == 60
  expect Resource { name: "toll", better: :lower }.step(1, most, Stop {}) is :too_large
  expect minutes.step(Int.min_value(), 0, Stop { window: Window { low: 0 } }) is :too_large
}
