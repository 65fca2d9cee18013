import ./bridge { Bridge, Figure }

// A loss takes money out of the bank as surely as a step does, so it can be named too.
const suspects: List<Figure> = [:profit, :invoices, :stock, :bills, :equipment, :withdrawals]

// The three things that absorbed the most money, largest first, or fewer if fewer absorbed any.
pub fn top_three(bridge: Bridge) -> List<Figure> {
  // Nothing is blamed unless it absorbed money, and nothing is blamed twice.
  claim result.size <= 3
  claim every figure in result { figure is not :cash | :gap and bridge.amount(figure) < 0 }
  claim every i in 0..result.size {
    every j in 0..i { result[j] != result[i] }
  }

  claim every i in 1..result.size { bridge.amount(result[i - 1]) <= bridge.amount(result[i]) }

  // Whatever else absorbed money is left out only for three that absorbed at least as much.
  claim every other: Figure {
    if other is not :cash | :gap and bridge.amount(other) < 0 and not result.has(other) {
      result.size == 3 and every named in result { bridge.amount(named) <= bridge.amount(other) }
    }
  }

  first = worst(bridge, []) else return []
  second = worst(bridge, [first]) else return [first]
  third = worst(bridge, [first, second]) else return [first, second]
  [first, second, third]
}

fn worst(bridge: Bridge, except: [Figure]) -> Figure? {
  suspects
    .filter(figure => bridge.amount(figure) < 0 and not except.has(figure))
    .min_by(figure => bridge.amount(figure))
}

test "the largest comes first, and what freed money is left out however large it is" {
  bridge = Bridge {
    profit: 900,
    invoices: -20,
    stock: -50,
    bills: 700,
    equipment: -10,
    withdrawals: -30,
  }

  expect top_three(bridge) == [:stock, :withdrawals, :invoices]
}

expect top_three(Bridge { profit: -5, invoices: 80, bills: -9 }) == [:bills, :profit]

expect top_three(Bridge { invoices: -1, stock: -1, bills: -1, equipment: -1 })
  == [:invoices, :stock, :bills]

expect top_three(Bridge { profit: 7 }) == []
