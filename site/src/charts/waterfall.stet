import ../rules/bridge { Bridge, Figure }
import ../rules/records { Cents }

pub data Bar { key figure: Figure, from: Cents, to: Cents }

// The bars of the bridge, from left to right.
pub fn bars(bridge: Bridge) -> List<Bar> {
  claim result.map(bar => bar.figure)
    == [:profit, :invoices, :stock, :bills, :equipment, :withdrawals, :cash]
  claim every bar in result { bar.to - bar.from == bridge.amount(bar.figure) }

  // Each step starts where the one before it ended, and the last ends level with the cash.
  claim result[0].from == 0 and every i in 1..6 { result[i].from == result[i - 1].to }
  claim result[6].from == 0 and result[6].to == result[5].to

  profit = Bar { figure: :profit, from: 0, to: bridge.profit }
  invoices = profit.then(:invoices, bridge)
  stock = invoices.then(:stock, bridge)
  bills = stock.then(:bills, bridge)
  equipment = bills.then(:equipment, bridge)
  withdrawals = equipment.then(:withdrawals, bridge)
  cash = Bar { figure: :cash, from: 0, to: bridge.landing() }
  [profit, invoices, stock, bills, equipment, withdrawals, cash]
}

fn Bar.then(self, figure: Figure, bridge: Bridge) -> Bar {
  Bar { figure, from: @to, to: @to + bridge.amount(figure) }
}
