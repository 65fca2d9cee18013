// Who the made-up shop buys from and sells to, and what.
import ../rules/records { Cents }

// `days_to_pay` is the supplier's credit, and `monthly` is what the counter sells in a usual month.
pub table Product | title: Str | supplier: Str | days_to_pay: Int | cost: Cents | price: Cents
    | monthly: Int {
  copper    | "Copper pans"    | "Brindle Copperworks" | 14 | 118_43 | 245_00 | 14
  iron      | "Cast-iron pots" | "Dunmore Foundry"     | 30 | 61_77  | 139_00 | 30
  knives    | "Chef’s knives"  | "Heron Blade Co."     | 30 | 52_31  | 124_95 | 38
  stoneware | "Stoneware"      | "Kiln Lane Pottery"   | 45 | 9_87   | 24_50  | 190
  glassware | "Glassware"      | "Clearwater Glass"    | 30 | 5_63   | 14_25  | 210
  linen     | "Table linen"    | "Flax & Loom"         | 20 | 13_19  | 32_00  | 80
  boards    | "Oak boards"     | "Two Oaks Workshop"   | 10 | 27_91  | 68_00  | 40
}

// A trade customer takes `usual_days` to pay, whatever their `terms` say.
pub table Customer | title: Str            | terms: Int | usual_days: Int | usual_order: Cents {
  hotel            | "Grand Alder Hotel"   | 30         | 52              | 2_600_00
  caterer          | "Marigold Catering"   | 30         | 38              | 1_900_00
  school           | "Saffron Cook School" | 30         | 24              | 1_300_00
  bistro           | "Bistro Lune"         | 14         | 12              | 900_00
  inn              | "The Ferry Inn"       | 30         | 33              | 1_100_00
  bakery           | "Pike Street Bakery"  | 14         | 8               | 600_00
}

// Trade customers pay this much of the price on the shelf.
pub const trade_percent = 85

// How busy each month of the year is, where a usual one is 100.
pub const seasons = [58, 62, 84, 96, 108, 104, 92, 88, 98, 108, 132, 172]
