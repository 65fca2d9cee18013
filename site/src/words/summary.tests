fn joined(phrases: [Phrase]) -> Text { phrases.map(phrase => phrase.text).join("") }

test "the headline says yet only when profit and cash went opposite ways" {
  expect joined(headline(Bridge { profit: 50_00, stock: -80_00 }))
    == "The shop made $50 in profit, yet cash fell by $30."
  expect joined(headline(Bridge { profit: -50_00, bills: 70_00 }))
    == "The shop lost $50, yet cash rose by $20."
  expect joined(headline(Bridge { profit: 50_00, stock: -10_00 }))
    == "The shop made $50 in profit, and cash rose by $40."
  expect joined(headline(Bridge { profit: -50_00 })) == "The shop lost $50, and cash fell by $50."
  expect joined(headline(Bridge {})) == "The shop broke even, and cash didn’t move."
}

test "the sentence names as many things as absorbed money, up to three" {
  expect joined(culprits(Bridge { profit: 9_00 })) == "Nothing absorbed any money."
  expect joined(culprits(Bridge { stock: -2_00 }))
    == "Only one thing absorbed money: extra stock ($2)."
  expect joined(culprits(Bridge { profit: -1_00, bills: -3_00 }))
    == "Only two things absorbed money: paying off supplier bills ($3) and the loss itself ($1)."
  expect joined(culprits(Bridge {
    invoices: -2_00,
    stock: -1_00,
    equipment: -4_00,
    withdrawals: -3_00,
  }))
    == "The three things that absorbed the most money were new equipment less wear ($4), the owner’s withdrawals ($3) and unpaid invoices ($2)."
}
