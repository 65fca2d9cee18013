import ../shop/story { span }
import ./period { day_in }

// The books as they would have been written up on the last day before `month`.
fn cut_off(books: Books, month: Month) -> Books {
  first = day_in(month, 1)
  var records = books.records.filter(record => record.date < first)
  for edit record in records {
    if edit record.kind is :sale(sale) { sale.payments.retain(payment => payment.date < first) }
    if edit record.kind is :purchase(bill) { bill.payments.retain(payment => payment.date < first) }
  }

  Books { ..books, records }
}

test "each of the shop's months has the prospects that it had when the books ended there" {
  books = story.write_books()
  for last in span.start..span.end {
    months = Period.through(last, last)
    expect prospects.after(cut_off(books, months.end), months, "Shop counter")
      == prospects.after(books, months, "Shop counter")
  }
}
