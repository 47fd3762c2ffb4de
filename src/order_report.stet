// Lays out the report of past orders: a row for each, and then the counts and the costs.
import unicode
import ./drift { Verdict }
import ./fraction { Fraction }
import ./order_file { Order }
import ./orders { Reconversion }

const quantity_digits = 9
const money_places = 2

// In the order that they're shown. Each is headed by its name.
table Column | align: unicode.Align {
  order      | :left
  date       | :left
  product    | :left
  ordered    | :left
  to         | :left
  old        | :right
  new        | :right
  overcharge | :right
  verdict    | :left
}

// The date is only shown if the file has that column.
fn shown_columns(has_dates: Bool) -> List<Column> {
  Column.all.filter(column => has_dates or column is not :date)
}

// How much more the old quantity cost. Each order is rounded, so that the column adds up.
fn overcharge(each: Reconversion) -> Fraction? {
  :compared(before, after, _) = each.outcome else return none
  before.minus(after).times(try each.order.price).rounded(money_places)
}

fn shown(quantity: Fraction?) -> Text { quantity?.significant(quantity_digits) else "" }

pub spec fn is_named_by(order: Order, row: [Text], has_dates: Bool) -> Bool {
  shift = if has_dates { 1 } else { 0 }
  row.size == 8 + shift
    and row[0] == order.id
    and (not has_dates or row[1] == order.date)
    and row[1 + shift] == order.product
    and row[2 + shift].ends_with(order.source)
    and row[3 + shift] == order.target
}

fn cell(each: Reconversion, column: Column) -> Text {
  order = each.order
  match column {
    :order => order.id
    :date => order.date
    :product => order.product
    :ordered => "{order.quantity} {order.source}"
    :to => order.target
    :old => shown(each.outcome.before())
    :new => shown(each.outcome.after())
    :overcharge => overcharge(each)?.fixed(money_places) else ""
    :verdict => each.outcome.text()
  }
}

fn row(each: Reconversion, has_dates: Bool) -> List<Text> {
  claim is_named_by(each.order, result, has_dates)

  shown_columns(has_dates).map(column => cell(each, column))
}

fn count_line(results: [Reconversion]) -> Text {
  counts = Verdict.all.map(verdict => {
    count = results.count(each => each.outcome is :compared(_, _, found) and found == verdict)
    "{count} {verdict.name}"
  })

  refused = results.count(each => each.outcome is :refused(_, _))
  unanswered = results.count(each => each.outcome is :no_old_answer(_, _))
  "{results.size.with_noun("order", "orders")}: {counts.join(", ")}, {refused} refused, {unanswered} not compared\n"
}

fn cost_line(results: [Reconversion]) -> Text {
  overcharges = results.filter_map(each => overcharge(each))
  if overcharges.is_empty() { return "" }
  var over = Fraction.whole(0), under = Fraction.whole(0)
  for amount in overcharges {
    if amount.is_positive() { over = over.plus(amount) } else { under = under.minus(amount) }
  }

  totals = "{over.fixed(money_places)} overcharged, {under.fixed(money_places)} undercharged"
  priced = overcharges.size.with_noun("order", "orders")
  "{priced} priced and compared: {totals}, net {over.minus(under).fixed(money_places)}\n"
}

pub fn report(results: [Reconversion], has_dates: Bool = false) -> Text {
  // It begins with a table that has a header, and then a row for each order, in order.
  claim any unicode.format_table(rows, _) returned listing {
    result.starts_with(listing)
      and rows.size == results.size + 1
      and every at, each in results { is_named_by(each.order, rows[at + 1], has_dates) }
  }

  columns = shown_columns(has_dates)
  header: List<Text> = columns.map(column => column.name)
  rows = [header] + results.map(each => row(each, has_dates))
  listing = unicode.format_table(rows, columns.map(column => column.align))
  "{listing}\n{count_line(results)}{cost_line(results)}"
}
