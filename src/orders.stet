// Converts past orders again, by the old module and by the definitions, to show the effect.
import ./catalog { Catalog }
import ./days { Day }
import ./drift { Drift, Verdict }
import ./fraction { Fraction }
import ./old_table { Answer, OldTable, Request }
import ./order_file { Order }

pub type Outcome =
  | compared(before: Fraction, after: Fraction, verdict: Verdict)
  | no_old_answer(after: Fraction, reason: Text)
  | refused(before: Fraction?, reason: Text)

// What the old module makes of the quantity.
pub fn Outcome.before(self) -> read Fraction? {
  match self {
    :compared(before, _, _) | :refused(some(before), _) => before
    :no_old_answer(_, _) | :refused(none, _) => none
  }
}

// What the definitions make of it.
pub fn Outcome.after(self) -> read Fraction? {
  match self {
    :compared(_, after, _) | :no_old_answer(after, _) => after
    :refused(_, _) => none
  }
}

pub fn Outcome.text(self) -> Text {
  match self {
    :compared(_, _, verdict) => verdict.name
    :no_old_answer(_, reason) => "not compared: {reason}"
    :refused(_, reason) => "refused: {reason}"
  }
}

pub data Reconversion { order: Order, outcome: Outcome }

pub fn reconvert(orders: [Order], catalog: Catalog, tolerance: Fraction) -> List<Reconversion> {
  // No order is left out, even if it can't be converted.
  claim result.size == orders.size and every at, order in orders { result[at].order == order }

  orders.map(order => Reconversion { order, outcome: outcome_of(order, catalog, tolerance) })
}

fn outcome_of(order: Order, catalog: Catalog, tolerance: Fraction) -> Outcome {
  day = Day.read(order.date)
  after = catalog.convert(
    order.quantity, order.source, order.target, order.product, day,
  ) catch obstacle {
    return :refused(
      old_quantity(order) catch _ { none },
      catalog.reason(obstacle, order.product, day),
    )
  }

  before = old_quantity(order) catch e { return :no_old_answer(after, e.reason) }

  // Only a quantity of 0 converts to 0, and the old module gets that right.
  verdict: Verdict = if after.is_zero() {
    :exact
  } else {
    Drift.between(before, after).verdict(tolerance)
  }

  :compared(before, after, verdict)
}

data NoOldAnswer { reason: Text }

fn old_quantity(order: Order) -> Fraction {
  request = Request {
    product: order.product,
    quantity: order.quantity.exact(),
    source: order.source,
    target: order.target,
  }

  match OldTable.convert(request) {
    :converted(digits) => Fraction.read(digits) else panic("the glue writes a plain decimal")
    :unknown_unit => fail NoOldAnswer { reason: "the old module doesn't know the unit" }
    :no_factor => fail NoOldAnswer { reason: "the old module has no factor" }
    :bad_factor => fail NoOldAnswer { reason: "the old module can't use its factor" }
    :out_of_range => fail NoOldAnswer { reason: "too large for the old module" }
  }
}

pub fn Reconversion.is_problem(self) -> Bool { @outcome is not :compared(_, _, :exact | :rounding) }
