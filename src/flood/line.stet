// One item's account. Money only moves between its parts, so none can appear or go missing.
pub module

import ./damage { Item, Remedy }
import ./money { Amount, Usd, fraction, nearest }
import ./policy { Coverage }

pub type Reason =
  | wear
  | not_spent
  | basement
  | underinsurance
  | category_limit(name: Text)
  | deductible
  | policy_limit
  | lapsed

// An amount that's disallowed, and why.
pub data Cut { reason: Reason, amount: Amount }

// The two times that claims speak of: now, and when all that's held has been paid.
pub type Stage = now | in_the_end

pub type Line {
  pub readonly item: Item,
  pub readonly coverage: Coverage,
  pub readonly remedy: Remedy,
  pub readonly claimed: Amount,
  pub readonly paid: Amount,
  pub readonly held: Amount = 0,
  pub readonly cuts: List<Cut> = [],  // In the order that they were made.
}
  claim @paid + @held + @cuts.sum(cut => cut.amount) == @claimed
  claim @remedy == @item.remedy() and @claimed == @item.cost()
  claim if @item.is_finished { @held == 0 }

// Starts an account in which the whole cost is paid.
internal fn Line.new(item: Item, coverage: Coverage) -> Line {
  Line { item, coverage, remedy: item.remedy(), claimed: item.cost(), paid: item.cost() }
}

// What's paid and held together. The item may get less in the end, if it's finished for less than
// was claimed, or if the claim is closed first.
pub fn Line.allowed(self) -> Usd { @paid + @held }

pub fn Line.disallowed(self) -> Usd { @cuts.sum(cut => cut.amount) }

// The cents that were disallowed for one reason.
pub spec fn Line.cut_for(self, reason: Reason) -> Int {
  @cuts.sum(cut => if cut.reason == reason { cut.amount.units } else { 0 })
}

pub spec fn Line.allowed_cents(self) -> Int { @paid.units + @held.units }

// What has been paid for the item by a stage.
pub spec fn Line.cents(self, stage: Stage) -> Int {
  if stage is :now { @paid.units } else { @allowed_cents() }
}

// Whether this is an earlier line with nothing changed, except for a cut that has this reason.
pub spec fn Line.is_cut_from(self, earlier: Line, reason: Reason) -> Bool {
  lost = earlier.allowed_cents() - @allowed_cents()
  @item == earlier.item
    and @coverage == earlier.coverage
    and @paid <= earlier.paid
    and @held <= earlier.held
    and every other: Reason {
      @cut_for(other) == earlier.cut_for(other) + if other == reason { lost } else { 0 }
    }
}

internal fn Line.hold(edit self, amount: Amount) {
  require amount <= @paid and not @item.is_finished

  @paid -= amount
  @held += amount
}

internal fn Line.disallow(edit self, reason: Reason, from_paid: Amount, from_held: Amount) {
  require from_paid <= @paid and from_held <= @held
  claim @is_cut_from(old self, reason)
  claim @paid == old @paid - from_paid and @held == old @held - from_held

  amount = from_paid + from_held
  if amount == 0 { return }
  @paid -= from_paid
  @held -= from_held
  @cuts.push(Cut { reason, amount })
}

// Disallows whatever is over a limit. That comes out of what's held first, so the homeowner isn't
// left waiting for money that the limit would allow now.
internal fn Line.cap(edit self, reason: Reason, limit: Amount) {
  excess = max(@allowed() - limit, 0)
  from_held = min(excess, @held)
  @disallow(reason, excess - from_held, from_held)
}

// Disallows all but `part / whole`. The final amount is rounded as a whole, so it's the same
// however much of it is held.
internal fn Line.scale(edit self, reason: Reason, part: Amount, whole: Amount) {
  require part < whole
  claim @is_cut_from(old self, reason)
  claim @paid.units == nearest(old @paid.units * part.units, whole.units)
  claim @allowed_cents() == nearest((old self).allowed_cents() * part.units, whole.units)

  paid = fraction(@paid, part.units, whole.units)
  held = fraction(@allowed(), part.units, whole.units) - paid
  @disallow(reason, @paid - paid, @held - held)
}
