// Decides what becomes of each of a transferring worker's allowances.
import json { Json }
import ./mapping { Mapping, Rate }
import ./names { AllowanceCode }
import ./rulebook { Amount, Money, Rulebook }

// What a coordinator has explicitly decided. `by` is their account's name.
pub type Decision = replace(DecidedReplacement) | drop(DecidedRemoval)
pub Decision is Json { tag = :member("action") }

// `made_for` is the amount that the source's file had at the time. Earlier builds didn't store it.
pub data DecidedReplacement { to: AllowanceCode, amount: Amount, by: Text, made_for: Amount? }
pub data DecidedRemoval { by: Text, made_for: Amount? }

pub fn Decision.made_for(self) -> Amount? {
  match self {
    :replace(decided) => decided.made_for
    :drop(decided) => decided.made_for
  }
}

// Whether it only differs from the earlier one in its author, if at all.
pub fn Decision.repeats(self, earlier: Decision?) -> Bool {
  match (self, earlier) {
    (:replace(new), some(:replace(first))) => DecidedReplacement { ..new, by: first.by } == first
    (:drop(new), some(:drop(first))) => new.made_for == first.made_for
    else => false
  }
}

// What a plan shows of a decision that counts.
pub data Replacement { to: AllowanceCode, amount: Amount, by: Text }
pub data Removal { by: Text }

// An allowance of the destination's, in its currency.
pub data Grant { to: AllowanceCode, amount: Amount }

// Where an allowance would go if the total weren't too large. `by` is for a replacement.
pub data Excess { to: AllowanceCode, by: Text? = none }

pub type Outcome =
  | mapped(Grant)
  | replaced(Replacement)
  | dropped(Removal)
  | unmapped
  | over_limit(Excess)
  | decision_outdated

// `over_limit` was once `too_large`, which had no values. saved/ records that case, so it has to be
// listed as removed. No row has it, since a plan is only stored once nothing blocks it.
pub Outcome is Json {
  tag = :member("status")
  removed = ["too_large"]
}

// What it adds to the new file.
pub fn Outcome.grant(self) -> Grant? {
  match self {
    :mapped(grant) => grant
    :replaced(replacement) => Grant { to: replacement.to, amount: replacement.amount }
    :dropped(_) | :unmapped | :over_limit(_) | :decision_outdated => none
  }
}

pub fn Outcome.blocks(self) -> Bool { self is :unmapped | :over_limit(_) | :decision_outdated }

// A mapping or a replacement no longer counts once the destination has retired its code.
fn decide(
  code: AllowanceCode,
  amount: Amount,
  rules: Rulebook,
  mapping: Mapping,
  decision: Decision?,
) -> Outcome {
  claim if result is :mapped(grant) {
    mapping.allowances.get(code) is some(entry) and is_converted(amount, entry.rate, grant.amount)
  }

  match decision {
    some(decided) if decided.made_for() != amount => :decision_outdated
    some(:drop(decided)) => :dropped(Removal { by: decided.by })
    some(:replace(decided)) => if rules.allowances.has(decided.to) {
      :replaced(Replacement { to: decided.to, amount: decided.amount, by: decided.by })
    } else {
      :unmapped
    }
    none => {
      entry = mapping.allowances.get(code) else return :unmapped
      if not rules.allowances.has(entry.to) { return :unmapped }
      exact: Money = amount
      over_limit: Outcome = :over_limit(Excess { to: entry.to })
      converted = exact.mul(entry.rate, :half_even) else return over_limit
      :mapped(Grant { to: entry.to, amount: Amount.of(converted) else return over_limit })
    }
  }
}

// Whether `converted` is `amount` times `rate`, to the nearest cent, with a half going to the even
// one. A unit of an amount is a cent, and a rate of 1 is 100,000,000 units.
pub spec fn is_converted(amount: Amount, rate: Rate, converted: Amount) -> Bool {
  gap = converted.units * 100_000_000 - amount.units * rate.units
  -50_000_000 < gap < 50_000_000
    or ((gap == 50_000_000 or gap == -50_000_000) and converted.units % 2 == 0)
}

// Whether a mapping or a person stands behind an outcome that lets the transfer go on, and behind
// its amount. A person only stands behind the amount that they decided on.
pub spec fn is_authorized(
  outcome: Outcome,
  code: AllowanceCode,
  amount: Amount,
  mapping: Mapping,
  decisions: Map<AllowanceCode, Decision>,
) -> Bool {
  match outcome {
    :mapped(grant) => not decisions.has(code)
      and mapping.allowances.get(code) is some(entry)
      and entry.to == grant.to
      and is_converted(amount, entry.rate, grant.amount)
    :replaced(replacement) => decisions.get(code) is some(:replace(decided))
      and decided.made_for == amount
      and replacement == Replacement { to: decided.to, amount: decided.amount, by: decided.by }
    :dropped(removal) => decisions.get(code) is some(:drop(decided))
      and decided.made_for == amount
      and removal.by == decided.by
    :unmapped | :over_limit(_) | :decision_outdated => false
  }
}

pub spec fn cents_under(amounts: Map<AllowanceCode, Amount>, code: AllowanceCode) -> Int {
  if amounts.get(code) is some(amount) { amount.units } else { 0 }
}

// Whether an allowance has to block: its decision was for another amount, it has nowhere to go, or
// it would take a total over a trillion.
pub spec fn has_to_block(
  outcome: Outcome,
  code: AllowanceCode,
  amount: Amount,
  rules: Rulebook,
  mapping: Mapping,
  decisions: Map<AllowanceCode, Decision>,
  totals: Map<AllowanceCode, Amount>,
) -> Bool {
  trillion = 100_000_000_000_000
  match decisions.get(code) {
    some(:drop(removal)) => removal.made_for != amount and outcome is :decision_outdated
    some(:replace(replacement)) if replacement.made_for != amount => outcome is :decision_outdated
    some(:replace(replacement)) => if rules.allowances.has(replacement.to) {
      outcome == :over_limit(Excess { to: replacement.to, by: replacement.by })
        and replacement.amount.units > trillion - cents_under(totals, replacement.to)
    } else {
      outcome is :unmapped
    }
    none => if mapping.allowances.get(code) is some(entry) and rules.allowances.has(entry.to) {
      outcome == :over_limit(Excess { to: entry.to })
        and amount.units * entry.rate.units
          > (trillion - cents_under(totals, entry.to)) * 100_000_000
    } else {
      outcome is :unmapped
    }
  }
}

// The cents that an outcome adds under this code, or none if it has nothing to do with the code.
// It doesn't use `grant`, so that a slip there can't change the claims too.
pub spec fn Outcome.cents_for(self, to: AllowanceCode) -> Int? {
  match self {
    :mapped(grant) => if grant.to == to { grant.amount.units } else { none }
    :replaced(replacement) => if replacement.to == to { replacement.amount.units } else { none }
    :dropped(_) | :unmapped | :over_limit(_) | :decision_outdated => none
  }
}

// Whether `totals` has just the codes that the outcomes grant, each with the sum of its grants.
pub spec fn add_up_to(
  outcomes: Map<AllowanceCode, Outcome>,
  totals: Map<AllowanceCode, Amount>,
) -> Bool {
  every to: AllowanceCode {
    cents_under(totals, to) == outcomes.values().sum(outcome => outcome.cents_for(to) else 0)
      and totals.has(to)
        == (outcomes.values().count(outcome => outcome.cents_for(to) is not none) > 0)
  }
}

pub data Conversion {
  outcomes: Map<AllowanceCode, Outcome>,  // by the source's code
  totals: Map<AllowanceCode, Amount>,     // by the destination's code
}

// Allowances that end up under one code are added together.
pub fn convert(
  held: Map<AllowanceCode, Amount>,
  rules: Rulebook,
  mapping: Mapping,
  decisions: Map<AllowanceCode, Decision>,
) -> Conversion {
  claim every code: AllowanceCode { result.outcomes.has(code) == held.has(code) }
  claim every code, outcome in result.outcomes {
    held.get(code) is some(amount)
      and if outcome.blocks() {
        has_to_block(outcome, code, amount, rules, mapping, decisions, result.totals)
      } else {
        is_authorized(outcome, code, amount, mapping, decisions)
      }
  }

  claim add_up_to(result.outcomes, result.totals)
  claim every code, _ in result.totals { rules.allowances.has(code) }

  var outcomes = Map<AllowanceCode, Outcome>(), totals = Map<AllowanceCode, Amount>()
  for code, amount in held {
    invariant every done: AllowanceCode {
      outcomes.has(done) == (held.has(done) and not _rest.has(done))
    }

    invariant add_up_to(outcomes, totals)
    invariant every done, decided in outcomes {
      held.get(done) is some(its)
        and if decided.blocks() {
          has_to_block(decided, done, its, rules, mapping, decisions, totals)
        } else {
          is_authorized(decided, done, its, mapping, decisions)
        }
    }

    var outcome = decide(code, amount, rules, mapping, decisions.get(code))
    if outcome.grant() is some(grant) {
      so_far: Money = totals.get(grant.to) else 0
      if Amount.of(so_far + grant.amount) is some(total) {
        totals[grant.to] = total
      } else {
        by: Text? = if outcome is :replaced(replacement) { replacement.by } else { none }
        outcome = :over_limit(Excess { to: grant.to, by })
      }
    }

    outcomes[code] = outcome
  }

  Conversion { outcomes, totals }
}
