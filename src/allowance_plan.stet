// Decides what becomes of each of a transferring worker's allowances.
import json { Json }
import ./mapping { Mapping }
import ./names { AllowanceCode }
import ./rulebook { Amount, Money, Rulebook }

// What a coordinator has explicitly decided. `by` is their account's name.
pub type Decision = replace(Replacement) | drop(Removal)
pub Decision is Json { tag = :member("action") }

pub data Replacement { to: AllowanceCode, amount: Amount, by: Text }
pub data Removal { by: Text }

// An allowance of the destination's, in its currency.
pub data Grant { to: AllowanceCode, amount: Amount }

pub type Outcome = mapped(Grant) | replaced(Replacement) | dropped(Removal) | unmapped | too_large
pub Outcome is Json { tag = :member("status") }

// What it adds to the new file.
pub fn Outcome.grant(self) -> Grant? {
  match self {
    :mapped(grant) => grant
    :replaced(replacement) => Grant { to: replacement.to, amount: replacement.amount }
    :dropped(_) | :unmapped | :too_large => none
  }
}

pub fn Outcome.blocks(self) -> Bool { self is :unmapped | :too_large }

// A mapping or a replacement no longer counts once the destination has retired its code.
fn decide(
  code: AllowanceCode,
  amount: Amount,
  rules: Rulebook,
  entries: Mapping,
  decision: Decision?,
) -> Outcome {
  match decision {
    some(:drop(removal)) => :dropped(removal)
    some(:replace(replacement)) => if rules.allowances.has(replacement.to) {
      :replaced(replacement)
    } else {
      :unmapped
    }
    none => {
      entry = entries.allowances.get(code) else return :unmapped
      if not rules.allowances.has(entry.to) { return :unmapped }
      exact: Money = amount
      converted = exact.mul(entry.rate, :half_even) else return :too_large
      :mapped(Grant { to: entry.to, amount: Amount.of(converted) else return :too_large })
    }
  }
}

// Whether a mapping or a person stands behind an outcome that lets the transfer go on.
pub spec fn is_authorized(
  outcome: Outcome,
  code: AllowanceCode,
  entries: Mapping,
  decisions: Map<AllowanceCode, Decision>,
) -> Bool {
  match outcome {
    :mapped(grant) => not decisions.has(code)
      and entries.allowances.get(code) is some(entry)
      and entry.to == grant.to
    :replaced(replacement) =>
      decisions.get(code) is some(:replace(decided)) and decided == replacement
    :dropped(removal) => decisions.get(code) is some(:drop(decided)) and decided == removal
    :unmapped | :too_large => false
  }
}

pub data Conversion {
  outcomes: Map<AllowanceCode, Outcome>,  // by the source's code
  totals: Map<AllowanceCode, Amount>,     // by the destination's code
}

// Allowances that end up under one code are added together.
pub fn convert(
  held: Map<AllowanceCode, Amount>,
  rules: Rulebook,
  entries: Mapping,
  decisions: Map<AllowanceCode, Decision>,
) -> Conversion {
  claim every code: AllowanceCode { result.outcomes.has(code) == held.has(code) }
  claim every code, outcome in result.outcomes {
    outcome.blocks() or is_authorized(outcome, code, entries, decisions)
  }

  claim every code, _ in result.totals { rules.allowances.has(code) }

  // The worker never gets less than an outcome promises.
  claim every _, outcome in result.outcomes {
    if outcome.grant() is some(grant) {
      result.totals.get(grant.to) is some(total) and total >= grant.amount
    }
  }

  var outcomes = Map<AllowanceCode, Outcome>(), totals = Map<AllowanceCode, Amount>()
  for code, amount in held {
    var outcome = decide(code, amount, rules, entries, decisions.get(code))
    if outcome.grant() is some(grant) {
      so_far: Money = totals.get(grant.to) else 0
      if Amount.of(so_far + grant.amount) is some(total) {
        totals[grant.to] = total
      } else {
        outcome = :too_large
      }
    }

    outcomes[code] = outcome
  }

  Conversion { outcomes, totals }
}
