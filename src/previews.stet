// What a refiling would do to each client's figures.
import json { Json }
import ./access { ClientId }
import ./postings { Posting, Stamp }
import ./replacing { Outcome, Step }

// `credited_cents` is negative, as each credit is.
pub data Effect is Json {
  client_id: ClientId,
  credited_cents: Int = 0,
  charged_cents: Int = 0,
  open_change_cents: Int = 0,
}

// Each client who would lose or gain an entry, in order of id.
pub data Preview is Json { clients: List<Effect> }

// ## What's promised

spec fn credited(id: ClientId, outcome: Outcome) -> Int {
  outcome.credits.sum(credit => if credit.client_id == id { credit.item.amount_cents } else { 0 })
}

spec fn charged(id: ClientId, outcome: Outcome) -> Int {
  outcome.new.sum(new => {
    if new.work.place.client_id == id and new.charge is some(item) { item.amount_cents } else { 0 }
  })
}

spec fn open_gained(id: ClientId, outcome: Outcome) -> Int {
  outcome.new.sum(new => {
    work = new.work
    if work.place.client_id == id and new.charge is none { work.price.amount_cents } else { 0 }
  })
}

spec fn open_lost(id: ClientId, step: Step) -> Int {
  step.olds.sum(entry => {
    work = entry.work
    if work.place.client_id == id and entry.charged is none { work.price.amount_cents } else { 0 }
  })
}

spec fn figures(id: ClientId, steps: [Step], outcomes: [Outcome]) -> (Int, Int, Int) {
  (
    outcomes.sum(outcome => credited(id, outcome)),
    outcomes.sum(outcome => charged(id, outcome)),
    outcomes.sum(outcome => open_gained(id, outcome)) - steps.sum(step => open_lost(id, step)),
  )
}

spec fn is_touched(id: ClientId, step: Step, outcome: Outcome) -> Bool {
  step.olds.any(entry => entry.work.place.client_id == id)
    or outcome.credits.any(credit => credit.client_id == id)
    or outcome.new.any(new => new.work.place.client_id == id)
}

// The rows that the real request saves for an outcome come to the same, for each client.
pub proof fn rows_agree(
  id: ClientId,
  posting: Posting,
  outcome: Outcome,
  stamp: Stamp,
  step: Step,
) {
  require replacing.is_outcome_of(outcome, step.olds, step.parts)
  require postings.records(posting, outcome, stamp)
  claim credited(id, outcome)
    == posting.credits.sum(row => if row.client_id == id { row.item.amount_cents } else { 0 })
  claim charged(id, outcome)
    == posting.charges.sum(row => if row.client_id == id { row.item.amount_cents } else { 0 })
  claim open_gained(id, outcome) == posting.entries.sum(row => {
    if row.client_id == id and row.status is :open { row.price.amount_cents } else { 0 }
  })
}

// ## Previewing

spec fn total(id: ClientId, effects: [Effect]) -> (Int, Int, Int) {
  (
    effects.sum(effect => if effect.client_id == id { effect.credited_cents } else { 0 }),
    effects.sum(effect => if effect.client_id == id { effect.charged_cents } else { 0 }),
    effects.sum(effect => if effect.client_id == id { effect.open_change_cents } else { 0 }),
  )
}

spec fn lists(effects: [Effect], id: ClientId) -> Bool {
  effects.any(effect => effect.client_id == id)
}

spec fn Effect.has(self, amounts: (Int, Int, Int)) -> Bool {
  (@credited_cents, @charged_cents, @open_change_cents) == amounts
}

pub fn preview_of(steps: [Step], outcomes: [Outcome]) -> Preview {
  require outcomes.size == steps.size
  claim every effect in result.clients { effect.has(figures(effect.client_id, steps, outcomes)) }
  claim every id: ClientId {
    lists(result.clients, id) == any at, step in steps { is_touched(id, step, outcomes[at]) }
  }

  var effects = List<Effect>()
  for at, step in steps {
    invariant every id: ClientId {
      total(id, effects) == figures(id, steps[..at], outcomes[..at])
    }

    effects += effects_of(step, outcomes[at])
  }

  Preview { clients: totals_of(effects) }
}

// One effect for each old entry, each credit and each new entry.
fn effects_of(step: Step, outcome: Outcome) -> List<Effect> {
  claim every id: ClientId { lists(result, id) == is_touched(id, step, outcome) }
  claim every id: ClientId {
    total(id, result)
      == (
        credited(id, outcome),
        charged(id, outcome),
        open_gained(id, outcome) - open_lost(id, step),
      )
  }

  losses = step.olds.map(entry => Effect {
    client_id: entry.work.place.client_id,
    open_change_cents: if entry.charged is none { -entry.work.price.amount_cents } else { 0 },
  })

  credits = outcome.credits.map(credit => Effect {
    client_id: credit.client_id,
    credited_cents: credit.item.amount_cents,
  })

  gains = outcome.new.map(new => Effect {
    client_id: new.work.place.client_id,
    charged_cents: new.charge?.amount_cents else 0,
    open_change_cents: if new.charge is none { new.work.price.amount_cents } else { 0 },
  })

  losses + credits + gains
}

fn totals_of(effects: [Effect]) -> List<Effect> {
  claim every sum in result { sum.has(total(sum.client_id, effects)) }
  claim every id: ClientId { lists(result, id) == lists(effects, id) }

  var sums = Map<ClientId, Effect>()
  for at, effect in effects {
    invariant every id, sum in sums { sum.client_id == id and sum.has(total(id, effects[..at])) }
    invariant every id: ClientId { sums.has(id) == lists(effects[..at], id) }

    edit sum = sums.get_or_insert(effect.client_id, Effect { client_id: effect.client_id })
    sum.credited_cents += effect.credited_cents
    sum.charged_cents += effect.charged_cents
    sum.open_change_cents += effect.open_change_cents
  }

  sums.values().sorted_by(sum => sum.client_id.value)
}
