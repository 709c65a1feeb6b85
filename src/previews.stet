// What a refiling would do to each client's figures.
import json { Json }
import ./access { ClientId }
import ./replacing { Outcome, Step }

// `credited_cents` is negative, as each credit is.
pub data Effect is Json {
  client_id: ClientId,
  credited_cents: Int = 0,
  charged_cents: Int = 0,
  open_change_cents: Int = 0,
}

// Each client who would lose or gain an entry, in order of id.
pub data Preview is Json { clients: List<Effect> }

pub fn preview_of(steps: [Step], outcomes: [Outcome]) -> Preview {
  lost = steps.flat_map(losses_in)
  made = outcomes.flat_map(outcome => credits_in(outcome) + gains_in(outcome))
  Preview { clients: totals_of(lost + made) }
}

fn losses_in(step: Step) -> List<Effect> {
  step.olds.map(entry => Effect {
    client_id: entry.work.place.client_id,
    open_change_cents: if entry.charged is none { -entry.work.price.amount_cents } else { 0 },
  })
}

fn credits_in(outcome: Outcome) -> List<Effect> {
  outcome.credits.map(credit => Effect {
    client_id: credit.client_id,
    credited_cents: credit.item.amount_cents,
  })
}

fn gains_in(outcome: Outcome) -> List<Effect> {
  outcome.new.map(new => Effect {
    client_id: new.work.place.client_id,
    charged_cents: new.charge?.amount_cents else 0,
    open_change_cents: if new.charge is none { new.work.price.amount_cents } else { 0 },
  })
}

fn totals_of(effects: [Effect]) -> List<Effect> {
  var totals = Map<ClientId, Effect>()
  for effect in effects {
    edit total = totals.get_or_insert(effect.client_id, Effect { client_id: effect.client_id })
    total.credited_cents += effect.credited_cents
    total.charged_cents += effect.charged_cents
    total.open_change_cents += effect.open_change_cents
  }

  totals.values().sorted_by(total => total.client_id.value)
}
