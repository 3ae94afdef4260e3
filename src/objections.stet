// The objections that stand in a couple's way. They're read straight from the history, so that
// nothing about the couple's papers can hide one.
import time { Date }
import ./history { Decision, Event }

pub data OpenObjection { id: Text, date: Date, grounds: Text?, is_upheld: Bool }

// The decision with the latest date, and of those, the one that's listed last.
pub spec fn last_decision(history: [Event], id: Text) -> Decision? {
  claim if result is some(last) { last.objection == id and history.has(:decided(last)) }
  claim every event in history {
    if event is :decided(decision) and decision.objection == id {
      result is some(last) and time.epoch_day(decision.date) <= time.epoch_day(last.date)
    }
  }

  event = history.last() else return none
  before = last_decision(history[..history.size - 1], id)
  if event is :decided(decision)
      and decision.objection == id
      and not (before is some(other)
        and time.epoch_day(other.date) > time.epoch_day(decision.date)) {
    decision
  } else {
    before
  }
}

// True if some objection has never been decided, or was last upheld.
pub spec fn is_blocked(history: [Event]) -> Bool {
  any event in history {
    event is :objected(objection)
      and not (last_decision(history, objection.id) is some(last)
        and last.outcome is :dismissed | :withdrawn)
  }
}

pub fn open_objections(history: [Event]) -> List<OpenObjection> {
  claim result.is_empty() == not is_blocked(history)

  decisions = last_decisions(history)
  var open = List<OpenObjection>()
  for event in history {
    :objected(objection) = event else continue
    outcome = decisions.get(objection.id)?.outcome
    if outcome is some(last) and last.lifts { continue }
    open.push(OpenObjection {
      id: objection.id,
      date: objection.date,
      grounds: objection.grounds,
      is_upheld: outcome == :upheld,
    })
  }

  open
}

fn last_decisions(history: [Event]) -> Map<Text, Decision> {
  claim every id: Text { result.get(id) == last_decision(history, id) }

  var decisions = Map<Text, Decision>()
  for at, event in history {
    invariant every id: Text { decisions.get(id) == last_decision(history[..at], id) }

    :decided(decision) = event else continue
    is_superseded = decisions.get(decision.objection) is some(other)
      and other.date.day_number() > decision.date.day_number()
    if not is_superseded { decisions[decision.objection] = decision }
  }

  decisions
}
