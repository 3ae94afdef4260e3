// What must never be so of a date that's offered. It's said of the events as the office wrote them
// down, and not of steps, so that a slip in the replay's definitions can't hide in it too.
part proofs/harms

import time { Date }
import ./calendar { Day }
import ./dates { has_waited, is_in_order }
import ./facts { Facts, Holder, Slot, comes_before, day_of }
import ./history { Event, Filing }
import ./objections { is_blocked }
import ./office { Requirement }
import ./steps { Order, Paper, Serial, Step, is_sound }

pub spec fn is_harmless(facts: Facts, day: Day) -> Bool {
  lacks_no_paper(facts, day) and certifies_no_old_copy(facts) and shows_no_old_detail(facts)
}

// Rule 1. Each partner has handed in every document and notice that applies to them, and on this
// day it's in date and done waiting.
pub spec fn lacks_no_paper(facts: Facts, day: Day) -> Bool {
  every rule in facts.office.rules {
    every holder in 0..2 {
      if rule.requirement.kind is not :certification and facts.applies(rule.requirement, holder) {
        any event in facts.couple.history {
          meets(event, rule.requirement, facts.couple.partners[holder].id, day)
        }
      }
    }
  }
}

pub spec fn meets(event: Event, requirement: Requirement, partner: Text, day: Day) -> Bool {
  match (event, requirement.kind) {
    (:filed(filing), :document) => filing.document == requirement.name
      and (if requirement.is_joint { filing.partner is none } else { filing.partner == partner })
      and is_in_time(requirement, filing.issued, day)
      and if filing.expires is some(last) {
        day <= time.epoch_day(last)
      } else {
        not requirement.has_expiry
      }
    (:notice_given(notice), :notice) => notice.notice == requirement.name
      and (if requirement.is_joint { notice.partner is none } else { notice.partner == partner })
      and is_in_time(requirement, notice.date, day)
    else => false
  }
}

pub spec fn is_in_time(requirement: Requirement, issued: Date, day: Day) -> Bool {
  start = issued.day_number()
  start <= day
    and (if requirement.wait is some(period) { period.exact_end(start) <= day } else { true })
    and (if requirement.valid_for is some(period) { day < period.exact_end(start) } else { true })
}

// Rule 2. Where a document has to be certified, a certification names the copy that was filed last.
pub spec fn certifies_no_old_copy(facts: Facts) -> Bool {
  every slot: Slot {
    every at, event in facts.couple.history {
      if event is :filed(filing)
          and is_last_copy(facts.couple.history, at, filing)
          and is_to_certify(facts, slot, filing) {
        is_certified(
          facts.couple.history,
          facts.office.rules[slot.rule].requirement.name,
          filing.id,
        )
      }
    }
  }
}

pub spec fn is_last_copy(history: [Event], at: Size, filing: Filing) -> Bool {
  every other, event in history {
    if event is :filed(rival)
        and rival.document == filing.document
        and rival.partner == filing.partner {
      not comes_before(history, at, other)
    }
  }
}

pub spec fn is_to_certify(facts: Facts, slot: Slot, filing: Filing) -> Bool {
  facts.is_required(slot)
    and facts.office.rules[slot.rule].requirement.of == filing.document
    and facts.slot_named(filing.document, filing.partner) is some(base)
    and facts.office.rules[base.rule].requirement.kind is :document
    and base.partner == slot.partner
}

pub spec fn is_certified(history: [Event], certification: Text, id: Text) -> Bool {
  any event in history {
    event is :certified(certifying)
      and certifying.certification == certification
      and certifying.of == id
  }
}

// Rule 2. Each required paper shows its owners' details as they are now.
pub spec fn shows_no_old_detail(facts: Facts) -> Bool {
  every slot: Slot {
    if facts.is_required(slot) {
      facts.on_file(slot, facts.sequence.size) is some(serial) and are_current(facts, slot, serial)
    }
  }
}

// True if that's so of the paper that this event hands in, or applies for.
pub spec fn are_current(facts: Facts, slot: Slot, paper: Serial) -> Bool {
  facts.office.rules.get(slot.rule) is some(rule) and every name in rule.requirement.shows {
    every holder in 0..2 {
      not slot.belongs_to(holder) or is_current(facts, holder, name, paper)
    }
  }
}

// True if the detail had today's value before each event that follows the paper's issue or filing.
pub spec fn is_current(facts: Facts, holder: Holder, name: Text, paper: Serial) -> Bool {
  every serial in 0..facts.sequence.size {
    if serial > paper or is_after_issue(facts, serial, paper) {
      facts.detail(holder, name, serial) == facts.detail(holder, name, facts.sequence.size)
    }
  }
}

pub spec fn is_after_issue(facts: Facts, serial: Serial, paper: Serial) -> Bool {
  facts.event(serial) is some(event) and match facts.event(paper) {
    some(:filed(filing)) => day_of(event) > time.epoch_day(filing.issued)
    some(:certified(certifying)) => day_of(event) > time.epoch_day(certifying.issued)
    else => false
  }
}

// Rule 9. True if none of the first `count` events overwrites a value that's one partner's alone,
// without naming a partner.
pub spec fn loses_no_detail(facts: Facts, count: Size) -> Bool {
  every serial in 0..count {
    if facts.event(serial) is some(:changed(change)) and change.partner is none {
      facts.detail(0, change.detail, serial) == facts.detail(1, change.detail, serial)
    }
  }
}

// Rule 3. True if some objection hasn't been dismissed or withdrawn since it was made. A decision
// from before then doesn't count, whatever id it has.
pub spec fn has_unanswered_objection(history: [Event]) -> Bool {
  any at, event in history {
    event is :objected(objection) and is_unanswered(history, at, objection.id)
  }
}

pub spec fn is_unanswered(history: [Event], at: Size, id: Text) -> Bool {
  every other, event in history {
    if event is :decided(decision)
        and decision.objection == id
        and comes_before(history, at, other) {
      decision.outcome is :upheld
    }
  }
}

pub proof fn unanswered_objection_blocks(facts: Facts) {
  require facts.has_objections_in_turn(facts.sequence.size)

  spec history = facts.couple.history
  claim if has_unanswered_objection(history) { is_blocked(history) }

  prove every at, event in history {
    every other, later in history {
      if event is :objected(objection)
          and later is :decided(decision)
          and decision.objection == objection.id {
        comes_before(history, at, other)
      }
    }
  } by {
    decision_follows_its_objection(facts, at, other)
  }
}

pub proof fn days_in_order_are_harmless(facts: Facts, steps: [Step]) {
  require facts.are_steps(steps)

  claim every day: Day {
    if is_in_order(steps, day) { is_harmless(facts, day) }
  } by {
    no_paper_is_lacking(facts, steps, day)
    no_old_copy_is_certified(facts, steps, day)
    no_old_detail_is_shown(facts, steps, day)
  }
}

pub proof fn order_is_current(facts: Facts, slot: Slot, order: Order) {
  require facts.is_order(slot, order)

  claim facts.application(slot) is some(serial)
    and (order.is_outdated or are_current(facts, slot, serial))

  if not order.is_outdated and facts.application(slot) is some(applied) {
    prove every name in facts.office.rules[slot.rule].requirement.shows {
      every holder in 0..2 {
        every serial in applied + 1..facts.sequence.size {
          if slot.belongs_to(holder) {
            facts.detail(holder, name, serial) == facts.detail(holder, name, facts.sequence.size)
          }
        }
      }
    } by {
      if slot.belongs_to(holder) {
        detail_stays(facts, holder, name, serial, facts.sequence.size)
      }
    }
  }
}
