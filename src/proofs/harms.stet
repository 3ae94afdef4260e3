// The lemmas that lead from steps that are in order back to the events behind them.
part of harms

spec fn step_for(facts: Facts, steps: [Step], slot: Slot) -> Step? {
  try steps.get(try steps.find_where(step => facts.slot_for(step) == slot))
}

proof fn required_slot_has_a_paper(facts: Facts, steps: [Step], day: Day, slot: Slot) {
  require facts.are_steps(steps), is_in_order(steps, day), facts.is_required(slot)

  claim step_for(facts, steps, slot) is some(step)
    and facts.is_step(slot, step)
    and facts.are_bases(steps, slot, step.bases)
    and is_sound(steps, step, day)
    and has_waited(step, day)
}

proof fn no_paper_is_lacking(facts: Facts, steps: [Step], day: Day) {
  require facts.are_steps(steps), is_in_order(steps, day)

  claim lacks_no_paper(facts, day)

  prove every at, rule in facts.office.rules {
    every holder in 0..2 {
      if rule.requirement.kind is not :certification and facts.applies(rule.requirement, holder) {
        any event in facts.couple.history {
          meets(event, rule.requirement, facts.couple.partners[holder].id, day)
        }
      }
    }
  } by {
    requirement_is_met(facts, steps, day, at, holder)
  }
}

proof fn requirement_is_met(facts: Facts, steps: [Step], day: Day, at: Size, holder: Holder) {
  require facts.are_steps(steps), is_in_order(steps, day), at < facts.office.rules.size

  spec rule = facts.office.rules[at]

  require rule.requirement.kind is not :certification, facts.applies(rule.requirement, holder)

  claim any event in facts.couple.history {
    meets(event, rule.requirement, facts.couple.partners[holder].id, day)
  }

  slot = Slot { rule: at, partner: if rule.is_joint { none } else { holder } }
  required_slot_has_a_paper(facts, steps, day, slot)
  prove facts.on_file(slot, facts.sequence.size) is some(serial)
    and meets(
      facts.couple.history[facts.sequence[serial]],
      rule.requirement,
      facts.couple.partners[holder].id,
      day,
    )
}

proof fn no_old_copy_is_certified(facts: Facts, steps: [Step], day: Day) {
  require facts.are_steps(steps), is_in_order(steps, day)

  claim certifies_no_old_copy(facts)

  prove every slot: Slot {
    every at, event in facts.couple.history {
      if event is :filed(filing)
          and is_last_copy(facts.couple.history, at, filing)
          and is_to_certify(facts, slot, filing) {
        is_certified(
          facts.couple.history,
          facts.office.rules[slot.rule].requirement.name,
          filing.id,
        )
      }
    }
  } by {
    if event is :filed(last) { last_copy_is_certified(facts, steps, day, slot, at, last) }
  }
}

proof fn last_copy_is_certified(
  facts: Facts,
  steps: [Step],
  day: Day,
  slot: Slot,
  at: Size,
  filing: Filing,
) {
  require facts.are_steps(steps), is_in_order(steps, day), is_to_certify(facts, slot, filing)
  require facts.couple.history.get(at) == some(:filed(filing)),
    is_last_copy(facts.couple.history, at, filing)

  claim is_certified(
    facts.couple.history,
    facts.office.rules[slot.rule].requirement.name,
    filing.id,
  )

  base = Slot { ..slot, rule: facts.office.rules[slot.rule].bases[0] }
  prove facts.slot_named(filing.document, filing.partner) == base
  required_slot_has_a_paper(facts, steps, day, slot)
  required_slot_has_a_paper(facts, steps, day, base)
  paper_is_made_on_what_is_on_file(facts, steps, day, slot, base)
  if facts.on_file(base, facts.sequence.size) is some(current) {
    last_copy_is_on_file(facts, base, current, at, filing)
  }
}

proof fn paper_is_made_on_what_is_on_file(
  facts: Facts,
  steps: [Step],
  day: Day,
  slot: Slot,
  base: Slot,
) {
  require facts.are_steps(steps), is_in_order(steps, day)
  require facts.is_required(slot), facts.is_required(base), facts.depends_on(slot, base)

  claim facts.on_file(slot, facts.sequence.size) is some(serial)
    and facts.made_on(serial, base) == facts.on_file(base, facts.sequence.size)

  required_slot_has_a_paper(facts, steps, day, slot)
  required_slot_has_a_paper(facts, steps, day, base)
}

proof fn last_copy_is_on_file(facts: Facts, slot: Slot, current: Serial, at: Size, filing: Filing) {
  require facts.on_file(slot, facts.sequence.size) == current,
    facts.event(current) is some(:filed(_))
  require facts.couple.history.get(at) == some(:filed(filing)),
    is_last_copy(facts.couple.history, at, filing)
  require facts.slot_named(filing.document, filing.partner) == slot

  claim facts.sequence[current] == at

  if facts.sequence.find(at) is some(serial) {
    filing_replaces(facts, slot, serial, facts.sequence.size)
  }
}

proof fn filing_replaces(facts: Facts, slot: Slot, serial: Serial, count: Size) {
  require serial < count, facts.slot_of(serial) == slot, facts.event(serial) is some(:filed(_))
  decreases count

  claim facts.on_file(slot, count) is some(current) and serial <= current

  if serial < count - 1 { filing_replaces(facts, slot, serial, count - 1) }
}

proof fn no_old_detail_is_shown(facts: Facts, steps: [Step], day: Day) {
  require facts.are_steps(steps), is_in_order(steps, day)

  claim shows_no_old_detail(facts)

  prove every slot: Slot {
    if facts.is_required(slot) {
      facts.on_file(slot, facts.sequence.size) is some(serial) and are_current(facts, slot, serial)
    }
  } by {
    if step_for(facts, steps, slot)?.paper is some(paper) {
      prove every name in facts.office.rules[slot.rule].requirement.shows {
        every holder in 0..2 {
          if slot.belongs_to(holder) { is_current(facts, holder, name, paper.serial) }
        }
      } by {
        unchanged_detail_is_current(facts, holder, name, paper)
      }
    }
  }
}

proof fn unchanged_detail_is_current(facts: Facts, holder: Holder, name: Text, paper: Paper) {
  require facts.has_dates(paper), not facts.has_changed(holder, name, paper)

  claim is_current(facts, holder, name, paper.serial)

  prove every serial in 0..facts.sequence.size {
    if serial > paper.serial or is_after_issue(facts, serial, paper.serial) {
      facts.detail(holder, name, serial) == facts.detail(holder, name, facts.sequence.size)
    }
  } by {
    detail_stays(facts, holder, name, serial, facts.sequence.size)
  }
}

proof fn detail_stays(facts: Facts, holder: Holder, name: Text, from: Size, count: Size) {
  require from <= count, every serial in from..count { not facts.is_change(holder, name, serial) }
  decreases count

  claim facts.detail(holder, name, from) == facts.detail(holder, name, count)

  if from < count { detail_stays(facts, holder, name, from, count - 1) }
}

proof fn decision_follows_its_objection(facts: Facts, at: Size, other: Size) {
  require facts.has_objections_in_turn(facts.sequence.size)

  spec history = facts.couple.history
  claim if history.get(at) is some(:objected(objection))
      and history.get(other) is some(:decided(decision))
      and decision.objection == objection.id {
    comes_before(history, at, other)
  }
}
