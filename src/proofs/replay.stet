// How the replay's state is tied to the facts, as it goes through the events.
part of replay

// True if the file has what the first `count` events say.
spec fn CaseFile.is_after(self, count: Size) -> Bool {
  are_people(@facts, count, @people)
    and are_papers(@facts, count, @papers)
    and are_entries(@facts, count, @entries)
    and are_on_order(@facts, count, @on_order)
}

// True if the stamp's day is that of its own event.
spec fn is_stamp(facts: Facts, stamp: Stamp) -> Bool {
  facts.event(stamp.serial) is some(event) and stamp.day == day_of(event)
}

// A paper that's filed with this serial, and issued on this day.
spec fn paper_at(stamp: Stamp) -> Paper { Paper { serial: stamp.serial, issued: stamp.day } }

spec fn are_people(facts: Facts, count: Size, people: [Person]) -> Bool {
  people.size == 2 and every holder in 0..2 { is_person(facts, count, holder, people[holder]) }
}

spec fn is_person(facts: Facts, count: Size, holder: Holder, person: Person) -> Bool {
  every name: Text {
    person.details.get(name) == facts.detail(holder, name, count)
      and if person.last_changes.get(name) is some(change) {
        last_change(facts, holder, name, count) == change.serial and is_stamp(facts, change)
      } else {
        last_change(facts, holder, name, count) is none
      }
  }
}

spec fn last_change(facts: Facts, holder: Holder, name: Text, count: Size) -> Serial? {
  claim if result is some(last) { last < count and facts.is_change(holder, name, last) }
  claim every serial in 0..count {
    if facts.is_change(holder, name, serial) { result is some(last) and serial <= last }
  }

  if count == 0 { return none }
  if facts.is_change(holder, name, count - 1) { return count - 1 }
  last_change(facts, holder, name, count - 1)
}

spec fn are_papers(facts: Facts, count: Size, papers: Map<Text, (Slot, Serial)>) -> Bool {
  every id: Text {
    if papers.get(id) is some((slot, serial)) {
      facts.paper_named(id, count) == serial and facts.slot_of(serial) == slot
    } else {
      facts.paper_named(id, count) is none
    }
  }
}

spec fn are_entries(facts: Facts, count: Size, entries: Map<Slot, Entry>) -> Bool {
  every slot: Slot {
    if entries.get(slot) is some(entry) {
      facts.on_file(slot, count) == entry.paper.serial and is_entry(facts, slot, entry)
    } else {
      facts.on_file(slot, count) is none
    }
  }
}

spec fn is_entry(facts: Facts, slot: Slot, entry: Entry) -> Bool {
  facts.has_dates(entry.paper)
    and facts.fits(slot, entry.paper)
    and entry.language == facts.language(entry.paper.serial)
    and every base: Slot {
      if facts.depends_on(slot, base) {
        entry.made_on.get(base) == facts.made_on(entry.paper.serial, base)
      }
    }
}

spec fn are_on_order(facts: Facts, count: Size, orders: Map<Request, Stamp>) -> Bool {
  every request: Request {
    if orders.get(request) is some(application) {
      facts.on_order(request, count) == application.serial and is_stamp(facts, application)
    } else {
      facts.on_order(request, count) is none
    }
  }
}

// A copy is filed before an application names it, and it was issued by then.
proof fn application_follows_its_copy(facts: Facts, steps: [Step], step: Step, base: Base) {
  require facts.are_steps(steps), steps.has(step), step.bases.has(base)

  claim if step.order?.applied is some(day) {
    steps.get(base.step)?.paper is some(paper) and paper.issued <= day
  }
}

proof fn applications_are_in_turn(facts: Facts, steps: [Step], today: Int) {
  require facts.are_steps(steps)
  require every serial in 0..facts.sequence.size {
    facts.event(serial) is some(event) and day_of(event) <= today
  }

  claim are_applied_by(steps, today)

  prove every step in steps {
    every base in step.bases {
      if step.order?.applied is some(day) {
        steps.get(base.step)?.paper is some(paper) and paper.issued <= day
      }
    }
  } by {
    application_follows_its_copy(facts, steps, step, base)
  }
}

spec fn are_positions(slots: [Slot], positions: Map<Slot, Size>) -> Bool {
  (every at, slot in slots { positions.get(slot) == at })
    and every slot, at in positions { at < slots.size and slots[at] == slot }
}

// It's `Facts.are_bases`, for steps that haven't all been made yet.
spec fn are_placed(facts: Facts, slots: [Slot], slot: Slot, bases: [Base]) -> Bool {
  (every at, other in slots {
    if facts.depends_on(slot, other) {
      any base in bases { base.step == at }
    }
  })
    and every base in bases {
      base.step < slots.size and facts.is_base(slot, slots[base.step], base)
    }
}

spec fn are_objections(facts: Facts, count: Size, ids: Set<Text>) -> Bool {
  facts.has_objections_in_turn(count)
    and every id: Text { ids.has(id) == facts.is_raised(id, count) }
}
