// What a couple's history says. The replay is proved against these definitions, which read the
// events themselves and keep no state.
import time { Date }
import ./history { Couple, Event }
import ./office { Name, Office, Requirement }
import ./steps { Base, Order, Paper, Serial, Step, are_distinct }

// The position of one of the two partners.
pub type Holder = Int where 0 <= it <= 1

// Where a paper goes: the position of its rule, and of its partner unless it's joint.
pub data Slot { rule: Size, partner: Holder? }

// What an application asks for. A certification of one copy isn't the same paper as one of another.
pub data Request { slot: Slot, of: Serial? = none }

// An event's serial is its place in `sequence`, and a paper has that of the event that handed it
// in.
pub type Facts {
  pub readonly office: read Office,
  pub readonly couple: read Couple,
  pub readonly sequence: List<Size>,  // The positions in the history, from first to last.
}
  claim is_chronological(@couple.history, @sequence)

// True if `sequence` has each position once, by date, and within a day as they're listed.
pub spec fn is_chronological(history: [Event], sequence: [Size]) -> Bool {
  sequence.size == history.size
    and (every position in sequence { position < history.size })
    and (every position in 0..history.size { sequence.has(position) })
    and every later in 0..sequence.size {
      every earlier in 0..later { comes_before(history, sequence[earlier], sequence[later]) }
    }
}

pub spec fn comes_before(history: [Event], a: Size, b: Size) -> Bool {
  history.get(a) is some(first)
    and history.get(b) is some(second)
    and (day_of(first) < day_of(second) or day_of(first) == day_of(second) and a < b)
}

pub spec fn day_of(event: Event) -> Int {
  time.epoch_day(match event {
    :applied(application) => application.date
    :filed(filing) => filing.date
    :certified(certifying) => certifying.date
    :notice_given(notice) => notice.date
    :changed(change) => change.date
    :objected(objection) => objection.date
    :decided(decision) => decision.date
  })
}

pub fn Facts.new(office: Office, couple: Couple) -> Facts {
  claim identical(result.office, office) and identical(result.couple, couple)

  var sequence: List<Size> = List.filled_by(couple.history.size, position => position)
  sequence.sort_by_int(position => couple.history[position].date().day_number())
  Facts { office, couple, sequence }
}

pub spec fn Facts.event(self, serial: Serial) -> Event? {
  try @couple.history.get(try @sequence.get(serial))
}

// Returns the slot of the requirement with this name, for this partner or for the couple.
pub spec fn Facts.slot_named(self, name: Text, partner: Text?) -> Slot? {
  rule = try @office.positions.get(name)
  id = partner else return Slot { rule, partner: none }
  if id == @couple.partners[0].id { return Slot { rule, partner: 0 } }
  if id == @couple.partners[1].id { Slot { rule, partner: 1 } } else { none }
}

// True if the office has this slot, whether or not the couple needs it.
pub spec fn Facts.has_slot(self, slot: Slot) -> Bool {
  @office.rules.get(slot.rule) is some(rule) and rule.is_joint == (slot.partner is none)
}

// A joint step depends on both partners' papers. A partner's depends on theirs and on joint ones.
pub spec fn Facts.depends_on(self, slot: Slot, base: Slot) -> Bool {
  @office.rules.get(slot.rule) is some(rule)
    and rule.bases.has(base.rule)
    and @has_slot(base)
    and (slot.partner is none or base.partner is none or base.partner == slot.partner)
}

pub spec fn Facts.has_id(self, serial: Serial, id: Text) -> Bool {
  match @event(serial) {
    some(:filed(filing)) => filing.id == id
    some(:certified(certifying)) => certifying.id is some(own) and own == id
    else => false
  }
}

// Returns the paper that has this id, among the first `count` events.
pub spec fn Facts.paper_named(self, id: Text, count: Size) -> Serial? {
  claim if result is some(serial) { serial < count and @has_id(serial, id) }

  if count == 0 { return none }
  if @has_id(count - 1, id) { count - 1 } else { @paper_named(id, count - 1) }
}

// Returns the copy that this event certifies, or none if it isn't a certification.
pub spec fn Facts.certified_copy(self, serial: Serial) -> Serial? {
  some(:certified(certifying)) = @event(serial) else return none
  @paper_named(certifying.of, serial)
}

// Returns the slot that this event hands in a paper for. A certification is its copy's owner's.
pub spec fn Facts.slot_of(self, serial: Serial) -> Slot? {
  decreases serial

  match try @event(serial) {
    :filed(filing) => @slot_named(filing.document, filing.partner)
    :notice_given(notice) => @slot_named(notice.notice, notice.partner)
    :certified(certifying) => {
      base = try @slot_of(try @certified_copy(serial))
      Slot { rule: try @office.positions.get(certifying.certification), partner: base.partner }
    }
    :applied(_) | :changed(_) | :objected(_) | :decided(_) => none
  }
}

// Returns the paper that's in the slot after `count` events. It's the last that was handed in, but
// a certification of a copy that had already been replaced pushes out nothing.
pub spec fn Facts.on_file(self, slot: Slot, count: Size) -> Serial? {
  decreases count
  claim if result is some(serial) { serial < count and @slot_of(serial) == slot }

  if count == 0 { return none }
  last = count - 1
  before = @on_file(slot, last)
  if @slot_of(last) != slot { return before }

  is_late =
    @certified_copy(last) is some(of) and @slot_of(of) is some(base) and @on_file(base, last) != of
  if is_late and before is not none { before } else { last }
}

// Returns the copy in `base` that this paper was made on. A certification names its copy, and a
// notice rests on whatever was on file when it was given.
pub spec fn Facts.made_on(self, serial: Serial, base: Slot) -> Serial? {
  if @event(serial) is some(:notice_given(_)) { return @on_file(base, serial) }
  of = try @certified_copy(serial)
  if @slot_of(of) == base { of } else { none }
}

// Returns the paper that this event applies for, or none if it isn't an application.
pub spec fn Facts.applied_for(self, serial: Serial) -> Request? {
  claim if result?.of is some(of) { of < serial }

  some(:applied(application)) = @event(serial) else return none
  if application.document is some(name) {
    return Request { slot: try @slot_named(name, application.partner) }
  }

  of = try @paper_named(try application.of, serial)
  base = try @slot_of(of)
  rule = try @office.positions.get(try application.certification)
  Request { slot: Slot { rule, partner: base.partner }, of }
}

// True if this event hands in the paper that was asked for.
pub spec fn Facts.fills(self, serial: Serial, request: Request) -> Bool {
  @event(serial) is some(:filed(_) | :certified(_))
    and @slot_of(serial) == request.slot
    and @certified_copy(serial) == request.of
}

// Returns the latest application for the paper, among the first `count` events, unless the paper
// has been handed in since.
pub spec fn Facts.on_order(self, request: Request, count: Size) -> Serial? {
  decreases count
  claim if result is some(serial) { serial < count and @applied_for(serial) == request }

  if count == 0 { return none }
  last = count - 1
  if @applied_for(last) == request { return last }
  if @fills(last, request) { none } else { @on_order(request, last) }
}

// Returns the application that would bring the slot's paper. A certification's has to name the copy
// that's on file.
pub spec fn Facts.application(self, slot: Slot) -> Serial? {
  rule = try @office.rules.get(slot.rule)
  match rule.requirement.kind {
    :document => @on_order(Request { slot }, @sequence.size)
    :certification => {
      of = try @on_file(Slot { ..slot, rule: rule.bases[0] }, @sequence.size)
      @on_order(Request { slot, of }, @sequence.size)
    }
    :notice => none
  }
}

// True if the order is as that application and the changes after it leave it, or there's neither.
pub spec fn Facts.is_order(self, slot: Slot, order: Order?) -> Bool {
  serial = @application(slot) else return order is none
  @event(serial) is some(event)
    and order is some(placed)
    and placed.applied == day_of(event)
    and placed.is_outdated == @changes_after(slot, serial)
}

// True if a later event changes a detail that the slot's paper shows, for anyone whose paper it is.
pub spec fn Facts.changes_after(self, slot: Slot, serial: Serial) -> Bool {
  @office.rules.get(slot.rule) is some(rule) and any name in rule.requirement.shows {
    any holder in 0..2 {
      slot.belongs_to(holder)
        and any later in serial + 1..@sequence.size { @is_change(holder, name, later) }
    }
  }
}

// True if the paper has the dates that its event gives it.
pub spec fn Facts.has_dates(self, paper: Paper) -> Bool {
  @event(paper.serial) is some(event) and paper.issued <= day_of(event) and match event {
    :filed(filing) => is_dated(paper, filing.issued, filing.expires)
    :certified(certifying) => is_dated(paper, certifying.issued, certifying.expires)
    :notice_given(notice) => is_dated(paper, notice.date, none)
    :applied(_) | :changed(_) | :objected(_) | :decided(_) => false
  }
}

pub spec fn is_dated(paper: Paper, issued: Date, expires: Date?) -> Bool {
  paper.issued == time.epoch_day(issued)
    and if expires is some(last) {
      paper.expires is some(day) and day == time.epoch_day(last)
    } else {
      paper.expires is none
    }
}

// True if the paper is of the kind that the slot is for, and has an expiry date if it needs one.
pub spec fn Facts.fits(self, slot: Slot, paper: Paper) -> Bool {
  @office.rules.get(slot.rule) is some(rule)
    and (paper.expires is not none or not rule.requirement.has_expiry)
    and match rule.requirement.kind {
      :document => @event(paper.serial) is some(:filed(_))
      :certification => @event(paper.serial) is some(:certified(_))
      :notice => @event(paper.serial) is some(:notice_given(_))
    }
}

pub spec fn Facts.language(self, serial: Serial) -> Name? {
  match try @event(serial) {
    :filed(filing) => filing.language
    :certified(certifying) => certifying.language
    :applied(_) | :notice_given(_) | :changed(_) | :objected(_) | :decided(_) => none
  }
}

// Returns the value that this event gives to the partner's detail, if it gives one.
pub spec fn Facts.new_value(self, holder: Holder, name: Text, serial: Serial) -> Text? {
  some(:changed(change)) = @event(serial) else return none
  is_theirs = change.partner is none or change.partner == @couple.partners[holder].id
  if is_theirs and change.detail == name { change.to } else { none }
}

// Returns the partner's detail after `count` events.
pub spec fn Facts.detail(self, holder: Holder, name: Text, count: Size) -> Text? {
  if count == 0 { return try @couple.partners[holder].details.get(name) }
  @new_value(holder, name, count - 1) else @detail(holder, name, count - 1)
}

// Setting a detail to the value that it has isn't a change.
pub spec fn Facts.is_change(self, holder: Holder, name: Text, serial: Serial) -> Bool {
  @new_value(holder, name, serial) is some(value) and @detail(holder, name, serial) != value
}

pub spec fn Slot.belongs_to(self, holder: Holder) -> Bool { @partner is none or @partner == holder }

// True if the detail changed after the paper was filed, or on a later day than it was issued.
pub spec fn Facts.has_changed(self, holder: Holder, name: Text, paper: Paper) -> Bool {
  any serial in 0..@sequence.size {
    @is_change(holder, name, serial)
      and @event(serial) is some(event)
      and (paper.serial < serial or paper.issued < day_of(event))
  }
}

// True if the paper shows a detail that has changed since, for anyone whose paper it is.
pub spec fn Facts.is_outdated(self, slot: Slot, paper: Paper) -> Bool {
  @office.rules.get(slot.rule) is some(rule) and any name in rule.requirement.shows {
    any holder in 0..2 {
      slot.belongs_to(holder) and @has_changed(holder, name, paper)
    }
  }
}

pub spec fn Facts.is_one_of(self, holder: Holder, name: Text, values: [Text]) -> Bool {
  @detail(holder, name, @sequence.size) is some(value) and values.has(value)
}

// True if the requirement is for this partner, by their latest details.
pub spec fn Facts.applies(self, requirement: Requirement, holder: Holder) -> Bool {
  (every name, values in requirement.when { @is_one_of(holder, name, values) })
    and every name, values in requirement.unless { not @is_one_of(holder, name, values) }
}

// True if the copy that's on file is known to be in one of these languages.
pub spec fn Facts.is_in(self, slot: Slot, languages: [Name]) -> Bool {
  @on_file(slot, @sequence.size) is some(serial)
    and @language(serial) is some(language)
    and languages.has(language)
}

// True if the couple needs a paper in this slot. A certification is only needed if its paper is.
pub spec fn Facts.is_required(self, slot: Slot) -> Bool {
  decreases slot.rule
  claim if result { @has_slot(slot) }

  if not @has_slot(slot) { return false }
  rule = @office.rules[slot.rule]
  applies = any holder in 0..2 {
    slot.belongs_to(holder) and @applies(rule.requirement, holder)
  }

  if rule.requirement.kind is not :certification { return applies }

  base = Slot { ..slot, rule: rule.bases[0] }
  applies and @is_required(base) and not @is_in(base, rule.requirement.unless_in)
}

pub spec fn Facts.slot_for(self, step: Step) -> Slot? { @slot_named(step.name, step.partner) }

// True if there's one step for each required slot and no other, and each is as the history says.
pub spec fn Facts.are_steps(self, steps: [Step]) -> Bool {
  (every slot: Slot {
    if @is_required(slot) {
      any step in steps { @slot_for(step) == slot }
    }
  })
    and (every step in steps {
      @slot_for(step) is some(slot)
        and @is_required(slot)
        and @is_step(slot, step)
        and @are_bases(steps, slot, step.bases)
    })
    and are_distinct(steps)
}

// True if the step has its requirement's terms, the paper that's on file, and any order.
pub spec fn Facts.is_step(self, slot: Slot, step: Step) -> Bool {
  @office.rules.get(slot.rule) is some(rule)
    and step.kind == rule.requirement.kind
    and step.valid_for == rule.requirement.valid_for
    and step.takes == rule.requirement.takes
    and step.wait == rule.requirement.wait
    and @is_order(slot, step.order)
    and if step.paper is some(paper) {
      @on_file(slot, @sequence.size) == paper.serial
        and @has_dates(paper)
        and @fits(slot, paper)
        and (paper.changed_detail is not none) == @is_outdated(slot, paper)
    } else {
      @on_file(slot, @sequence.size) is none
    }
}

// True if `bases` are just those of the steps that the slot depends on.
pub spec fn Facts.are_bases(self, steps: [Step], slot: Slot, bases: [Base]) -> Bool {
  (every at, step in steps {
    if @slot_for(step) is some(other) and @depends_on(slot, other) {
      any base in bases { base.step == at }
    }
  })
    and every base in bases {
      base.step < steps.size
        and @slot_for(steps[base.step]) is some(other)
        and @is_base(slot, other, base)
    }
}

pub spec fn Facts.is_base(self, slot: Slot, other: Slot, base: Base) -> Bool {
  @depends_on(slot, other)
    and if @on_file(slot, @sequence.size) is some(serial) {
      base.made_on == @made_on(serial, other)
    } else {
      base.made_on is none
    }
}

// True if one of the first `count` events is an objection with this id.
pub spec fn Facts.is_raised(self, id: Text, count: Size) -> Bool {
  any serial in 0..count {
    @event(serial) is some(:objected(objection)) and objection.id == id
  }
}

// True if, among the first `count` events, no objection has an earlier one's id, and no decision
// comes before its objection.
pub spec fn Facts.has_objections_in_turn(self, count: Size) -> Bool {
  every serial in 0..count {
    match @event(serial) {
      some(:objected(objection)) => not @is_raised(objection.id, serial)
      some(:decided(decision)) => @is_raised(decision.objection, serial)
      else => true
    }
  }
}
