// Replays a couple's history, to find the steps that they need and what's on file for each.
part proofs/replay

import time { Date }
import ./calendar { Day }
import ./facts { Facts, Holder, Request, Slot, day_of, is_dated }
import ./harms { loses_no_detail }
import ./history {
  Application, CaseError, CaseProblem, Certifying, Change, Couple, Event, Filing, Notice,
}
import ./office { Name, Office, Requirement }
import ./steps { Base, Kind, Order, Paper, Serial, Step, Steps, are_applied_by, are_issued_by }

data Entry { paper: Paper, language: Name? = none, made_on: Map<Slot, Serial> = Map() }

// A point in the history, both by the sequence of events and by the calendar.
data Stamp { serial: Serial, day: Day }

// A partner's details as they are now, and the latest change to each.
data Person { details: Map<Text, Text>, last_changes: Map<Text, Stamp> = Map() }

type CaseFile {
  facts: Facts,
  people: List<Person> = [],
  entries: Map<Slot, Entry> = Map(),
  papers: Map<Text, (Slot, Serial)> = Map(),  // Each paper that has an id, even if it's replaced.
  on_order: Map<Request, Stamp> = Map(),      // With the latest application.
  objections: Set<Text> = Set(),
}

// Returns the steps in the office's order. An event after today is refused, since it's probably a
// slip, and neither counting it nor leaving it out would be safe.
pub fn replay(office: Office, couple: Couple, today: Date) -> Steps {
  claim if succeeds { Facts(office, couple).are_steps(result) }
  claim if succeeds {
    Facts(office, couple).has_objections_in_turn(couple.history.size)
  }

  claim if succeeds { loses_no_detail(Facts(office, couple), couple.history.size) }
  claim if succeeds { are_issued_by(result, time.epoch_day(today)) }
  claim if succeeds { are_applied_by(result, time.epoch_day(today)) }

  steps = case_file(Facts(office, couple), today).steps()
  proof applications_are_in_turn(Facts(office, couple), steps, time.epoch_day(today))
  steps
}

fn case_file(take facts: Facts, today: Date) -> CaseFile {
  claim if succeeds {
    identical(result.facts, facts) and result.is_after(facts.sequence.size)
  }

  claim if succeeds { facts.has_objections_in_turn(facts.sequence.size) }
  claim if succeeds { loses_no_detail(facts, facts.sequence.size) }
  claim if succeeds {
    every serial in 0..facts.sequence.size {
      facts.event(serial) is some(event) and day_of(event) <= time.epoch_day(today)
    }
  }

  var file = CaseFile { facts }
  for position, partner in facts.couple.partners {
    invariant every holder in 0..position { is_person(facts, 0, holder, file.people[holder]) }

    file.add_person(partner.details) catch problem {
      fail CaseError { place: :partners(position), problem }
    }
  }

  for serial, position in facts.sequence {
    // The file always has just what the events so far say.
    invariant identical(file.facts, facts) and file.is_after(serial)

    event = facts.couple.history[position]
    if event.date() > today {
      fail CaseError { place: :history(position), problem: :after_today }
    }

    file.apply(event, serial) catch problem {
      fail CaseError { place: :history(position), problem }
    }
  }

  file
}

fn CaseFile.add_person(edit self, details: Map<Text, Text>) {
  for name, _ in @facts.office.details {
    value = details.get(name) else fail CaseProblem.missing_detail(name)
    if not @facts.office.allows(name, value) { fail CaseProblem.unknown_value(name, value) }
  }

  @people.push(Person { details })
}

fn CaseFile.apply(edit self, event: Event, serial: Serial) {
  proved require @facts.event(serial) == event, @is_after(serial)
  proved require are_objections(@facts, serial, @objections), loses_no_detail(@facts, serial)

  claim if succeeds { loses_no_detail(@facts, serial + 1) }
  claim if succeeds { are_objections(@facts, serial + 1, @objections) }
  claim if succeeds { @is_after(serial + 1) }

  match event {
    :applied(application) => @put_on_order(application, serial)
    :filed(filing) => @file_document(filing, serial)
    :certified(certifying) => @file_certification(certifying, serial)
    :notice_given(notice) => @file_notice(notice, serial)
    :changed(change) => @change_detail(change, serial)
    :objected(objection) => {
      if @objections.has(objection.id) { fail CaseProblem.id_reused(objection.id) }
      @objections.add(objection.id)
    }
    :decided(decision) => if not @objections.has(decision.objection) {
      fail CaseProblem.unknown_objection(decision.objection)
    }
  }
}

fn CaseFile.put_on_order(edit self, application: Application, serial: Serial) {
  proved require @facts.event(serial) == some(:applied(application)), @is_after(serial)

  claim if succeeds { @is_after(serial + 1) }

  request = match (application.document, application.certification, application.of) {
    (some(name), _, _) => Request { slot: @slot_of(@rule_of(:document, name), application.partner) }
    (none, some(name), some(id)) => {
      rule = @rule_of(:certification, name)
      (base, of) = @copy_to_certify(rule, id)
      Request { slot: Slot { rule, partner: base.partner }, of }
    }
    else => panic("an application names a document, or a certification and its copy")
  }

  @on_order[request] = Stamp { serial, day: application.date.day_number() }
}

fn CaseFile.file_document(edit self, filing: Filing, serial: Serial) {
  proved require @facts.event(serial) == some(:filed(filing)), @is_after(serial)

  claim if succeeds { @is_after(serial + 1) }

  slot = @slot_of(@rule_of(:document, filing.document), filing.partner)
  paper = @paper_of(slot, serial, filing.date, filing.issued, filing.expires)
  @register(filing.id, slot, serial)
  _ = @on_order.swap_remove(Request { slot })
  @entries[slot] = Entry { paper, language: filing.language }
}

fn CaseFile.file_certification(edit self, certifying: Certifying, serial: Serial) {
  proved require @facts.event(serial) == some(:certified(certifying)), @is_after(serial)

  claim if succeeds { @is_after(serial + 1) }

  rule = @rule_of(:certification, certifying.certification)
  (base, base_serial) = @copy_to_certify(rule, certifying.of)
  slot = Slot { rule, partner: base.partner }
  paper = @paper_of(slot, serial, certifying.date, certifying.issued, certifying.expires)
  if certifying.id is some(id) { @register(id, slot, serial) }
  _ = @on_order.swap_remove(Request { slot, of: base_serial })

  // One that comes late, for a copy that's been replaced, mustn't push out a good one.
  if @serial_in(base) == some(base_serial) or not @entries.has(slot) {
    @entries[slot] = Entry {
      paper,
      language: certifying.language,
      made_on: Map.of_pairs([(base, base_serial)]),
    }
  }
}

fn CaseFile.file_notice(edit self, notice: Notice, serial: Serial) {
  proved require @facts.event(serial) == some(:notice_given(notice)), @is_after(serial)

  claim if succeeds { @is_after(serial + 1) }

  slot = @slot_of(@rule_of(:notice, notice.notice), notice.partner)
  paper = Paper { serial, issued: notice.date.day_number() }
  @entries[slot] = Entry { paper, made_on: @serials_in(@bases_of(slot)) }
}

fn CaseFile.change_detail(edit self, change: Change, serial: Serial) {
  proved require @facts.event(serial) == some(:changed(change)), @is_after(serial)

  claim if succeeds { @is_after(serial + 1) }
  claim if succeeds and change.partner is none {
    @facts.detail(0, change.detail, serial) == @facts.detail(1, change.detail, serial)
  }

  partner: Holder? = if change.partner is some(id) { @partner_of(id) } else { none }
  if not @facts.office.allows(change.detail, change.to) {
    fail CaseProblem.unknown_value(change.detail, change.to)
  }

  if partner is none
      and @people[0].details.get(change.detail) != @people[1].details.get(change.detail) {
    fail CaseProblem.values_differ(change.detail)
  }

  changing = holders(partner)
  for at, holder in changing {
    invariant @people.size == 2
    invariant every other in 0..2 {
      is_person(
        @facts,
        if changing[..at].has(other) { serial + 1 } else { serial },
        other,
        @people[other],
      )
    }

    @people[holder].change(change, serial)
  }
}

fn Person.change(edit self, change: Change, serial: Serial) {
  edit value = @details.get(change.detail) else fail CaseProblem.missing_detail(change.detail)
  if value == change.to { return }
  value = change.to
  @last_changes[change.detail] = Stamp { serial, day: change.date.day_number() }
}

const both: [Holder; 2] = [0, 1]

// It returns a slice, so that a history of many changes doesn't make a list for each.
fn holders(partner: Holder?) -> [Holder] {
  if partner is some(one) { both[one..one + 1] } else { both[..] }
}

fn CaseFile.register(edit self, id: Str, slot: Slot, serial: Serial) {
  if @papers.has(id) { fail CaseProblem.id_reused(id) }
  @papers[id] = (slot, serial)
}

fn CaseFile.rule_of(self, kind: Kind, name: Str) -> Size {
  if @facts.office.find(name) is some(rule) and @facts.office.rules[rule].requirement.kind == kind {
    return rule
  }

  fail CaseProblem.not_listed(kind, name)
}

// Returns the paper with this id, which has to be of the sort that the rule certifies.
fn CaseFile.copy_to_certify(self, rule: Size, id: Str) -> (Slot, Serial) {
  (slot, serial) = @papers.get(id) else fail CaseProblem.unknown_paper(id)
  if not @facts.office.rules[rule].bases.has(slot.rule) { fail CaseProblem.wrong_paper(id) }
  (slot, serial)
}

fn CaseFile.partner_of(self, id: Str) -> Holder {
  @facts.couple.partners.find_where(partner => partner.id == id)
    else fail CaseProblem.unknown_partner(id)
}

fn CaseFile.slot_of(self, rule: Size, partner: Name?) -> Slot {
  name = @facts.office.rules[rule].requirement.name
  match (partner, @facts.office.rules[rule].is_joint) {
    (none, true) => Slot { rule, partner: none }
    (some(id), false) => Slot { rule, partner: @partner_of(id) }
    (none, false) => fail CaseProblem.needs_partner(name)
    (some(_), true) => fail CaseProblem.is_joint(name)
  }
}

fn CaseFile.paper_of(
  self,
  slot: Slot,
  serial: Serial,
  filed: Date,
  issued: Date,
  expires: Date?,
) -> Paper {
  claim if succeeds {
    result.serial == serial
      and is_dated(result, issued, expires)
      and result.issued <= time.epoch_day(filed)
      and (expires is not none or not @facts.office.rules[slot.rule].requirement.has_expiry)
  }

  requirement = @facts.office.rules[slot.rule].requirement
  if issued > filed { fail CaseProblem.issued_after_filing }
  if expires is some(last) and last < issued { fail CaseProblem.expires_before_issue }
  if expires is none and requirement.has_expiry { fail CaseProblem.needs_expiry(requirement.name) }

  Paper { serial, issued: issued.day_number(), expires: expires.map(last => last.day_number()) }
}

fn CaseFile.serial_in(self, slot: Slot) -> Serial? { @entries.get(slot)?.paper.serial }

fn CaseFile.serials_in(self, slots: [Slot]) -> Map<Slot, Serial> {
  claim every slot in slots { result.get(slot) == @entries.get(slot)?.paper.serial }

  var serials = Map<Slot, Serial>()
  for at, slot in slots {
    invariant every done in slots[..at] { serials.get(done) == @entries.get(done)?.paper.serial }
    invariant every other, _ in serials { @entries.has(other) }

    if @serial_in(slot) is some(serial) { serials[slot] = serial }
  }

  serials
}

fn CaseFile.slots_of(self, rule: Size) -> List<Slot> {
  claim every slot: Slot {
    result.has(slot) == (slot.rule == rule and @facts.has_slot(slot))
  }

  if @facts.office.rules[rule].is_joint { return [Slot { rule, partner: none }] }
  [Slot { rule, partner: 0 }, Slot { rule, partner: 1 }]
}

fn CaseFile.bases_of(self, slot: Slot) -> List<Slot> {
  claim every base: Slot { result.has(base) == @facts.depends_on(slot, base) }

  var bases = List<Slot>()
  rules = @facts.office.rules[slot.rule].bases
  for at, rule in rules {
    invariant every base: Slot {
      bases.has(base) == (rules[..at].has(base.rule) and @facts.depends_on(slot, base))
    }

    bases += @slots_of(rule)
      .filter(base => slot.partner is none or base.partner is none or base.partner == slot.partner)
  }

  bases
}

fn CaseFile.steps(self) -> Steps {
  proved require @is_after(@facts.sequence.size)

  claim @facts.are_steps(result)

  slots = @needed_slots()
  positions = positions_of(slots)
  var steps = List<Step>()
  for at, slot in slots {
    invariant steps.size == at
    invariant every done, step in steps {
      @facts.slot_for(step) == slots[done]
        and @facts.is_step(slots[done], step)
        and are_placed(@facts, slots, slots[done], step.bases)
    }

    steps.push(@step_of(slot, @placed_bases(slot, positions, proof_only(slots))))
  }

  prove every at, step in steps { @facts.are_bases(steps, slots[at], step.bases) }
  steps
}

// Returns them in the office's order.
fn CaseFile.needed_slots(self) -> List<Slot> {
  proved require @is_after(@facts.sequence.size)

  claim every slot: Slot { result.has(slot) == @facts.is_required(slot) }
  claim result.all_distinct(slot => slot)

  var needed = Set<Slot>()
  for rule in 0..@facts.office.rules.size {
    invariant every slot: Slot {
      needed.has(slot) == (slot.rule < rule and @facts.is_required(slot))
    }

    slots = @slots_of(rule)
    for at, slot in slots {
      invariant every other: Slot {
        needed.has(other)
          == ((other.rule < rule or slots[..at].has(other)) and @facts.is_required(other))
      }

      if @is_needed(slot, needed) { needed.add(slot) }
    }
  }

  needed.keys()
}

fn positions_of(slots: [Slot]) -> Map<Slot, Size> {
  proved require slots.all_distinct(slot => slot)

  claim are_positions(slots, result)

  var positions = Map<Slot, Size>()
  for at, slot in slots { positions[slot] = at }

  positions
}

// `needed` has the earlier slots that are needed. A translation is needed until a copy is on file
// that's known to be in one of the office's languages.
fn CaseFile.is_needed(self, slot: Slot, needed: Set<Slot>) -> Bool {
  proved require @is_after(@facts.sequence.size), @facts.has_slot(slot)
  proved require every other: Slot {
    if other.rule < slot.rule { needed.has(other) == @facts.is_required(other) }
  }

  claim result == @facts.is_required(slot)

  rule = @facts.office.rules[slot.rule]
  if not holders(slot.partner).any(holder => @applies(rule.requirement, holder)) { return false }
  if rule.requirement.kind is not :certification { return true }

  base = Slot { ..slot, rule: rule.bases[0] }
  is_exempt = @entries.get(base) is some(entry)
    and entry.language is some(language)
    and rule.requirement.unless_in.has(language)
  needed.has(base) and not is_exempt
}

fn CaseFile.applies(self, requirement: Requirement, holder: Holder) -> Bool {
  proved require are_people(@facts, @facts.sequence.size, @people)

  claim result == @facts.applies(requirement, holder)

  requirement.applies_to(@people[holder].details)
}

fn CaseFile.step_of(self, slot: Slot, take bases: List<Base>) -> Step {
  proved require @is_after(@facts.sequence.size), @facts.has_slot(slot)

  claim @facts.slot_for(result) == slot and @facts.is_step(slot, result)
  claim identical(result.bases, bases)

  requirement = @facts.office.rules[slot.rule].requirement
  Step {
    name: requirement.name,
    partner: slot.partner.map(partner => @facts.couple.partners[partner].id),
    kind: requirement.kind,
    valid_for: requirement.valid_for,
    takes: requirement.takes,
    wait: requirement.wait,
    bases,
    paper: @paper_for(slot),
    order: @order_for(slot),
  }
}

// A paper can be filed long after its issue, so it has the serial of the one and the day of the
// other. If it was issued before a change, it shows the old detail however late it was filed.
fn CaseFile.paper_for(self, slot: Slot) -> Paper? {
  proved require are_people(@facts, @facts.sequence.size, @people)

  entry = try @entries.get(slot)
  since = Stamp { serial: entry.paper.serial, day: entry.paper.issued }
  Paper { ..entry.paper, changed_detail: @changed_detail(slot, since) }
}

// A certification that's on order for a copy that has been replaced is of no use.
fn CaseFile.order_for(self, slot: Slot) -> Order? {
  proved require @is_after(@facts.sequence.size), @facts.has_slot(slot)

  claim @facts.is_order(slot, result)

  rule = @facts.office.rules[slot.rule]
  of: Serial? = match rule.requirement.kind {
    :document => none
    :certification => try @serial_in(Slot { ..slot, rule: rule.bases[0] })
    :notice => return none
  }

  // Its paper will show the details as they were at the application. Unlike a filing, that has no
  // earlier day of its own, so only a later event can outdate it.
  application = try @on_order.get(Request { slot, of })
  Order { applied: application.day, is_outdated: @changed_detail(slot, application) is not none }
}

// Returns a detail that the slot's paper shows, and that has changed for one of its holders in a
// later event than `since`, or on a later day.
fn CaseFile.changed_detail(self, slot: Slot, since: Stamp) -> Text? {
  proved require are_people(@facts, @facts.sequence.size, @people)

  claim (result is not none) == @facts.is_outdated(slot, paper_at(since))
  claim if is_stamp(@facts, since) {
    (result is not none) == @facts.changes_after(slot, since.serial)
  }

  for name in @facts.office.rules[slot.rule].requirement.shows {
    if holders(slot.partner).any(holder => @has_changed(holder, name, since)) { return name }
  }

  none
}

// The latest change is the only one to look at, since it's the last both by serial and by day.
fn CaseFile.has_changed(self, holder: Holder, name: Text, since: Stamp) -> Bool {
  proved require are_people(@facts, @facts.sequence.size, @people)

  claim result == @facts.has_changed(holder, name, paper_at(since))

  change = @people[holder].last_changes.get(name) else return false
  since.serial < change.serial or since.day < change.day
}

fn CaseFile.placed_bases(
  self,
  slot: Slot,
  positions: Map<Slot, Size>,
  slots: ProofOnly<List<Slot>>,
) -> List<Base> {
  proved require @is_after(@facts.sequence.size), are_positions(slots, positions)

  claim are_placed(@facts, slots, slot, result)

  var bases = List<Base>()
  others = @bases_of(slot)
  for at, other in others {
    invariant every done in others[..at] {
      if positions.get(done) is some(position) {
        any base in bases { base.step == position }
      }
    }

    invariant every base in bases {
      base.step < slots.size and @facts.is_base(slot, slots[base.step], base)
    }

    position = positions.get(other) else continue  // This couple doesn't need it.
    bases.push(Base { step: position, made_on: @made_on(slot, other) })
  }

  bases
}

fn CaseFile.made_on(self, slot: Slot, base: Slot) -> Serial? {
  entry = try @entries.get(slot)
  try entry.made_on.get(base)
}
