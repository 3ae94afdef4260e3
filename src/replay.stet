// Replays a couple's history, to find the steps that they need and what's on file for each.
import time { Date }
import ./calendar { Day }
import ./history { CaseError, CaseProblem, Certifying, Change, Couple, Event, Filing, Notice }
import ./office { Name, Office }
import ./steps { Base, Kind, Paper, Serial, Step, Steps }

// Where a paper goes: the position of its rule, and of its partner unless it's joint.
data Slot { rule: Size, partner: Size? }

data Entry { paper: Paper, language: Name? = none, made_on: Map<Slot, Serial> = Map() }

// A partner's details as they are now, and the latest change to each.
data Person { details: Map<Text, Text>, changes: Map<Text, (Serial, Day)> = Map() }

type CaseFile {
  office: read Office,
  couple: read Couple,
  people: List<Person> = [],
  entries: Map<Slot, Entry> = Map(),
  papers: Map<Text, (Slot, Serial)> = Map(),  // Each paper that has an id, even if it's replaced.
  objections: Set<Text> = Set(),
}

// Returns the steps in the office's order. An event after today is refused, since it's probably a
// slip, and neither counting it nor leaving it out would be safe.
pub fn replay(office: Office, couple: Couple, today: Date) -> Steps {
  var file = CaseFile { office, couple }
  for position, partner in couple.partners {
    file.add_person(partner.details) catch problem {
      fail CaseError { place: :partners(position), problem }
    }
  }

  var positions = List.filled_by(couple.history.size, position => position)
  positions.sort_by_int(position => couple.history[position].date().day_number())
  for serial, position in positions {
    event = couple.history[position]
    if event.date() > today {
      fail CaseError { place: :history(position), problem: :after_today }
    }

    file.apply(event, serial) catch problem {
      fail CaseError { place: :history(position), problem }
    }
  }

  file.steps()
}

fn CaseFile.add_person(edit self, details: Map<Text, Text>) {
  for name, _ in @office.details {
    value = details.get(name) else fail CaseProblem.missing_detail(name)
    if not @office.allows(name, value) { fail CaseProblem.unknown_value(name, value) }
  }

  @people.push(Person { details })
}

fn CaseFile.apply(edit self, event: Event, serial: Serial) {
  match event {
    :filed(filing) => @file_document(filing, serial)
    :certified(certifying) => @file_certification(certifying, serial)
    :notice_given(notice) => @file_notice(notice, serial)
    :changed(change) => @change_detail(change, serial)
    :objected(objection) => {
      if @objections.has(objection.id) { fail CaseProblem.id_reused(objection.id) }
      @objections.add(objection.id)
    }
    :decided(decision) => if not @objections.has(decision.objection) {
      fail CaseProblem.unknown_objection(decision.objection)
    }
  }
}

fn CaseFile.file_document(edit self, filing: Filing, serial: Serial) {
  slot = @slot_of(@rule_of(:document, filing.document), filing.partner)
  paper = @paper_of(slot, serial, filing.date, filing.issued, filing.expires)
  @register(filing.id, slot, serial)
  @entries[slot] = Entry { paper, language: filing.language }
}

fn CaseFile.file_certification(edit self, certifying: Certifying, serial: Serial) {
  rule = @rule_of(:certification, certifying.certification)
  (base, base_serial) =
    @papers.get(certifying.of) else fail CaseProblem.unknown_paper(certifying.of)
  if not @office.rules[rule].bases.has(base.rule) { fail CaseProblem.wrong_paper(certifying.of) }

  slot = Slot { rule, partner: base.partner }
  paper = @paper_of(slot, serial, certifying.date, certifying.issued, certifying.expires)
  if certifying.id is some(id) { @register(id, slot, serial) }

  // One that comes late, for a copy that's been replaced, mustn't push out a good one.
  if @serial_in(base) == some(base_serial) or not @entries.has(slot) {
    @entries[slot] = Entry { paper, made_on: Map.of_pairs([(base, base_serial)]) }
  }
}

fn CaseFile.file_notice(edit self, notice: Notice, serial: Serial) {
  slot = @slot_of(@rule_of(:notice, notice.notice), notice.partner)
  var entry = Entry { paper: Paper { serial, issued: notice.date.day_number() } }
  for base in @bases_of(slot) {
    if @serial_in(base) is some(base_serial) { entry.made_on[base] = base_serial }
  }

  @entries[slot] = entry
}

fn CaseFile.change_detail(edit self, change: Change, serial: Serial) {
  partner: Size? = if change.partner is some(id) { @partner_of(id) } else { none }
  if not @office.allows(change.detail, change.to) {
    fail CaseProblem.unknown_value(change.detail, change.to)
  }

  for holder in holders(partner) {
    edit person = @people[holder]
    before = person.details.get(change.detail) else fail CaseProblem.missing_detail(change.detail)
    if before == change.to { continue }
    person.details[change.detail] = change.to
    person.changes[change.detail] = (serial, change.date.day_number())
  }
}

fn holders(partner: Size?) -> List<Size> {
  if partner is some(one) { [one] } else { [0, 1] }
}

fn CaseFile.register(edit self, id: Str, slot: Slot, serial: Serial) {
  if @papers.has(id) { fail CaseProblem.id_reused(id) }
  @papers[id] = (slot, serial)
}

fn CaseFile.rule_of(self, kind: Kind, name: Str) -> Size {
  if @office.find(name) is some(rule) and @office.rules[rule].requirement.kind == kind {
    return rule
  }

  fail CaseProblem.not_listed(kind, name)
}

fn CaseFile.partner_of(self, id: Str) -> Size {
  @couple.partners.find_where(partner => partner.id == id) else fail CaseProblem.unknown_partner(id)
}

fn CaseFile.slot_of(self, rule: Size, partner: Name?) -> Slot {
  name = @office.rules[rule].requirement.name
  match (partner, @office.rules[rule].is_joint) {
    (none, true) => Slot { rule, partner: none }
    (some(id), false) => Slot { rule, partner: @partner_of(id) }
    (none, false) => fail CaseProblem.needs_partner(name)
    (some(_), true) => fail CaseProblem.is_joint(name)
  }
}

fn CaseFile.paper_of(
  self,
  slot: Slot,
  serial: Serial,
  filed: Date,
  issued: Date,
  expires: Date?,
) -> Paper {
  requirement = @office.rules[slot.rule].requirement
  if issued > filed { fail CaseProblem.issued_after_filing }
  if expires is some(last) and last < issued { fail CaseProblem.expires_before_issue }
  if expires is none and requirement.has_expiry { fail CaseProblem.needs_expiry(requirement.name) }

  Paper { serial, issued: issued.day_number(), expires: expires.map(last => last.day_number()) }
}

fn CaseFile.serial_in(self, slot: Slot) -> Serial? { @entries.get(slot)?.paper.serial }

fn CaseFile.slots_of(self, rule: Size) -> List<Slot> {
  if @office.rules[rule].is_joint { return [Slot { rule, partner: none }] }
  [Slot { rule, partner: 0 }, Slot { rule, partner: 1 }]
}

// A joint step depends on both partners' papers. A partner's depends on theirs and on joint ones.
fn CaseFile.bases_of(self, slot: Slot) -> List<Slot> {
  @office.rules[slot.rule].bases
    .flat_map(rule => @slots_of(rule))
    .filter(base => slot.partner is none or base.partner is none or base.partner == slot.partner)
}

fn CaseFile.steps(self) -> Steps {
  var steps = List<Step>(), positions = Map<Slot, Size>()
  for rule in 0..@office.rules.size {
    for slot in @slots_of(rule) {
      if not @is_needed(slot, positions) { continue }
      positions[slot] = steps.size
      steps.push(@step_of(slot, positions))
    }
  }

  steps
}

// `needed` has the earlier slots that are needed. A translation is needed until a copy is on file
// that's known to be in one of the office's languages.
fn CaseFile.is_needed(self, slot: Slot, needed: Map<Slot, Size>) -> Bool {
  requirement = @office.rules[slot.rule].requirement
  if not holders(slot.partner).any(holder => requirement.applies_to(@people[holder].details)) {
    return false
  }

  if requirement.kind is not :certification { return true }

  base = @bases_of(slot)[0]
  is_exempt = @entries.get(base) is some(entry)
    and entry.language is some(language)
    and requirement.unless_in.has(language)
  needed.has(base) and not is_exempt
}

fn CaseFile.step_of(self, slot: Slot, positions: Map<Slot, Size>) -> Step {
  requirement = @office.rules[slot.rule].requirement
  var step = Step {
    name: requirement.name,
    partner: slot.partner.map(partner => @couple.partners[partner].id),
    kind: requirement.kind,
    valid_for: requirement.valid_for,
    wait: requirement.wait,
    paper: @entries.get(slot).map(entry => {
      Paper { ..entry.paper, changed_detail: @changed_detail(slot, entry.paper) }
    }),
  }

  for base in @bases_of(slot) {
    position = positions.get(base) else continue  // This couple doesn't need it.
    step.bases.push(Base { step: position, made_on: @made_on(slot, base) })
  }

  step
}

// A paper that was issued before a change shows the old detail, however late it was filed.
fn CaseFile.changed_detail(self, slot: Slot, paper: Paper) -> Text? {
  for name in @office.rules[slot.rule].requirement.shows {
    for holder in holders(slot.partner) {
      (serial, day) = @people[holder].changes.get(name) else continue
      if paper.serial < serial or paper.issued < day { return name }
    }
  }

  none
}

fn CaseFile.made_on(self, slot: Slot, base: Slot) -> Serial? {
  entry = try @entries.get(slot)
  try entry.made_on.get(base)
}
