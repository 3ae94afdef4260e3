// What a marriage office requires, checked once so that it can judge any number of couples.
import json { Json }
import time { Date }
import ./calendar { Period }
import ./steps { Kind }
import ./timetable { Days, Timetable, Weekday, Weekdays }

pub type Name = Text where not it.is_blank(), "can't be blank"

// The requirements as the office writes them. Each comes after those that it depends on.
pub data Policy {
  // What it asks of each partner, and the possible answers. An empty list allows any.
  details: Map<Text, List<Text>> = Map(),
  requirements: List<Requirement>,
  open: Weekdays = Weekday.all,        // When papers are filed and notices given.
  ceremonies: Weekdays = Weekday.all,  // When it marries, whether or not it's open.
  closed: List<Date> = [],             // It does nothing on these dates.
}

pub Policy is Json

pub data Requirement {
  kind: Kind,
  name: Name,
  is_joint: Bool = false,  // The couple needs one between them, and not one each.
  valid_for: Period? = none,
  has_expiry: Bool = false,  // It bears an expiry date, which a filing has to give.
  takes: Period? = none,     // From applying for it to having it.
  wait: Period? = none,
  shows: List<Name> = [],  // A change to one of these details voids it.
  when: Map<Text, List<Text>> = Map(),  // It's only for a partner who matches all of these,
  unless: Map<Text, List<Text>> = Map(),  // and none of these.
  of: Name? = none,  // What a certification certifies.
  unless_in: List<Name> = [],  // A certification isn't needed for a copy in these languages.
  relies_on: List<Name> = [],  // What has to be in order when a notice is given.
}
  where (kind is :certification) == (of is not none),
    "a certification, and nothing else, needs `of`",
    kind is :certification or unless_in.is_empty(), "only a certification has `unless_in`",
    kind is not :certification or not is_joint, "a certification is joint if its paper is",
    kind is :notice or relies_on.is_empty(), "only a notice has `relies_on`",
    kind is not :notice or not has_expiry, "a notice has `valid_for`, and not `has_expiry`",
    kind is not :notice or takes is none, "only a document or a certification has `takes`"

pub Requirement is Json {
  kind as "type"
  is_joint as "joint"
}

pub fn Requirement.applies_to(self, details: Map<Text, Text>) -> Bool {
  @when.all((name, values) => is_one_of(details, name, values))
    and not @unless.any((name, values) => is_one_of(details, name, values))
}

fn Requirement.has_exemptions(self) -> Bool {
  not (@when.is_empty() and @unless.is_empty() and @unless_in.is_empty())
}

fn is_one_of(details: Map<Text, Text>, name: Str, values: [Text]) -> Bool {
  details.get(name) is some(value) and values.has(value)
}

// A requirement with its names looked up. `bases` are the positions of earlier rules.
pub data Rule { requirement: Requirement, is_joint: Bool, bases: List<Size> }

pub type Office {
  pub readonly details: Map<Text, List<Text>>,
  pub readonly rules: List<Rule>,
  pub readonly positions: Map<Text, Size>,
  pub readonly timetable: Timetable,
}
  claim every name, at in @positions { at < @rules.size and @rules[at].requirement.name == name }
  claim every at, rule in @rules { @positions.get(rule.requirement.name) == at }
  claim every at in 0..@rules.size { is_looked_up(@rules, at, @rules[at]) }

// True if the rule's bases come before `at`, and are just those that its requirement names.
pub spec fn is_looked_up(rules: [Rule], at: Size, rule: Rule) -> Bool {
  at <= rules.size and (every base in rule.bases { base < at }) and match rule.requirement.kind {
    :document => rule.is_joint == rule.requirement.is_joint and rule.bases.size == 0
    :certification => rule.bases.size == 1
      and rule.requirement.of == rules[rule.bases[0]].requirement.name
      and rule.is_joint == rules[rule.bases[0]].is_joint
    :notice => rule.is_joint == rule.requirement.is_joint
      and are_relied_on(rules, rule.requirement.relies_on, rule.bases)
  }
}

// True if `bases` are the rules with these names, the papers that those certify, and so on.
pub spec fn are_relied_on(rules: [Rule], names: [Name], bases: [Size]) -> Bool {
  (every base in bases { base < rules.size })
    and (every name in names {
      any base in bases { rules[base].requirement.name == name }
    })
    and (every base in bases { rules[base].has_paper_in(bases) })
    and every base in bases {
      names.has(rules[base].requirement.name) or any other in bases { rules[other].certifies(base) }
    }
}

pub spec fn Rule.has_paper_in(self, rules: [Size]) -> Bool {
  @requirement.kind is not :certification or @bases.size == 1 and rules.has(@bases[0])
}

pub spec fn Rule.certifies(self, base: Size) -> Bool {
  @requirement.kind is :certification and @bases.has(base)
}

pub data PolicyError { requirement: Text, problem: PolicyProblem }

pub type PolicyProblem =
  | listed_twice
  | unknown_base(Text)
  | certifies_a_notice
  | unknown_detail(Text)
  | unknown_value(Text, Text)
  | needs_values(Text)
  | expires_while_waiting(Int)

pub PolicyError is Shown {
  fn text(self) -> Text {
    problem = match @problem {
      :listed_twice => "it's listed twice"
      :unknown_base(name) => "it depends on \"{name}\", which has to be listed before it"
      :certifies_a_notice => "a notice can't be certified"
      :unknown_detail(name) => "\"{name}\" isn't one of the office's details"
      :unknown_value(name, value) => "\"{value}\" isn't a possible value of \"{name}\""
      :needs_values(name) => "`when` needs the possible values of \"{name}\" to be listed"
      :expires_while_waiting(days) => "it always expires in the {days} days of waiting that follow"
    }

    "requirement \"{@requirement}\": {problem}"
  }
}

pub fn Office.new(policy: Policy) -> Office fails PolicyError {
  // No requirement is dropped or altered.
  claim if succeeds {
    identical(result.rules.map(rule => rule.requirement), policy.requirements)
  }

  claim if succeeds {
    result.timetable.open.are_just(policy.open, policy.closed)
      and result.timetable.ceremonies.are_just(policy.ceremonies, policy.closed)
  }

  timetable = Timetable {
    open: Days(policy.open, policy.closed),
    ceremonies: Days(policy.ceremonies, policy.closed),
  }

  var office = Office { details: policy.details, rules: [], positions: Map(), timetable }
  for requirement in policy.requirements {
    office.add(requirement) catch problem {
      fail PolicyError { requirement: requirement.name, problem }
    }
  }

  office.check_waits()
  office
}

// Returns the position of the rule with this name.
pub fn Office.find(self, name: Str) -> Size? { try @positions.get(name) }

pub fn Office.allows(self, detail: Str, value: Str) -> Bool {
  values = @details.get(detail) else return true
  values.is_empty() or values.any(allowed => allowed == value)
}

fn Office.add(edit self, requirement: Requirement) {
  claim if succeeds {
    identical(
      @rules.map(rule => rule.requirement),
      (old @rules).map(rule => rule.requirement) + [requirement],
    )
  }

  if @positions.has(requirement.name) { fail PolicyProblem.listed_twice }
  @check_details(requirement)

  var rule = Rule { requirement, is_joint: requirement.is_joint, bases: @relied_on(requirement) }
  if requirement.of is some(name) {
    base = @find_base(name)
    if @rules[base].requirement.kind is :notice { fail PolicyProblem.certifies_a_notice }
    rule.is_joint = @rules[base].is_joint
    rule.bases.push(base)
  }

  prove is_looked_up(@rules, @rules.size, rule)

  @positions[requirement.name] = @rules.size
  @rules.push(rule)
}

// Refuses a paper that can't outlast its own wait and those that always follow it, since nobody who
// needs it could ever marry.
fn Office.check_waits(self) {
  var waiting = @rules.map(rule => rule.fewest_days_waiting())
  for at, rule in reverse @rules {
    if rule.requirement.valid_for is some(period) and period.most_days() <= waiting[at] {
      fail PolicyError {
        requirement: rule.requirement.name,
        problem: :expires_while_waiting(waiting[at]),
      }
    }

    if rule.requirement.has_exemptions() { continue }
    for base in rule.bases {
      before = if rule.requirement.kind is :notice { @rules[base].fewest_days_waiting() } else { 0 }
      waiting[base] = max(waiting[base], before + waiting[at])
    }
  }
}

fn Rule.fewest_days_waiting(self) -> Int {
  if @requirement.wait is some(period) { period.fewest_days() } else { 0 }
}

fn Office.check_details(self, requirement: Requirement) {
  for name in requirement.shows { @check_values(name, []) }
  for name, values in requirement.unless { @check_values(name, values) }
  for name, values in requirement.when {
    @check_values(name, values)

    // If any answer would do, a partner who's "Divorced" would slip past a rule for "divorced".
    if values.is_empty() or @details[name].is_empty() { fail PolicyProblem.needs_values(name) }
  }
}

fn Office.check_values(self, detail: Str, values: [Text]) {
  if not @details.has(detail) { fail PolicyProblem.unknown_detail(detail) }
  for value in values {
    if not @allows(detail, value) { fail PolicyProblem.unknown_value(detail, value) }
  }
}

// To rely on a certification is to rely on its paper too. Otherwise a notice would outlive the
// paper's replacement by a copy that needs no certifying.
fn Office.relied_on(self, notice: Requirement) -> List<Size> {
  claim if succeeds { are_relied_on(@rules, notice.relies_on, result) }

  claim if succeeds and notice.relies_on.is_empty() { result.is_empty() }

  var bases = Set<Size>()
  for at, name in notice.relies_on {
    invariant are_relied_on(@rules, notice.relies_on[..at], bases.keys())

    bases.extend(@lineage(@find_base(name)))
  }

  bases.keys().sorted()
}

// Returns the rule, then what it certifies, and so on down to a rule that isn't a certification.
fn Office.lineage(self, rule: Size) -> List<Size> {
  proved require rule < @rules.size

  claim result.has(rule)
  claim every base in result { base < @rules.size and @rules[base].has_paper_in(result) }
  claim every base in result {
    base == rule or any other in result { @rules[other].certifies(base) }
  }

  var line: List<Size> = [rule], last = rule
  while @rules[last].requirement.kind is :certification {
    invariant line.has(rule) and line.has(last) and every base in line { base < @rules.size }
    invariant every base in line { base == last or @rules[base].has_paper_in(line) }

    last = @rules[last].bases[0]
    line.push(last)
  }

  line
}

fn Office.find_base(self, name: Str) -> Size {
  @find(name) else fail PolicyProblem.unknown_base(name)
}
