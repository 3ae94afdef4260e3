// What a marriage office requires, checked once so that it can judge any number of couples.
import json { Json }
import ./calendar { Period }
import ./steps { Kind }

pub type Name = Text where not it.is_blank(), "can't be blank"

// The requirements as the office writes them. Each comes after those that it depends on.
pub data Policy { requirements: List<Requirement> }

pub Policy is Json

pub data Requirement {
  kind: Kind,
  name: Name,
  is_joint: Bool = false,  // The couple needs one between them, and not one each.
  valid_for: Period? = none,
  has_expiry: Bool = false,  // It bears an expiry date, which a filing has to give.
  wait: Period? = none,
  of: Name? = none,            // What a certification certifies.
  unless_in: List<Name> = [],  // A certification isn't needed for a copy in these languages.
  relies_on: List<Name> = [],  // What has to be in order when a notice is given.
}
  where (kind is :certification) == (of is not none),
    "a certification, and nothing else, needs `of`",
    kind is :certification or unless_in.is_empty(), "only a certification has `unless_in`",
    kind is not :certification or not is_joint, "a certification is joint if its paper is",
    kind is :notice or relies_on.is_empty(), "only a notice has `relies_on`",
    kind is not :notice or not has_expiry, "a notice has `valid_for`, and not `has_expiry`"

pub Requirement is Json {
  kind as "type"
  is_joint as "joint"
}

// A requirement with its names looked up. `bases` are the positions of earlier rules.
pub data Rule { requirement: Requirement, is_joint: Bool, bases: List<Size> }

pub type Office { pub readonly rules: List<Rule>, positions: Map<Text, Size> }

pub data PolicyError { requirement: Text, problem: PolicyProblem }

pub type PolicyProblem = listed_twice | unknown_base(Text) | certifies_a_notice

pub PolicyError is Shown {
  fn text(self) -> Text {
    problem = match @problem {
      :listed_twice => "it's listed twice"
      :unknown_base(name) => "it depends on \"{name}\", which has to be listed before it"
      :certifies_a_notice => "a notice can't be certified"
    }

    "requirement \"{@requirement}\": {problem}"
  }
}

pub fn Office.new(policy: Policy) -> Office {
  var office = Office { rules: [], positions: Map() }
  for requirement in policy.requirements {
    office.add(requirement) catch problem {
      fail PolicyError { requirement: requirement.name, problem }
    }
  }

  office
}

// Returns the position of the rule with this name.
pub fn Office.find(self, name: Str) -> Size? { try @positions.get(name) }

fn Office.add(edit self, requirement: Requirement) {
  if @positions.has(requirement.name) { fail PolicyProblem.listed_twice }

  var rule = Rule { requirement, is_joint: requirement.is_joint, bases: @relied_on(requirement) }
  if requirement.of is some(name) {
    base = @find_base(name)
    if @rules[base].requirement.kind is :notice { fail PolicyProblem.certifies_a_notice }
    rule.is_joint = @rules[base].is_joint
    rule.bases.push(base)
  }

  @positions[requirement.name] = @rules.size
  @rules.push(rule)
}

// To rely on a certification is to rely on its paper too. Otherwise a notice would outlive the
// paper's replacement by a copy that needs no certifying.
fn Office.relied_on(self, notice: Requirement) -> List<Size> {
  var bases = Set<Size>()
  for name in notice.relies_on {
    var base = @find_base(name)
    bases.add(base)
    while @rules[base].requirement.kind is :certification {
      base = @rules[base].bases[0]
      bases.add(base)
    }
  }

  bases.keys().sorted()
}

fn Office.find_base(self, name: Str) -> Size {
  @find(name) else fail PolicyProblem.unknown_base(name)
}
