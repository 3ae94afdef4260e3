import ./helpers { chain, day, period }

test "a paper stands through its last day, and then takes down what depends on it" {
  expect faults_on(chain(), day("2027-07-09")) == [none, none, none]
  expect faults_on(chain(), day("2027-07-10"))
    == [:expired(day("2027-07-10")), :base_fallen(0), :base_fallen(1)]
}

test "the earlier of the printed expiry and the office's period counts" {
  var steps = chain()
  steps[0].paper = Paper { serial: 0, issued: day("2027-01-10"), expires: day("2027-04-30") }
  expect faults_on(steps, day("2027-04-30"))[0] is none
  expect faults_on(steps, day("2027-05-01"))[0] == :expired(day("2027-05-01"))

  steps[0].paper = Paper { serial: 0, issued: day("2027-01-10"), expires: day("2030-01-01") }
  expect faults_on(steps, day("2027-07-10"))[0] == :expired(day("2027-07-10"))
}

test "a new copy voids the certification of the old one" {
  var steps = chain()
  steps[0].paper = Paper { serial: 3, issued: day("2027-01-10") }
  expect faults_on(steps, day("2027-04-01")) == [none, :base_replaced(0), :base_fallen(1)]
}

test "a fault doesn't reach back to a base" {
  var steps = chain()
  steps[1].paper = Paper { serial: 1, issued: day("2027-01-20"), changed_detail: "name" }
  expect faults_on(steps, day("2027-04-01")) == [none, :detail_changed("name"), :base_fallen(1)]
}

test "a notice doesn't count if it came before its base" {
  var steps = chain()
  steps[2].bases = [Base { step: 1 }]
  expect faults_on(steps, day("2027-04-01")) == [none, none, :too_early(1)]
  steps[1].paper = none
  expect faults_on(steps, day("2027-04-01")) == [none, :missing, :too_early(1)]
}

test "a notice waits for its base's waiting period, and a certification doesn't" {
  var steps = chain()
  steps[2].bases = [Base { step: 0, made_on: 0 }]
  steps[0].wait = period("50 days")
  expect faults_on(steps, day("2027-04-01")) == [none, none, none]
  steps[0].wait = period("51 days")
  expect faults_on(steps, day("2027-04-01")) == [none, none, :too_early(0)]
}
