// Finds the dates on which a couple may marry, and what a postponement would require.
pub module

import time { Date }
import ./src/calendar
import ./src/clearance
import ./src/dates
import ./src/history
import ./src/objections
import ./src/office
import ./src/steps
import ./src/timetable

// What an office requires.
pub type Policy = office.Policy
pub type Requirement = office.Requirement
pub type Kind = steps.Kind
pub type Name = office.Name
pub type Period = calendar.Period
pub type Count = calendar.Count
pub type Unit = calendar.Unit
pub type End = calendar.End
pub type Weekday = timetable.Weekday
pub type Weekdays = timetable.Weekdays
pub type Office = office.Office
pub type Rule = office.Rule
pub type Timetable = timetable.Timetable
pub type Days = timetable.Days
pub type PolicyError = office.PolicyError
pub type PolicyProblem = office.PolicyProblem

// A couple's case.
pub type Couple = history.Couple
pub type Partner = history.Partner
pub type Event = history.Event
pub type Application = history.Application
pub type Filing = history.Filing
pub type Certifying = history.Certifying
pub type Notice = history.Notice
pub type Change = history.Change
pub type Objection = history.Objection
pub type Decision = history.Decision
pub type Outcome = history.Outcome
pub type CaseError = history.CaseError
pub type Place = history.Place
pub type CaseProblem = history.CaseProblem

// The answer.
pub type Assessment = clearance.Assessment
pub type Verdict = clearance.Verdict
pub type Dates = dates.Dates
pub type OpenObjection = objections.OpenObjection
pub type Standing = clearance.Standing
pub type StepName = clearance.StepName
pub type Task = clearance.Task
pub type Problem = clearance.Problem
pub type PastDate = clearance.PastDate

// Assesses the couple for the wanted date, or for any if there's none. Its claims are in
// src/clearance.stet.
pub fn assess(office: Office, couple: Couple, today: Date, wanted: Date? = none) -> Assessment
    fails CaseError | PastDate {
  clearance.assess(office, couple, today, wanted)
}
