// The offices that more than one file of the command's tests uses.
import ../events { notice_given }
import ../history { Event }

pub const banns_office =
  `{"requirements": [{"type": "notice", "name": "banns", "joint": true, "wait": "3 weeks"}]}`

pub fn banns_read() -> Event { notice_given("2027-01-03", "banns") }

// These are fields to put in an office's JSON.
pub const saturday_weddings = `"open": ["Mon", "Tue", "Wed", "Thu", "Fri"], "ceremonies": ["Sat"]`

pub const slow_certificate_office = "\{{saturday_weddings}, "
  + `"requirements": [`
  + `{"type": "document", "name": "certificate", "joint": true, "valid_for": "3 months", `
  + `"takes": "10 days"}, `
  + `{"type": "certification", "name": "seal", "of": "certificate"}, `
  + `{"type": "notice", "name": "notice", "joint": true, "wait": "28 days", "relies_on": ["seal"]}]}`
