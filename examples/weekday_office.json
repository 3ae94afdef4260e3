{
  "details": {
    "name": [],
    "born in": [],
    "status": ["single", "divorced"],
    "venue": []
  },
  "requirements": [
    {"type": "document", "name": "passport", "has_expiry": true, "shows": ["name"],
     "takes": "6 weeks"},
    {"type": "document", "name": "birth certificate", "valid_for": "6 months", "takes": "2 weeks"},
    {"type": "certification", "name": "apostille", "of": "birth certificate",
     "unless": {"born in": ["GB"]}, "takes": "3 weeks"},
    {"type": "certification", "name": "translation", "of": "birth certificate",
     "unless_in": ["en"], "takes": "5 days"},
    {"type": "document", "name": "divorce decree", "when": {"status": ["divorced"]}},
    {"type": "notice", "name": "notice of marriage", "wait": "28 days", "valid_for": "1 year",
     "shows": ["name", "venue"], "relies_on": ["passport", "apostille", "divorce decree"]}
  ],
  "open": ["Mon", "Tue", "Wed", "Thu", "Fri"],
  "ceremonies": ["Sat", "Fri"],
  "closed": ["2027-03-29", "2027-03-26", "2027-05-03", "2027-12-25"]
}
