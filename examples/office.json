{
  "details": {
    "name": [],
    "born in": [],
    "status": ["single", "divorced"],
    "venue": []
  },
  "requirements": [
    {"type": "document", "name": "passport", "has_expiry": true, "shows": ["name"]},
    {"type": "document", "name": "birth certificate", "valid_for": "6 months"},
    {"type": "certification", "name": "apostille", "of": "birth certificate",
     "unless": {"born in": ["GB"]}},
    {"type": "certification", "name": "translation", "of": "birth certificate",
     "unless_in": ["en"]},
    {"type": "document", "name": "divorce decree", "when": {"status": ["divorced"]}},
    {"type": "notice", "name": "notice of marriage", "wait": "28 days", "valid_for": "1 year",
     "shows": ["name", "venue"], "relies_on": ["passport", "apostille", "divorce decree"]}
  ]
}
