{
  "partners": [
    {"id": "ana", "details": {"name": "Ana Reis", "born in": "PT", "status": "single", "venue": "Town Hall"}},
    {"id": "ben", "details": {"name": "Ben Cole", "born in": "GB", "status": "single", "venue": "Town Hall"}}
  ],
  "history": [
    {"type": "filed", "date": "2027-01-04", "partner": "ana", "document": "passport",
     "id": "P1", "issued": "2021-05-10", "expires": "2031-05-09"},
    {"type": "filed", "date": "2027-01-04", "partner": "ben", "document": "passport",
     "id": "P2", "issued": "2019-08-01", "expires": "2029-07-31"},
    {"type": "filed", "date": "2027-01-04", "partner": "ana", "document": "birth certificate",
     "id": "B1", "issued": "2026-10-15", "language": "pt"},
    {"type": "filed", "date": "2027-01-04", "partner": "ben", "document": "birth certificate",
     "id": "B2", "issued": "2026-12-20", "language": "en"},
    {"type": "certified", "date": "2027-01-04", "certification": "apostille",
     "of": "B1", "issued": "2026-11-02"},
    {"type": "certified", "date": "2027-01-04", "certification": "translation",
     "of": "B1", "issued": "2026-11-20"},
    {"type": "notice_given", "date": "2027-01-05", "partner": "ana", "notice": "notice of marriage"},
    {"type": "notice_given", "date": "2027-01-05", "partner": "ben", "notice": "notice of marriage"},
    {"type": "objected", "date": "2027-01-06", "id": "O1", "grounds": "an earlier marriage"},
    {"type": "decided", "date": "2027-01-08", "objection": "O1", "outcome": "dismissed"},
    {"type": "applied", "date": "2027-03-11", "partner": "ana", "document": "birth certificate"}
  ]
}
