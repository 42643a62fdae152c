{"revisions": [
  {"number": 1, "kind": "survey", "surveyed": "2026-03-01", "height_mm": 14530.00},
  {"number": 2, "kind": "clerical", "surveyed": "2026-03-01", "height_mm": 14350.00}
]}
