{"piers": [
  {"id": "P1", "loads": ["2026-04-20"]},
  {"id": "P2", "loads": ["2026-04-22"]},
  {"id": "P3", "loads": ["2026-04-24", "2026-10-15"]}
]}
