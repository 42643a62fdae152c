{"piers": [
  {"id": "P1", "loads": ["2026-03-02"]},
  {"id": "P2", "loads": ["2026-03-02"]},
  {"id": "P3", "loads": ["2026-03-02"]},
  {"id": "P4", "loads": ["2026-03-02"]}
]}
