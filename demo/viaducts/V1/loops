{"loops": [
  {"id": "L1", "date": "2026-05-04", "marker": "BM1", "legs": [
    {"to": "P1", "rise_mm": 812.4, "length_m": 60},
    {"to": "P2", "rise_mm": 32.75, "length_m": 33},
    {"to": "P3", "rise_mm": -54.55, "length_m": 33},
    {"to": "BM1", "rise_mm": -790.39, "length_m": 124}]},
  {"id": "L2", "date": "2026-06-03", "marker": "BM1", "legs": [
    {"to": "P1", "rise_mm": 810.3, "length_m": 60},
    {"to": "P2", "rise_mm": 32.25, "length_m": 33},
    {"to": "P3", "rise_mm": -53.75, "length_m": 33},
    {"to": "BM1", "rise_mm": -788.94, "length_m": 124}]},
  {"id": "L3", "date": "2026-07-03", "marker": "BM1", "legs": [
    {"to": "P1", "rise_mm": 809.2, "length_m": 60},
    {"to": "P2", "rise_mm": 31.55, "length_m": 33},
    {"to": "P3", "rise_mm": -52.85, "length_m": 33},
    {"to": "BM1", "rise_mm": -787.55, "length_m": 124}]},
  {"id": "L4", "date": "2026-08-02", "marker": "BM1", "legs": [
    {"to": "P1", "rise_mm": 808.7, "length_m": 60},
    {"to": "P2", "rise_mm": 30.65, "length_m": 33},
    {"to": "P3", "rise_mm": -51.85, "length_m": 33},
    {"to": "BM1", "rise_mm": -787.5, "length_m": 124}]},
  {"id": "L5", "date": "2026-09-01", "marker": "BM1", "legs": [
    {"to": "P1", "rise_mm": 808.5, "length_m": 60},
    {"to": "P2", "rise_mm": 29.75, "length_m": 33},
    {"to": "P3", "rise_mm": -50.85, "length_m": 33},
    {"to": "BM1", "rise_mm": -787.68, "length_m": 124}]},
  {"id": "L6", "date": "2026-10-01", "marker": "BM1", "legs": [
    {"to": "P1", "rise_mm": 808.35, "length_m": 60},
    {"to": "P2", "rise_mm": 29.0, "length_m": 33},
    {"to": "P3", "rise_mm": -50.05, "length_m": 33},
    {"to": "BM1", "rise_mm": -787.23, "length_m": 124}]},
  {"id": "L7", "date": "2026-10-31", "marker": "BM1", "legs": [
    {"to": "P1", "rise_mm": 808.4, "length_m": 60},
    {"to": "P2", "rise_mm": 28.15, "length_m": 33},
    {"to": "P3", "rise_mm": -51.35, "length_m": 33},
    {"to": "BM1", "rise_mm": -785.04, "length_m": 124}]},
  {"id": "L8", "date": "2026-11-30", "marker": "BM1", "legs": [
    {"to": "P1", "rise_mm": 808.3, "length_m": 60},
    {"to": "P2", "rise_mm": 27.55, "length_m": 33},
    {"to": "P3", "rise_mm": -51.85, "length_m": 33},
    {"to": "BM1", "rise_mm": -784.11, "length_m": 124}]},
  {"id": "L9", "date": "2026-12-07", "marker": "BM1", "legs": [
    {"to": "P1", "rise_mm": 808.3, "length_m": 60},
    {"to": "P2", "rise_mm": 27.55, "length_m": 33},
    {"to": "P3", "rise_mm": -51.85, "length_m": 33},
    {"to": "BM1", "rise_mm": -773.92, "length_m": 124}]}
]}
