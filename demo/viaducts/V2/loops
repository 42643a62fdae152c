{"loops": [
  {"id": "L1", "date": "2026-03-16", "marker": "BM1", "legs": [
    {"to": "P1", "rise_mm": 809.88, "length_m": 60},
    {"to": "P2", "rise_mm": 32.41, "length_m": 33},
    {"to": "P3", "rise_mm": -54.25, "length_m": 33},
    {"to": "P4", "rise_mm": 14.98, "length_m": 33},
    {"rise_mm": -400.00, "length_m": 80},
    {"to": "BM1", "rise_mm": -402.92, "length_m": 79}]},
  {"id": "L2", "date": "2026-04-13", "marker": "BM1", "legs": [
    {"to": "P1", "rise_mm": 808.39, "length_m": 60},
    {"to": "P2", "rise_mm": 31.46, "length_m": 33},
    {"to": "P3", "rise_mm": -54.51, "length_m": 33},
    {"to": "P4", "rise_mm": 17.53, "length_m": 33},
    {"rise_mm": -400.00, "length_m": 80},
    {"to": "BM1", "rise_mm": -403.07, "length_m": 79}]},
  {"id": "L3", "date": "2026-05-11", "marker": "BM1", "legs": [
    {"to": "P1", "rise_mm": 807.78, "length_m": 60},
    {"to": "P2", "rise_mm": 30.97, "length_m": 33},
    {"to": "P3", "rise_mm": -54.85, "length_m": 33},
    {"to": "P4", "rise_mm": 18.67, "length_m": 33},
    {"rise_mm": -400.00, "length_m": 80},
    {"to": "BM1", "rise_mm": -402.67, "length_m": 79}]},
  {"id": "L4", "date": "2026-06-29", "marker": "BM1", "legs": [
    {"to": "P1", "rise_mm": 807.21, "length_m": 60},
    {"to": "P2", "rise_mm": 30.75, "length_m": 33},
    {"to": "P3", "rise_mm": -55.34, "length_m": 33},
    {"to": "P4", "rise_mm": 19.56, "length_m": 33},
    {"rise_mm": -400.00, "length_m": 80},
    {"to": "BM1", "rise_mm": -401.98, "length_m": 79}]},
  {"id": "L5", "date": "2026-08-17", "marker": "BM1", "legs": [
    {"to": "P1", "rise_mm": 807.04, "length_m": 60},
    {"to": "P2", "rise_mm": 30.47, "length_m": 33},
    {"to": "P3", "rise_mm": -55.64, "length_m": 33},
    {"to": "P4", "rise_mm": 19.77, "length_m": 33},
    {"rise_mm": -400.00, "length_m": 80},
    {"to": "BM1", "rise_mm": -401.74, "length_m": 79}]},
  {"id": "L6", "date": "2026-10-05", "marker": "BM1", "legs": [
    {"to": "P1", "rise_mm": 806.96, "length_m": 60},
    {"to": "P2", "rise_mm": 30.23, "length_m": 33},
    {"to": "P3", "rise_mm": -55.65, "length_m": 33},
    {"to": "P4", "rise_mm": 19.66, "length_m": 33},
    {"rise_mm": -400.00, "length_m": 80},
    {"to": "BM1", "rise_mm": -401.40, "length_m": 79}]},
  {"id": "L7", "date": "2026-11-30", "marker": "BM1", "legs": [
    {"to": "P1", "rise_mm": 806.76, "length_m": 60},
    {"to": "P2", "rise_mm": 30.28, "length_m": 33},
    {"to": "P3", "rise_mm": -55.93, "length_m": 33},
    {"to": "P4", "rise_mm": 19.63, "length_m": 33},
    {"rise_mm": -400.00, "length_m": 80},
    {"to": "BM1", "rise_mm": -400.94, "length_m": 79}]}
]}
