{
  "piston": {"beats_per_minute": 101, "stroke_ml": "stroke", "shape": {"systole": 0.3785}},
  "reservoir_mmhg": 10,
  "inlet": {"open_area_cm2": 5, "leak_area_cm2": 0, "opening_ms": 9.9918, "closing_ms": 11.507},
  "pump_chamber": {"air_ml": 78.9827, "wall_ml_per_mmhg": 0.0119},
  "valve": {"open_area_cm2": 2.0378, "leak_area_cm2": 0.0077, "opening_ms": 48.4928, "closing_ms": 68.9272},
  "sections": [
    {"chamber": {"air_ml": 100, "wall_ml_per_mmhg": 0.05}, "tube": {"length_mm": 297.4344, "bore_mm": 27.329}, "resistance_mmhg_s_per_ml": "plug"},
    {"chamber": {"air_ml": "air", "wall_ml_per_mmhg": 0.02}, "tube": {"length_mm": 600, "bore_mm": 25}, "resistance_mmhg_s_per_ml": "resistance"}
  ],
  "knobs": [
    {"name": "plug", "at": 2, "calibration": [[1, 0.2], [2, 0.08], [3, 0.03], [7, 0.01]]},
    {"name": "stroke", "at": 60, "step": 0.5, "calibration": [[30, 30], [130, 130]]},
    {"name": "air", "at": 3, "step": 0.5, "calibration": [[1, 200], [15, 3000]]},
    {"name": "resistance", "at": 3, "step": 0.1, "calibration": [[0, 0.2], [3, 0.55], [6, 1.2], [8, 2], [10, 3.5]]}
  ],
  "samples_per_beat": 1000,
  "targets": [
    {"of": "systolic_mmhg", "value": 277.96, "tolerance": 1},
    {"of": "diastolic_mmhg", "value": 123.61, "tolerance": 1},
    {"of": "forward_ml", "value": 90.26, "tolerance": 0.5},
    {"of": "mean_mmhg", "value": 186.64, "tolerance": 0.5},
    {"of": "output_l_per_min", "value": 8.73, "tolerance": 0.05}
  ]
}
