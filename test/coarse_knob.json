{
  "piston": {"beats_per_minute": 110, "stroke_ml": "stroke", "shape": [[0, 0], [0.1, 0.35], [0.25, 0.9], [0.36, 1], [0.6, 0.4], [0.8, 0.25], [1, 0]]},
  "reservoir_mmhg": 10,
  "inlet": {"open_area_cm2": 5, "leak_area_cm2": 0, "opening_ms": 10.924, "closing_ms": 18.767},
  "pump_chamber": {"air_ml": 80.977, "wall_ml_per_mmhg": 0.025721},
  "valve": {"open_area_cm2": 1.1336, "leak_area_cm2": 0.0033483, "opening_ms": 37.915, "closing_ms": 6.8726, "cracking_mmhg": 2},
  "sections": [
    {"chamber": {"air_ml": 100, "wall_ml_per_mmhg": 0.05}, "tube": {"length_mm": 422.29, "bore_mm": 32.691}, "resistance_mmhg_s_per_ml": "z"},
    {"chamber": {"air_ml": "air", "wall_ml_per_mmhg": 0.02}, "tube": {"length_mm": 600, "bore_mm": 25}, "resistance_mmhg_s_per_ml": "resistance"}
  ],
  "knobs": [
    {"name": "stroke", "at": 60, "step": 0.5, "calibration": [[30, 30], [130, 130]]},
    {"name": "air", "at": 3, "step": 0.5, "calibration": [[1, 200], [15, 3000]]},
    {"name": "resistance", "at": 3, "step": 0.1, "calibration": [[0, 0.2], [3, 0.55], [6, 1.2], [8, 2], [10, 3.5]]},
    {"name": "z", "at": 2, "calibration": [[1, 0.2], [2, 0.08], [3, 0.03], [7, 0.01]]}
  ],
  "targets": [
    {"of": "systolic_mmhg", "value": 145.88, "tolerance": 1},
    {"of": "mean_mmhg", "value": 63.93, "tolerance": 0.5},
    {"of": "output_l_per_min", "value": 9.06, "tolerance": 0.05}
  ]
}
