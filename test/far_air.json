{
  "piston": {"beats_per_minute": 84, "stroke_ml": "stroke", "shape": [[0, 0], [0.1, 0.35], [0.25, 0.9], [0.36, 1], [0.6, 0.4], [0.8, 0.25], [1, 0]]},
  "reservoir_mmhg": 10,
  "inlet": {"open_area_cm2": 5, "leak_area_cm2": 0, "opening_ms": 5.3562, "closing_ms": 11.1743},
  "pump_chamber": {"air_ml": 61.1658, "wall_ml_per_mmhg": 0.0121},
  "valve": {"open_area_cm2": 2.0511, "leak_area_cm2": 0.0388, "opening_ms": 10.8523, "closing_ms": 46.3644},
  "sections": [
    {"chamber": {"air_ml": 100, "wall_ml_per_mmhg": 0.05}, "tube": {"length_mm": 227.2984, "bore_mm": 23.7875}, "resistance_mmhg_s_per_ml": 0.04},
    {"chamber": {"air_ml": "air", "wall_ml_per_mmhg": 0.02}, "tube": {"length_mm": 600, "bore_mm": 25}, "resistance_mmhg_s_per_ml": "resistance"}
  ],
  "knobs": [
    {"name": "stroke", "at": 60, "step": 0.5, "calibration": [[30, 30], [130, 130]]},
    {"name": "air", "at": 3, "step": 0.5, "calibration": [[1, 200], [15, 3000]]},
    {"name": "resistance", "at": 3, "step": 0.1, "calibration": [[0, 0.2], [3, 0.55], [6, 1.2], [8, 2], [10, 3.5]]}
  ],
  "samples_per_beat": 1000,
  "targets": [
    {"of": "mean_mmhg", "value": 52.23, "tolerance": 0.5},
    {"of": "systolic_mmhg", "value": 122.5, "tolerance": 1},
    {"of": "diastolic_mmhg", "value": 12.74, "tolerance": 1},
    {"of": "output_l_per_min", "value": 5.19, "tolerance": 0.05}
  ]
}
