{
  "piston": { "beats_per_minute": 70, "stroke_ml": "stroke", "shape": { "systole": 0.35 } },
  "reservoir_mmhg": 10,
  "inlet": { "open_area_cm2": 5, "leak_area_cm2": 0, "opening_ms": 10, "closing_ms": 10 },
  "pump_chamber": { "air_ml": 20, "wall_ml_per_mmhg": 0.02 },
  "valve": { "open_area_cm2": 1.8, "leak_area_cm2": 0.01, "opening_ms": 20, "closing_ms": 50 },
  "sections": [
    {
      "chamber": { "air_ml": 100, "wall_ml_per_mmhg": 0.05 },
      "tube": { "length_mm": 60, "bore_mm": 30 },
      "resistance_mmhg_s_per_ml": 0.04
    },
    {
      "chamber": { "air_ml": "air", "wall_ml_per_mmhg": 0.02 },
      "tube": { "length_mm": 600, "bore_mm": 25 },
      "resistance_mmhg_s_per_ml": "resistance"
    }
  ],
  "knobs": [
    { "name": "stroke", "at": 60, "step": 0.5, "calibration": [[30, 30], [130, 130]] },
    { "name": "air", "at": 3, "step": 0.5, "calibration": [[1, 200], [15, 3000]] },
    {
      "name": "resistance", "at": 3, "step": 0.1,
      "calibration": [[0, 0.2], [3, 0.55], [6, 1.2], [8, 2], [10, 3.5]]
    }
  ],
  "targets": [
    { "of": "systolic_mmhg", "value": 120, "tolerance": 2 },
    { "of": "diastolic_mmhg", "value": 80, "tolerance": 2 },
    { "of": "output_l_per_min", "value": 5, "tolerance": 0.1 }
  ],
  "conditions": [
    {
      "name": "2L",
      "targets": [
        { "of": "systolic_mmhg", "value": 120, "tolerance": 2 },
        { "of": "diastolic_mmhg", "value": 80, "tolerance": 2 },
        { "of": "output_l_per_min", "value": 2, "tolerance": 0.1 }
      ]
    },
    { "name": "normal" },
    {
      "name": "7L",
      "targets": [
        { "of": "systolic_mmhg", "value": 120, "tolerance": 2 },
        { "of": "diastolic_mmhg", "value": 80, "tolerance": 2 },
        { "of": "output_l_per_min", "value": 7, "tolerance": 0.1 }
      ]
    },
    { "name": "fast_120", "beats_per_minute": 120, "shape": { "systole": 0.5 } }
  ]
}
