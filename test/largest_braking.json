{
  "motor": {
    "pole_pairs": 15,
    "resistance_milliohms": 110,
    "d_inductance_microhenries": 340,
    "q_inductance_microhenries": 480,
    "magnet_flux_milliwebers": 19.5,
    "hysteresis_watts": 22,
    "eddy_watts": 14,
    "max_amps": 65.534
  },
  "battery": { "min_volts": 60, "max_amps": 50 },
  "axes": {
    "step_rpm": 6,
    "max_rpm": 1530,
    "step_newton_meters": 0.1,
    "max_newton_meters": 25.5,
    "step_amps": 0.002
  },
  "braking": { "max_charge_amps": 10, "max_newton_meters": 25.5 }
}
