{
  "motor": {
    "pole_pairs": 15,
    "resistance_milliohms": 110,
    "d_inductance_microhenries": 240,
    "q_inductance_microhenries": 330,
    "magnet_flux_milliwebers": 19.5,
    "hysteresis_watts": 22,
    "eddy_watts": 14,
    "max_amps": 45
  },
  "battery": { "min_volts": 42, "max_amps": 25 },
  "axes": {
    "step_rpm": 25,
    "max_rpm": 1500,
    "step_newton_meters": 0.5,
    "max_newton_meters": 22,
    "step_amps": 0.01
  },
  "braking": { "max_charge_amps": 10, "max_newton_meters": 15, "max_winding_watts": 275 }
}
