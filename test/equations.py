# The textbook's motor, and searches of every d current, for the scripts to check the program by.
import math
from fractions import Fraction

PI = Fraction(314159265358979324, 10**17)  # a hair high

# The program rounds pi up to 355/113, which adds as much as 1.7e-7 to a squared voltage. So it may
# refuse a pair that's that near to a limit, and one is only held against it below this load.
CLEARLY_WITHIN = 1 - 4e-7


# `number` is Fraction for exact answers, or float for quick ones.
class Motor:
    def __init__(self, design, number):
        motor, battery = design["motor"], design["battery"]
        self.number = number
        self.poles = motor["pole_pairs"]
        self.ohms = number(motor["resistance_milliohms"]) / 10**3
        self.ld = number(motor["d_inductance_microhenries"]) / 10**6
        self.lq = number(motor["q_inductance_microhenries"]) / 10**6
        self.magnet = number(motor["magnet_flux_milliwebers"]) / 10**3
        self.iron = number(motor["hysteresis_watts"]), number(motor["eddy_watts"])
        self.max_amps = number(motor["max_amps"])
        self.volts = number(battery["min_volts"])
        self.max_watts = self.volts * number(battery["max_amps"])
        if "braking" in design:
            self.max_charge_watts = self.volts * number(design["braking"]["max_charge_amps"])
            cap = design["braking"].get("max_winding_watts")
            self.max_heat = math.inf if cap is None else number(cap)

    def torque(self, d, q):
        return 3 * self.poles * (self.magnet + (self.ld - self.lq) * d) * q / 2

    def load(self, rpm, d, q):
        speed = self.number(PI) * rpm * self.poles / 30
        vd = self.ohms * d - speed * self.lq * q
        vq = self.ohms * q + speed * (self.magnet + self.ld * d)
        return max(
            (d * d + q * q) / self.max_amps**2,
            3 * (vd * vd + vq * vq) / self.volts**2,
            3 * (vd * d + vq * q) / 2 / self.max_watts,
        )

    def heat(self, d, q):
        return 3 * self.ohms * (d * d + q * q) / 2

    # The most that a braking pair uses of any limit but the cap, at this speed and at rest.
    def braking_load(self, rpm, d, q):
        shaft_watts = -self.torque(d, q) * self.number(PI) * rpm / 30
        room_watts = self.max_charge_watts + self.heat(d, q)
        charge = shaft_watts / room_watts if q else 0
        return max(self.load(rpm, d, q), self.load(0, d, q), charge)

    def loss(self, rpm, d, q):
        idle = self.iron[0] * rpm / 1000 + self.iron[1] * rpm * rpm / 1000**2
        flux_squared = (self.magnet + self.ld * d) ** 2 + (self.lq * q) ** 2
        return 1.5 * self.ohms * (d * d + q * q) + idle * flux_squared / self.magnet**2


# The least loss of any pair that's clearly permitted and clearly makes the torque.
def least_loss(motor, step, rpm, wanted):
    reach = int(motor.max_amps / step) + 1
    least = math.inf
    for d in (n * step for n in range(-reach, reach + 1)):
        q = math.ceil(wanted * (1 + 1e-9) / motor.torque(d, step)) * step
        if motor.load(rpm, d, q) <= CLEARLY_WITHIN:
            least = min(least, motor.loss(rpm, d, q))
    return least


# The same for each of many speeds. The limits are multiplied out, so that most of the work is shared.
def least_losses(motor, step, speeds, wanted):
    reach = int(motor.max_amps / step) + 1
    pairs = []
    for d in (n * step for n in range(-reach, reach + 1)):
        q = math.ceil(wanted * (1 + 1e-9) / motor.torque(d, step)) * step
        if motor.load(0, d, q) <= CLEARLY_WITHIN:
            flux_squared = (motor.magnet + motor.ld * d) ** 2 + (motor.lq * q) ** 2
            pairs.append((1.5 * motor.ohms * (d * d + q * q), flux_squared, motor.torque(d, q)))

    ohms = motor.ohms
    max_watts, max_volts_squared = motor.max_watts * CLEARLY_WITHIN, motor.volts**2 / 3 * CLEARLY_WITHIN
    for rpm in speeds:
        shaft = math.pi * rpm / 30
        speed_squared, iron = (shaft * motor.poles) ** 2, motor.loss(rpm, 0, 0) / motor.magnet**2
        yield min(
            (
                copper + iron * flux_squared
                for copper, flux_squared, torque in pairs
                if copper + shaft * torque <= max_watts
                and ohms * (copper + 2 * shaft * torque) / 1.5 + speed_squared * flux_squared
                <= max_volts_squared
            ),
            default=math.inf,
        )


# Each d current's first pair that clearly brakes harder than this, if it's clearly permitted.
def first_braking_pairs(motor, step, rpm, wanted):
    for d in (-n * step for n in range(int(motor.max_amps / step) + 1)):
        q = -(math.floor(wanted * (1 + 1e-9) / motor.torque(d, step)) + 1) * step
        if motor.heat(d, q) <= motor.max_heat * (1 - 1e-9) and motor.braking_load(rpm, d, q) <= CLEARLY_WITHIN:
            yield d, q
