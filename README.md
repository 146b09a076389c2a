# Current tables for scooter motors

A command that finds the most efficient motor currents for every speed and torque, and writes them
as a compact table for a scooter's controller.
