# powergrid
A library for a training simulator in C, which computes grid voltages and line loads, adjusts transformer taps, and ranks single line failures.
