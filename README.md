# valvebench

Simulates a pulsing heart valve test rig, and finds the knob positions that give the wanted
pressures and flow.
