# sampleclock

Reads a motion sensor's hardware queue, and works out when each sample was taken.
