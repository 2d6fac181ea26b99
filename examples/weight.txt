Checking a 20 g weight. Doors shut, pan level.
gross = 25.1204 +- 0.0004 g
tare = 5.1201 +- 0.0003 g
net = gross - tare
error = net - 20 in mg
ok = error within 2 mg
