module engine variant=EU calibration=C114
module brakes abs=on
module dash   units=km
link engine brakes dash

at 100  off dash
at 200  set engine calibration=C115
at 1000 replace engine
at 1500 on dash
