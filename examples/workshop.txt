# The engine module is recalibrated while the dashboard is off, and is then replaced.
module engine  variant=EU6-20T calibration=C114 start_stop=on
module gearbox variant=DCT7 calibration=G21
module brakes  variant=ESC9 hill_hold=on
module body    variant=estate tow_hitch=off
module dash    units=km language=de

link engine gearbox brakes body dash
link body gearbox brakes dash

at 100  off dash
at 200  set engine calibration=C115
at 1000 replace engine
at 1500 on dash
