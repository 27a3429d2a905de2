# Two of the body module's three backups are damaged. One field is outvoted, and one has no majority.
module body   variant=estate tow_hitch=off roof=panoramic
module engine variant=EU6-20T
module brakes variant=ESC9
module dash   units=km

link body engine brakes dash

at 100  off dash after-write
at 200  set body tow_hitch=on
at 500  on dash
at 1000 damage engine body variant=saloon roof=fixed
at 1000 damage brakes body roof=soft
at 1100 replace body
