// The vehicles that the command's tests share. A test adds its own events.

pub const three_modules = """
  module engine variant=EU trim=1
  module body doors=2
  module dash units=km
  link engine body dash

  """

pub const a_b_and_c = "module a x=0\nmodule b y=0\nmodule c y=0\nlink a b c\n"

// The fields aren't in alphabetical order. a's copies can outvote each other, and d has just one.
pub const four_modules = """
  module a z=0 x=0 y=0
  module b z=0 x=0 y=0
  module c z=0 x=0 y=0
  module d z=0 x=0 y=0
  link a b c d
  link b c

  """

pub const workshop = """
  module engine  variant=EU6-20T calibration=C114 start_stop=on
  module gearbox variant=DCT7 calibration=G21
  module brakes  variant=ESC9 hill_hold=on
  module body    variant=estate tow_hitch=off
  module dash    units=km language=de

  link engine gearbox brakes body dash
  link body gearbox brakes dash

  """
