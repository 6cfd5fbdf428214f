// The run that's open.
import ./example { example_run }
import ./rules/flags { flags_of }

pub var run = example_run()
pub live tray = @run.tray
pub live flags = flags_of(@tray)
