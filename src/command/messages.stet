// Tells the user what's wrong, on standard error.
import system

pub fn print(message: Str) { Log.line("trainer: {system.unquoted_line(message)}") }
