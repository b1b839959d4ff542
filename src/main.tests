// The tests that run the real main are in tests/, with a file for each subject.
import server/scenarios

// Runs a test on a simulated machine. It's here because only this file can name main.
pub fn with_tool(scene: fn()) { scenarios.run(main, autostart: false, scene) }
