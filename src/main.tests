// Starts the real server on a simulated network, disk and clock. The tests that use it are in
// scenes/, with a file for each subject, and what they share is in helpers/.
import server/scenarios

pub fn token_of(name: Str) -> Text { "{name}-0123456789abcdef" }

// Runs `scene` beside a server that has no data, and two archivists.
pub fn with_server(scene: fn()) { with_files([], scene) }

// The same, but the disk begins with these files.
pub fn with_files(files: [(Str, [u8])], scene: fn()) {
  tokens = "STAFF_TOKENS=ann:{token_of("ann")},bo:{token_of("bo")}"
  scenarios.run(main, settings: [tokens], files: files, scene)
}
