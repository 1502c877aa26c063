// Helpers for the tests that run the real main on a simulated machine.
import server/scenarios { CommandResult }
import ./fixtures { policy_json, trips_json }
import ./main

// The machine starts with the example's files, as "policy" and "trips".
pub fn with_tool(scene: fn()) {
  scenarios.run(
    main.main,
    autostart: false,
    files: [("policy", policy_json), ("trips", trips_json)],
    scene,
  )
}

pub fn refusal(message: Str) -> CommandResult {
  CommandResult { exit_code: 1, stderr: "allowances: {message}\n" }
}

const test_files = embed "../test/"

// Takes a path inside test/.
pub fn test_file(path: Str) -> Text {
  (_, bytes) = test_files.first_where(file => file.0 == path) else panic("no such file")
  bytes.utf8_lossy()
}

pub fn damaged(text: Str, position: u16, new_byte: u8?) -> Text {
  var bytes = copy text.bytes
  index = Int(position) % bytes.size
  if new_byte is some(byte) { bytes[index] = byte } else { bytes.truncate(index) }
  bytes.utf8_lossy()
}
