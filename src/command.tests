// Helpers for the tests that run the real main on a simulated machine.
import server/scenarios { CommandResult }
import ./fixtures { policy_json, trips_json }
import ./main

// The machine starts with the example's files, as "policy" and "trips".
pub fn with_tool(scene: fn()) {
  scenarios.run(
    main.main,
    autostart: false,
    files: [("policy", policy_json), ("trips", trips_json)],
    scene,
  )
}

pub fn refusal(message: Str) -> CommandResult {
  CommandResult { exit_code: 1, stderr: "allowances: {message}\n" }
}

const test_files = embed "../test/"

// Takes a path inside test/.
pub fn test_file(path: Str) -> Text {
  (_, bytes) = test_files.first_where(file => file.0 == path) else panic("no such file")
  bytes.utf8_lossy()
}

// Gives test/policy.json's American cities their summer time of 2027.
pub fn summer_time_policy() -> Text {
  eastern = `{"at": "2027-03-14T07:00Z", "offset": "-04:00"}, {"at": "2027-11-07T06:00Z", "offset": "-05:00"}`
  western = `{"at": "2027-03-14T10:00Z", "offset": "-07:00"}, {"at": "2027-11-07T09:00Z", "offset": "-08:00"}`
  test_file("policy.json")
    .replace(`"-05:00"`, `"-05:00", "changes": ` + "[{eastern}]")
    .replace(`"-08:00"`, `"-08:00", "changes": ` + "[{western}]")
}

pub fn damaged(text: Str, position: u16, new_byte: u8?) -> Text {
  var bytes = copy text.bytes
  index = Int(position) % bytes.size
  if new_byte is some(byte) { bytes[index] = byte } else { bytes.truncate(index) }
  bytes.utf8_lossy()
}
