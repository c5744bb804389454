// The settings.json of a simulated machine, for the tests that run main.
import json { Json }
import server/scenarios { read_file, write_file }

pub const settings_path = "tc/settings.json"

// Each is as the operator would type it, and one that's none is left out of the file.
pub data Settings {
  allowance: Text = "1MB",
  renews_on: Int? = none,
  free_from: Text = "00:00",
  free_until: Text = "06:00",
  speed: Text = "1kB",
  busy_speed: Text? = none,
  overhead: Text? = none,
  small_file: Text? = none,
  reserve: Text? = none,
  visitor_limit: Text? = none,
}

pub Settings is Json

pub fn write_settings(settings: Settings) { write_file(settings_path, json.encode(settings)) }

// The settings are as they were again afterward.
pub fn with_broken_settings(is_broken: Bool = true, scene: fn()) {
  mended = read_file(settings_path) else panic("they were written")
  if is_broken { write_file(settings_path, "[") }
  scene()
  write_file(settings_path, mended)
}
