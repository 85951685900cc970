// A small home for the engine's tests.
import ./home { Event, Home }
import ./planner
import ./routine { Request, Seconds, Step }

pub const lamp = 0
pub const plug = 1
pub const tv = 2
pub const fan = 3

pub fn small_home() -> Home {
  var home = Home()
  for name in ["lamp", "plug", "tv", "fan"] { _ = home.apply(:add_device(name, "off")) }
  home
}

// Books a routine that sets each of its devices to its own name, for the given time.
pub fn submit(edit home: Home, name: Str, wanted: [(Size, Seconds)]) -> List<Event> {
  steps = wanted.map(((device, duration)) => Step { device, setting: name, duration })
  request = Request { name, not_before: home.now, steps }
  home.apply(:book(planner.fit(request, home.devices, home.routines)))
}

pub fn settings(home: Home) -> List<Text> { home.devices.map(device => copy device.setting) }
