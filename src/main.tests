// Scenes run the real main on a simulated network, disk and clock.
import tasks
import server/scenarios
import ./account { joined }  // so that stet eval has it

// Starts the server and runs a scene. Put any settings that the server needs here, as in "LIMIT=5".
pub fn play(scene: fn()) {
  settings: [Str] = [
    "ADMIN_EMAIL=admin@example.com",
    "ADMIN_PASSWORD=a-password",
    "SMTP={scenarios.mail_relay_address("smtp")}",
    "MAIL_FROM=app@example.com",
    "SITE_URL=https://app.example",
  ]

  scenarios.run(main, settings: settings, scene)
}

// How many milliseconds late each caller in a race is. A simulation alone gives a scene only about
// ten orders, but a test that takes these runs in a new order for each of its inputs.
pub type Lag = Int where 0 <= it <= 3
pub type Lags = [Lag; 8]

// Makes `count` calls at about the same time, and returns the status of each.
pub fn race(count: Size, lags: Lags, call: concurrent fn(Int) -> scenarios.Reply) -> List<Int> {
  simulate(only: [], () => tasks.map_index(count, i => {
    _ = tasks.sleep(Duration.from_ms(lags[i]))
    Int(call(i).status())
  }))
}
