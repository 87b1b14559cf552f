// Scenes run the real main on a simulated network, disk and clock.
import test_tabs { css }
import server/scenarios
import ./sample

// Starts the server and runs a scene. Put any settings that the server needs here, as in "LIMIT=5".
pub fn play(scene: fn()) {
  settings: [Str] = [
    "ADMIN_EMAIL=admin@example.com",
    "ADMIN_PASSWORD=a-password",
    "SMTP={scenarios.mail_relay_address("smtp")}",
    "MAIL_FROM=app@example.com",
    "SITE_URL=https://app.example",
  ]

  scenarios.run(main, settings: settings, scene)
}

test "every screen fits a phone and a tablet" with scenarios, test_tabs {
  set_time_limit(2m)
  play(() => {
    sample.Neighborhood { grace, priya, edith, edith_id } = sample.neighborhood()
    for client in [grace, priya, edith] {
      tab = client.open_tab("/")
      tab.resize(each(360, 820), 740)
      paths: List<Text> = [
        "/board",
        "/rounds",
        "/residents",
        "/residents/{edith_id}",
        "/away",
        "/people",
        "/visits",
        "/account",
      ]
      for path in paths {
        tab.visit(path)
        expect not tab.overflows_horizontally(css("html"))
      }
    }
  })
}
