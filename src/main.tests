// Runs the real main on a simulated network, disk and clock, for the tests in scenes/.
import server/scenarios
import ./scenes/clients { token_of }

const tokens_setting = "TOKENS=ann:{token_of("ann")},bo:{token_of("bo")}"
const settings: [Str] = [tokens_setting, "--listen", "127.0.0.1:8090"]

pub fn with_server(scenario: fn()) { scenarios.run(main, settings: settings, scenario) }

pub fn with_limits(connections: Int? = none, waypoints: Size? = none, scenario: fn()) {
  limits = listener.Options { ..talk.options, max_connections: connections }
  scenarios.run(() => {
    run(limits, waypoints else memory.waypoints_in_share())
    0
  }, settings: settings, scenario)
}
