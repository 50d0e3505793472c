// A scene runs the real server on a simulated network, disk and clock, from just after 09:00 UTC on
// 2027-03-01. The scenes are in scenes/, with a file for each subject. Their shared helpers are in
// scenes/support/.
import server/scenarios

pub fn with_server(scenario: fn()) {
  scenarios.run(main, settings: ["ADMIN_NAME=head", "ADMIN_PASSWORD=head password"], scenario)
}
