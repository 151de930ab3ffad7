// Starting the server. The tests of what it then does are in scenes/.
import server/scenarios
import ./scenes/helpers/server { arguments }

with scenarios

test "the server doesn't start unless each name has one known role" {
  listed = each("ann 4 0123456789abcdef\n", "ann 1 0123456789abcdef\nann 2 fedcba9876543210\n")
  scenarios.run(main, autostart: false, files: [("tokens", listed)], () => {
    ended = scenarios.run_command(arguments.join(" "))
    expect ended.exit_code == 2
    expect ended.stderr.contains("role")
  })
}
