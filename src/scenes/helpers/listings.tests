// Reads the server's listings, in forms that are easy to compare.
import ./server { send }

// Everything that can be read about each of these builds, beginning with its COVERAGE.
pub fn listings_of(builds: [Str]) -> List<Text> {
  builds.flat_map(build => listings_without_log(build) + [send("ci", "LOG {build}")])
}

pub fn listings_without_log(build: Str) -> List<Text> {
  coverage = send("ci", "COVERAGE {build}")
  decisions = coverage.lines()[2..].map(line => send("ci", "SHOW {build} {line.cut(' ').0}"))
  [coverage] + decisions + [send("ci", "GAPS {build}"), send("ci", "RUNS {build}")]
}

// The first line of each build's COVERAGE, as in "fw2 3/4, fw3 1/2".
pub fn totals_of(builds: [Str]) -> Text {
  builds.map(build => copy send("ci", "COVERAGE {build}").lines()[1]).join(", ")
}

// What SHOW says of one of the conditions of `pace`.
pub fn status_of(build: Str, condition: Str) -> Text {
  for line in send("reviewer", "SHOW {build} pace").lines()[2..] {
    if line.strip_prefix("{condition} ") is some(status) { return status }
  }

  panic("SHOW left out {condition}")
}

pub fn verdicts_of(build: Str) -> Text {
  send("ci", "RUNS {build}").lines()[1..].map(line => line.words().list()[1]).join(" ")
}

pub fn runs_without_times(request: Str) -> List<Text> {
  send("reviewer", request).lines().map(line => copy line.cut_text(" ended=").0)
}

pub fn log_without_times(request: Str) -> List<Text> {
  send("reviewer", request).lines().map(line => {
    line.split(' ')
      .map(word => if word.starts_with("at=") { "at=TIME" } else { copy word })
      .join(" ")
  })
}

pub fn times_in(request: Str, label: Str) -> List<Text> {
  send("ci", request).words().filter_map(word => word.strip_prefix(label).map(at => copy at))
}
