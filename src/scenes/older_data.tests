// Data that earlier versions saved. Keep those files as they are.
import server/scenarios
import ./helpers/builds { run_pace }
import ./helpers/server { send, with_server }

with scenarios

// What the last version without WITHDRAW saved for `with_firmware`'s decisions and runs.
const data_before_review = embed "before_review/"

// What the last version without RETRACT saved for two builds with the same runs and reviews, of
// which `shipped` was then signed and `draft` wasn't.
const data_before_retract = embed "before_retract/"

test "older data gives the same answers, and knows only each evaluation's first reporter" {
  with_server(saved: data_before_review, () => {
    expect send("reviewer", "COVERAGE fw\nSHOW fw pace\nRUNS fw\nLOG fw") == """
      OK 3
      fw 3/4
      pace 2/2
      safe 1/2
      OK 3
      due && !sensed
      due covered F- F run=1 test=brady / TF T run=1 test=brady
      sensed covered TF T run=1 test=brady / TT F run=4 test=sense
      OK 4
      1 passed test=brady rig=bench accepted=2 rejected=0 ended=2027-01-07T22:06:19.590Z
      2 failed test=noise rig=bench accepted=1 rejected=0 ended=2027-01-07T22:06:19.590Z
      3 passed test=rest rig=bench accepted=1 rejected=0 ended=2027-01-07T22:06:19.590Z
      4 passed test=sense rig=bench accepted=3 rejected=0 ended=2027-01-07T22:06:19.590Z
      OK 0
      """
    expect send("reviewer", "WITHDRAW fw 1 loose probe") == "OK 1"
    expect send("reviewer", "COVERAGE fw") == "OK 3\nfw 1/4\npace 0/2\nsafe 1/2"
    expect run_pace("rig", "fw", "again", ["TF T"], "passed") == "OK 5"
    expect send("reviewer", "COVERAGE fw") == "OK 3\nfw 2/4\npace 1/2\nsafe 1/2"

    // Older runs can be recalled too, and these all ended in the same millisecond.
    expect send("reviewer", "WITHDRAW fw 5 why\nRECALL bench 2027-01-07T22:06:19.590Z why")
      == "OK 2\nOK 2\nfw 3 entry=3\nfw 4 entry=4"
  })
}

test "a build that an older version signed over a rejected report stays as it was" {
  with_server(saved: data_before_retract, () => {
    expect send("reviewer", "SIGN shipped") == "ERR signed shipped has been signed"
    expect send("reviewer", "COVERAGE shipped\nSHOW shipped pace\nRUNS shipped\nLOG shipped") == """
      OK 2
      shipped 1/2 justified=1 signed
      pace 1/2 justified=1
      OK 3
      due && !sensed
      due covered F- F run=1 test=brady / TF T run=1 test=brady
      sensed justified by=astrid no sensing
      OK 2
      1 passed test=brady rig=bench accepted=2 rejected=1 ended=2027-01-08T02:18:11.192Z
      2 withdrawn test=sense rig=bench accepted=1 rejected=0 ended=2027-01-08T02:18:11.193Z
      OK 3
      1 withdrew 2 by=astrid at=2027-01-08T02:18:11.193Z loose probe
      2 justified pace sensed by=astrid at=2027-01-08T02:18:11.193Z no sensing
      3 signed by=astrid at=2027-01-08T02:18:11.194Z
      """
  })
}

test "the rejected reports that an older version saved have to be accepted" {
  with_server(saved: data_before_retract, () => {
    expect send("reviewer", "SIGN draft\nSIGN draft rejected=1") == "ERR rejected 1\nOK 3"
  })
}

test "a justification that an older version saved can be retracted" {
  with_server(saved: data_before_retract, () => {
    expect send("reviewer", "RETRACT draft pace sensed fel beslut") == "OK 3"
    expect send("reviewer", "COVERAGE draft") == "OK 2\ndraft 1/2\npace 1/2"
  })
}
