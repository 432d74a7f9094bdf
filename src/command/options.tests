// Which command lines are refused.
import server/scenarios
import ./harness { run_with_files }
import ./listings { one_pack }

test "a manifest needs a scan file" with scenarios {
  expect run_with_files("m.json", [("m.json", one_pack)]).exit_code == 2
}
