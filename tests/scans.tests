// Lists of bytes, such as a scanned plan, which take no memory for each byte.

import requisitions { Checked }
import tasks
import requisitions/rules { count, required }
import ./helpers { details, faults }

data Plan { scan: List<u8> }

Plan is Checked {
  may read
  scan as [required("Attach the scan."), count("Send a smaller scan.", at_most: 10_000_000)]
}

// The limit is on what examining allocates, and doesn't count the instrument itself.
fn details_in_100_kb(instrument: any Checked) -> List<Text> {
  tasks.isolated(limits: tasks.Limits { memory: 100_000 }, () => details(instrument))
}

test "a scan of 20 MB is counted in next to no memory" {
  expect details_in_100_kb(Plan { scan: List.filled(20_000_000, u8(0)) })
    == ["scan: Lodged: 20000000. Maximum: 10000000."]
}

test "a scan with no bytes isn't given" {
  expect faults(Plan { scan: [] }) == ["scan: Attach the scan."]
}
