// Lists of bytes, such as a scanned plan, which take no memory for each byte.

import requisitions { Checked }
import tasks
import requisitions/rules { count, each_item, required }
import ./helpers { details, faults, notice_for }

data Plan { scan: List<u8> }

Plan is Checked {
  may read
  scan as [required("Attach the scan."), count("Send a smaller scan.", at_most: 10_000_000)]
}

// The limit is on what examining allocates, and doesn't count the instrument itself.
fn details_in_100_kb(instrument: any Checked) -> List<Text> {
  tasks.isolated(limits: tasks.Limits { memory: 100_000 }, () => details(instrument))
}

test "a scan of 20 MB is counted in next to no memory" {
  expect details_in_100_kb(Plan { scan: List.filled(20_000_000, u8(0)) })
    == ["scan: Lodged: 20000000. Maximum: 10000000."]
}

test "a scan with no bytes isn't given" {
  expect faults(Plan { scan: [] }) == ["scan: Attach the scan."]
}

data Attached<T> { it: T }

Attached<T: Checked> is Checked {
  may read
  it as [required("Attach it."), count("Too many.", at_most: 9), each_item(required("Fill it."))]
}

const many = 100_000

fn expect_counted<T: Checked>(take it: T) {
  expect details_in_100_kb(Attached<T> { it }) == ["it: Lodged: {many}. Maximum: 9."]
}

type Scan = distinct List<u8>
type Grey = distinct u8
type Dark = u8 where it < 128
type Money = Decimal(2)
type Attachment = pages(List<List<u8>>) | nothing

test "bytes take no memory each, however they're held" {
  bytes = List.filled(many, u8(0))
  expect_counted<[u8]>(bytes)
  expect_counted<[u8; many]>([0; many])
  expect_counted<List<u8>?>(bytes)
  expect_counted(Scan(bytes))
  expect_counted(Box.of(bytes))
  expect_counted(Frozen.of(bytes))
  expect details_in_100_kb(Attachment.pages([bytes, bytes])).is_empty()
}

test "nor does any other item that has nothing inside it to check" {
  expect_counted(List.filled(many, Grey(0)))
  expect_counted(List.filled<Dark>(many, 0))
  expect_counted(List.filled(many, u16(0)))
  expect_counted(List.filled(many, 0.5))
  expect_counted(List.filled(many, true))
  expect_counted(List.filled<Money>(many, 0))
}

data Pages<Byte> { cover: List<Byte>?, pages: List<List<Byte>?> }

Pages<Byte: Checked> is Checked {
  may read
  cover as [required("cover"), count("size", at_least: 2, at_most: 3), each_item(required("byte"))]

  pages as [
    count("pages", at_most: 2),
    each_item(required("page")),
    each_item(count("size", at_least: 1, at_most: 2)),
    each_item(each_item(required("byte"))),
  ]
}

// An optional byte might be left out, so those have to be gone through one by one.
fn as_optional(bytes: [u8]) -> List<u8?> { bytes.map(byte => some(byte)) }

test "bytes get the notice that they would if each were looked at" (
  cover: List<u8>?,
  pages: List<List<u8>?>,
) {
  one_by_one = Pages<u8?> {
    cover: cover.map(bytes => as_optional(bytes)),
    pages: pages.map(page => page.map(bytes => as_optional(bytes))),
  }

  expect notice_for(Pages<u8> { cover, pages }) == notice_for(one_by_one)
}

type MaybeByte = distinct u8?

test "an item that can be left out, or has rules inside it, is still looked at" {
  expect faults(Attached<List<u8?>> { it: [0, none] }) == ["it[2]: Fill it."]
  expect faults(Attached<List<MaybeByte>> { it: [MaybeByte(none)] }) == ["it[1]: Fill it."]
  expect faults(Attached<List<List<u8>>> { it: [[0], []] }) == ["it[2]: Fill it."]
  expect faults(Attached<List<Box<Plan>>> { it: [Box.of(Plan { scan: [] })] })
    == ["it[1].scan: Attach the scan."]
}
