import random

const header = "notice,revision,kind,worker,employer,date\n"

fn read_files(files: [Text]) -> List<Notice> {
  var inbox = Inbox.new()
  for at, text in files { inbox.read("file{at + 1}", text) }
  inbox.into_notices().sorted_by(notice => notice.id[..])
}

fn read_rows(rows: [Text]) -> List<Notice> { read_files([header + rows.join("\n")]) }

fn refusal(text: Str) -> Text {
  _ = read_files([text]) catch e { return e.message() }
  "accepted"
}

const ann_starts = Notice { id: "n1", kind: :start, worker: "ann", employer: "A", day: 1 }

test "columns are found by name, others are ignored, and cells are trimmed" {
  text =
    "\u{feff}date,pay,employer,worker,kind,revision,notice\r\n1970-01-02,9, A ,ann,start,0,n1\r\n"
  expect read_files([text]) == [ann_starts]
}

test "any kind of space is trimmed from a cell, and from a column's name" {
  space = each("\u{a0}", "\u{3000}", "\t", " ")
  row = "n1{space},0,start,{space}ann,A{space},1970-01-02"
  expect read_rows([row]) == [ann_starts]
  expect read_files([header.replace(",", ",{space}") + row]) == [ann_starts]
}

test "a correction replaces the whole notice, even if it comes first or in another file" {
  original = header + "n1,9,stop,bob,B,1980-05-05"
  correction = header + "n1,10,start,ann,A,1970-01-02"
  expect read_files([original, correction]) == [ann_starts]
  expect read_files([correction, original]) == [ann_starts]
}

test "a notice can be canceled, and then restored" {
  expect read_rows(["n1,0,start,ann,A,1970-01-02", "n1,1,cancel,,,"]).is_empty()
  expect read_rows(["n1,2,start,ann,A,1970-01-02", "n1,1,cancel,,,"]) == [ann_starts]
}

test "a row that's sent twice counts once" {
  expect read_rows(["n1,0,start,ann,A,1970-01-02", "n1,0,start,ann,A,1970-01-02"]) == [ann_starts]
}

test "two versions of a revision are refused, until a later revision settles it" {
  rows = header + "n1,0,start,ann,A,1970-01-03\nn1,0,start,ann,A,1970-01-04\n"
  expect refusal(rows) == "file1: line 3: notice n1 has another, different row with revision 0"
  expect read_files([rows + "n1,1,start,ann,A,1970-01-02"]) == [ann_starts]
}

test "a bad row is refused with its line and the reason" {
  for (row, reason) in [
    (",0,start,ann,A,2024-01-01", "the notice is blank"),
    ("n,-1,start,ann,A,2024-01-01", "the revision should be a whole number from 0 to 2^64 - 1"),
    ("n,0,hire,ann,A,2024-01-01", "the kind should be start, stop or cancel"),
    ("n,0,start, ,A,2024-01-01", "the worker is blank"),
    ("n,0,start,ann,,2024-01-01", "the employer is blank"),
    ("n,0,stop,ann,A,2023-02-29", "the date should be a real day, written as YYYY-MM-DD"),
    ("n,0,stop,\"ann,A,2023-02-28", "a quote isn't closed"),
  ] {
    expect refusal(header + row) == "file1: line 2: {reason}"
  }

  expect refusal("") == "file1: line 1: the header has no column named notice"
  expect refusal("notice,revision,kind\n") == "file1: line 1: the header has no column named worker"
}

type Few = Int where 0 <= it <= 3

test "the highest revision wins in any order" (revisions: List<(Few, Few)>, seed: u64) {
  // Each row's worker is named after its revision, which shows the row that won.
  var rows = revisions.map(((id, number)) => "n{id},{number},start,w{number},A,1970-01-02")
  var rng = random.new(seed)
  rng.shuffle(edit rows)

  var expected = List<(Text, Text)>()
  for id in 0..=3 {
    numbers = revisions.filter(row => row.0 == id).map(row => row.1)
    if numbers.max() is some(highest) { expected.push(("n{id}", "w{highest}")) }
  }

  expect read_rows(rows).map(notice => (copy notice.id, copy notice.worker)) == expected
}

test "damaged input is read or refused, and never panics" (position: u16, new_byte: u8?) {
  var input = concat([header, "n1,0,start,\"ann\",A,2024-01-31\nn1,1,cancel,,,\n"])
  at = Int(position) % input.size
  if new_byte is some(byte) { input[at] = byte } else { input.truncate(at) }
  _ = refusal(input.utf8_lossy())
}

type Content = ann | bob | cancel

test "any rows in any files give the highest revisions, or are refused for a conflict there" (
  rows: List<(Few, Few, Content, Bool)>,
) {
  var files: List<Text> = [header, header]
  for (id, number, content, is_in_second) in rows {
    kind = if content is :cancel { "cancel" } else { "start" }
    files[Int(is_in_second)].add("n{id},{number},{kind},{content.name},A,1970-01-02\n")
  }

  var expected = List<Notice>()
  for id in 0..=3 {
    highest = rows.filter(row => row.0 == id).map(row => row.1).max() else continue
    contents = rows.filter(row => row.0 == id and row.1 == highest).map(row => row.2)
    if contents.any(content => content != contents[0]) {
      expect read_files(files) fails BadInput { .. }
      return
    }

    if contents[0] is not :cancel {
      expected.push(Notice { ..ann_starts, id: "n{id}", worker: contents[0].name })
    }
  }

  expect read_files(files) == expected
}
