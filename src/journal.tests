import system { FakeDisk }

with Fs, Disk, FileInfo, FileControl = FakeDisk.new()

fn save_all(records: [Text]) {
  var journal = Journal.open("saved")
  for record in records { journal.save(record) }
}

fn saved_records() -> List<Text> {
  var records = List<Text>()
  Journal.open("saved").each_record(record => records.push(record.utf8_lossy()))
  records
}

fn refusal() -> Text {
  _ = saved_records() catch e { return "{e}" }
  ""
}

test "records are read back in order, from every earlier run" {
  expect saved_records().is_empty()
  save_all(["a", ""])
  save_all(["خبر"])
  expect saved_records() == ["a", "", "خبر"]
}

test "only one worker has the folder at a time" {
  first = Journal.open("saved")
  expect refusal() == "another worker is using the folder"
  _ = take first
  expect refusal() == ""
}

test "any changed or missing byte is damage, and the file is left as it is" {
  save_all(["first", "second"])
  var bytes = copy Fs.files["saved/journal"]
  at = each(0..bytes.size)
  if each(true, false) { bytes[at] ^= each(1, 128) } else { bytes.truncate(at) }
  Fs.write_file("saved/journal", bytes)
  expect refusal() == "what's saved is damaged"
  expect Fs.files["saved/journal"] == bytes
}

test "a save fails if the file has been removed or replaced" {
  var journal = Journal.open("saved")
  if each(true, false) { io.remove("saved/journal") } else { io.save("saved/journal", "") }
  expect journal.save("a") fails io.Error { reason: :missing, .. }
}

test "a power cut or a failing disk loses nothing that was saved, and the journal goes on" {
  // Each of these fills more than one of the disk's blocks.
  records = ["a", "b"].map(letter => letter.repeat(5000))
  is_power_cut = each(true, false)
  changes = each(0..18)
  if is_power_cut { Disk.power_loss_after = changes } else { Fs.failing_changes = [changes] }

  var confirmed = 0
  {
    var journal = Journal.open("saved")
    for record in records {
      journal.save(record)
      confirmed += 1
    }
  } catch _ {}

  Fs.failing_changes = []
  if is_power_cut { Disk.restart(each(0..10)) }
  kept = saved_records()
  expect kept.size >= confirmed and kept == records[..kept.size]

  save_all(["next"])
  Disk.restart(0)
  expect saved_records() == kept + ["next"]
}

test "a write that stops partway doesn't keep the journal from opening" {
  save_all(["first"])
  simulate(only: [:cut_short], () => save_all(["second"]) catch _ {})
  expect saved_records() is ["first"] | ["first", "second"]
}
