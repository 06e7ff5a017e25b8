import sim
import system { FakeDisk }
import ./samples

with Ties = samples.idle_ledger(),
  Saves = SaveQueue.new(),
  Fs, Disk, FileInfo, FileControl = FakeDisk.new()

// Takes the tie at `at` and saves, and expects its hold in both the save's result and the file.
fn take_and_save(at: Size) {
  tie = samples.ties()[at]
  grant = Ties.hand_out("news", tie.from, tie.to) else panic("each caller has a tie")
  saved = Storage { folder: "." }.save() catch _ { return }
  on_disk = json.decode_saved<Holdings>(Fs.files["holds.json"])
  expect saved.holds.has(grant.tie.name) and on_disk.holds.has(grant.tie.name)
}

test "saves that queue up read the ledger once between them" {
  _ = tasks.all(
    () => tasks.each_index(3, at => {
      _ = tasks.sleep(1s)
      take_and_save(at)
    }),
    () => semaphore.with_permit(Turns, () => { _ = tasks.sleep(2s) }) catch _ {},
  )

  expect Ties.holdings.calls.size == 1
}

test "however saves overlap or fail, none returns before its own change is on the disk" {
  simulate(() => tasks.each_index(3, at => {
    _ = tasks.sleep(1ms * Sim.below(3))
    take_and_save(at)
  }))
}
