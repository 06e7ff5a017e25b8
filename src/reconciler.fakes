// What a test of the reconciler needs besides a ledger and frames. It says `with reconciler` to get
// them.
import system { FakeDisk, FakeLog }
import ./storage { SaveQueue, Saves }

with Log = FakeLog.new(), Saves = SaveQueue.new(), Fs, Disk, FileInfo, FileControl = FakeDisk.new()

// A reconciler for the frames in samples.tests.
pub fn new_reconciler(
  timeout: Duration = 1s,
  is_dry_run: Bool = false,
  should_sweep: Bool = false,
) -> Reconciler {
  Reconciler {
    frames: ["a", "b", "c"],
    timeout,
    storage: Storage { folder: "." },
    is_dry_run,
    should_sweep,
  }
}
