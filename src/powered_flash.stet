// A flash memory whose power can fail in the middle of an update, when a scenario plans that.
import error
import ./flash_log { FlashLog }
import ./records { Record }
import ./scenario { CutPoint }
import ./storage { Entry, Flash }

pub type PoweredFlash {
  log: FlashLog,
  pub planned_cut: CutPoint? = none,   // for the next write
  pub readonly cut: CutPoint? = none,  // once the power has failed
}

pub fn PoweredFlash.new(take log: FlashLog) -> PoweredFlash { PoweredFlash { log } }

pub PoweredFlash is Flash {
  fn write(edit self, entry: Entry) {
    claim if succeeds { FlashLog.write(_, entry) returned _ }

    if @planned_cut == :before_write { @cut = :before_write }
    if @cut is not none { fail error.other("the power has failed") }
    with Flash = edit @log { Flash.write(entry) }
    @cut = @planned_cut
  }

  fn compact(edit self, held: Map<Text, Record>) {
    claim before FlashLog.compact(_, saved) { identical(saved, held) }

    if @cut is none {
      with Flash = edit @log { Flash.compact(held) }
    }
  }
}
