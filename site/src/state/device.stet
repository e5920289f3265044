// Whether there's a GPU.
import gpu
import ./sheets

// This is none until the browser has answered.
pub var has_gpu: Bool? = none

// A browser may take its GPU away, as after a long sleep, and then have none for a while.
task find_gpu {
  loop {
    @has_gpu = await gpu.start()
    if @has_gpu == true {
      await gpu.lost()
      @has_gpu = none
      sheets.lose_sheet()
    }

    await sleep(2s)
  }
}
