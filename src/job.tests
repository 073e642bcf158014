import ./helpers { job_for }

// The restorer has changed the last byte from 9 to 6.
fn patched_job(lines: Str) -> Job {
  text = "check total sum8 over 0-5 equals 22\n{lines}"
  job_for([1, 2, 3, 4, 5, 6], text, original: [1, 2, 3, 4, 5, 9])
}

test "the masks of overlapping spare lines add up" {
  job = patched_job("spare 1-2 mask 0x0f\nspare 2-3 mask 0x81")
  expect job.permitted == [0, 0x0f, 0x8f, 0x81, 0, 0]
}

test "the restorer's patch isn't spare, whichever line comes first" {
  job = patched_job(each("keep 1-2\nspare 0-5", "spare 0-5\nkeep 1-2"))
  expect job.permitted == [0xff, 0, 0, 0xff, 0xff, 0]
}

test "an answer is refused unless it passes, and changes only what's permitted" {
  job = patched_job("spare 1 mask 0x01\nspare 2 mask 0x03\nspare 4-5\nkeep 4")
  expect job.accepts([1, 3, 3, 4, 5, 6])
  expect not job.accepts(job.rom)

  // Each of these has the right sum.
  expect not job.accepts([2, 2, 3, 4, 5, 6])     // a byte that isn't spare
  expect not job.accepts([1, 2, 4, 4, 5, 6])     // a bit outside the mask
  expect not job.accepts([1, 2, 3, 4, 6, 6])     // a kept byte
  expect not job.accepts([1, 2, 3, 4, 5, 7])     // a byte that differs from the original
  expect not job.accepts([1, 3, 3, 4, 5, 6, 0])  // a longer ROM
}
