// Why a table that's cut short or has more after it can't pass for another: the start of a saved
// table says how long it is.

part of keyless

internal proof fn start_gives_size(short: Table, start: [u8], long: Table, whole: [u8]) {
  claim if short.is_saved_as(start) and long.is_saved_as(whole) and start.is_prefix_of(whole) {
    start.size == whole.size
  }

  if not (short.is_saved_as(start) and long.is_saved_as(whole) and start.is_prefix_of(whole)) {
    return
  }

  if short.body is :staged(_, a) and long.body is :staged(_, b) {
    body_start = header_size + short.values.size * value_size
    same_stages(
      a.plan.stages,
      start[..start.size - checksum_size][body_start..],
      b.plan.stages,
      whole[..whole.size - checksum_size][body_start..],
    )
  }
}

proof fn same_stages(a: [Stage], start: [u8], b: [Stage], whole: [u8]) {
  require has_stages(start, a), has_stages(whole, b), a.size == b.size, start.is_prefix_of(whole)
  claim a == b
}
