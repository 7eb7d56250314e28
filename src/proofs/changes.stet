// Why the effects of the changes add up.
part of changes

proof fn leverages_add_up(listed: [Change], whole: Load, axis: Axis) {
  decreases listed.size
  claim listed.sum(row => row.load.leverage(whole, axis))
    == listed.sum(row => row.load.moment(axis)) * whole.micrograms
      - listed.sum(row => row.load.micrograms) * whole.moment(axis)

  if listed.size > 0 { leverages_add_up(listed[..listed.size - 1], whole, axis) }
}
