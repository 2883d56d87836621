// Lemmas about counting the minutes of outages.
part of outages

proof fn outage_has_its_length(outage: Outage, to: Int) {
  require -all_time <= outage.start
  claim range_list(-all_time, to).count(minute => outage.start <= minute < outage.end)
    == max(min(to, outage.end) - outage.start, 0)
  decreases max(to + all_time, 0)

  if -all_time < to { outage_has_its_length(outage, to - 1) }
}

// Since outages never overlap, the lengths of the first few add up to the minutes in them.
proof fn lengths_add_up(outages: [Outage], count: Int) {
  require are_in_turn(outages) and 0 <= count <= outages.size
  require every outage in outages { -all_time <= outage.start and outage.end <= all_time }
  claim outages[..count].sum(outage => outage.end - outage.start)
    == range_list(-all_time, all_time).count(minute => is_out(outages[..count], minute))

  if count > 0 {
    lengths_add_up(outages, count - 1)
    outage_has_its_length(outages[count - 1], all_time)
  }
}
