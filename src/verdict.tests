import ./helpers { ranked_for }

const town: List<Text> = [
  "11/Mill Lane/Ashford/4021",
  "17/Mill Lane/Ashford/4021",
  "24/Mill Lane/Ashford/4021",
  "29/Hill Lane/Ashford/4021",
  "5/Quay Street/Ashford/4022/1/2",
]

fn verdict_for(typed: Str, unread_lists: Int) -> Verdict {
  decide(ranked_for(typed, town.map(written => written[..])), unread_lists)
}

test verdict_for {
  "17 Mill Lane", 0     => :deliver
  "17 Mill Lane", 1     => :lists_unread
  "18 Mill Lane", 0     => :nothing_fits
  "18 Mill Lane", 1     => :lists_unread
  "1? Mill Lane", 0     => :too_close
  "1[7] Mill Lane", 0   => :too_close
  "[2]4 Mill Lane", 0   => :deliver
  "2[4] [M]ill Lane", 0 => :deliver
  "[24] Mill Lane", 0   => :deliver
  "[85] Hill Lane", 0   => :too_doubtful
  "5 Quay Street", 0    => :apartment_unknown
  "5 Quay Street #2", 0 => :deliver
}
