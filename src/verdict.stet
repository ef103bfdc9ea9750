// Whether the leading address may be recommended.
import ./candidates { Candidate }

// An outright misreading separates two addresses by more than this, and a lookalike by less.
pub const clear_lead = 4

// An address with no rival is still a poor one, if it takes two outright misreadings.
pub const most_doubt = 9

pub type Verdict =
  | deliver
  | lists_unread
  | nothing_fits
  | too_doubtful
  | too_close
  | apartment_unknown

// :deliver recommends the first of `ranked`.
pub fn decide(ranked: [Candidate], unread_lists: Int) -> Verdict {
  claim (result is :deliver)
    == (unread_lists == 0
      and ranked.size > 0
      and ranked[0].doubt <= 9
      and ranked[0].apartment is not :unknown
      and every at in 1..ranked.size { ranked[at].doubt - ranked[0].doubt >= 4 })

  // Mail isn't sent on a coin toss, even if the ranking is out of order.
  claim if result is :deliver {
    every rival in ranked[1..] { rival.doubt > ranked[0].doubt }
  }

  // Nor is it given up on while its address may be in an unread list.
  claim if result is :nothing_fits { unread_lists == 0 and ranked.is_empty() }

  if unread_lists != 0 { return :lists_unread }
  leader = ranked.first() else return :nothing_fits
  if leader.doubt > most_doubt { return :too_doubtful }
  if ranked[1..].any(rival => is_close(rival, leader)) { return :too_close }
  if leader.apartment is :unknown { :apartment_unknown } else { :deliver }
}

pub fn is_close(rival: Candidate, leader: Candidate) -> Bool {
  rival.doubt - leader.doubt < clear_lead
}
