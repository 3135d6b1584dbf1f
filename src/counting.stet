// Counting a ballot's votes.
import server/private_rows { Private }
import ../share/pattern { Counts, Pattern }
import ./state { Votes }

type VoteRow = ((Text, Text), Private<Pattern>)

// This opens everyone's votes, so main.stet limits what may call it.
pub fn count_votes(votes: Votes, trial_id: Text) -> Counts {
  claim result.old == votes_for(votes.entries(), trial_id, :old)
  claim result.new == votes_for(votes.entries(), trial_id, :new)

  // No vote is lost or counted twice, so the totals add up to the turnout that was shown.
  claim result.old + result.new == votes.count_under(trial_id)

  cast = votes.all().under(trial_id).to_list()
  prove every choice: Pattern {
    votes_for(cast, trial_id, choice) == votes_for(votes.entries(), trial_id, choice)
  } by {
    has_no_more_votes(cast, votes.entries(), trial_id, choice)
    has_no_more_votes(votes.entries(), cast, trial_id, choice)
  }

  var counts = Counts {}
  for done, (_, vote) in cast {
    invariant counts.old == votes_for(cast[..done], trial_id, :old)
    invariant counts.new == votes_for(cast[..done], trial_id, :new)
    invariant counts.old + counts.new == done

    if choice_of(vote) is :old { counts.old += 1 } else { counts.new += 1 }
  }

  counts
}

fn choice_of(vote: Private<Pattern>) -> Pattern {
  claim every choice: Pattern { (result == choice) == (vote == Private(vote.owner, choice)) }

  vote.read(private_rows.read_as(vote.owner)) else panic("a row opens for its owner")
}

// How many of these rows are votes for this choice in this trial.
spec fn votes_for(rows: [VoteRow], trial_id: Text, choice: Pattern) -> Int {
  rows.count(row => is_vote_for(row, trial_id, choice))
}

spec fn is_vote_for(row: VoteRow, trial_id: Text, choice: Pattern) -> Bool {
  (key, vote) = row
  key.0 == trial_id and vote == Private(vote.owner, choice)
}

// If each of a trial's rows is in another list too, that list has at least as many of its votes.
proof fn has_no_more_votes(rows: [VoteRow], others: [VoteRow], trial_id: Text, choice: Pattern) {
  require rows.all_distinct(row => row.0)
  require every row in rows {
    if row.0.0 == trial_id {
      any other in others { identical(other, row) }
    }
  }

  claim votes_for(rows, trial_id, choice) <= votes_for(others, trial_id, choice)

  pigeonhole(
    rows.filter(row => is_vote_for(row, trial_id, choice)),
    row => row.0,
    others.filter(row => is_vote_for(row, trial_id, choice)).map(row => row.0),
  )
}
