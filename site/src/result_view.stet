// A closed ballot's result, drawn as a departures board.
import ../../share/pattern { Counts, Pattern }
import ../../src/trials { Summary }
import ./parts { Bar, PatternTag, outcome }

pub view BallotResult(trial: Summary, votes: Counts) {
  live turnout = votes.old + votes.new

  <div class="board dark">
    <h2>{outcome(votes)}</h2>
    for pattern in Pattern.all {
      <div class="line pattern-{pattern.name}">
        <p class="tagged"><PatternTag pattern={pattern}/>{trial.terms.roster(pattern).name}</p>
        <b class="votes">{votes.under(pattern).with_noun("vote", "votes")}</b>
        <Bar part={votes.under(pattern)} whole={@turnout}/>
      </div>
    }
    <dl class="stats">
      <div><dt>"Qualified"</dt><dd>"{trial.qualified_count} of {trial.crew_size}"</dd></div>
      <div><dt>"Voted"</dt><dd>"{@turnout}"</dd></div>
      <div><dt>"Didn't use their vote"</dt><dd>"{trial.qualified_count - @turnout}"</dd></div>
    </dl>
  </div>
}
