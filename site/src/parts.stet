// Small views that several screens use.
import avatar { Avatar }
import ../../share/pattern { Counts, Pattern, winner }
import ../../src/trial { Stage }

pub view PatternTag(pattern: Pattern) {
  <span class="pattern-tag pattern-{pattern.name}">{pattern.label}</span>
}

pub view StageBadge(stage: Stage) {
  match stage {
    :planning => <span class="badge">"Being planned"</span>
    :running => <span class="badge success">"Under way"</span>
    :voting(_) => <span class="badge warning">"Ballot open"</span>
    :decided(_) => <span class="badge">"Decided"</span>
    :called_off => <span class="badge danger">"Called off"</span>
  }
}

// `children` are any badges that follow the name.
pub view PersonName(name: Str, address: Text? = none, children: view()) {
  <span class="person">
    <Avatar name={name}/>
    <span class="name">
      {name}
      if address is some(email) { <small class="muted">" ({email})"</small> }
    </span>
    children()
  </span>
}

// A dot for each day that's needed, filled once it's been worked.
pub view DayMeter(pattern: Pattern, worked: Int, needed: Int) {
  <span class="meter pattern-{pattern.name}">
    <span class="pips">
      for day in 0..needed { <span class="pip" class.filled={day < worked}></span> }
    </span>
    <span class="count">{worked.with_noun("day", "days")}</span>
  </span>
}

// The days that someone still lacks, as in "1 old and 2 new days".
pub fn shortfall(worked: Counts, needed: Int) -> Text {
  lacking = Pattern.all.filter(pattern => worked.under(pattern) < needed)
  amounts = lacking.map(pattern => "{needed - worked.under(pattern)} {pattern.name}")
  total = lacking.sum(pattern => needed - worked.under(pattern))
  "{amounts.join(" and ")} {if total == 1 { "day" } else { "days" }}"
}

pub fn outcome(votes: Counts) -> Text {
  match winner(votes) {
    :new => "The new pattern wins"
    :old if votes.old == votes.new => "A tie, so the old pattern stays"
    :old => "The old pattern stays"
  }
}

// This is always drawn beside its numbers, so screen readers don't need it.
pub view Bar(part: Int, whole: Int) {
  <span class="track"><span style.width="{100 * part / max(whole, 1)}%"></span></span>
}
