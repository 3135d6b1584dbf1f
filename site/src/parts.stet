// Small views that several screens use.
import avatar { Avatar }
import ../../share/pattern { Pattern }
import ../../src/trial { Stage }

pub view PatternTag(pattern: Pattern) {
  <span class="pattern-tag pattern-{pattern.name}">{pattern.label}</span>
}

pub view StageBadge(stage: Stage) {
  match stage {
    :planning => <span class="badge">"Being planned"</span>
    :running => <span class="badge success">"Under way"</span>
    :called_off => <span class="badge danger">"Called off"</span>
  }
}

// `children` are any badges that follow the name.
pub view PersonName(name: Str, children: view()) {
  <span class="person"><Avatar name={name}/><span class="name">{name}</span>children()</span>
}
