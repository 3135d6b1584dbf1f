// A handler's progress toward a ballot, drawn as a bag tag.
import icons { Icon }
import ../../share/pattern { Pattern }
import ../../src/trials { Summary }
import ./parts { DayMeter, PatternTag, shortfall }

pub view BallotTag(trial: Summary) {
  live needed = trial.terms.days_needed

  <div class="ballot-tag" class.earned={trial.i_qualify}>
    <div class="stub"></div>
    <div class="stack">
      <h2>
        if trial.i_qualify {
          <Icon name={icons.badge_check}/>"You've tried both"
        } else if trial.is_locked {
          "You were {shortfall(trial.my_days, @needed)} short"
        } else {
          "{shortfall(trial.my_days, @needed)} to go"
        }
      </h2>
      for pattern in Pattern.all {
        <p class="tagged">
          <PatternTag pattern={pattern}/>
          <DayMeter pattern={pattern} worked={trial.my_days.under(pattern)} needed={@needed}/>
        </p>
      }
    </div>
    <div class="barcode wide-only"></div>
  </div>
}
