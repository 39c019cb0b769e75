// Whether a village's warning has been acknowledged, and the button for doing that.
import calls
import icons { Icon }
import locale
import ../../share/heights { meters }
import ../../share/wording
import ../../share/worsening { Worsening }
import ../../src/acknowledgments { Acknowledgment, Status }
import ./layout { PersonName }

pub view StatusBadge(status: Status) {
  if status.standing.last() is some(latest) {
    <span class="badge success">"Acknowledged at {meters(latest.height)}"</span>
  } else {
    <span class="badge danger">"Not acknowledged"</span>
  }
}

// This view exists only while an acknowledgment is due. If a revision arrives in that time, the
// next press is stopped, since the person may not have noticed it.
pub view AcknowledgePrompt(
  village_id: Text,
  revision: Int,
  likely_flooded: List<Text>,
  worse_since_read: List<Text>,
  worsening: List<Worsening>,
) {
  live decision = calls.deciding_on(revision)

  <div class="prompt">
    <Icon name={icons.bell_ring}/>
    <div>
      if worse_since_read.is_empty() and worsening.is_empty() {
        <strong>"Please read this warning, and acknowledge it."</strong>
        <p>"That tells the forecasters that you'll pass it on in the village."</p>
      } else {
        <strong>"This warning has been revised, and needs a fresh acknowledgment."</strong>
        if not worsening.is_empty() {
          changes = locale.list(worsening.map(wording.what_changed))
          <p>"Since you last acknowledged it, {changes}."</p>
        }
        if not worse_since_read.is_empty() {
          <p>"Worse since you last acknowledged it: {locale.list(worse_since_read)}."</p>
        }
      }
      // On a phone, the landmarks themselves are out of sight below the button.
      if not likely_flooded.is_empty() {
        <p class="flooded">
          <strong class="danger">"Likely flooded: "</strong>"{locale.list(likely_flooded)}."
        </p>
      }
    </div>
    <button
      class="primary"
      on.click={await Server.acknowledgments.give(village_id, @decision.seen)}
    >
      "Acknowledge"
    </button>
  </div>
}

pub view AcknowledgmentList(given: List<Acknowledgment>) {
  <ul class="given">
    for i, one in given key i {
      name = if one.is_mine { "You" } else { one.name else "A volunteer" }
      <li>
        <Icon name={icons.circle_check}/>
        <span>
          <PersonName name={name}/>
          " acknowledged the {meters(one.height)} warning on {locale.date_time(one.given)}."
        </span>
      </li>
    }
  </ul>
}
