// Phone calls that have been noted.
import icons { Icon }
import locale
import ../../src/phone_calls { LatestCall, NotedCall, Outcome }
import ./layout { PersonName }

pub table label(outcome: Outcome) -> Str {
  :told      => "Told them"
  :no_answer => "No answer"
}

pub view LatestCallLine(call: LatestCall) {
  <small class="latest-call">
    "{label(call.outcome)}, {locale.date_time(call.time)}"
    if call.outcome is :told and call.is_outdated {
      <span class="danger">", before the warning got worse"</span>
    }
  </small>
}

pub view CallList(noted: List<NotedCall>) {
  <ul class="calls">
    for i, call in noted key i {
      (author, volunteer) = (call.author else "Someone", call.volunteer else "a volunteer")
      number = call.phone.map(phone => " at {phone}") else ""
      <li>
        <Icon name={if call.outcome is :told { icons.phone_call } else { icons.phone_missed }}/>
        <span>
          <PersonName name={author}/>" rang "<PersonName name={volunteer}/>
          "{number} on {locale.date_time(call.time)}. {label(call.outcome)}."
        </span>
      </li>
    }
  </ul>
}
