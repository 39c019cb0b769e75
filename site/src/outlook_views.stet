// How an outlook is drawn. Each has its own icon and words, so that color is never the only sign.
import icons { Icon }
import ../../share/outlook { Outlook }
import ../../share/wording

table icon_for(outlook: Outlook) -> icons.Drawing {
  :likely_flooded   => icons.waves
  :possibly_flooded => icons.triangle_alert
  :unknown          => icons.circle_question_mark
  :previously_dry   => icons.sun
}

pub view OutlookIcon(outlook: Outlook) { <Icon name={icon_for(outlook)}/> }

pub view OutlookLabel(outlook: Outlook) {
  <span class="verdict is-{outlook.name}">
    <OutlookIcon outlook={outlook}/>{wording.label(outlook)}
  </span>
}

// A bar with a block for each landmark, and the count of each outlook.
pub view Tally(outlooks: List<Outlook>) {
  live counts = wording.worst_first()
    .map(outlook => (outlook, outlooks.count(it => it == outlook)))
    .filter(((_, count)) => count > 0)

  <div class="tally">
    <div class="blocks" aria-hidden="true">
      for (outlook, count) in @counts key outlook {
        for i in 0..count key i { <span class="is-{outlook.name}"></span> }
      }
    </div>
    <ul>
      for (outlook, count) in @counts key outlook {
        <li class="is-{outlook.name}">
          <OutlookIcon outlook={outlook}/>"{count} {wording.label(outlook).lower_ascii()}"
        </li>
      }
    </ul>
  </div>
}
