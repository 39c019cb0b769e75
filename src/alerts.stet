// Emails a village's volunteers when its warning needs acknowledging, and at the all clear.
import error
import json { Json }
import smtp
import zone
import server/jobs
import server/mail
import server/saved_state { Tx }
import ../share/lines { one_line }
import ../share/notice { Notice }
import ../share/outlook { Outlook }
import ./access { Caller }
import ./acknowledgments
import ./forecasts
import ./mail_settings { Mailer }
import ./readings
import ./state { database, State }
import ./team
import ./warnings

// The words are chosen when it's sent, so that an alert that was held up is never out of date.
data Alert { village_id: Text, revision: Int, user_id: Text }
Alert is Json { is_saved = true }

data Alerts {}

Alerts is jobs.Queue {
  name = "alerts"
  Value = Alert
}

// This runs in every change, so an alert is saved along with whatever calls for it.
pub fn queue(before: State, after: State, edit tx: Tx) {
  _ = after.revisions.all_changes(before.revisions, ((village_id, number), _, _) => {
    if calls_for_alert(after, village_id, number) {
      for user_id in team.approved_ids(after, village_id) {
        Alerts {}.add(edit tx, village_id, Alert { village_id, revision: number, user_id })
      }
    }

    true
  })

  // Someone who's approved during a warning has yet to acknowledge it.
  _ = after.volunteers.all_changes(before.volunteers, ((village_id, user_id), _, standing) => {
    latest = after.latest_revision(village_id) else return true
    if standing == some(:approved) and latest.warning is not none {
      alert = Alert { village_id, revision: latest.counts_from, user_id }
      Alerts {}.add(edit tx, village_id, alert)
    }

    true
  })
}

// This stops being true once a later revision has called for an alert of its own.
fn calls_for_alert(db: State, village_id: Str, number: Int) -> Bool {
  latest = db.latest_revision(village_id) else return false
  number
    == (if latest.warning is none {
      db.revisions.count_under(village_id)
    } else {
      latest.counts_from
    })
}

// A relay refuses a mail at its sending limit just as it does for a bad address, so a refused alert
// is tried again too. The tries are up to ten minutes apart, so this many take some days.
const retrying = jobs.Options { give_up: :after_tries(1_000) }

// Sends alerts until the server stops. account_mail.stet logs what's wrong with the settings.
pub fn send_all() {
  (mailer, site_url) = (mail_settings.mailer(), mail_settings.site_url()) catch _ { return }
  Alerts {}.run_calls(
    database,
    :one_peer,
    job => send(mailer, site_url, job.value),
    options: retrying,
  )
}

// If this fails, it's called again later.
fn send(mailer: Mailer, site_url: Href, alert: Alert) {
  (subject, body) = compose(database.state(), alert, Clock.now()) else return
  member = database.members().get(alert.user_id) else return
  address = smtp.Address.parse_international(member.name)
    else fail jobs.give_up(error.other("a volunteer's address can't be mailed"))
  link: Href = "{site_url}/villages/{alert.village_id}"
  message = smtp.Mail {
    sender: smtp.Mailbox { name: "Flood Board", address: mailer.sender },
    to: [smtp.Mailbox { name: "", address }],
    subject,
    text: "{body}\n{link}\n",
  }

  with mail.Transport = mailer.relay { jobs.require_sent(mail.try_send("", message)) }
}

// Returns the subject and the body, or none if the alert is no longer wanted.
fn compose(db: State, alert: Alert, now: Moment) -> (Text, Text)? {
  Alert { village_id, revision, user_id } = alert
  if not db.is_volunteer(village_id, user_id) or not calls_for_alert(db, village_id, revision) {
    return none
  }

  village = try db.villages.get(village_id)
  name = one_line(village.name)
  status = acknowledgments.status(db, Caller { id: user_id, role: :member }, village_id) else {
    given = in_utc((try db.latest_revision(village_id)).issued)
    body = "The flood warning for {name} has ended. The all clear was given {given}."
    return ("All clear for {name}", body)
  }

  if not status.awaits_me { return none }
  text = (try saved_notice(db, village_id, village, now)).text(in_utc)
  ("Flood warning for {name}", "{text}\n\nPlease acknowledge this, and pass it on:")
}

fn saved_notice(db: State, village_id: Str, village: state.Village, now: Moment) -> Notice? {
  spec is_sound = db.is_fit_to_serve() and db.villages.row(village_id) == some(village)
  claim if is_sound and result is some(sent) {
    sent.height == state.told(db.revisions, village_id)?.height and every line: (Text, Outlook) {
      sent.landmarks.has(line) == warnings.is_marked(db, village_id, line.0, line.1)
    }
  }

  prove if db.is_fit_to_serve() {
    db.facts().is_right(village_id, state.told(db.revisions, village_id))
  }

  bulletin = try forecasts.latest(db, village.gauge_id)
  notice.of(
    village.name,
    (try db.gauges.get(village.gauge_id)).name,
    bulletin,
    updated: warnings.last_update(db, village_id, bulletin),
    latest: readings.latest(db, village.gauge_id),
    landmarks: named_marks(db, village_id),
    now,
  )
}

fn named_marks(db: State, village_id: Str) -> List<(Text, Outlook)> {
  claim every line: (Text, Outlook) {
    if db.is_fit_to_serve() {
      result.has(line) == warnings.is_marked(db, village_id, line.0, line.1)
    }
  }

  warnings.marked_landmarks(db, village_id).map(it => (Text(it.landmark.details.name), it.outlook))
}

fn in_utc(time: Moment) -> Text { zone.format("%b %-d, %H:%M UTC", time) }
