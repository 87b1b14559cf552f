// Mail to a volunteer who has been asked to visit, needn't go after all, or has had a visit moved.
// It never says who the resident is or where they live, since mail gets forwarded and kept.
import error
import json { Json }
import smtp
import zone
import server/jobs
import server/mail
import server/rules
import server/saved_state { Tx }
import ../share/days { Day, date_of }
import ./mail_settings { Mailer }
import ./state { database, Pledge, State }

pub table Kind | subject: Str                  | opening: Str {
  asked        | "Could you visit a neighbor?" | "A coordinator asks if you could visit a neighbor on"
  called_off   | "A visit has been called off" | "You're no longer needed for a visit on"
  moved        | "A visit has been moved"      | "A coordinator has moved your visit from"
}

pub Kind is Json

// A notice that an earlier version queued has no `resident_id`, and only one day.
data Notice {
  kind: Kind,
  resident_id: Text? = none,
  volunteer_id: Text,
  day: Day,
  more_days: List<Day> = [],
  moved_from: Day? = none,
}

Notice is Json { is_saved = true }

// Mail can be held up for days, and is then sent in any order.
fn Notice.is_still_true(self, day: Day, db: State, today: Day) -> Bool {
  if day < today { return false }
  resident_id = @resident_id else return true
  open_id = db.open_pledge_id(resident_id, @volunteer_id, day)
  match @kind {
    :asked => open_id is some(id) and db.pledges.get(id)?.status == :asked
    :called_off => open_id is none
    :moved => open_id is not none
  }
}

// Once one of a move's two days has passed or is no longer true, its mail is about just the other.
fn Notice.what_is_left(self, db: State, today: Day) -> Notice {
  old_day = @moved_from else return self
  leaving = Notice { ..self, kind: :called_off, day: old_day, moved_from: none }
  if not leaving.is_still_true(old_day, db, today) {
    return Notice { ..self, kind: :asked, moved_from: none }
  }

  if @is_still_true(@day, db, today) { self } else { leaving }
}

fn Notice.days_to_list(self, db: State, now: Moment) -> List<Day> {
  today = db.today(now)
  ([@day] + @more_days).filter(day => @is_still_true(day, db, today)).sorted()
}

// A mail names no resident, so one that frees a day could be taken for any visit on that day.
fn Notice.reminder(self, db: State) -> Text {
  freed_day = if @kind is :called_off { @day } else { @moved_from else return "" }
  if not @is_expected_elsewhere(freed_day, db) { return "" }
  " You still have another visit or request on {long_date(freed_day)}."
}

// Mail has no user to read calls as, so main.stet lets this look at them.
fn Notice.is_expected_elsewhere(self, day: Day, db: State) -> Bool {
  claim result == any id: Text {
    db.pledges.row(id) is some(other)
      and other.resident_id != @resident_id
      and other.volunteer_id == @volunteer_id
      and other.day == day
      and other.status is :asked | :pledged
      and not db.was_visited(other.resident_id, @volunteer_id, day)
  }

  theirs = db.pledges.all_with_key(it => it.volunteer, @volunteer_id).values()
  theirs.any(other => {
    other.day == day
      and other.is_open()
      and other.resident_id != @resident_id
      and not db.has_visit_for(other)
  })
}

fn Notice.to_send(self, db: State, now: Moment) -> (Notice, List<Day>, Text) {
  left = @what_is_left(db, db.today(now))
  (left, left.days_to_list(db, now), left.reminder(db))
}

data Notices {}

Notices is jobs.Queue {
  name = "notices"
  Value = Notice
}

// The mail goes once this change has been saved.
pub fn tell(edit tx: Tx, kind: Kind, resident_id: Str, volunteer_id: Str, day: Day) {
  Notices {}.add(edit tx, volunteer_id, Notice { kind, resident_id, volunteer_id, day })
}

// One mail for each volunteer who is asked in a send.
pub fn tell_of_requests(edit tx: Tx, resident_id: Str, asked: [Pledge]) {
  for volunteer_id in Set.of(asked.map(pledge => copy pledge.volunteer_id)) {
    theirs = asked.filter(pledge => pledge.volunteer_id == volunteer_id).map(pledge => pledge.day)
    Notices {}.add(edit tx, volunteer_id, Notice {
      kind: :asked,
      resident_id,
      volunteer_id,
      day: theirs[0],
      more_days: theirs[1..],
    })
  }
}

pub fn tell_of_move(edit tx: Tx, visit: Pledge, new_day: Day) {
  Pledge { resident_id, volunteer_id, day, .. } = visit
  notice = Notice { kind: :moved, resident_id, volunteer_id, day: new_day, moved_from: day }
  Notices {}.add(edit tx, volunteer_id, notice)
}

// Sends the mail until the server stops. account_mail logs what's wrong with the settings.
pub fn send_all() {
  (mailer, site_url) = (mail_settings.mailer(), mail_settings.site_url()) catch _ { return }

  // A mail that can't be sent still leaves the queue, once none of its days is left.
  options = jobs.Options { give_up: :not_ever }
  Notices {}.run_calls(database, :one_peer, job => send(mailer, site_url, job), options: options)
}

// An earlier version gave mail up after three days, and the store keeps that for a month.
pub fn retry_given_up() {
  database.change(rules.no_caller(), (_, tx) => Notices {}.retry_all_now(edit tx))
}

fn send(mailer: Mailer, site_url: Href, job: jobs.Job<Notice>) {
  (notice, listed, reminder) = job.value.to_send(database.state().value, Clock.now())
  if listed.is_empty() { return }
  member = database.members().get(notice.volunteer_id) else return
  if member.disabled { return }

  address =
    smtp.Address.parse_international(member.name) else fail jobs.give_up(error.other("bad address"))
  link: Href = "{site_url}/rounds"
  message = smtp.Mail {
    sender: smtp.Mailbox { name: "Looking In Next Door", address: mailer.sender },
    to: [smtp.Mailbox { name: "", address }],
    subject: notice.kind.subject,
    text: "{notice.kind.opening} {in_words(listed, notice.moved_from)}{reminder}\n\nYour rounds have the rest: {link}\n",
  }

  // A later try's words may differ. It keeps the key, since nobody needs it on top of the first.
  jobs.require_sent(mail.try_send_smtp(mailer.relay, job.idempotency_key, message))
}

fn in_words(listed: [Day], moved_from: Day?) -> Text {
  dates = listed.map(long_date)
  if moved_from is some(old_day) {
    return "{long_date(old_day)} to {dates[0]}. The new day only counts as pledged once you say yes."
  }

  if dates is [only] { "{only}." } else { "these days:\n\n{dates.join("\n")}" }
}

fn long_date(day: Day) -> Text { zone.format("%A, %B %-d", date_of(day).start_of_day()) }
