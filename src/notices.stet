// Mail to a volunteer who has been asked to visit, needn't go after all, or has had a visit moved.
// It never says who the resident is or where they live, since mail gets forwarded and kept.
import error
import json { Json }
import smtp
import zone
import server/jobs
import server/mail
import server/rules
import server/saved_state { Tx }
import ../share/days { Day, date_of }
import ./mail_settings { Mailer }
import ./state { database, Pledge, State }

type News = asked(days: List<Day>) | called_off(day: Day) | moved(from: Day, to: Day)

// A notice that the first version queued has no `resident_id`.
data Notice { resident_id: Text?, volunteer_id: Text, news: News }

// ## Telling a volunteer
// Each of these mails goes once its change has been saved.

// One mail for each volunteer who is asked in a send.
pub fn tell_of_requests(edit tx: Tx, resident_id: Str, asked: [Pledge]) {
  for volunteer_id in Set.of(asked.map(pledge => copy pledge.volunteer_id)) {
    theirs = asked.filter(pledge => pledge.volunteer_id == volunteer_id).map(pledge => pledge.day)
    tell(edit tx, Notice { resident_id, volunteer_id, news: :asked(theirs) })
  }
}

pub fn tell_of_calling_off(edit tx: Tx, resident_id: Str, volunteer_id: Str, day: Day) {
  tell(edit tx, Notice { resident_id, volunteer_id, news: :called_off(day) })
}

pub fn tell_of_move(edit tx: Tx, visit: Pledge, new_day: Day) {
  Pledge { resident_id, volunteer_id, day, .. } = visit
  tell(edit tx, Notice { resident_id, volunteer_id, news: :moved(from: day, to: new_day) })
}

fn tell(edit tx: Tx, notice: Notice) {
  Notices {}.add(edit tx, notice.volunteer_id, notice.to_saved())
}

// ## The words

data Letter { subject: Text, text: Text }

// The mail as it reads now, or none if nothing in it is still true. `send` adds a link.
fn Notice.letter_at(self, db: State, now: Moment) -> Letter? {
  match try @what_is_left(db, db.today(now)) {
    :asked([day]) => Letter {
      subject: "Could you visit a neighbor?",
      text: "A coordinator asks if you could visit a neighbor on {long_date(day)}.",
    }
    :asked(days) => Letter {
      subject: "Could you visit a neighbor?",
      text: "A coordinator asks if you could visit a neighbor on these days:\n\n{days.map(long_date).join("\n")}",
    }
    :called_off(day) => Letter {
      subject: "A visit has been called off",
      text: "You're no longer needed for a visit on {long_date(day)}.{@reminder(day, db)}",
    }
    :moved(from, to) => Letter {
      subject: "A visit has been moved",
      text: "A coordinator has moved your visit from {long_date(from)} to {long_date(to)}. The new day only counts as pledged once you say yes.{@reminder(from, db)}",
    }
  }
}

// A mail names no resident, so one that frees a day could be taken for any visit on that day.
fn Notice.reminder(self, freed_day: Day, db: State) -> Text {
  if not @is_expected_elsewhere(freed_day, db) { return "" }
  " You still have another visit or request on {long_date(freed_day)}."
}

fn long_date(day: Day) -> Text { zone.format("%A, %B %-d", date_of(day).start_of_day()) }

// ## What's still true
// Mail can be held up for days, and is then sent in any order.

fn Notice.what_is_left(self, db: State, today: Day) -> News? {
  match @news {
    :asked(days) => @requests_left(days, db, today)
    :called_off(day) => if @is_still(:off, day, db, today) { @news } else { none }

    // Once one of a move's two days has passed or is no longer true, it's about just the other.
    :moved(from, to) => {
      if not @is_still(:off, from, db, today) { return @requests_left([to], db, today) }
      if @is_still(:on, to, db, today) { @news } else { :called_off(from) }
    }
  }
}

fn Notice.requests_left(self, days: [Day], db: State, today: Day) -> News? {
  left = days.filter(day => @is_still(:unanswered, day, db, today))
  if left.is_empty() { none } else { :asked(left.sorted()) }
}

// What a mail can say of the volunteer's visit on a day. One that's on is asked or pledged.
type Said = unanswered | on | off

fn Notice.is_still(self, said: Said, day: Day, db: State, today: Day) -> Bool {
  if day < today { return false }
  resident_id = @resident_id else return true
  open_id = db.open_pledge_id(resident_id, @volunteer_id, day)
  match said {
    :unanswered => open_id is some(id) and db.pledges.get(id)?.status == :asked
    :on => open_id is not none
    :off => open_id is none
  }
}

// Mail has no user to read calls as, so main.stet lets this look at them.
fn Notice.is_expected_elsewhere(self, day: Day, db: State) -> Bool {
  claim result == any id: Text {
    db.pledges.row(id) is some(other)
      and other.resident_id != @resident_id
      and other.volunteer_id == @volunteer_id
      and other.day == day
      and other.status is :asked | :pledged
      and not db.was_visited(other.resident_id, @volunteer_id, day)
  }

  theirs = db.pledges.all_with_key(it => it.volunteer, @volunteer_id).values()
  theirs.any(other => {
    other.day == day
      and other.is_open()
      and other.resident_id != @resident_id
      and not db.has_visit_for(other)
  })
}

// ## The queue

data Notices {}

Notices is jobs.Queue {
  name = "notices"
  Value = SavedNotice
}

// Every version has queued its mail in this form, which has grown by a field at a time. It stays as
// it is so that their mail still goes, and only the two functions below look inside it.
data SavedNotice {
  kind: Kind,
  resident_id: Text? = none,
  volunteer_id: Text,
  day: Day,
  more_days: List<Day> = [],
  moved_from: Day? = none,
}

SavedNotice is Json { is_saved = true }

type Kind = asked | called_off | moved

Kind is Json

fn Notice.to_saved(self) -> SavedNotice {
  Notice { resident_id, volunteer_id, news } = self
  match news {
    :asked(days) => SavedNotice {
      kind: :asked,
      resident_id,
      volunteer_id,
      day: days[0],
      more_days: days[1..],
    }
    :called_off(day) => SavedNotice { kind: :called_off, resident_id, volunteer_id, day }
    :moved(from, to) => SavedNotice {
      kind: :moved,
      resident_id,
      volunteer_id,
      day: to,
      moved_from: from,
    }
  }
}

fn SavedNotice.to_notice(self) -> Notice {
  news: News = match @kind {
    :asked => :asked([@day] + @more_days)
    :called_off => :called_off(@day)
    :moved => :moved(from: @moved_from else panic("a move is saved with both days"), to: @day)
  }

  Notice { resident_id: @resident_id, volunteer_id: @volunteer_id, news }
}

// Sends the mail until the server stops. account_mail logs what's wrong with the settings.
pub fn send_all() {
  (mailer, site_url) = (mail_settings.mailer(), mail_settings.site_url()) catch _ { return }

  // A mail that can't be sent still leaves the queue, once none of its days is left.
  options = jobs.Options { give_up: :not_ever }
  Notices {}.run_calls(database, :one_peer, job => send(mailer, site_url, job), options: options)
}

// An earlier version gave mail up after three days, and the store keeps that for a month.
pub fn retry_given_up() {
  database.change(rules.no_caller(), (_, tx) => Notices {}.retry_all_now(edit tx))
}

fn send(mailer: Mailer, site_url: Href, job: jobs.Job<SavedNotice>) {
  notice = job.value.to_notice()
  letter = notice.letter_at(database.state().value, Clock.now()) else return
  member = database.members().get(notice.volunteer_id) else return
  if member.disabled { return }

  address =
    smtp.Address.parse_international(member.name) else fail jobs.give_up(error.other("bad address"))
  link: Href = "{site_url}/rounds"
  message = smtp.Mail {
    sender: smtp.Mailbox { name: "Looking In Next Door", address: mailer.sender },
    to: [smtp.Mailbox { name: "", address }],
    subject: letter.subject,
    text: "{letter.text}\n\nYour rounds have the rest: {link}\n",
  }

  // A later try's words may differ. It keeps the key, since nobody needs it on top of the first.
  jobs.require_sent(mail.try_send_smtp(mailer.relay, job.idempotency_key, message))
}
