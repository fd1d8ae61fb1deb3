// Showing a deadline or a kickoff, and noticing when it passes.
import icons { Icon }
import locale
import widgets/relative_time { RelativeTime }

// As in "Sun, Mar 7, 6:00 PM".
pub fn describe(deadline: Moment) -> Text {
  weekday = locale.moment_date(deadline, :short_weekday)
  "{weekday}, {locale.moment_date(deadline, :month_and_day)}, {locale.moment_time(deadline)}"
}

pub view Deadline(at: Moment) { "{describe(at)} (" <RelativeTime at={at}/> ")" }

// For a pick that has locked before its deadline.
pub view SecretUntil(deadline: Moment) {
  <p>"It stays secret, and nobody goes out, until " <Deadline at={deadline}/> "."</p>
}

// The line that goes with a game, if it has a kickoff or has locked.
pub view Kickoff(at: Moment?, is_locked: Bool) {
  if at is not none or is_locked {
    <small class="kickoff">
      if at is some(kickoff) { <span>{describe(kickoff)}</span> }
      if is_locked {
        <span class="lock"><Icon name={icons.lock}/>"Locked"</span>
      }
    </small>
  }
}

// Nothing is saved when a deadline passes, so the server has no change to announce. This asks again
// at least once a minute, in case the device's clock is behind the server's.
pub view RefreshAt(deadline: Moment?) {
  task refresh {
    restart on deadline

    at = deadline else return
    loop {
      await sleep((at - Clock.now()).clamp(2s, 1m))
      Server.refresh()
    }
  }
}
