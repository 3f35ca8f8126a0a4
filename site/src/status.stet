// Whether a barber can be asked, in a few words.
import locale
import ../../src/rest { Availability }

pub fn status_name(availability: Availability) -> Text {
  match availability {
    :free => "Can be asked"
    :resting(_) => "Resting"
    :off_list => "Off the list"
  }
}

pub view StatusBadge(availability: Availability) {
  <span
    class="badge"
    class.success={availability is :free}
    class.warning={availability is :resting(_)}
  >
    {status_name(availability)}
    if availability is :resting(until) { " until {locale.moment_date(until)}" }
  </span>
}
