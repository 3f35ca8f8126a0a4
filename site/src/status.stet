// Whether a barber can be asked, in a few words.
import ../../src/rest { Availability }
import ../../src/volunteers { Volunteer }
import ./wording

pub fn status_name(availability: Availability) -> Text {
  match availability {
    :free => "Can be asked"
    :resting(_) => "Resting"
    :off_list => "Off the list"
  }
}

pub view StatusBadge(barber: Volunteer) {
  availability = barber.availability

  <span
    class="badge"
    class.success={availability is :free}
    class.warning={availability is :resting(_)}
  >
    {status_name(availability)}
    if availability is :resting(until) { " until {wording.rest_end_date(barber, until)}" }
  </span>
}
