// A barber in one of a day's lists.
import avatar { Avatar }
import ../../src/volunteers { Volunteer }

// `children` are the row's buttons, which go under the name if there's no room beside it.
pub view BarberRow(
  barber: Volunteer,
  detail: Str,
  share: Str = "",
  mark: Str = "",
  children: view(),
) {
  <li class="person-row">
    <Avatar name={barber.name}/>
    <div class="who">
      <a class="name" href="/barbers/{barber.id}">{barber.name}</a>
      <small>{detail}</small>
      if not mark.is_empty() { <span class="badge warning mark">{mark}</span> }
    </div>
    if not share.is_empty() {
      <span class="share">{share}</span>
    }
    children()
  </li>
}
